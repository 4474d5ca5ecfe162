"""Keeps track of the tests that aren't followed, and may keep out a record that lacks a field.

A value's clues are the keys whose absence it may give away, as `pd.isna(r.get("a"))` does for "a". A test of
such a value has two outcomes, and it isn't known which one a record without the key takes. So the key counts as
tested on both, until they meet again.
"""
from collections import defaultdict
from contextlib import contextmanager

EVERY_KEY = object()  # What a step asks about when it lists the record's keys.


class Clues(set):
    """The clues in one assignment to a variable."""


class ClueLog:
    """What a step has found out about which keys the record has, and where that may have gone."""

    def __init__(self):
        self.current = set()  # The clues in the statement or the test that's being traced.
        self.in_fields = defaultdict(set)  # Those in what's been written under each key.
        self.asked_about = set()  # The keys that the step has looked for so far.
        self.guessed_at = set()  # Those that a test that isn't followed may rest on.

    @contextmanager
    def gathering(self, start=()):
        outer, self.current = self.current, set(start)
        yield self.current
        outer |= self.current
        self.current = outer

    def add(self, keys):
        self.current.update(keys)

    def note_write(self, key):
        self.in_fields[key] |= self.current

    def note_read(self, key):
        self.current |= self.in_fields[key] | {key}

    def ask_about(self, key):
        self.asked_about.add(key)

    def has_listed_keys(self):
        return EVERY_KEY in self.asked_about

    def guess(self, found):
        """Notes a choice that may depend on any key that's been asked about, apart from those that were found."""
        self.guessed_at |= self.asked_about - found

    def has_guessed_beyond(self, found):
        return not self.guessed_at <= found


class Test:
    def __init__(self, before):
        self.before = before  # The key's outcomes before the test, or None if it was untested.


def with_outcomes(tested, keys):
    """Returns what's tested where a test of these keys passed, and what's tested where it didn't."""
    tests = {key: Test(tested.get(key)) for key in keys}
    return [tested | {key: frozenset({(test, passed)}) for key, test in tests.items()} for passed in (True, False)]


def merge_outcomes(outcomes):
    """Undoes each test that has both of its outcomes here. Returns None if that leaves the key untested."""
    merged, pending = set(), list(outcomes)
    while pending:
        test, passed = pending.pop()
        if (test, not passed) not in merged:
            merged.add((test, passed))
        elif test.before is None:
            return None
        else:
            merged.remove((test, not passed))
            pending += test.before
    return frozenset(merged)


def tested_after(points):
    """Returns what's still tested where the paths from these points meet."""
    if all(point.tested is points[0].tested for point in points):
        return points[0].tested

    tested = {}
    for key in set().union(*(point.tested for point in points)):
        if all(key in point.tested or key in point.secured for point in points):
            outcomes = merge_outcomes(set().union(*(point.tested.get(key, ()) for point in points)))
            if outcomes is not None:
                tested[key] = outcomes
    return tested


def deciding_keys(points):
    """Returns the keys whose absence may decide which of these points a record comes by."""
    keys = set()
    for one, other in zip(points, points[1:]):
        if one.secured is not other.secured:
            keys |= one.secured ^ other.secured
        if one.tested is not other.tested:
            keys.update(key for key, _ in one.tested.items() ^ other.tested.items())
    return keys
