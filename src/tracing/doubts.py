"""Keeps the reasons why a step is uncertain."""
from collections import defaultdict, namedtuple

from stet import Doubt, Reason

from .values import MAYBE_RECORD, Record

# How a step loses sight of a dictionary. Whether that's the record is only known once the graph is whole.
Wording = namedtuple("Wording", ["of_record", "of_own_dict"])

USED_UNSEEN = Wording(
    "uses the record in a way that can't be followed",
    "uses a dictionary of its own in a way that can't be followed",
)
USED_IN_GENERATOR = Wording(
    "uses the record in a generator that may run at any time",
    "uses a dictionary of its own in a generator that may run at any time",
)
SWAPPED_IN_LOOP = Wording(
    "changes which variable holds the record inside a loop",
    "changes which variable holds a dictionary of its own inside a loop",
)


def passed_to(callee):
    return Wording(f"passes the record to {callee}", f"passes a dictionary of its own to {callee}")


def method_called(method):
    return Wording(f"calls the record's method {method}", f"calls its own dictionary's method {method}")


class Doubts:
    def __init__(self):
        # For each line and Reason or Wording, the nodes where it came up, each with its OwnKey or SameKeys, or None.
        self.uses = defaultdict(list)
        self.lost = defaultdict(set)  # For each line and Wording, the nodes and dictionaries that it's about.
        self.maybe_records = set()  # The dictionaries that a MAYBE_RECORD may be.
        self.is_mixed_up = False

    def is_empty(self):
        return not self.uses

    def add(self, line, reason, node, listing=None):
        self.uses[line, reason].append((node, listing))

    def add_lost(self, line, wording, node, values):
        self.add(line, wording, node)
        records = [value for value in values if isinstance(value, Record)]
        if MAYBE_RECORD in values:
            records += self.maybe_records
        self.lost[line, wording].update((node, record.number) for record in records)

    def note_maybe_record(self, *values):
        self.maybe_records.update(value for value in values if isinstance(value, Record))

    def note_mix_up(self):
        self.is_mixed_up = True

    def move(self, reason, node, old_line, new_line):
        """Gives another line to the doubt at this node, if it has one."""
        if (node, None) in self.uses.get((old_line, reason), ()):
            self.uses[old_line, reason].remove((node, None))
            self.add(new_line, reason, node)

    def listings(self):
        """Maps each OwnKey and SameKeys that a doubt is about to the nodes that use it."""
        used_at = defaultdict(list)
        for uses in self.uses.values():
            for node, listing in uses:
                if listing:
                    used_at[listing].append(node)
        return used_at

    def as_list(self, is_own, stale_listings, new_numbers):
        doubts = []
        for (line, reason), uses in self.uses.items():
            if isinstance(reason, Wording):
                is_about_own = all(is_own(*place) for place in self.lost[line, reason])
                reason = Reason.not_followed(reason.of_own_dict if is_about_own else reason.of_record)
            if uses:
                keeps_keys = all(listing and listing not in stale_listings for _, listing in uses)
                doubts.append(Doubt(line, reason, keeps_keys, [new_numbers[node] for node, _ in uses]))
        return doubts
