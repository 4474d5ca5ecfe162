#!/usr/bin/env python3
"""Follows each value down every branch of made-up pipelines, and compares its fate with the report."""
from collections import defaultdict

from made_up import every_way, function, load, rng, step_names
from tracer import check_each

PIPELINES = 150
# Fields don't affect each other here, so each pipeline tries several at once. K is one of them.
FIELDS = "abc"
LINES = [
    "r[K] = made()", "r[K] = made()", "r[K] = made()", "r[K] = made(r.get(K))", "r.update({K: made()})",
    "r.setdefault(K, made())", "r |= {K: made()}", "new = {}; new[K] = made(); r.update(new)",
    "made(r.get(K))", "made(r.pop(K, 0))", "r.pop(K, 0)", "K in r", "trial = dict(r); trial[K] = made()",
]
GUARDS = ["", "", "", "", "if coin(): ", "if K in r: ", "if K not in r: "]
# No record has "z", which only --this-collection makes use of.
SETTLED_GUARDS = ["if 'z' in r: ", "if 'z' not in r: ", "if r.get('z'): "]
WHOLE_RECORD_LINES = [
    "repr(r)", "return", "return {**r, K: made()}", "return {K: made(), **r}", "return {K: made()}",
    "str(r)", "f'{r}'", "len(r)", "bool(r)", "isinstance(r, dict)", "1 if r else 0", "r is None",
]
MAX_COINS = 7


def make_line(guards):
    if rng.random() < 0.25:
        line = rng.choice(["", "if coin(): "]) + rng.choice(WHOLE_RECORD_LINES)
    else:
        line = rng.choice(guards) + rng.choice(LINES)
    return line.replace("K", repr(rng.choice("aaabbc")))


def make_pipeline(guards):
    order = step_names(rng.randint(1, 4))
    source = "".join(function(name, [make_line(guards) for _ in range(rng.randint(1, 6))]) for name in order)
    if source.count("coin") > MAX_COINS:
        return make_pipeline(guards)
    return source, order, ["id", *(field for field in FIELDS if rng.random() < 0.5)]


class Value:
    """Its source is a step's place and a line, or None for a column."""

    def __init__(self, source):
        self.source, self.is_read = source, False

    def __repr__(self):
        self.is_read = True
        return "value"


def one_function_per_line(source):
    """Returns each step's lines, as functions that return NotImplemented unless the line returns."""
    steps = []
    for number, line in enumerate(source.splitlines(), start=1):
        if line.startswith("def"):
            steps.append([])
        else:
            steps[-1].append((number, load(function("line", [line.strip(), "return NotImplemented"]))))
    return steps


def fates(steps, columns, flip, handed_on):
    """Runs one record, and returns each field and value that it held, where that was last held, and if it was replaced.

    It adds the field, place and line of each write that outlasts its step to `handed_on`.
    """
    record, ends = {column: Value(None) for column in columns}, {}
    for place, lines in enumerate(steps):
        given = dict(record)
        for number, module in lines:

            def made(*used):
                repr(used)
                return Value((place, number))

            before = dict(record)
            module.update(coin=flip, made=made)
            result = module["line"](record)
            record = result if isinstance(result, dict) else record
            for field, value in before.items():
                ends[field, value] = (place, record.get(field, value) is not value)
            if result is not NotImplemented:
                break

        handed_on.update((field, *value.source) for field, value in record.items() if value.source)

        # Of a value that a step was given, all that counts is what the step hands on in its place.
        for field, value in given.items():
            ends[field, value] = (place, record.get(field, value) is not value)

    ends.update({held: (len(steps), False) for held in record.items()})
    return [(field, value, *end) for (field, value), end in ends.items()]


def check(source, order, columns, report):
    assert len(report.certain_steps()) == len(order), "no step computes a key"
    steps, ends, read, handed_on = one_function_per_line(source), defaultdict(set), set(), set()
    for run in every_way(lambda flip: fates(steps, columns, flip, handed_on)):
        for field, value, place, is_replaced in run:
            ends[field, value.source].add((place, is_replaced))
            if value.is_read:
                read.add((field, value.source))

    # No run reads the value, none takes it past this step, and in some run this step replaces it.
    expected = {(*value, max(places)[0]) for value, places in ends.items() if value not in read and max(places)[1]}
    reported = report.overwritten()
    assert not reported - expected, f"these aren't overwritten unread: {reported - expected}"
    assert not expected - reported, f"these are overwritten unread too: {expected - reported}"
    blamed = report.overwriting_lines()
    assert blamed <= handed_on, f"what these lines write is never handed on: {blamed - handed_on}"
    assert report.exit_code == 1 or not expected, "an overwritten value is a problem"
    return len(expected)


for guards, options in [(GUARDS, []), (GUARDS + SETTLED_GUARDS, ["--this-collection"])]:
    found = check_each([make_pipeline(guards) for _ in range(PIPELINES)], check, options)
    assert sum(found) > PIPELINES and 0 in found, "the pipelines were too much alike"
