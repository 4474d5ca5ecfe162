#!/usr/bin/env python3
"""Runs steps whose tests rule out a branch, and expects exactly the needs and guarantees that they really have."""
import itertools

from batches import Batch, numbered
from made_up import FIELDS, load

VALUES = [None, "x", 1, 1.5, [], {}]

TABLES = """
KEYS = ('a', 'b')
LISTED = ['b', 'a']
NAMES = {'a': 'c', 'b': 'b'}
PAIRS = (('a', 'c'), ('b', 'b'))
def move(record, old, new):
    if old != new: record[new] = record.pop(old)
"""

# The first is traced, and the report has to hold for all of them.
SETTINGS = [
    f"ONE = {key!r}\nSOME = ({key!r},)\nOTHER = dict(a={key!r}, b={key!r})\nOPTIONS = dict(keys=('a', 'b'), skip={key!r})\n"
    f"WANTED = (('a', {key == 'a'}), ('b', {key == 'b'}))\n"
    for key in FIELDS
]


def type_tests():
    """Yields steps that test the type of a field that may not be there."""
    lookups = ["r.get('a')", "v", "(w := r.get('a'))", "r.get('a', None)"]
    types = ["str", "int", "float", "list", "dict", "(int, float)", "(str, (list, dict))", "int | str"]
    shapes = [
        "if T: r['a']", "if not T: r['a']", "if not T: return\ndel r['a']", "T and r['a']", "r['b'] = r['a'] if T else 0",
        "if not T: r['a'] = 1", "if not T and 'a' in r: r['b']", "if T or 'a' not in r: r['b'] = 1",
    ]
    for shape, lookup, kind in itertools.product(shapes, lookups, types):
        yield "v = r.get('a')\n" + shape.replace("T", f"isinstance({lookup}, {kind})")

    # These can hold without the field.
    for kind in ["object", "(str, type(None))", "str | None"]:
        yield f"if isinstance(r.get('a'), {kind}): r['a']"
    for arguments in ["r.get('a', ''), str", "r.get('a', []), list", "r.get('c'), str"]:
        yield f"if isinstance({arguments}): r['a']"
    yield "v = r.get('a')\nr.pop('a', 0)\nif isinstance(v, str): r['a']"
    yield "str = object\nif isinstance(r.get('a'), str): r['a']"


def table_tests():
    """Yields steps that loop over a module's table, and pick some of its keys."""
    of_keys = ["k == 'a'", "'a' == k", "k != 'a'", "'b' != k", "k in ('a', 'c')", "k not in ['a']", "k in ()", "k == 'c'"]
    of_pairs = ["k == new", "k != new", "new == 'c'", "new not in ('b',)", "k != new and k != 'b'"]
    of_settings = ["k == ONE", "ONE != k", "k in SOME", "k not in (ONE,)", "k == OTHER[k]", "k == OPTIONS['skip']"]
    key_loops = ["k in KEYS", "k in LISTED", "k in NAMES", "k in NAMES.keys()", "k in OPTIONS['keys']", "k in ('a', 'b')"]
    choices = [
        *itertools.product(key_loops, of_keys + of_settings),
        *itertools.product(["k, new in NAMES.items()", "k, new in PAIRS"], of_keys + of_pairs + of_settings),
        *itertools.product(["k in NAMES.values()"], of_keys),
        *itertools.product(["k in NAMES", "k in NAMES.keys()"], ["k != NAMES[k]", "NAMES[k] == 'c'"]),
        ("k, on in WANTED", "on"), ("k, on in WANTED", "on == True"), ("k, on in WANTED", "k == 'a' or on"),
        ("k, mode in (('a', ONE),)", "mode == 'a'"),
    ]
    for (loop, test), use in itertools.product(choices, ["r[k]", "r[k] = 1"]):
        yield f"for {loop}:\n    if {test}: {use}"
        yield f"for {loop}:\n    if {test}: continue\n    {use}"
    for loop, test in choices:
        yield f"[r[k] for {loop} if {test}]"
    yield "for k, new in PAIRS: move(r, k, new)"
    yield "for k in KEYS:\n    if k == 'b': break\n    r[k] = 1"
    yield "for k in KEYS:\n    mode = k if r.get('c') else ONE\n    if mode == 'a': r[k] = 1"


def records():
    for values in itertools.product(["absent", *VALUES], repeat=len(FIELDS)):
        yield {field: value for field, value in zip(FIELDS, values) if value != "absent"}


def truth(modules, name):
    """Returns the fields that the step needs, and those that it guarantees."""
    needs, always_there = set(), set(FIELDS)
    for module in modules:
        for record in records():
            try:
                module[name](record)
                always_there &= record.keys()
            except KeyError as error:
                needs.add(error.args[0])
    return needs, always_there - needs


def main():
    batch = Batch(SETTINGS[0] + TABLES, numbered([*type_tests(), *table_tests()]))
    modules = [load(settings + TABLES + batch.code) for settings in SETTINGS]
    for step in batch.steps:
        step.expect(step.is_certain, "the step can be followed")
        for verb, fields in zip(["needs", "adds"], truth(modules, step.name)):
            step.expect(step.fields(verb) == fields, f"the step {verb} {sorted(fields)}")


main()
