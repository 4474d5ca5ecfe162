#!/usr/bin/env python3
"""Runs steps whose tests rule out a branch, and expects exactly the needs and guarantees that they really have."""
import itertools
import sys

from made_up import FIELDS, function, load
from tracer import Report

VALUES = [None, "x", 1, 1.5, [], {}]


def type_tests():
    """Yields steps that test the type of a field that may not be there."""
    lookups = ["r.get('a')", "v", "(w := r.get('a'))", "r.get('a', None)"]
    types = ["str", "int", "float", "list", "dict", "(int, float)", "(str, (list, dict))", "int | str"]
    shapes = [
        "if T: r['a']", "if not T: r['a']", "if not T: return\ndel r['a']", "T and r['a']", "r['b'] = r['a'] if T else 0",
        "if not T: r['a'] = 1", "if not T and 'a' in r: r['b']", "if T or 'a' not in r: r['b'] = 1",
    ]
    for shape, lookup, kind in itertools.product(shapes, lookups, types):
        yield "v = r.get('a')\n" + shape.replace("T", f"isinstance({lookup}, {kind})")

    # These can hold without the field.
    for kind in ["object", "(str, type(None))", "str | None"]:
        yield f"if isinstance(r.get('a'), {kind}): r['a']"
    for arguments in ["r.get('a', ''), str", "r.get('a', []), list", "r.get('c'), str"]:
        yield f"if isinstance({arguments}): r['a']"
    yield "v = r.get('a')\nr.pop('a', 0)\nif isinstance(v, str): r['a']"
    yield "str = object\nif isinstance(r.get('a'), str): r['a']"


def records():
    for values in itertools.product(["absent", *VALUES], repeat=len(FIELDS)):
        yield {field: value for field, value in zip(FIELDS, values) if value != "absent"}


def truth(step):
    """Returns the fields that the step needs, and those that it guarantees."""
    needs, always_there = set(), set(FIELDS)
    for record in records():
        try:
            step(record)
            always_there &= record.keys()
        except KeyError as error:
            needs.add(error.args[0])
    return needs, always_there - needs


def main():
    sources = {f"step{number}": function(f"step{number}", body.splitlines()) for number, body in enumerate(type_tests())}
    source = "".join(sources.values())
    report = Report(source + "def last(r): r['unsupplied']\n", [*sources, "last"], ["other"])

    module, certain = load(source), report.certain_steps()
    for name in sources:
        assert name in certain, f"this is uncertain:\n{sources[name]}"
        for verb, fields in zip(["needs", "adds"], truth(module[name])):
            if fields != {field for field in FIELDS for line in certain[name] if line.startswith(verb) and f'"{field}"' in line}:
                sys.exit(f"{sources[name]}\nThe report says {certain[name]}, but the step {verb} {sorted(fields)}.")


main()
