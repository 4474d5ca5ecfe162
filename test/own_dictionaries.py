#!/usr/bin/env python3
"""Reads dictionaries of many origins and fates. Only one that came from the record, or becomes it, needs a field."""
import itertools
import sys

from made_up import function
from tracer import Report

HELPERS = """
def parse(x): return {'a': x} if x else {}
def parse_record(record): return {'a': 1} if c else {}
def fill(record):
    new = {}
    if c: new['a'] = 1
    return new
def first(dictionary): return dictionary['a']
"""

# Each of these makes the dictionary `d`.
OWN = [
    "d = parse(x)", "d = parse_record(r)", "d = fill(r)", "d = {}\nif c: d['a'] = 1", "d = {'b': 1}", "d = dict(b=r.get('b'))",
    "d = {}\nd.update(parse(x))", "other = parse(x)\nd = {**other}", "d = {}\nfor x in xs: d['a'] = x",
]
FROM_RECORD = ["d = dict(r)", "d = {'b': 1}\nd.update(r)", "other = {**r}\nd = other | {}", "d = {}\nif c: d |= r"]

READS = [
    "d['a']", "if d: d['a'][0]", "del d['a']", "d.pop('a')", "d['a'] += 1", "d.get('a').strip()", "first(d)",
    "if c: assert 'a' in d", "for k in ('a', 'b'): d[k]", "v = d.get('a')\nfloat(v)", "dict(d)['a']",
]
TESTS = ["if 'a' in d: f()", "if d.get('a'): f()", "try: d['a']\nexcept KeyError: pass"]
ESCAPES = ["drop_blanks(d)", "x = [d]", "x = (d[k] for k in ks)", "f(lambda: d)", "d.sort()"]

# USE stands for one of those.
POURED = [
    "USE\nr.update(d)", "r.update(d)\nUSE", "USE\nreturn {**r, **d}", "USE\nunused = {**d}",
    "if c:\n    r.update(d)\n    return r\nUSE",
]
RETURNED = ["USE\nreturn d", "USE\nif c: return d"]

# Dictionaries on separate branches share their numbers in the graph.
STARTS = ["", "if c: return dict(r)\n"]


def trace(starts, uses, fates, options=()):
    """Returns the report, and each step's place, source and description."""
    choices = itertools.product(STARTS, starts, uses, fates)
    bodies = [f"{first}{start}\n{fate.replace('USE', use)}\nif d: pass" for first, start, use, fate in choices]
    sources = {f"step{number}": function(f"step{number}", body.splitlines()) for number, body in enumerate(bodies)}
    source = HELPERS + "".join(sources.values()) + "def last(r): r['unsupplied']\n"
    report = Report(source, [*sources, "last"], ["other"], options)
    described = report.certain_steps() | report.uncertain_steps()
    return report, [(place, source, described[name]) for place, (name, source) in enumerate(sources.items())]


def expect(holds, source, described):
    if not holds:
        sys.exit(f"{source}\nThe report says {described}.")


def main():
    for options in [[], ["--this-collection"]]:
        report, steps = trace(OWN, READS + TESTS, POURED, options)
        missing = {place for place, _ in report.missing()}
        for place, source, described in steps:
            expect(not any(line.startswith(("needs", "uncertain")) for line in described), source, described)
            expect(place not in missing, source, "that a field is missing")
            settled = report.settled(place, "finds") | report.settled(place, "doesn't find")
            expect(not settled, source, f"that the collection settles {settled}")

    for starts, fates in [(FROM_RECORD, POURED + RETURNED), (OWN, RETURNED)]:
        # The last read is of a copy, which is only the record's if the original came from it.
        for _, source, described in trace(starts, READS if starts is FROM_RECORD else READS[:-1], fates)[1]:
            expect(any(line.startswith("needs") and '"a"' in line for line in described), source, described)

    for starts, is_record in [(OWN, False), (FROM_RECORD, True)]:
        for _, source, described in trace(starts, ESCAPES, POURED[:3])[1]:
            doubts = [line for line in described if line.startswith("uncertain")]
            expect(doubts and (is_record or not any("the record" in line for line in doubts)), source, described)
            expect(not is_record or not any("its own" in line for line in doubts), source, described)


main()
