#!/usr/bin/env python3
"""Reads dictionaries of many origins and fates. Only one that came from the record, or becomes it, needs a field."""
import itertools

from batches import Batch, numbered

HELPERS = """
def parse(x): return {'a': x} if x else {}
def parse_record(record): return {'a': 1} if c else {}
def fill(record):
    new = {}
    if c: new['a'] = 1
    return new
def first(dictionary): return dictionary['a']
"""

# Each of these makes the dictionary `d`.
OWN = [
    "d = parse(x)", "d = parse_record(r)", "d = fill(r)", "d = {}\nif c: d['a'] = 1", "d = {'b': 1}", "d = dict(b=r.get('b'))",
    "d = {}\nd.update(parse(x))", "other = parse(x)\nd = {**other}", "d = {}\nfor x in xs: d['a'] = x",
]
FROM_RECORD = ["d = dict(r)", "d = {'b': 1}\nd.update(r)", "other = {**r}\nd = other | {}", "d = {}\nif c: d |= r"]

READS = [
    "d['a']", "if d: d['a'][0]", "del d['a']", "d.pop('a')", "d['a'] += 1", "d.get('a').strip()", "first(d)",
    "if c: assert 'a' in d", "for k in ('a', 'b'): d[k]", "v = d.get('a')\nfloat(v)", "dict(d)['a']",
]
TESTS = ["if 'a' in d: f()", "if d.get('a'): f()", "try: d['a']\nexcept KeyError: pass"]
ESCAPES = ["drop_blanks(d)", "x = [d]", "x = (d[k] for k in ks)", "f(lambda: d)", "d.sort()"]

# USE stands for one of those.
POURED = [
    "USE\nr.update(d)", "r.update(d)\nUSE", "USE\nreturn {**r, **d}", "USE\nunused = {**d}",
    "if c:\n    r.update(d)\n    return r\nUSE",
]
RETURNED = ["USE\nreturn d", "USE\nif c: return d"]

# Dictionaries on separate branches share their numbers in the graph.
STARTS = ["", "if c: return dict(r)\n"]


def trace(starts, uses, fates, options=()):
    choices = itertools.product(STARTS, starts, uses, fates)
    bodies = [f"{first}{start}\n{fate.replace('USE', use)}\nif d: pass" for first, start, use, fate in choices]
    return Batch(HELPERS, numbered(bodies), options)


def main():
    for options in [[], ["--this-collection"]]:
        batch = trace(OWN, READS + TESTS, POURED, options)
        missing = {place for place, _ in batch.report.missing()}
        for step in batch.steps:
            step.expect(step.is_certain and not step.fields("needs"), "the dictionary is the step's own")
            step.expect(step.place not in missing, "also that a field is missing")
            settled = batch.report.settled(step.place, "finds") | batch.report.settled(step.place, "doesn't find")
            step.expect(not settled, f"also that the collection settles {settled}")

    for starts, fates in [(FROM_RECORD, POURED + RETURNED), (OWN, RETURNED)]:
        # The last read is of a copy, which is only the record's if the original came from it.
        for step in trace(starts, READS if starts is FROM_RECORD else READS[:-1], fates).steps:
            step.expect("a" in step.fields("needs"), "the step needs a")

    for starts, wrong_words in [(OWN, "the record"), (FROM_RECORD, "its own")]:
        for step in trace(starts, ESCAPES, POURED[:3]).steps:
            doubts = [line for line in step.described if line.startswith("uncertain")]
            step.expect(doubts, "the dictionary goes out of sight")
            step.expect(not any(wrong_words in line for line in doubts), f"the dictionary isn't {wrong_words}")


main()
