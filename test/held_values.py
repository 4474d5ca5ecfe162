#!/usr/bin/env python3
"""Makes up steps that look a field up, and use the result later.

Unrelated work in between mustn't change what a step needs. And where its tests are followed, that's just what it really needs.
"""
import sys

from batches import Batch, numbered
from made_up import every_way, function, load, rng

STEPS = 1000

HELPERS = """
def tidy(word): return word
def drop(record, key): record.pop(key, 0)
def words(): return ['x'] * coin()
"""

# The field is "a". WORK stands for lines that have nothing to do with it, and TEXT for such an expression.
WORK = [
    "r.copy()", "r.pop('d', 0)", "drop(r, 'd')", "for w in words(): pass", "for w in words(): r.pop('d', 0)",
    "x = [tidy(w) for w in words()]", "x = ''.join(tidy(w) for w in words())", "x = words()\nwhile x: x.pop()",
    "if coin():\n    for w in words(): drop(r, 'd')", "try: x = [tidy(w) for w in words()]\nexcept ValueError: pass",
    "out = dict(r)\nout.pop('a', 0)\nout.clear()\ndel out",
]
TEXTS = ["r.pop('d', '1')", "''.join([tidy(w) for w in words()])", "str(len(dict(r)))"]

GETS = [
    "v = r.get('a')", "v = r.get('a')", "v = r.get('a', '')", "v = r.get('a') if coin() else text()",
    "if 'c' in r: v = r.get('a')\nelse: v = text()", "if 'a' in r: v = r.get('a')\nelse: v = text()",
    "v = text()\nfor _ in words(): v = r.get('a')",
]
POPS = ["v = r.pop('a', None)", "v = r.pop('a', None) if coin() else text()"]
CHANGES = [
    "WORK", "WORK", "WORK", "if coin(): v = text()", "if not v: v = text()", "if 'c' not in r: v = text()",
    "if isinstance(v, str): v = text()", "v = v if v else text()", "u = v\nv = text()\nWORK\nif coin(): v = u",
    "for _ in words(): v = text()", "if not v: return", "if v:\n    WORK\nelif coin():\n    WORK\n    v = text()",
]
USES = [
    "v.strip()", "r['e'] = v + TEXT", "r['e'] = TEXT + v", "if v != '': len(v)", "if v: len(v)", "if coin(): len(v)",
    "for _ in words():\n    WORK\n    v.strip()", "try: v.strip()\nexcept AttributeError: pass",
    "try: v.strip()\nexcept ValueError: pass",
]
READS = ["if v: r['a']", "if not v: return\nWORK\nr.pop('a')", "for _ in words():\n    WORK\n    if v: r['a']"]

# The tracer doesn't know all that these do.
VAGUE_CHANGES = [
    "if isna(v): v = text()", "if isna(v):\n    WORK", "if isna(v):\n    WORK\n    r['a'] = 1", "if isna(v): return",
    "r.pop('a', 0)", "if coin(): r.pop('a', 0)", "r['a'] = 1", "r.setdefault('a', 1)", "new = {}\nnew['a'] = 1\nr.update(new)",
    "if coin(): v = r.get('b')", "if v is None: raise ValueError",
]


class Text(str):
    """Each test of it may go either way, as the tracer has to assume."""

    def __bool__(self):
        return Text.flip()


def make_lines(more_changes):
    start = rng.choice(GETS + POPS)
    changes = rng.choices(CHANGES + more_changes, k=rng.randint(1, 3))
    return "\n".join([start, *changes, rng.choice(USES + READS * (start in GETS))]).splitlines()


def with_work(lines, work=WORK, texts=TEXTS):
    for line in lines:
        indent, is_work, _ = line.partition("WORK")
        if is_work:
            yield from (indent + part for part in rng.choice(work).splitlines())
        else:
            yield line.replace("TEXT", rng.choice(texts))


def trace(bodies, options):
    """Returns each step's source, and the fields that it's said to be missing. The columns are "c" and "other"."""
    # This puts the record back as it was.
    reset = function("reset", ["return {'c': 1}"])
    batch = Batch(HELPERS + reset, numbered(["\n".join(lines) for lines in bodies]), options, ["c", "other"], ["reset"])
    gaps = batch.report.missing()
    return [(step.source, {field for field in "ab" if (step.place, field) in gaps}) for step in batch.steps]


def can_fail(source, records):
    module = load(HELPERS + source.replace(source[4 : source.index("(")], "step", 1), text=lambda: Text("1"))

    def run(flip, record):
        module["coin"] = Text.flip = flip
        try:
            module["step"](dict(record))
        except (AttributeError, KeyError, TypeError):
            return True
        return False

    return any(any(every_way(lambda flip: run(flip, record))) for record in records)


def main():
    for options, records in [([], [{}, {"c": 1}]), (["--this-collection"], [{"c": 1}])]:
        steps = trace([with_work(make_lines([])) for _ in range(STEPS)], options)
        for source, missing in steps:
            if bool(missing) != can_fail(source, records):
                sys.exit(f"{source}\nWith {options}, the report says that {missing or 'nothing'} is missing. That's wrong.")
        assert STEPS / 5 < sum(bool(missing) for _, missing in steps) < STEPS * 4 / 5, "the steps were too much alike"

        bodies = [make_lines(VAGUE_CHANGES) for _ in range(STEPS)]
        plain = trace([with_work(lines, ["pass"], ["'1'"]) for lines in bodies], options)
        for (source, missing), (_, expected) in zip(trace(map(with_work, bodies), options), plain):
            if missing != expected:
                sys.exit(f"{source}\nWith {options}, {list(missing)} are missing. Without the work, {list(expected)} are.")


main()
