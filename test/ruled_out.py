#!/usr/bin/env python3
"""Runs made-up pipelines for real, and checks that no record takes a branch that --this-collection rules out.

The proof of that stops at the graphs. This also covers Python's side, and the keys that uncertain steps compute.
"""
import itertools
import re
from contextlib import suppress

from made_up import FIELDS, HELPERS, Maker, coin, load, rng, step_names
from tracer import check_each

PIPELINES = 200

RENAMES = ["if K in R: R[L] = R.pop(K)", "R[K] = 1", "R.pop(K, 0)", "R.update(implied(S, K, L))"] * 4
UNCERTAIN = [
    "R[computed()] = 1", "R.pop(computed(), 0)", "R.popitem()", "spoil(R)", "out = R if C else S",
    "if K not in R: R[computed()] = 1", "if K in R: R.pop(computed(), 0)", "if C: R[computed()] = R.pop(computed(), 0)",
    "for k in list(R): S[k] = V", "for k in list(R): R.pop(K, 0); R[k] = 1", "for k in list(R): out = {K: 1}; out[k] = 1",
    "return {k: V for k in list(R)}", "return {k: x for k, x in R.items() if coin()}", "R |= {k: V for k in list(S)}",
]


def make_maker(statements):
    maker = Maker(statements=statements, conditions=["K in R", "K not in R"] * 4, blocks=[["if C:", "else:"]] * 6)
    # A handler of KeyError would turn the marks below into tests.
    maker.blocks = [block for block in maker.blocks if not re.search("KeyError|Exception", " ".join(block))]
    return maker


makers = [make_maker(RENAMES), make_maker(RENAMES + UNCERTAIN)]


def make_pipeline():
    """Each block starts by reading a mark of its own. No record has it, so it's missing unless the block is ruled out."""
    order, numbers = step_names(rng.randint(1, 3)), itertools.count()
    source = "".join(rng.choice(makers).step(name, depth=rng.randint(1, 2)) for name in order)
    source = re.sub(r":\n( +)", lambda start: f":\n{start[1]}r['mark{next(numbers)}']\n{start[1]}", source)
    return HELPERS + source, order, ["id", *(field for field in FIELDS if coin())]


def spoil(record):
    record.pop(rng.choice(FIELDS), None)
    record[rng.choice(FIELDS)] = 1


def check(source, order, columns, report):
    taken = set()
    runnable = re.sub(r"r\[('mark\d+')\]", r"take(\1)", source)
    module = load(runnable, take=taken.add, computed=lambda: rng.choice(FIELDS), spoil=spoil)
    for _ in range(150):
        record = {column: rng.choice([None, "x"]) for column in columns}
        with suppress(KeyError, ValueError, AssertionError, TypeError):
            for name in order:
                result = module[name](record)
                record = record if result is None else result

    ruled_out = set(re.findall(r'"(mark\d+)"', report.section("Steps"))) - {field for _, field in report.missing()}
    assert not taken & ruled_out, f"a record gets to {taken & ruled_out}"
    return len(ruled_out)


ruled_out = sum(check_each([make_pipeline() for _ in range(PIPELINES)], check, ["--this-collection"]))
assert ruled_out >= PIPELINES / 5, f"only {ruled_out} branches were ruled out"
