#!/usr/bin/env python3
"""Runs steps that stop the run through helpers. Each is told of as if it raised there itself, or else is uncertain."""
import itertools

from batches import Batch, numbered
from made_up import load

DEPTH = 300

HELPERS = """
import contextlib, sys
import sys
STRICT = True
def raises(why): raise ValueError(why)
def exits(why): print(end=''); sys.exit(why)
def asserts(why): assert False, why
def imports(why):
    from sys import exit as leave
    leave(why)
def spreads(*parts): return exits(parts)
def either(why):
    if STRICT: raises(why)
    else: raise ValueError
def converts(why):
    try: raises(why)
    except ValueError: exits(why)
def cleans_up(why):
    try: str(why)
    finally: raises(why)
def is_given(record, why): exits(len(record))
def deep0(why): exits(why)
def may_exit(why):
    if STRICT: exits(why)
def may_raise(why): STRICT and raises(why)
def calls_one(*why): may_exit(why)
def again(why): return again('') if why else raises(why)
@contextlib.nullcontext(lambda function: function).__enter__()
def decorated(why): raises(why)
class Checker:
    def refuse(self, why): exits(why)
def returns(why): return why
def calls_that(why): returns(why)
""" + "".join(f"def deep{n + 1}(why): deep{n}(why)\n" for n in range(DEPTH))

ALWAYS = [
    "raises('no')", "exits('no')", "asserts(why='no')", "imports('no')", "spreads(*'no')", "either('no')", "converts('no')",
    "cleans_up('no')", "is_given(r, 'no')", f"deep{DEPTH}('no')", "return exits('no')", "r['c'] = str(raises('no'))",
    "import sys; sys.exit(1)", "import sys as system; system.exit(1)", "from sys import exit; exit(1)", "sys.exit(1)",
]
MAYBE = [
    "may_exit('no')", "may_raise('no')", "calls_one('no')", "again('no')", "decorated('no')", "Checker().refuse('no')", "inner()",
]
NEVER = ["returns('no')", "calls_that('no')"]

# S stands for one of those.
CHECKS = [
    "if 'a' not in r: S", "if not r.get('a'): S", "v = r.get('a')\nif v is not None: return\nS",
    "try: r['a']\nexcept KeyError: S", "try: float(r.get('a'))\nexcept TypeError: S",
    "if r['b']:\n    try: r['a']\n    except KeyError: S",
]
HANDLERS = ["ValueError", "SystemExit", "AssertionError", "Exception"]


def bodies(stops):
    for stop, check in itertools.product(stops, CHECKS):
        lines = ["def inner(): exits('no')"] * (stop == "inner()") + check.replace("S", stop).splitlines()
        yield lines
        for handler in HANDLERS:
            yield ["try:", *(f"    {line}" for line in lines), f"except {handler}: pass"]


def can_stop(step, fields):
    try:
        for other in ["", "1"]:
            step({"b": other, **fields})
    except (AssertionError, SystemExit, ValueError):
        return True
    return False


def main():
    for stops in [ALWAYS, MAYBE, NEVER]:
        batch = Batch(HELPERS, numbered(["\n".join(lines) for lines in bodies(stops)]))
        module = load(HELPERS + batch.code)
        for step in batch.steps:
            assert not can_stop(module[step.name], {"a": "1"}), step.source
            is_needed, is_told = can_stop(module[step.name], {}), "a" in step.fields("needs")
            is_right = not step.is_certain and not is_told if stops is MAYBE else step.is_certain and is_told == is_needed
            truth = "can stop the run" if is_needed else "always works"
            step.expect(is_right, f"without a the step {truth}")


main()
