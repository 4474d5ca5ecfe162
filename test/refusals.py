#!/usr/bin/env python3
"""Runs steps that may fail without a field, though not by KeyError. The curator has to be told."""
import itertools
import sys

from made_up import function, load
from tracer import Report

# V is the field's value, or None.
USES = [
    "V.strip()", "V.strip", "V[0]", "float(V)", "int(V)", "len(V)", "V + 'x'", "'x' + V", "V * 2", "V > ''", "'' < V < 'z'",
    "'x' in V", "[c for c in V]", "str(V)", 'f"{V}"', "'%s' % V", "V == 'x'", "V in ('x', 'y')", "(V or '').strip()",
    "V and V.strip()", "V.__class__",
]
SETTINGS = [
    "r['c'] = USE", "if r['b']: USE", "if 'a' in r: USE", "if V is not None: USE", "if isinstance(V, str): USE",
    "try: USE\nexcept (AttributeError, TypeError): pass",
]


def crashes():
    for use, setting in itertools.product(USES, SETTINGS):
        body = setting.replace("USE", use)
        yield body.replace("V", "r.get('a')")
        yield body.replace("V", "r.get('a', '1')")
        yield "v = r.get('a')\n" + body.replace("V", "v")


# Each of these is true of a record without "a". S stands for a statement.
CHECKS = [
    "if 'a' not in r: S", "if not r.get('a'): S", "if not r.get('a', '').strip(): S", "if r.get('a') in (None, ''): S",
    "if r.get('a') == None: S", "if not isinstance(r.get('a'), str): S", "if len(r.get('a', '')) == 0: S",
    "if not r.pop('a', None): S", "if {'a', 'b'} - r.keys(): S", "if not {'a'} <= set(r): S", "if 'a' not in list(r): S",
    "has = 'a' in r\nif not has: S", "v = r.get('a') or ''\nif not v: S", "v = r.get('a')\nr.pop('b')\nif v is None: S",
    "missing = [k for k in ('a', 'b') if k not in r]\nif missing: S", "if missing := absent(r): S", "if absent(r): S",
    "errors = []\nif 'a' not in r: errors.append('a')\nif len(errors) > 0: S",
    "is_valid = True\nfor k in ('a', 'b'):\n    if k not in r: is_valid = False\nif not is_valid: S",
    "if not absent(r): return\nS", "for k in absent(r): S", "try: r['a']\nexcept KeyError: S",
]
REFUSALS = ["raise ValueError", "assert False", "sys.exit(1)", "fail('no a')"]
HELPERS = """
import sys
def absent(record): return [k for k in ('a', 'b') if k not in record]
def fail(message): raise ValueError(message)
"""

# These refuse a value, and never a record for lacking a field.
VALUE_CHECKS = [
    "v = r['b']\nif len(v) > 5: S", "v = r.get('a')\nif v is None: return\nif len(v) > 5: S",
    "if 'a' in r and len(r['a']) > 5: S", "r.setdefault('a', '')\nv = r['b']\nif len(v) > 5: S",
    "str(r)\nv = r['b']\nif len(v) > 5: S",
]


def refusals(checks):
    return [check.replace("S", refusal) for check in checks for refusal in REFUSALS]


def always_fails(step, fields):
    for other in ["", "1"]:
        try:
            step({"b": other, **fields})
            return False
        except (AssertionError, AttributeError, SystemExit, TypeError, ValueError):
            pass
    return True


def main():
    may_be_uncertain = refusals(CHECKS)
    bodies = [*crashes(), *refusals(VALUE_CHECKS), *may_be_uncertain]
    sources = {f"step{number}": function(f"step{number}", body.splitlines()) for number, body in enumerate(bodies)}
    source = HELPERS + "".join(sources.values())
    report = Report(source + "def last(r): r['unsupplied']\n", [*sources, "last"], ["other"])

    module, certain = load(source), report.certain_steps()
    for body, name in zip(bodies, sources):
        assert not always_fails(module[name], {"a": "1"}), sources[name]
        is_needed = always_fails(module[name], {})
        is_told = any(line.startswith("needs") and '"a"' in line for line in certain.get(name, []))
        is_right = is_needed == is_told if name in certain else body in may_be_uncertain
        if not is_right:
            truth = "always fails" if is_needed else "can work"
            sys.exit(f"{sources[name]}\nThe report says {certain.get(name, 'uncertain')}, but without a the step {truth}.")


main()
