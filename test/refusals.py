#!/usr/bin/env python3
"""Runs steps that may fail without a field, though not by KeyError. The curator has to be told."""
import itertools
import re
import textwrap

from batches import Batch, numbered
from made_up import load

# V is the field's value, or None.
USES = [
    "V.strip()", "V.strip", "V[0]", "float(V)", "int(V)", "len(V)", "V + 'x'", "'x' + V", "V * 2", "V > ''", "'' < V < 'z'",
    "'x' in V", "[c for c in V]", "str(V)", 'f"{V}"', "'%s' % V", "V == 'x'", "V in ('x', 'y')", "(V or '').strip()",
    "V and V.strip()", "V.__class__",
    "assert 'a' in r", "assert 'a' in r.keys(), 'no a'", "assert 'b' in r and 'a' in r", "assert 'a' in r or 'b' in r",
]
SETTINGS = [
    "r['c'] = USE", "if r['b']: USE", "if 'a' in r: USE", "if V is not None: USE", "if isinstance(V, str): USE",
    "try: USE\nexcept (AssertionError, AttributeError, TypeError): pass",
]

# None of these keeps the use from a record that lacks the field.
BRANCHES = [
    "if r['b']: return\nUSE", "b = r['b']\nif b: USE", "b = r.get('b')\nif notna(b): USE", "match r['b']:\n    case '1': USE",
    "str(V)\nif notna(r['b']): USE", "r['d'] = V\nif r['b']: USE", "if V or r['b']: USE", "if notna(V) or r['b']: USE",
    "if notna(V): r['d'] = 1\nif r['b']: USE", "if notna(V): r['a'] = V.strip()\nif r['b']: USE",
    "if r['b']:\n    if isna(V): return\nUSE", "if r['b']: USE\nif isna(V): return", "if V == '': return\nif r['b']: USE",
    "ok = notna(V)\nok = r['b']\nif ok: USE", "if r['b']:\n    if notna(V): USE\nelse: USE",
    "for _ in r['b']: USE", "while r['b']: USE; break", "out = dict(r)\nif out['b']: USE", "r.pop('d', 0)\nUSE",
    "if r['b']: r.pop('d', 0)\nif r['b']: USE",
]

# Each of these does, by a test that the tracer doesn't follow.
TESTS = [
    "if notna(V): USE", "if isna(V): return\nUSE", "if V == None: return\nif r['b']: USE", "if type(V) is str: USE",
    "if V in ('1', '2'): USE", "if r.get('a', '').strip(): USE", "if notna(V) or V == 'x': USE", "if notna(V): USE; USE",
    "if notna(V) or type(V) is int: USE", "if r['b'] and notna(V): USE", "if isna(V): pass\nelif r['b']: USE",
    "if notna(V):\n    if isna(V): pass\n    USE", "if None in (V, r['b']): return\nUSE", "match V:\n    case str(): USE",
    "match V:\n    case None: pass\n    case _: USE", "if all(notna(x) for x in (V, r['b'])): USE",
    "if r['b']:\n    if isna(V): return\nelif not V: return\nUSE", "ok = V is not None\nif ok: USE",
    "text = V or ''\nsize = len(text)\nif size > 0: USE", "ok = False\nif V: ok = True\nif ok: USE",
    "errors = []\nif 'a' not in r: errors.append('a')\nif not errors: USE", "seen = {}\nseen[1] = notna(V)\nif seen[1]: USE",
    "r['d'] = notna(V)\nif r['d']: USE", "if not absent(r): USE", "if {'a'} <= r.keys(): USE", "for _ in V or '': USE",
    "while notna(V): USE; break", "ok = False\nfor _ in r['b']:\n    if notna(V): ok = True\nif ok: USE",
    "if isna(V): r['a'] = '1'\nr.get('a').strip()", "r.pop('d', 0)\nif V: USE",
    "out = dict(r)\nif notna(V): out['a'] = 1; USE",
]

CLASSES = ["ValueError", "TypeError", "AttributeError", "AssertionError", "(KeyError, TypeError)", "Exception"]
HANDLERS = [
    *(f"try: USE\nexcept {classes}: pass" for classes in ["", "BaseException", *CLASSES]),
    *(f"with suppress({classes.strip('()')}): USE" for classes in CLASSES),
    "with nullcontext(): USE", "try: USE\nfinally: return", "try: USE\nfinally:\n    if r['b']: return",
    "try: USE\nexcept ValueError: raise\nexcept TypeError: pass", "try: USE\nexcept TypeError: raise\nexcept: pass",
    "try: USE\nexcept Exception:\n    if r['b']: sys.exit(1)", "try: pass\nexcept: pass\nelse: USE",
    "try: int(r['b'])\nexcept: USE", "try:\n    try: USE\n    except ValueError: pass\nexcept TypeError: pass",
    "try:\n    try: USE\n    except Exception: raise\nexcept TypeError: pass",
    "try:\n    try: USE\n    except TypeError: raise ValueError('no a')\nexcept ValueError: pass",
    "try: float(V)\nexcept TypeError: return\nUSE", "try: float(V)\nexcept TypeError: pass\nif r['b']: USE",
    "try: check(V)\nexcept ValueError: return\nUSE", "try: check(V)\nexcept ValueError: pass\nif r['b']: USE",
    "try: notna(V); USE\nexcept ValueError: pass", "try: ord(V); USE\nexcept TypeError: pass",
    "try: str(V); int(r['b'])\nexcept ValueError: return\nUSE",
]

OPERATORS = ["+", "-", "*", "/", "//", "%", "**", "<<", "&"]
OPERATIONS = [
    *(f"V {operator} 2" for operator in OPERATORS), *(f"v = V; v {operator}= 2" for operator in OPERATORS),
    *(f"x {operator}= V" for operator in OPERATORS if operator != "%"), "r['c'] = 1; r['c'] += V",
    "-V", "+V", "~V", "not V", "0 <= 1 <= V", "0 != 1 != V", "x = '%s'; x %= V",
]
LOOKUPS = ["r.get('a')", "r.pop('a', None)", "field(r, 'a')", "taken(r, 'a')"]


def crashes():
    for use, setting in itertools.product(USES, SETTINGS + BRANCHES + TESTS + HANDLERS):
        body = setting.replace("USE", use).replace("r['c'] = assert", "assert")
        yield re.sub(r"\bV\b", "r.get('a')", body)
        if "V" in use and setting in SETTINGS:
            yield re.sub(r"\bV\b", "r.get('a', '1')", body)
        yield "v = r.get('a')\n" + re.sub(r"\bV\b", "v", body)

    # The value outlives the field.
    for removal in ["r.pop('a', 0)", "r.clear()", "drop(r)"]:
        yield f"v = r.get('a')\nif not v: return\n{removal}\nv.strip()"
        yield f"v = r.get('a')\nif not v: return\nfor _ in range(2): v.strip(); {removal}"


def operations():
    """Yields each operator, in each of its forms, on a number that may be None."""
    for use, lookup in itertools.product(OPERATIONS, LOOKUPS):
        start = "x = 2\nif 'a' in r: r['a'] = 1\n"
        yield start + use.replace("V", lookup)
        yield start + f"u = {lookup}\n" + use.replace("V", "u")


# Each of these is true of a record without "a". S stands for a statement.
CHECKS = [
    "if 'a' not in r: S", "if not r.get('a'): S", "if not r.get('a', '').strip(): S", "if r.get('a') in (None, ''): S",
    "if r.get('a') == None: S", "if not isinstance(r.get('a'), str): S", "if len(r.get('a', '')) == 0: S",
    "if not r.pop('a', None): S", "if {'a', 'b'} - r.keys(): S", "if not {'a'} <= set(r): S", "if 'a' not in list(r): S",
    "has = 'a' in r\nif not has: S", "v = r.get('a') or ''\nif not v: S", "v = r.get('a')\nr.pop('b')\nif v is None: S",
    "missing = [k for k in ('a', 'b') if k not in r]\nif missing: S", "if missing := absent(r): S", "if absent(r): S",
    "errors = []\nif 'a' not in r: errors.append('a')\nif len(errors) > 0: S",
    "is_valid = True\nfor k in ('a', 'b'):\n    if k not in r: is_valid = False\nif not is_valid: S",
    "if not absent(r): return\nS", "for k in absent(r): S", "try: r['a']\nexcept KeyError: S",
]
REFUSALS = ["raise ValueError", "assert False", "sys.exit(1)", "fail('no a')"]
HELPERS = """
import sys
from contextlib import nullcontext, suppress
class Refused(ValueError): pass
def check(value): int(str(value))
def absent(record): return [k for k in ('a', 'b') if k not in record]
def drop(record): record.pop('a', 0)
def field(record, key): return record.get(key)
def taken(record, key): return record.pop(key, None)
def isna(value): return value is None
def notna(value): return value is not None
def fail(message): raise ValueError(message)
"""

# These refuse a value, and never a record for lacking a field.
VALUE_CHECKS = [
    "v = r['b']\nif len(v) > 5: S", "v = r.get('a')\nif v is None: return\nif len(v) > 5: S",
    "if 'a' in r and len(r['a']) > 5: S", "r.setdefault('a', '')\nv = r['b']\nif len(v) > 5: S",
    "str(r)\nv = r['b']\nif len(v) > 5: S",
]


def refusals(checks):
    return [check.replace("S", refusal) for check in checks for refusal in REFUSALS]


def handled_refusals():
    checks = ["if 'a' not in r: S", "if not r.get('a'): S", "if r.get('a'): return\nS"]
    ways = ["raise ValueError", "raise TypeError('no a')", "raise Refused", "assert False", "sys.exit(1)"]
    for check, way, classes in itertools.product(checks, ways, ["BaseException", *CLASSES]):
        if way != "raise Refused" or classes == "Exception":  # Any handler is taken to catch a class that isn't built in.
            body = textwrap.indent(check.replace("S", way), "    ")
            yield f"try:\n{body}\nexcept {classes}: pass"
            yield f"with suppress({classes.strip('()')}):\n{body}"
            yield f"with suppress({classes.strip('()')}), suppress(KeyError):\n{body}"

    # These refuse something else, and deal with the missing field.
    for use in ["r['a']", "float(r.get('a'))", "assert 'a' in r", "if 'a' not in r: raise KeyError"]:
        yield f"try:\n    if r['b'] == 'x': raise ValueError\n    {use}\nexcept (AssertionError, KeyError, TypeError): pass"


def failures(step, fields):
    """Yields whether the step fails, for a record that takes each of its branches."""
    for other in ["", "1"]:
        try:
            step({"b": other, **fields})
            yield False
        except (AssertionError, AttributeError, SystemExit, TypeError, ValueError):
            yield True


def main():
    may_be_uncertain = refusals(CHECKS)
    bodies = [*crashes(), *operations(), *handled_refusals(), *refusals(VALUE_CHECKS), *may_be_uncertain]
    batch = Batch(HELPERS, numbered(bodies))
    module, dropped = load(HELPERS + batch.code), batch.report.dropped()
    for body, step in zip(bodies, batch.steps):
        assert (step.name, "a") not in dropped, f"this is said to drop a:\n{step.source}"
        assert not any(failures(module[step.name], {"a": "1"})), step.source
        is_needed, is_told = any(failures(module[step.name], {})), "a" in step.fields("needs")
        # An assert after a test that isn't followed also makes the step uncertain.
        is_right = is_needed == is_told and (step.is_certain or "assert '" in body)
        truth = "can fail" if is_needed else "always works"
        step.expect(is_right or not step.is_certain and body in may_be_uncertain, f"without a the step {truth}")


main()
