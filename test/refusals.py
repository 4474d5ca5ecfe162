#!/usr/bin/env python3
"""Runs steps that may fail without a field, though not by KeyError. A step that always does has to need it."""
import itertools
import sys

from made_up import function, load
from tracer import Report

# V is the field's value, or None.
USES = [
    "V.strip()", "V.strip", "V[0]", "float(V)", "int(V)", "len(V)", "V + 'x'", "'x' + V", "V * 2", "V > ''", "'' < V < 'z'",
    "'x' in V", "[c for c in V]", "str(V)", 'f"{V}"', "'%s' % V", "V == 'x'", "V in ('x', 'y')", "(V or '').strip()",
    "V and V.strip()", "V.__class__",
]
SETTINGS = [
    "r['c'] = USE", "if r['b']: USE", "if 'a' in r: USE", "if V is not None: USE", "if isinstance(V, str): USE",
    "try: USE\nexcept (AttributeError, TypeError): pass",
]


def crashes():
    for use, setting in itertools.product(USES, SETTINGS):
        body = setting.replace("USE", use)
        yield body.replace("V", "r.get('a')")
        yield body.replace("V", "r.get('a', '1')")
        yield "v = r.get('a')\n" + body.replace("V", "v")


def always_fails(step, fields):
    for other in ["", "1"]:
        try:
            step({"b": other, **fields})
            return False
        except (AttributeError, TypeError):
            pass
    return True


def main():
    bodies = list(crashes())
    sources = {f"step{number}": function(f"step{number}", body.splitlines()) for number, body in enumerate(bodies)}
    source = "".join(sources.values())
    report = Report(source, sources, ["b", "c"])

    module, certain, missing = load(source), report.certain_steps(), report.missing()
    for place, name in enumerate(sources):
        assert not always_fails(module[name], {"a": "1"}), sources[name]
        is_needed, is_told = always_fails(module[name], {}), (place, "a") in missing
        if name not in certain or is_needed != is_told:
            truth = "always fails" if is_needed else "can work"
            sys.exit(f"{sources[name]}\nThe report says {certain.get(name, 'uncertain')}, but without a the step {truth}.")


main()
