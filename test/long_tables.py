#!/usr/bin/env python3
"""Traces steps that loop over a table of thousands of names, and may write the same field on every turn."""
import time

from made_up import function
from tracer import Report

TABLE = f"NAMES = {dict((f'old{n}', f'new{n}') for n in range(6000))}\n"
BODIES = [
    "if old in r['locality']: r['canton'] = new",
    "r['locality'] = r['locality'].replace(old, new)",
    "if r['locality'] == old: r['locality'] = new",
    "if old in r['locality']: r.update(canton=new); break",
    "if old in r['locality']: r.setdefault('canton', new)",
    "try: r['canton'] = look_up(r['locality'], new)\nexcept ValueError: pass",
]

for body in BODIES:
    start = time.monotonic()
    step = function("step", ["for old, new in NAMES.items():", *(f"    {line}" for line in body.splitlines())])
    report = Report(TABLE + step, ["step"], ["id", "locality"])
    assert report.text.endswith("No problems found.\n"), report.text

    # Each takes a second or two. Work that grows as the square of the table takes over a minute.
    assert time.monotonic() - start < 30, f"this took {time.monotonic() - start:.0f} s:\n{step}"

# A variable may hold any of these fields. Following each through every turn would take their square.
for body in ["if old in r: v = r.get(old)", "v = r.get(old)\n    if v: break"]:
    start, names = time.monotonic(), [f"old{n}" for n in range(400)]
    step = function("step", f"v = None\nfor old in {names}:\n    {body}\nif v: r['name'] = v.strip()".splitlines())
    report = Report(step, ["step"], ["id", "locality"], ["--this-collection"])
    assert report.text.endswith("No problems found.\n"), report.text[-500:]
    assert time.monotonic() - start < 30, f"this took {time.monotonic() - start:.0f} s:\n{body}"

# With --this-collection, looking for suppliers of these fields once took the cube of their number.
start = time.monotonic()
step = function("step", [f"for name in {[f'old{n}' for n in range(600)]}:", "    if name not in r: raise ValueError"])
assert len(Report(step, ["step"], ["id", "locality"], ["--this-collection"]).missing()) == 600
assert time.monotonic() - start < 60, f"checking for 600 fields took {time.monotonic() - start:.0f} s"
