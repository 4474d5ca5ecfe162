#!/usr/bin/env python3
"""Runs the built program on far more than the dozens of steps that the spec speaks of."""
import os
import random
import subprocess

STEPS = 300
RENAMED = 300

# Each step needs the one before it, and they're listed in a random order.
source = f"NAMES = {dict((f'column{n}', f'term{n}') for n in range(RENAMED))}\n"
source += "def step0(r):\n    for old, new in NAMES.items(): r[new] = r.pop(old)\n    r['made0'] = 1\n"
for n in range(1, STEPS):
    source += f"def step{n}(r):\n    r['made{n}'] = r.pop('made{n - 1}') + r['term{n % RENAMED}']\n"

# This one has a branch for each of some 500 districts.
source += "def district(r):\n    if code == 0: r['district'] = 0\n"
source += "".join(f"    elif code == {n}: r['district'] = {n}\n" for n in range(1, 500))

chain = [f"step{n}" for n in range(STEPS)]
order = random.Random(0).sample(chain + ["district"], STEPS + 1)
header = ",".join(f"column{n}" for n in range(RENAMED))
for name, text in [("steps.py", source), ("order.txt", "\n".join(order)), ("columns.csv", header + "\n1,2\n" * 100_000)]:
    with open(name, "w") as file:
        file.write(text)


def trace():
    return subprocess.run([os.environ["PROGRAM"], "steps.py", "order.txt", "columns.csv"], capture_output=True, text=True)


first = trace()
assert first.returncode == 1 and "uncertain" not in first.stdout, first.stderr
assert 'may add "district"' in first.stdout
proposal = first.stdout.split("Proposed order\n")[1].split("\n\n")[0]
assert [line.split()[0] for line in proposal.splitlines() if "district" not in line] == chain

# The proposal can be used as it's printed.
with open("order.txt", "w") as file:
    file.write(proposal)
second = trace()
assert second.returncode == 0 and second.stdout.endswith("No problems found.\n"), second.stdout[-2000:]
