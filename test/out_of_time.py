#!/usr/bin/env python3
"""Gives the search for an order far more than it can do in its 30 seconds. Report checks that it stops quietly."""
import random

from tracer import Report

# A fast machine can just finish with 1,500.
STEPS = 3000

source = "".join(f"def step{n}(r): r['made{n + 1}'] = r['made{n}']\n" for n in range(STEPS))
report = Report(source, random.Random(0).sample([f"step{n}" for n in range(STEPS)], STEPS), ["id", "made0"])
assert report.exit_code == 1 and "taking too long" in report.section("No order is proposed"), report.text[-500:]
