#!/usr/bin/env python3
"""Puts some of many steps that test for their fields out of place, and expects --this-collection to find an order."""
from made_up import function, load, rng
from tracer import Report, check_each

OPTION = ["--this-collection"]

# The record has the fields {a} and {b}, and never has {never}.
BODIES = [
    "if {a} in r: r[{new}] = r[{a}]", "if {a} in r: r[{new}] = r.pop({a})", "if {a} in r and {b} in r: r[{new}] = 1",
    "if {a} not in r: return\nr[{new}] = r[{a}]", "r[{new}] = r[{a}], r[{b}]", "r[{new}] = r[{a}]",
    "if {a} in r: r[{new}] = r[{b}]", "if {a} in r: r[{a}] = str(r[{a}])", "if {never} in r: r[{a}] = r.pop({b})",
    "if {a} not in r and {never} not in r: raise ValueError", "for k, v in r.items(): r[k] = str(v)",
]


def make_pipeline(steps, out_of_place, names, filters=0):
    columns = [f"old{n}" for n in range(0, names, 2)]
    source = f"NAMES = {dict((f'old{n}', f'term{n}') for n in range(names))}\n"
    source += function("step0", ["for old, new in NAMES.items():", "    if old in r: r[new] = r.pop(old)"])
    record = dict.fromkeys(columns)
    load(source)["step0"](record)
    for n in range(1, steps):
        a, b = rng.sample(list(record)[-6:], 2)
        body = rng.choice(BODIES).format(a=repr(a), b=repr(b), new=f"'made{n}'", never=f"'never{n}'")
        step = function(f"step{n}", body.splitlines())
        load(step)[f"step{n}"](record)
        source += step

    order = [f"step{n}" for n in range(steps)]
    for _ in range(out_of_place):
        order.insert(rng.randrange(steps), order.pop(rng.randrange(steps)))

    # This step unsettles every test after it, so it belongs near the end.
    source += function("drop_blanks", ["return {k: v for k, v in r.items() if v}"])
    for _ in range(filters):
        order.insert(rng.randrange(steps), "drop_blanks")
    return source, order, columns


def check(source, order, columns, report):
    if not report.section("Missing fields"):
        return False
    assert sorted(report.proposal()) == sorted(order), "there's an order that works"
    pasted = Report(source, report.proposal(), columns, OPTION)
    assert not pasted.section("Missing fields"), f"the proposal gets this report:\n{pasted.text}"
    return True


if __name__ == "__main__":
    sizes = [(40, 4, 40), (60, 8, 40)] * 8 + [(150, 8, 300)] + [(40, 0, 40, 3)] * 8
    proposed = check_each([make_pipeline(*size) for size in sizes], check, OPTION)
    assert sum(proposed) > len(sizes) / 2, "too few of the orders were spoiled"
