#!/usr/bin/env python3
"""Makes up helpers that return dictionaries. It runs steps that call them, and compares them with steps that don't."""
import re
from collections import Counter

from batches import Batch
from made_up import HELPERS, Maker, function, rng, step_names
from real_runs import CONSTANTS, check_certain, load_steps
from tracer import Report, check_each

STEPS = 1200
PIPELINES = 100

# In a helper, `r` is the record or else a dictionary of its own.
RETURNS = [
    "return {K: V}", "return {K: 1, L: 2}", "return {}", "return dict(a=V)", "return {K: 1} if C else {L: 1}",
    "return {**inner(r), K: 1}", "return inner(r) | {K: 1}", "return inner(r)", "return {**outside(0), **inner(r)}",
    "new = {K: 1}", "new = {K: V, L: 1}", "return new", "return {**new, K: 1}",
]
OTHERS = ["r[K] = 1", "r.pop(K, 0)", "raise ValueError", "risky()", "risky()"]
SPOILERS = ["return", "return {computed(): 1, K: 1}", "new.pop(K, 0)", "new[K] = 1", "return dict(r)"]
INNER = """
def inner(r): return {'a': 1} if 'b' in r else {'c': 1} if coin() else {}
def outside(x): return {'b': 1, 'c': 1} if coin() else {'c': 1}
"""
USES = [
    "R.update(CALL)", "R |= CALL", "return R | CALL", "return {**CALL, **R}", "return CALL", "out = {**R, **CALL}",
    "got = CALL", "R.update(got)", "R.update(got)", "for k, x in CALL.items(): R[k] = x",
    "for k in got: R[k] = 1; break",
]


def make_helper(name, is_given_record):
    maker = Maker()
    maker.statements = RETURNS * 3 + OTHERS + SPOILERS * (rng.random() < 0.3)
    maker.choices["R"], maker.choices["V"] = ["r"], ["1", "None", "risky()", "r.get(K)"]
    maker.blocks = [block for block in maker.blocks if "while" not in block[0]]
    lines = ["v = coin()", maker.fill("new = {K: 1}"), *maker.block(rng.randint(1, 2), False), maker.fill("return {K: 1}")]
    return function(name, lines if is_given_record else ["r = dict.fromkeys('abc', 1)", *lines])


def make_step(name):
    is_given_record = rng.random() < 0.5
    call = f"{name}_helper({'r' if is_given_record else 0})"
    maker = Maker(statements=[use.replace("CALL", call) for use in USES] * 3, start=[f"got = {call}"])
    return make_helper(f"{name}_helper", is_given_record) + maker.step(name, depth=rng.randint(0, 1))


def run_for_real():
    """A step that isn't marked uncertain does nothing that the report left out, and adds all that it's said to."""
    prelude = HELPERS + CONSTANTS + INNER
    batch = Batch(prelude, [make_step(name) for name in step_names(STEPS)])
    certain = check_certain(load_steps(prelude + batch.code), batch)
    assert len(certain) > STEPS / 2, f"only {len(certain)} steps were certain"


PLAIN = ["r[K]", "r[K]", "r[K] = 1", "r.pop(K, 0)", "r[K] = r[L]", "if K in r: r[L] = 1"]
POURS = ["r.update(NEW)", "r |= NEW", "return r | NEW", "return {**r, **NEW}", "new = NEW; r.update(new)"]
maker = Maker()


def make_twins(name):
    """Returns a step that calls a helper, the helper, and a step with the helper's branches written out."""
    if rng.random() < 0.5:
        step = function(name, [maker.fill(rng.choice(PLAIN))])
        return step, "", step
    test, pour = maker.fill(rng.choice(["coin()", "K in r", "K not in r"])), rng.choice(POURS)
    one, other = (repr(dict.fromkeys(rng.sample("abc", rng.randint(0, 2)), 1)) for _ in range(2))
    helper = function(f"{name}_helper", [f"if {test}: return {one}", f"return {other}"])
    step = function(name, [pour.replace("NEW", f"{name}_helper({0 if test == 'coin()' else 'r'})")])
    return step, helper, function(name, [f"if {test}: {pour.replace('NEW', one)}", f"else: {pour.replace('NEW', other)}"])


def findings(report):
    """Returns the lines of a report, with each list of fields in order.

    Line numbers are left out. So is the count, since a value that's written at two lines is overwritten twice.
    """
    text = re.sub(r"line \d+|\d+ problems?", "", report.text)
    return {re.sub(r'"\w+"(, "\w+")+', lambda found: str(sorted(found[0].split(", "))), line) for line in text.splitlines()}


def compare_with_written_out(options):
    pipelines, twins = [], {}
    for _ in range(PIPELINES):
        order = step_names(rng.randint(2, 4))
        steps, helpers, written_out = ("".join(parts) for parts in zip(*map(make_twins, order)))
        pipelines.append((steps + helpers, order, ["id", *rng.sample("abc", rng.randint(0, 1))]))
        twins[steps + helpers] = written_out

    def compare(source, order, columns, report):
        twin = Report(twins[source], order, columns, options)
        assert findings(report) == findings(twin), f"with the dictionaries written out, it's:\n{twin.text}"
        return "proposed" if report.proposal() else "missing" if report.missing() else "complete"

    outcomes = Counter(check_each(pipelines, compare, options))
    assert len(outcomes) == 3, f"too few pipelines of each kind were drawn: {outcomes}"


run_for_real()
compare_with_written_out([])
compare_with_written_out(["--this-collection"])
