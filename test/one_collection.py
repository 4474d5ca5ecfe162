#!/usr/bin/env python3
"""Makes up pipelines, and runs them for real on records with exactly the columns, to check --this-collection."""
import itertools

from drawn_pipelines import check_many, draw, maker, run
from made_up import FIELDS, Maker, function, load, load_marked, rng
from tracer import Report

OPTION = ["--this-collection"]

# Exact steps branch only on which fields are there, so the tracer should know all that they do.
EXACT = [
    "r[K] = 1", "r[K]", "r[K] = r[L]", "r.pop(K, 0)", "r.setdefault(K, 1)", "if K in r: r[L] = 1", "if K in r: r[L]",
    "if K in r: r[L] = r.pop(K)", "if K not in r: r[L] = 1", "if K in r: r.pop(L, 0)", "if K not in r: return",
    "if K in r: return {L: 1}", "if K not in r and L not in r: raise ValueError", "if has(r, K): return {**r, L: 1}",
    "r.update(implied(r, K, L))", "return implied(r, K, L) | r",
]
UNCERTAIN = [
    "R[computed()] = 1", "R.pop(computed(), 0)", "for k in list(R): S[k] = V", "for k, _ in list(R.items()): R[k] = 1",
    "return {k: V for k in list(R)}", "return {k: x for k, x in R.items() if coin()}", "out = {k: 1 for k in R}",
    "R.update({k: V for k in list(S)})",
]
# What the report says of this step shows all that's known at its turn.
PROBE = function("probe", [f"{field!r} in r" for field in FIELDS])
uncertain_maker = Maker(statements=UNCERTAIN)


def long_step(name):
    return rng.choice([maker, maker, uncertain_maker]).step(name, depth=rng.randint(1, 2))


def with_probes(order):
    return [step for name in order for step in (name, "probe")]


def check_any(source, order, columns, report):
    module, certain = load_marked(source, computed=lambda: rng.choice(FIELDS)), report.certain_steps()
    for _ in range(100):
        given, error = run(module, order, columns)
        for place, (name, fields) in enumerate(zip(order, given)):
            if name == "probe":
                assert report.settled(place, "finds") <= fields, f"step {place + 1} is given {fields}"
                assert not report.settled(place, "doesn't find") & fields, f"step {place + 1} is given {fields}"
        for place, fields in enumerate(given[1:]):
            if order[place] in certain:
                assert report.settled(place, "is sure to add") <= fields, f"step {place + 1} hands on {fields}"
        if type(error) is KeyError and error.args[0] in FIELDS and set(order[: len(given)]) <= set(certain):
            assert (len(given) - 1, error.args[0]) in report.missing(), f"step {len(given)} can't find {error}"

    if not report.proposal():
        return "missing" if report.section("Missing fields") else "complete"
    assert sorted(report.proposal()) == sorted(order), "the proposal doesn't have each step once"
    pasted = Report(source, report.section("Proposed order").splitlines(), columns, OPTION)
    left = [line for line in pasted.section("Missing fields").splitlines() if "may have dropped" not in line]
    assert not left and pasted.dropped() <= report.dropped(), f"the proposal gets this report:\n{pasted.text}"
    return "proposed"


def check_exact(source, order, columns, report):
    module = load(source)
    given, error = run(module, order, columns)
    failure = len(given) - 1 if error else None
    reported = {place for place, _ in report.missing()} | report.refusers()
    assert failure == min(reported, default=None), f"the first failure is at {failure}"
    if report.proposal():
        assert error and not run(module, report.proposal(), columns)[1] or report.dropped(), "the proposal fails"
    elif "contradict" in report.text:
        assert all(run(module, other, columns)[1] for other in itertools.permutations(order)), "some order works"
    elif "No column or step guarantees" in report.text:
        seen = set().union(*(fields for other in itertools.permutations(order) for fields in run(module, other, columns)[0]))
        assert {field for _, field in report.missing()} - seen, "each missing field has a supplier"
    else:
        assert not error or report.dropped(), "a small search shouldn't give up"

    plain = Report(source, order, columns)
    for title in ["Steps", "Likely misspellings"]:
        assert report.section(title) == plain.section(title), f"the option changed {title}"
    return check_any(source, order, columns, report)


check_many(lambda: draw(EXACT, long_step, PROBE, with_probes), check_any, 1 / 30, OPTION)
check_many(lambda: draw(EXACT, None, PROBE, list), check_exact, 1 / 30, OPTION)
