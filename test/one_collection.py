#!/usr/bin/env python3
"""Makes up pipelines, and runs them for real on records with exactly the columns, to check --this-collection."""
import itertools
from collections import Counter

from made_up import FIELDS, HELPERS, Maker, coin, function, load, load_marked, rng, run_step
from tracer import Report, check_each

PIPELINES = 150
OPTION = ["--this-collection"]

# Exact steps branch only on which fields are there, so the tracer should know all that they do.
EXACT = [
    "r[K] = 1", "r[K]", "r[K] = r[L]", "r.pop(K, 0)", "r.setdefault(K, 1)", "if K in r: r[L] = 1", "if K in r: r[L]",
    "if K in r: r[L] = r.pop(K)", "if K not in r: r[L] = 1", "if K in r: r.pop(L, 0)", "if K not in r: return",
    "if K in r: return {L: 1}", "if K not in r and L not in r: raise ValueError", "if has(r, K): return {**r, L: 1}",
    "r.update(implied(r, K, L))", "return implied(r, K, L) | r",
]
UNCERTAIN = [
    "R[computed()] = 1", "R.pop(computed(), 0)", "for k in list(R): S[k] = V", "for k, _ in list(R.items()): R[k] = 1",
    "return {k: V for k in list(R)}", "return {k: x for k, x in R.items() if coin()}", "out = {k: 1 for k in R}",
    "R.update({k: V for k in list(S)})",
]
# What the report says of this step shows all that's known at its turn.
PROBE = function("probe", [f"{field!r} in r" for field in FIELDS])
maker, uncertain_maker = Maker(), Maker(statements=UNCERTAIN)


def exact_step(name):
    return function(name, [maker.fill(rng.choice(EXACT)) for _ in range(rng.randint(1, 2))])


def any_step(name):
    if coin():
        return rng.choice([maker, maker, uncertain_maker]).step(name, depth=rng.randint(1, 2))
    return exact_step(name)


def make_pipeline(make_step, between=()):
    names = [f"step{number}" for number in range(rng.randint(2, 4))]
    order = [step for name in names + rng.sample(names, rng.randint(0, 1)) for step in (name, *between)]
    columns = ["id", *(field for field in FIELDS if rng.random() < 0.4)]
    return HELPERS + PROBE + "".join(map(make_step, names)), order, columns


def run(module, order, columns):
    """Returns the fields that one record has before each step and after the last, and any error that stops it."""
    record = {column: rng.choice([None, "x"]) for column in columns}
    held = [set(record)]
    for name in order:
        try:
            record = run_step(module[name], record)
        except (KeyError, ValueError, AssertionError, TypeError) as error:
            return held, error
        held.append(set(record))
    return held, None


def check_any(source, order, columns, report):
    module, certain = load_marked(source, computed=lambda: rng.choice(FIELDS)), report.certain_steps()
    for _ in range(100):
        held, error = run(module, order, columns)
        for place, (name, fields) in enumerate(zip(order, held)):
            if name == "probe":
                assert report.settled(place, "finds") <= fields, f"step {place + 1} is given {fields}"
                assert not report.settled(place, "doesn't find") & fields, f"step {place + 1} is given {fields}"
        for place, fields in enumerate(held[1:]):
            if order[place] in certain:
                assert report.settled(place, "is sure to add") <= fields, f"step {place + 1} hands on {fields}"
        if type(error) is KeyError and error.args[0] in FIELDS and set(order[: len(held)]) <= set(certain):
            assert (len(held) - 1, error.args[0]) in report.missing(), f"step {len(held)} can't find {error}"

    if not report.proposal():
        return "missing" if report.section("Missing fields") else "complete"
    assert sorted(report.proposal()) == sorted(order), "the proposal doesn't have each step once"
    pasted = Report(source, report.section("Proposed order").splitlines(), columns, OPTION)
    left = [line for line in pasted.section("Missing fields").splitlines() if "may have dropped" not in line]
    assert not left and pasted.dropped() <= report.dropped(), f"the proposal gets this report:\n{pasted.text}"
    return "proposed"


def check_exact(source, order, columns, report):
    module = load(source)
    held, error = run(module, order, columns)
    failure = len(held) - 1 if error else None
    reported = {place for place, _ in report.missing()} | report.refusers()
    assert failure == min(reported, default=None), f"the first failure is at {failure}"
    if report.proposal():
        assert error and not run(module, report.proposal(), columns)[1] or report.dropped(), "the proposal fails"
    elif "contradict" in report.text:
        assert all(run(module, other, columns)[1] for other in itertools.permutations(order)), "some order works"
    elif "No column or step guarantees" in report.text:
        seen = set().union(*(fields for other in itertools.permutations(order) for fields in run(module, other, columns)[0]))
        assert {field for _, field in report.missing()} - seen, "each missing field has a supplier"
    else:
        assert not error or report.dropped(), "a small search shouldn't give up"

    plain = Report(source, order, columns)
    for title in ["Steps", "Likely misspellings"]:
        assert report.section(title) == plain.section(title), f"the option changed {title}"
    return check_any(source, order, columns, report)


def main():
    for make_step, between, check in [(any_step, ["probe"], check_any), (exact_step, [], check_exact)]:
        outcomes = Counter(check_each([make_pipeline(make_step, between) for _ in range(PIPELINES)], check, OPTION))
        for outcome in ["complete", "missing", "proposed"]:
            assert outcomes[outcome] >= PIPELINES / 30, f"too few pipelines of each kind were drawn: {outcomes}"


main()
