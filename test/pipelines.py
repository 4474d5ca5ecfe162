#!/usr/bin/env python3
"""Makes up whole pipelines, and runs them for real, in the curator's order and in the one that's proposed."""
import itertools
from functools import cache

from drawn_pipelines import check_many, draw, maker, run
from made_up import FIELDS, coin, every_way, function, load, load_marked, rng, run_step

# Plain steps branch only on coins, so the tracer has no excuse for a false alarm about them.
PLAIN = [
    "r[K] = 1", "r[K] = 1", "r[K] = 1", "r[K]", "r[K]", "r[K] = r[L]", "r[K] = r.pop(L)", "del r[K]", "r.pop(K, 0)",
    "r.setdefault(K, 1)", "if coin(): r[K] = 1", "if coin(): r[K]", "if coin(): r.pop(K, 0)", "if coin(): return",
    "if coin(): return {K: 1}", "return {**r, K: 1}", "return {K: r[L]}",
]
SUPPLY = function("supply", [f"r[{field!r}] = 1" for field in FIELDS])


def long_step(name):
    return maker.step(name, depth=1)


def shuffled(order):
    rng.shuffle(order)
    return order + ["supply"] * coin()  # This makes it likely that another order works.


def key_errors(module, order, columns):
    """Returns the KeyErrors that some records meet: each one's place, its field and whether the step was given it."""
    found = set()
    for _ in range(200):
        fields, error = run(module, order, columns)
        # No step reads "new". In a handler, Python 3.11 raises KeyError for dict(**r, new=1) if r
        # already has it, where it means TypeError.
        if type(error) is KeyError and error.args[0] != "new":
            found.add((len(fields) - 1, error.args[0], error.args[0] in fields[-1]))
    return found


def check_any(source, order, columns, report):
    if len(report.certain_steps()) < len(set(order)):
        return "uncertain"

    module, proposal = load_marked(source), report.proposal()
    for place, field, _ in key_errors(module, order, columns):
        assert (place, field) in report.missing(), f"step {place + 1} can't find {field}"
    if not proposal:
        return "missing" if report.missing() else "complete"

    assert sorted(proposal) == sorted(order), "the proposal doesn't have each step once"
    for place, field, was_given in key_errors(module, proposal, columns):
        name = proposal[place]
        assert was_given and (name, field) in report.dropped(), f"in the proposed order, {name} can't find {field}"
    return "proposed"


def check_plain(source, order, columns, report):
    module = load(source)

    @cache
    def outcomes(name, fields):
        """Returns each set of fields that the step can hand on, and None if it can fail."""

        def run_with(flip):
            module["coin"] = flip
            try:
                return frozenset(run_step(module[name], dict.fromkeys(fields, 1)))
            except KeyError:
                return None

        return set(every_way(run_with))

    def first_failure(names):
        records = {frozenset(columns)}
        for place, name in enumerate(names):
            records = set().union(*(outcomes(name, fields) for fields in records))
            if None in records:
                return place
        return None

    assert len(report.certain_steps()) == len(set(order)), "no plain step computes a key"
    failure = first_failure(order)
    assert failure == min((place for place, _ in report.missing()), default=None), f"the first failure is at {failure}"
    if failure is None:
        assert not report.proposal(), "the curator's order works"
    else:
        assert report.exit_code == 1, "a missing field is a problem"
        if any(first_failure(other) is None for other in itertools.permutations(order)):
            assert report.proposal() and first_failure(report.proposal()) is None, "there's an order that works"
    return check_any(source, order, columns, report)


check_many(lambda: draw(PLAIN, long_step, SUPPLY, shuffled), check_any, 1 / 10)
check_many(lambda: draw(PLAIN, None, SUPPLY, shuffled), check_plain, 1 / 10)
