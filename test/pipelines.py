#!/usr/bin/env python3
"""Makes up whole pipelines, and runs them for real, in the curator's order and in the one that's proposed."""
import itertools
from collections import Counter
from functools import cache

from made_up import FIELDS, HELPERS, Maker, OwnKeyError, coin, every_way, function, load, load_marked, rng, run_step
from tracer import check_each

PIPELINES = 150

# Plain steps branch only on coins, so the tracer has no excuse for a false alarm about them.
PLAIN = [
    "r[K] = 1", "r[K] = 1", "r[K] = 1", "r[K]", "r[K]", "r[K] = r[L]", "r[K] = r.pop(L)", "del r[K]", "r.pop(K, 0)",
    "r.setdefault(K, 1)", "if coin(): r[K] = 1", "if coin(): r[K]", "if coin(): r.pop(K, 0)", "if coin(): return",
    "if coin(): return {K: 1}", "return {**r, K: 1}", "return {K: r[L]}",
]
SUPPLY = function("supply", [f"r[{field!r}] = 1" for field in FIELDS])
maker = Maker()


def plain_step(name):
    return function(name, [maker.fill(rng.choice(PLAIN)) for _ in range(rng.randint(1, 2))])


def any_step(name):
    return maker.step(name, depth=1) if coin() else plain_step(name)


def make_pipeline(make_step):
    names = [f"step{number}" for number in range(rng.randint(2, 4))]
    order = names + rng.sample(names, rng.randint(0, 1))  # A function may be listed twice.
    rng.shuffle(order)
    if coin():
        order.append("supply")  # This makes it likely that another order works.
    source = HELPERS + SUPPLY + "".join(map(make_step, names))
    return source, order, ["id", *(field for field in FIELDS if rng.random() < 0.4)]


def key_errors(module, order, columns):
    """Returns the KeyErrors that some records meet: each one's place, its field and whether the step was given it."""
    found = set()
    for _ in range(200):
        record = {column: rng.choice([None, "x"]) for column in columns}
        for place, name in enumerate(order):
            given = set(record)
            try:
                record = run_step(module[name], record)
            except OwnKeyError:
                break
            except KeyError as error:
                # No step reads "new". In a handler, Python 3.11 raises KeyError for dict(**r, new=1) if r
                # already has it, where it means TypeError.
                if error.args[0] != "new":
                    found.add((place, error.args[0], error.args[0] in given))
                break
            except (ValueError, AssertionError, TypeError):
                break
    return found


def check_any(source, order, columns, report):
    if len(report.certain_steps()) < len(set(order)):
        return "uncertain"

    module, proposal = load_marked(source), report.proposal()
    for place, field, _ in key_errors(module, order, columns):
        assert (place, field) in report.missing(), f"step {place + 1} can't find {field}"
    if not proposal:
        return "missing" if report.missing() else "complete"

    assert sorted(proposal) == sorted(order), "the proposal doesn't have each step once"
    for place, field, was_given in key_errors(module, proposal, columns):
        name = proposal[place]
        assert was_given and (name, field) in report.dropped(), f"in the proposed order, {name} can't find {field}"
    return "proposed"


def check_plain(source, order, columns, report):
    module = load(source)

    @cache
    def outcomes(name, fields):
        """Returns each set of fields that the step can hand on, and None if it can fail."""

        def run(flip):
            module["coin"] = flip
            try:
                return frozenset(run_step(module[name], dict.fromkeys(fields, 1)))
            except KeyError:
                return None

        return set(every_way(run))

    def first_failure(names):
        records = {frozenset(columns)}
        for place, name in enumerate(names):
            records = set().union(*(outcomes(name, fields) for fields in records))
            if None in records:
                return place
        return None

    assert len(report.certain_steps()) == len(set(order)), "no plain step computes a key"
    failure = first_failure(order)
    assert failure == min((place for place, _ in report.missing()), default=None), f"the first failure is at {failure}"
    if failure is None:
        assert not report.proposal(), "the curator's order works"
    else:
        assert report.exit_code == 1, "a missing field is a problem"
        if any(first_failure(other) is None for other in itertools.permutations(order)):
            assert report.proposal() and first_failure(report.proposal()) is None, "there's an order that works"
    return check_any(source, order, columns, report)


def main():
    for make_step, check in [(any_step, check_any), (plain_step, check_plain)]:
        outcomes = Counter(check_each([make_pipeline(make_step) for _ in range(PIPELINES)], check))
        for outcome in ["complete", "missing", "proposed"]:
            assert outcomes[outcome] >= PIPELINES / 10, f"too few pipelines of each kind were drawn: {outcomes}"


main()
