"""Draws small pipelines and runs them for real, for pipelines.py and one_collection.py."""
from collections import Counter

from made_up import FIELDS, HELPERS, Maker, coin, function, rng, run_step, step_names
from tracer import check_each

PIPELINES = 150
maker = Maker()


def short_step(name, templates):
    return function(name, [maker.fill(rng.choice(templates)) for _ in range(rng.randint(1, 2))])


def draw(templates, long_step, prelude, arrange):
    """Returns a source, an order and columns. Half of the steps are made by `long_step`, unless that's None."""
    names = step_names(rng.randint(2, 4))
    order = arrange(names + rng.sample(names, rng.randint(0, 1)))  # A function may be listed twice.
    steps = [long_step(name) if long_step and coin() else short_step(name, templates) for name in names]
    return HELPERS + prelude + "".join(steps), order, ["id", *(field for field in FIELDS if rng.random() < 0.4)]


def run(module, order, columns):
    """Returns the fields that one record has before each step and after the last, and any error that stops it."""
    record = {column: rng.choice([None, "x"]) for column in columns}
    fields = [set(record)]
    for name in order:
        try:
            record = run_step(module[name], record)
        except (KeyError, ValueError, AssertionError, TypeError) as error:
            return fields, error
        fields.append(set(record))
    return fields, None


def check_many(draw_one, check, least_share, options=()):
    """`check` says what kind of report a pipeline got, and each kind has to have its share of them."""
    outcomes = Counter(check_each([draw_one() for _ in range(PIPELINES)], check, options))
    for outcome in ["complete", "missing", "proposed"]:
        assert outcomes[outcome] >= PIPELINES * least_share, f"too few pipelines of each kind were drawn: {outcomes}"
