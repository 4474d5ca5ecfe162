#!/usr/bin/env python3
"""Makes up cleaning steps, runs them for real, and checks that they do nothing that the report left out."""
import itertools
from contextlib import suppress

from batches import Batch
from made_up import FIELDS, HELPERS, Maker, function, rng, step_names
from real_runs import CONSTANTS, SWITCHES, check, check_certain, load_steps

STEPS = 1000

KNOWN_KEYS = ["FIRST", "NEW_NAMES['c']", "key", "key"]
KNOWN_LOOPS = ["for key in BOTH:", "for key in LISTED:", "for key in NEW_NAMES:", "for _, key in NEW_NAMES.items():"]
COMPUTED_KEYS = [
    "computed()", "'a' + computed()", "computed().lower()", "(computed() if coin() else 'a')", "(computed() or 'a')",
    "REASSIGNED", "CHANGED[0]", "CHANGED_NAMES['a']",
]
COMPUTED_LOOPS = ["for key in CHANGED:", "for key in CHANGED_NAMES.values():", "for key in list(R):"]

SWITCHED_CONDITIONS = ["ON", "OPTIONS['on']", "OPTIONS['mode'] == 'strict'", "(True if coin() else ON)", "wanted"]
SWITCHED_LOOPS = ["for key, wanted in WANTED:", "for _, wanted in OPTIONS.items():"]


def check_guarantees(module, step):
    added = [field for field in FIELDS if field in step.fields("adds")]
    for field, size in itertools.product(added, range(len(FIELDS) + 1)):
        for _ in range(16):
            given = dict.fromkeys(rng.sample(FIELDS, size), "x")
            # An uncertain step may also raise for a field that it isn't known to need.
            with suppress(KeyError, ValueError, AssertionError, TypeError):
                after = module[step.name](given)
                step.expect(field in (given if after is None else after), f"the step doesn't always add {field}")


def check_steps(maker, depth, count=STEPS, spells_out_keys=False):
    """Returns the sources of the steps that were certain, and so were checked in full."""
    sources = [maker.step(name, depth) for name in step_names(count)]
    batch = Batch(SWITCHES.format(True, "strict") + HELPERS + CONSTANTS, sources)
    module = load_steps(HELPERS + CONSTANTS + batch.code)
    certain = check_certain(module, batch)

    # What such a step is said to guarantee has to hold even if it's uncertain.
    for step in batch.steps:
        if spells_out_keys and not step.is_certain:
            check_guarantees(module, step)
    return certain


def keyed_maker(keys, loops):
    statements = ["key = K", "key, v = K, coin()", "R[(key := K)] = V"]
    return Maker(keys=keys, statements=statements, blocks=[[loop] for loop in loops], start=["key = 'c'"])


def is_seen_to_compute(body):
    """Whether `check` objects to a step's computed key, when the report allows for all else."""
    module = load_steps(CONSTANTS + function("step", body.splitlines()))
    try:
        check(module, "step", [f"{verb} every field" for verb in ["needs", "may add", "may remove"]], set())
    except AssertionError as error:
        return str(error) == "computes a key"
    return False


def check_the_check():
    on_record = [
        "r[K] = 1", "r.get(K)", "K in r", "r.pop(K, 0)", "r.update({K: 1})", "r |= {K: 1}", "return {'a': r.get(K)}",
        "return {r.pop(K, 'a'): 1}", "return {(key := K): r.get(key)}",
    ]
    for statement, ending in itertools.product([*on_record, "return {K: 1}"], ["pass", "return", "raise ValueError"]):
        body = f"try: {statement.replace('K', 'computed()')}\nfinally: {ending}"
        assert is_seen_to_compute(body) == (statement in on_record or ending == "pass"), f"this is misjudged:\n{body}"


def main():
    check_the_check()

    # A tracer that called every step uncertain would pass all else, so the certain ones are counted.
    certain = check_steps(Maker(), depth=3, spells_out_keys=True)
    assert len(certain) > STEPS / 2, f"only {len(certain)} steps were certain"

    certain = check_steps(keyed_maker(KNOWN_KEYS, KNOWN_LOOPS), depth=2)
    assert len(certain) > STEPS / 2, f"only {len(certain)} steps with constants for keys were certain"
    for form in [f"[{key}]" for key in KNOWN_KEYS] + KNOWN_LOOPS:
        assert sum(form in source for source in certain) > STEPS / 50, f"{form} is seldom followed"

    # These are small and seldom compute a key, so that one doubt doesn't cover for another.
    for key in COMPUTED_KEYS:
        check_steps(keyed_maker([key, "key"], []), depth=1, count=150)
    check_steps(keyed_maker(["key", "key"], COMPUTED_LOOPS), depth=1, count=300)

    # These often have a variable that holds one dictionary or another.
    swaps = ["if C: R = S", "if C: R = dict(S)", "R = S if C else dict(R)", "while coin(): R = dict(S)"]
    check_steps(Maker(statements=swaps * 2, start=["r['c'] = 1"]), depth=1, count=400, spells_out_keys=True)

    loops = [[loop] for loop in SWITCHED_LOOPS]
    check_steps(Maker(conditions=SWITCHED_CONDITIONS * 6, blocks=loops, start=["wanted = ON"]), depth=2, count=500)


main()
