#!/usr/bin/env python3
"""Makes up cleaning steps, runs them for real, and checks that they do nothing that the report left out."""
import ast
import itertools
import sys
from contextlib import suppress

from made_up import FIELDS, HELPERS, Maker, OwnKeyError, function, load, load_marked, rng, run_step
from tracer import Report

STEPS = 1000
UNNAMED = "z"  # No step spells this field out.

CONSTANTS = """
FIRST = 'a'
BOTH = (FIRST, 'b')
LISTED = ['b', 'c']
NEW_NAMES = {'a': 'b', 'c': FIRST}
REASSIGNED = 'a'
CHANGED = ['a']
CHANGED_NAMES = {'a': 'b'}
def reconfigure():
    global REASSIGNED
    REASSIGNED = CHANGED[0] = CHANGED_NAMES['a'] = computed()
"""
KNOWN_KEYS = ["FIRST", "NEW_NAMES['c']", "key", "key"]
KNOWN_LOOPS = ["for key in BOTH:", "for key in LISTED:", "for key in NEW_NAMES:", "for _, key in NEW_NAMES.items():"]
COMPUTED_KEYS = [
    "computed()", "'a' + computed()", "computed().lower()", "(computed() if coin() else 'a')", "(computed() or 'a')",
    "REASSIGNED", "CHANGED[0]", "CHANGED_NAMES['a']",
]
COMPUTED_LOOPS = ["for key in CHANGED:", "for key in CHANGED_NAMES.values():", "for key in list(R):"]

SWITCHES = """
ON = {0}
OPTIONS = {{'on': {0}, 'mode': {1!r}}}
WANTED = (('a', {0}), ('b', True))
"""
SETTINGS = [load(SWITCHES.format(is_on, mode)) for is_on in (True, False) for mode in ("strict", "lax")]
SWITCHED_CONDITIONS = ["ON", "OPTIONS['on']", "OPTIONS['mode'] == 'strict'", "(True if coin() else ON)", "wanted"]
SWITCHED_LOOPS = ["for key, wanted in WANTED:", "for _, wanted in OPTIONS.items():"]


class Computed(str):
    """A key that was worked out at run time. A dictionary can't use it in any way without hashing it."""

    was_used = False

    def __hash__(self):
        Computed.was_used = True
        return super().__hash__()

    def __radd__(self, _):
        return self

    def lower(self):
        return self


def computed():
    return Computed(rng.choice(FIELDS + UNNAMED))


class Returned(str):
    """A computed key in a new dictionary that's being returned. A `finally` may yet discard that."""


def as_returned(key):
    return Returned(key) if isinstance(key, Computed) else key


def load_steps(source):
    tree = ast.parse(source)
    for node in ast.walk(tree):
        match node:
            case ast.Return(value=ast.Dict(keys=keys)) if None not in keys:
                keys[:] = [ast.Call(ast.Name("as_returned", ast.Load()), [key], []) for key in keys]
    return load_marked(ast.unparse(tree), computed=computed, as_returned=as_returned)


def set_switches(module):
    """The report has to hold for settings other than the ones that were traced."""
    module.update(rng.choice(SETTINGS))


def check(module, name, described, dropped):
    def says(field, *verbs):
        is_named = any(f'"{field}"' in line for line in described)
        return any(line.startswith(verbs) and (f'"{field}"' if is_named else "every field") in line for line in described)

    for values in itertools.product(["absent", None, "x"], repeat=len(FIELDS)):
        before = {field: value for field, value in zip(FIELDS, values) if value != "absent"} | {UNNAMED: "x"}
        for _ in range(8):
            module["reconfigure"]()
            set_switches(module)
            Computed.was_used = False
            try:
                after = run_step(module[name], before)
            except OwnKeyError:
                continue
            except KeyError as error:
                field = error.args[0]
                assert (name, field) in dropped or field not in before and says(field, "needs"), f"needs {field}"
                continue
            except (ValueError, AssertionError):
                continue
            finally:
                assert not Computed.was_used, "computes a key"

            assert not any(isinstance(key, Returned) for key in after), "computes a key"
            for field in FIELDS + UNNAMED:
                if field not in after:
                    assert not says(field, "adds"), f"doesn't always add {field}"
                    assert field not in before or says(field, "removes", "may remove"), f"removes {field}"
                elif field not in before:
                    assert says(field, "adds", "may add"), f"adds {field}"
                elif after[field] != before[field]:
                    assert says(field, "adds", "may add", "may change"), f"changes {field}"


def check_guarantees(module, name, described):
    added = [field for field in FIELDS for line in described if line.startswith("adds") and f'"{field}"' in line]
    for field, size in itertools.product(added, range(len(FIELDS) + 1)):
        for _ in range(16):
            given = dict.fromkeys(rng.sample(FIELDS, size), "x")
            # An uncertain step may also raise for a field that it isn't known to need.
            with suppress(KeyError, ValueError, AssertionError, TypeError):
                after = module[name](given)
                if field not in (given if after is None else after):
                    return f"doesn't always add {field}"
    return None


def check_steps(maker, depth, count=STEPS, spells_out_keys=False):
    """Returns the sources of the steps that were certain, and so were checked in full."""
    sources = {f"step{number}": maker.step(f"step{number}", depth) for number in range(count)}
    # Nothing supplies this field, so there's no search for an order of all these unrelated steps.
    source = HELPERS + CONSTANTS + "".join(sources.values()) + "def last(r): r['unsupplied']\n"
    report = Report(SWITCHES.format(True, "strict") + source, [*sources, "last"], ["other"])
    assert report.exit_code == 1

    module, certain, dropped = load_steps(source), report.certain_steps(), report.dropped()
    del certain["last"]
    for name, described in certain.items():
        try:
            check(module, name, described, dropped)
        except AssertionError as error:
            sys.exit(f"{sources[name]}\nThe report says {described}, but the step {error}.")

    # What such a step is said to guarantee has to hold even if it's uncertain.
    if spells_out_keys:
        for name, described in report.uncertain_steps().items():
            if error := check_guarantees(module, name, described):
                sys.exit(f"{sources[name]}\nThe report says {described}, but the step {error}.")
    return [sources[name] for name in certain]


def keyed_maker(keys, loops):
    statements = ["key = K", "key, v = K, coin()", "R[(key := K)] = V"]
    return Maker(keys=keys, statements=statements, blocks=[[loop] for loop in loops], start=["key = 'c'"])


def is_seen_to_compute(body):
    """Whether `check` objects to a step's computed key, when the report allows for all else."""
    module = load_steps(CONSTANTS + function("step", body.splitlines()))
    try:
        check(module, "step", [f"{verb} every field" for verb in ["needs", "may add", "may remove"]], set())
    except AssertionError as error:
        return str(error) == "computes a key"
    return False


def check_the_check():
    on_record = [
        "r[K] = 1", "r.get(K)", "K in r", "r.pop(K, 0)", "r.update({K: 1})", "r |= {K: 1}", "return {'a': r.get(K)}",
        "return {r.pop(K, 'a'): 1}", "return {(key := K): r.get(key)}",
    ]
    for statement, ending in itertools.product([*on_record, "return {K: 1}"], ["pass", "return", "raise ValueError"]):
        body = f"try: {statement.replace('K', 'computed()')}\nfinally: {ending}"
        assert is_seen_to_compute(body) == (statement in on_record or ending == "pass"), f"this is misjudged:\n{body}"


def main():
    check_the_check()

    # A tracer that called every step uncertain would pass all else, so the certain ones are counted.
    certain = check_steps(Maker(), depth=3, spells_out_keys=True)
    assert len(certain) > STEPS / 2, f"only {len(certain)} steps were certain"

    certain = check_steps(keyed_maker(KNOWN_KEYS, KNOWN_LOOPS), depth=2)
    assert len(certain) > STEPS / 2, f"only {len(certain)} steps with constants for keys were certain"
    for form in [f"[{key}]" for key in KNOWN_KEYS] + KNOWN_LOOPS:
        assert sum(form in source for source in certain) > STEPS / 50, f"{form} is seldom followed"

    # These are small and seldom compute a key, so that one doubt doesn't cover for another.
    for key in COMPUTED_KEYS:
        check_steps(keyed_maker([key, "key"], []), depth=1, count=150)
    check_steps(keyed_maker(["key", "key"], COMPUTED_LOOPS), depth=1, count=300)

    # These often have a variable that holds one dictionary or another.
    swaps = ["if C: R = S", "if C: R = dict(S)", "R = S if C else dict(R)", "while coin(): R = dict(S)"]
    check_steps(Maker(statements=swaps * 2, start=["r['c'] = 1"]), depth=1, count=400, spells_out_keys=True)

    loops = [[loop] for loop in SWITCHED_LOOPS]
    check_steps(Maker(conditions=SWITCHED_CONDITIONS * 6, blocks=loops, start=["wanted = ON"]), depth=2, count=500)


if __name__ == "__main__":
    main()
