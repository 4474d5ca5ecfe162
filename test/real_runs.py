"""Runs a step for real, and checks that it does nothing that its description left out."""
import ast
import itertools

from made_up import FIELDS, OwnKeyError, load, load_marked, rng, run_step

UNNAMED = "z"  # No step spells this field out.

CONSTANTS = """
FIRST = 'a'
BOTH = (FIRST, 'b')
LISTED = ['b', 'c']
NEW_NAMES = {'a': 'b', 'c': FIRST}
REASSIGNED = 'a'
CHANGED = ['a']
CHANGED_NAMES = {'a': 'b'}
def reconfigure():
    global REASSIGNED
    REASSIGNED = CHANGED[0] = CHANGED_NAMES['a'] = computed()
"""

SWITCHES = """
ON = {0}
OPTIONS = {{'on': {0}, 'mode': {1!r}}}
WANTED = (('a', {0}), ('b', True))
"""
SETTINGS = [load(SWITCHES.format(is_on, mode)) for is_on in (True, False) for mode in ("strict", "lax")]


class Computed(str):
    """A key that was worked out at run time. A dictionary can't use it in any way without hashing it."""

    was_used = False

    def __hash__(self):
        Computed.was_used = True
        return super().__hash__()

    def __radd__(self, _):
        return self

    def lower(self):
        return self


def computed():
    return Computed(rng.choice(FIELDS + UNNAMED))


class Returned(str):
    """A computed key in a new dictionary that's being returned. A `finally` may yet discard that."""


def as_returned(key):
    return Returned(key) if isinstance(key, Computed) else key


def load_steps(source):
    tree = ast.parse(source)
    for node in ast.walk(tree):
        match node:
            case ast.Return(value=ast.Dict(keys=keys)) if None not in keys:
                keys[:] = [ast.Call(ast.Name("as_returned", ast.Load()), [key], []) for key in keys]
    return load_marked(ast.unparse(tree), computed=computed, as_returned=as_returned)


def set_switches(module):
    """The report has to hold for settings other than the ones that were traced."""
    module.update(rng.choice(SETTINGS))


def check(module, name, described, dropped):
    def says(field, *verbs):
        is_named = any(f'"{field}"' in line for line in described)
        return any(line.startswith(verbs) and (f'"{field}"' if is_named else "every field") in line for line in described)

    for values in itertools.product(["absent", None, "x"], repeat=len(FIELDS)):
        before = {field: value for field, value in zip(FIELDS, values) if value != "absent"} | {UNNAMED: "x"}
        for _ in range(8):
            module["reconfigure"]()
            set_switches(module)
            Computed.was_used = False
            try:
                after = run_step(module[name], before)
            except OwnKeyError:
                continue
            except KeyError as error:
                field = error.args[0]
                assert (name, field) in dropped or field not in before and says(field, "needs"), f"needs {field}"
                continue
            except (ValueError, AssertionError):
                continue
            finally:
                assert not Computed.was_used, "computes a key"

            assert not any(isinstance(key, Returned) for key in after), "computes a key"
            for field in FIELDS + UNNAMED:
                if field not in after:
                    assert not says(field, "adds"), f"doesn't always add {field}"
                    assert field not in before or says(field, "removes", "may remove"), f"removes {field}"
                elif field not in before:
                    assert says(field, "adds", "may add"), f"adds {field}"
                elif after[field] != before[field]:
                    assert says(field, "adds", "may add", "may change"), f"changes {field}"


def check_certain(module, batch):
    """Checks each step of the batch that isn't marked uncertain, and returns their sources."""
    certain, dropped = [step for step in batch.steps if step.is_certain], batch.report.dropped()
    for step in certain:
        try:
            check(module, step.name, step.described, dropped)
        except AssertionError as error:
            step.expect(False, f"the step {error}")
    return [step.source for step in certain]
