"""Makes up cleaning steps for the other scripts, and the world that they run in."""
import ast
import itertools
import random
import re
import sys

# Each script takes a seed, for a longer search by hand.
rng = random.Random(int(sys.argv[1]) if sys.argv[1:] else 0)

FIELDS = "abc"

# In these templates, K and L are keys, R and S are dictionaries, V is a value and C is a condition.
VALUES = ["1", "None", "risky()", "R[K]", "R.get(K)", "R.pop(K)", "R.pop(K, 0)", "R.setdefault(K, 1)", "(V if C else V)"]
CONDITIONS = [
    "coin()", "coin()", "K in R", "K not in R", "R.get(K)", "R.get(K, 1)", "R.get(K) is None", "R.get(K) != 'x'",
    "v", "not C", "(C and C)", "(C or C)", "has(R, K)", "all(k in R for k in (K, L))", "any(R.get(k) for k in (K, L))",
]
STATEMENTS = [
    "R[K] = V", "R[K] = V", "R[K] = V", "V", "C and V", "del R[K]", "v = R.get(K)", "R.update({K: V}, c=V)",
    "R |= {K: V}", "R.update(S)", "R.clear()", "move(R, K, L)", "assert C", "[R.pop(k) for k in (K, L) if C]",
    "out = {**R, K: V}", "out = {K: V, **R}", "out = {K: V}", "out = R", "out = stamped(R)",
    "return R", "return", "return dict(R, a=V)", "return {K: V}", "raise ValueError",
    "return dict(**R, new=V)", "v = R.pop(K, None)", "v = R.get(K) if C else v",
]
BLOCKS = [
    ["if C:"], ["if C:", "else:"], ["if C:", "elif C:", "else:"],
    ["while coin():", "else:"], ["for _ in range(coin() + coin()):"], ["for key in (K, L):", "else:"],
    ["try:", "except KeyError:"], ["try:", "except ValueError:", "else:"], ["try:", "finally:"],
    ["try:", "except Exception:", "finally:"], ["with suppress(KeyError):"], ["with suppress(ValueError):"],
]
HELPERS = """
from contextlib import suppress
def has(record, key): return key in record
def stamped(record): return {**record, 'b': 1}
def implied(record, old, new): return {new: 1} if old in record else {}
def move(record, old, new):
    if coin(): return
    record[new] = record.pop(old)
"""


class Maker:
    """Makes steps of the templates above, and of any others that it's given."""

    def __init__(self, keys=(), conditions=(), statements=(), blocks=(), start=()):
        keys = [*map(repr, FIELDS), *keys]
        self.choices = {"K": keys, "L": keys, "V": VALUES, "C": [*CONDITIONS, *conditions]}
        self.choices["R"] = self.choices["S"] = ["r", "r", "out"]
        self.statements, self.blocks, self.start = [*STATEMENTS, *statements], [*BLOCKS, *blocks], start

    def fill(self, template):
        return re.sub(r"\b[KLRSVC]\b", lambda match: self.fill(rng.choice(self.choices[match[0]])), template)

    def block(self, depth, in_loop):
        lines = []
        for _ in range(rng.randint(1, 3)):
            if depth and rng.random() < 0.4:
                for header in rng.choice(self.blocks):
                    body = self.block(depth - 1, in_loop or header.startswith(("for", "while")))
                    lines += [self.fill(header), *("    " + line for line in body)]
            else:
                lines.append(self.fill(rng.choice(self.statements + ["break", "continue"] * 2 * in_loop)))
        return lines

    def step(self, name, depth):
        start = [rng.choice(["out = r", "out = dict(r)"]), "v = coin()", *self.start]
        # The last line never runs. It has the tracer follow `out`, even where that's a new dictionary.
        return function(name, [*start, *self.block(depth, False), self.fill("return R"), "return out"])


def function(name, lines):
    return f"def {name}(r):\n" + "".join(f"    {line}\n" for line in lines)


def step_names(count):
    return [f"step{number}" for number in range(count)]


def coin():
    return rng.random() < 0.5


def risky():
    if coin():
        raise ValueError
    return 1


def load(source, **names):
    """Runs a module for real, and returns its names."""
    module = {"coin": coin, "risky": risky, **names}
    exec(source, module)
    return module


MARK = "mark"  # While a step runs, this key shows which dictionaries came from its record.


class OwnKeyError(KeyError):
    """A dictionary that didn't come from the record lacks a key. No field is to blame."""


def expected(dictionary, key):
    if MARK not in dictionary and key not in dictionary:
        raise OwnKeyError(key)
    return key


def clear(dictionary):
    for key in dictionary.keys() - {MARK}:
        del dictionary[key]


def load_marked(source, **names):
    """Like `load`, but a step that's given to `run_step` raises OwnKeyError where that applies."""

    def checked(owner, key):
        return ast.Call(ast.Name("expected", ast.Load()), [owner, key], [])

    tree = ast.parse(source)
    for node in list(ast.walk(tree)):
        match node:
            case ast.Subscript(value=ast.Name(id="r" | "out" | "record") as owner, ctx=ast.Load() | ast.Del()):
                node.slice = checked(owner, node.slice)
            case ast.Call(func=ast.Attribute(value=ast.Name() as owner, attr="pop"), args=[key]):
                node.args = [checked(owner, key)]
            case ast.Call(func=ast.Attribute(value=owner, attr="clear")):
                node.func, node.args = ast.Name("clear", ast.Load()), [owner]
    return load(ast.unparse(tree), expected=expected, clear=clear, **names)


def run_step(step, record):
    """Returns the record that the step hands on."""
    record = {MARK: True, **record}
    result = step(record)
    record = record if result is None else result
    record.pop(MARK, None)
    return record


def every_way(run):
    """Yields what run(coin) returns for each way that its coins can fall."""
    pending = [[]]
    while pending:
        flips, used = pending.pop(), itertools.count()

        def flip():
            if (at := next(used)) == len(flips):
                pending.append([*flips, True])
                flips.append(False)
            return flips[at]

        yield run(flip)
