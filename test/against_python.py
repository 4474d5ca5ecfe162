#!/usr/bin/env python3
"""Makes up cleaning steps, runs them for real, and checks that they do nothing that the report left out."""
import itertools
import os
import random
import re
import subprocess
import sys

FIELDS = "abc"
STEPS = 1000
rng = random.Random(int(sys.argv[1]) if sys.argv[1:] else 0)

# In these templates, K and L are keys, R and S are dictionaries, V is a value and C is a condition.
VALUES = ["1", "None", "risky()", "R[K]", "R.get(K)", "R.pop(K)", "R.pop(K, 0)", "R.setdefault(K, 1)", "(V if C else V)"]
CONDITIONS = [
    "coin()", "coin()", "K in R", "K not in R", "R.get(K)", "R.get(K, 1)", "R.get(K) is None", "R.get(K) != 'x'",
    "v", "not C", "(C and C)", "(C or C)", "has(R, K)", "all(k in R for k in (K, L))", "any(R.get(k) for k in (K, L))",
]
STATEMENTS = [
    "R[K] = V", "R[K] = V", "R[K] = V", "V", "C and V", "del R[K]", "v = R.get(K)", "R.update({K: V}, c=V)",
    "R |= {K: V}", "R.update(S)", "R.clear()", "move(R, K, L)", "assert C", "[R.pop(k) for k in (K, L) if C]",
    "out = {**R, K: V}", "out = {K: V, **R}", "out = {K: V}", "out = R", "out = stamped(R)",
    "return R", "return", "return dict(R, a=V)", "return {K: V}", "raise ValueError",
]
BLOCKS = [
    ["if C:"], ["if C:", "else:"], ["if C:", "elif C:", "else:"],
    ["while coin():", "else:"], ["for _ in range(coin() + coin()):"], ["for key in (K, L):", "else:"],
    ["try:", "except KeyError:"], ["try:", "except ValueError:", "else:"], ["try:", "finally:"],
    ["try:", "except Exception:", "finally:"], ["with suppress(KeyError):"], ["with suppress(ValueError):"],
]
HELPERS = """
from contextlib import suppress
def has(record, key): return key in record
def stamped(record): return {**record, 'b': 1}
def move(record, old, new):
    if coin(): return
    record[new] = record.pop(old)
"""


def fill(template):
    def choose(match):
        match match[0]:
            case "K" | "L":
                return repr(rng.choice(FIELDS))
            case "R" | "S":
                return rng.choice(["r", "r", "out"])
        return fill(rng.choice(VALUES if match[0] == "V" else CONDITIONS))

    return re.sub(r"\b[KLRSVC]\b", choose, template)


def block(depth, in_loop):
    lines = []
    for _ in range(rng.randint(1, 3)):
        if depth and rng.random() < 0.4:
            for header in rng.choice(BLOCKS):
                body = block(depth - 1, in_loop or header.startswith(("for", "while")))
                lines += [fill(header), *("    " + line for line in body)]
        else:
            lines.append(fill(rng.choice(STATEMENTS + ["break", "continue"] * 2 * in_loop)))
    return lines


def make_step(name):
    start = rng.choice(["out = r", "out = dict(r)"])
    # The last line never runs. It makes `out` a record, so that its KeyErrors are the tracer's business.
    lines = [start, "v = coin()", *block(3, False), fill("return R"), "return out"]
    return f"def {name}(r):\n" + "".join(f"    {line}\n" for line in lines)


def coin():
    return rng.random() < 0.5


def risky():
    if coin():
        raise ValueError
    return 1


def check(step, described, drops_its_own):
    def says(field, *verbs):
        return any(line.startswith(verbs) and (f'"{field}"' in line or "every field" in line) for line in described)

    for values in itertools.product(["absent", None, "x"], repeat=len(FIELDS)):
        before = {field: value for field, value in zip(FIELDS, values) if value != "absent"}
        for _ in range(8):
            given = dict(before)
            try:
                after = step(given)
            except KeyError as error:
                field = error.args[0]
                assert field in drops_its_own or field not in before and says(field, "needs"), f"needs {field}"
                continue
            except (ValueError, AssertionError):
                continue

            after = given if after is None else after
            for field in FIELDS:
                if field not in after:
                    assert not says(field, "adds"), f"doesn't always add {field}"
                    assert field not in before or says(field, "removes", "may remove"), f"removes {field}"
                elif field not in before:
                    assert says(field, "adds", "may add"), f"adds {field}"
                elif after[field] != before[field]:
                    assert says(field, "adds", "may add", "may change"), f"changes {field}"


def main():
    sources = {f"step{number}": make_step(f"step{number}") for number in range(STEPS)}
    # Nothing supplies this field, so there's no search for an order of all these unrelated steps.
    sources["last"] = "def last(r): r['unsupplied']\n"
    module = HELPERS + "".join(sources.values())
    for name, text in [("steps.py", module), ("order.txt", "\n".join(sources)), ("columns.csv", "other")]:
        with open(name, "w") as file:
            file.write(text)
    run = subprocess.run([os.environ["PROGRAM"], "steps.py", "order.txt", "columns.csv"], capture_output=True, text=True)
    assert run.returncode == 1, run.stderr

    functions = {"coin": coin, "risky": risky}
    exec(module, functions)
    dropped = re.findall(r'^  (\w+) .* needs "(\w)" .* dropped', run.stdout, re.MULTILINE)
    checked = 0
    for name, lines in re.findall(r"^  \d+\. (step\d+)\n((?: {7}.*\n)*)", run.stdout, re.MULTILINE):
        drops_its_own = [field for step, field in dropped if step == name]
        try:
            check(functions[name], [line.strip() for line in lines.splitlines()], drops_its_own)
        except AssertionError as error:
            sys.exit(f"{sources[name]}\nThe report says:\n{lines}\nBut the step {error}.")
        checked += 1
    assert checked > STEPS / 2, f"only {checked} steps were certain"


main()
