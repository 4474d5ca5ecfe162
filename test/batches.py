"""Traces many unrelated steps in one run of the program, for what it says of each."""
import re
import sys
from dataclasses import dataclass

from made_up import function, step_names
from tracer import Report

# Nothing supplies this field, so there's no search for an order of all the steps, which would be slow and prove nothing.
LAST = "def last(r): r['unsupplied']\n"


@dataclass
class Step:
    name: str
    place: int
    source: str
    described: list  # Its lines under "Steps".
    is_certain: bool

    def fields(self, verb):
        """Returns the fields that the step is said to need, say, given "needs"."""
        return {field for line in self.described if line.startswith(verb) for field in re.findall(r'"(\w+)"', line)}

    def expect(self, holds, truth):
        if not holds:
            sys.exit(f"{self.source}\nThe report says {self.described}, but {truth}.")


class Batch:
    def __init__(self, prelude, sources, options=(), columns=("other",), between=()):
        """The sources define step0, step1 and so on. The steps in `between` come after each, and the prelude has them."""
        names, self.code = step_names(len(sources)), "".join(sources)
        order = [step for name in names for step in (name, *between)]
        self.report = Report(prelude + self.code + LAST, [*order, "last"], columns, options)
        assert self.report.exit_code == 1 and (len(order), "unsupplied") in self.report.missing()

        certain = self.report.certain_steps()
        described = certain | self.report.uncertain_steps()
        self.steps = [
            Step(name, number * (1 + len(between)), source, described[name], name in certain)
            for number, (name, source) in enumerate(zip(names, sources))
        ]


def numbered(bodies):
    """Returns the source of a step for each body."""
    return [function(name, body.splitlines()) for name, body in zip(step_names(len(bodies)), bodies)]
