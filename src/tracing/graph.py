"""Builds a step's graph, in the order that its code runs."""
from contextlib import contextmanager
from dataclasses import dataclass

from stet import Access, Action, Doubt, Flow, Function, Node, Reason, Use

from .values import UNKNOWN, Lookup, either


@dataclass(frozen=True)
class Point:
    """A place in the code: the last node before it, and the variables there, which never change."""

    node: int | None  # This is None where no path leads.
    variables: dict


NOWHERE = Point(None, {})


class Graph:
    def __init__(self, line):
        self.line = line
        self.nodes = [Node(Action.nothing, line, [])]
        self.doubts = {}  # An ordered set.
        self.here = Point(0, {})
        # The points that jump to each kind of target, such as "return", innermost target only.
        self.jumps = {}

    def function(self):
        return Function(Flow(self.nodes), list(self.doubts))

    def is_reachable(self):
        return self.here.node is not None

    @contextmanager
    def at(self, line):
        outer, self.line = self.line, line
        yield
        self.line = outer

    def doubt(self, reason):
        if self.is_reachable():
            self.doubts[Doubt(self.line, reason)] = None

    def lose_track(self, why):
        self.doubt(Reason.not_followed(why))

    def add_node(self, action, sources, variables):
        for source in sources:
            self.nodes[source.node].next.append(len(self.nodes))
        self.nodes.append(Node(action, self.line, []))
        self.here = Point(len(self.nodes) - 1, variables)

    def emit(self, action):
        if self.is_reachable():
            self.add_node(action, [self.here], self.here.variables)

    def access(self, use, record, key):
        if use == Use.remove:
            self.forget_lookups()
        self.emit(Action.access(Access(use, record.number, key)))

    def set_variables(self, variables):
        if self.is_reachable():
            self.here = Point(self.here.node, variables)

    def assign(self, variable, value):
        self.set_variables({**self.here.variables, variable: value})

    def take(self, variable):
        """Removes a temporary variable, and returns its value."""
        variables = dict(self.here.variables)
        value = variables.pop(variable, UNKNOWN)
        self.set_variables(variables)
        return value

    def forget_lookups(self):
        """After a removal, an earlier lookup no longer shows that its key is there."""
        variables = self.here.variables.items()
        self.set_variables({name: UNKNOWN if isinstance(value, Lookup) else value for name, value in variables})

    def join(self, points):
        """Goes on from where any of these points left off."""
        sources = [point for point in points if point.node is not None]
        if len(sources) <= 1:
            self.here = sources[0] if sources else NOWHERE
            return

        variables = {}
        for source in sources:
            for name, value in source.variables.items():
                variables[name] = either(variables.get(name, value), value)
        self.add_node(Action.nothing, {source.node: source for source in sources}.values(), variables)

    def jump(self, kind):
        self.jumps[kind].append(self.here)
        self.here = NOWHERE

    @contextmanager
    def catching(self, *kinds):
        """Collects the points that make these kinds of jump."""
        outer, caught = self.jumps, {kind: [] for kind in kinds}
        self.jumps = {**outer, **caught}
        yield caught
        self.jumps = outer
