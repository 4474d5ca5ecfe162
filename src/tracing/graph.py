"""Builds a step's graph, in the order that its code runs."""
from contextlib import contextmanager
from dataclasses import dataclass, field, replace

from stet import Action, Node, Reason

from .clues import EVERY_KEY, Clues, deciding_keys, tested_after, with_outcomes
from .doubts import SWAPPED_IN_LOOP, Doubts
from .meetings import Meetings, after_turns
from .values import GIVEN, MAYBE_RECORD, UNKNOWN, Held, Lookup, either, may_be_record, without


@dataclass(frozen=True)
class Point:
    """A place in the code: the last node before it, and the variables there, which never change."""

    node: int | None  # This is None where no path leads.
    variables: dict
    dicts: int = 1  # How many dictionaries a path to here may be tracing.
    found: frozenset = frozenset()  # The keys that every path to here has found.
    secured: frozenset = frozenset()  # Those that every path has found or written.
    # For each key that's been through a test that isn't followed, the outcomes that lead here without it.
    tested: dict = field(default_factory=dict)
    # Pairs of a traced dictionary and what it may contain: GIVEN's fields, or the nodes that wrote a helper's result.
    contents: frozenset = frozenset({(GIVEN, GIVEN)})

    def has_tested(self, key):
        return key in self.tested or EVERY_KEY in self.tested

    def without_tested(self, value):
        """A test that isn't followed may be what keeps a lookup's default from getting here."""
        return without(value, lambda lookup: self.has_tested(lookup.key))


NOWHERE = Point(None, {})

# Unrolling loops and following helpers can multiply a step's size without end.
MAX_NODES = 50_000


class TooLarge(Exception):
    pass


class Graph:
    """The nodes so far, and the ways between them. The tracer moves `here` to follow each branch in turn."""

    def __init__(self, line):
        self.line = line
        self.nodes = [Node(Action.nothing, line, [])]
        self.here = Point(0, {})
        # The points that jump to each kind of target, such as "return", innermost target only.
        self.jumps = {}
        self.doubts = Doubts()
        self.meetings = Meetings()

    def is_reachable(self):
        return self.here.node is not None

    @contextmanager
    def at(self, line):
        outer, self.line = self.line, line
        yield
        self.line = outer

    def split(self, clues):
        """Returns the points after a test that isn't followed, of a value with these clues."""
        if not clues or not self.is_reachable():
            return self.here, self.here
        return tuple(replace(self.here, tested=tested) for tested in with_outcomes(self.here.tested, clues))

    def doubt(self, reason, listing=None):
        if self.is_reachable():
            self.doubts.add(self.line, reason, self.here.node, listing)

    def lose_track(self, why, listing=None):
        self.doubt(Reason.not_followed(why), listing)

    def lose_sight(self, values, wording):
        """Like `lose_track`, of the traced dictionaries among these values."""
        if self.is_reachable():
            self.doubts.add_lost(self.line, wording, self.here.node, values)

    def mix_up(self):
        """Notes that it's no longer known which of its dictionaries the step is using. A doubt has to say why."""
        if self.is_reachable():
            self.doubts.note_mix_up()

    def add_node(self, action, sources, variables):
        if len(self.nodes) == MAX_NODES:
            raise TooLarge
        for node in {source.node for source in sources}:
            self.nodes[node].next.append(len(self.nodes))
        self.nodes.append(Node(action, self.line, []))

        first, *others = sources
        dicts, found, secured, contents = first.dicts, first.found, first.secured, first.contents
        for other in others:
            dicts, contents = max(dicts, other.dicts), contents | other.contents
            found, secured = found & other.found, secured & other.secured
        tested = tested_after(sources) if others else first.tested
        self.move_to(Point(len(self.nodes) - 1, variables, dicts, found, secured, tested, contents))

    def move_to(self, point):
        self.here = point
        self.may_raise()

    def may_raise(self):
        """Nearly anything can raise an exception, so every point inside a `try` is taken to."""
        if "raise" in self.jumps:
            self.jumps["raise"].append(self.here)

    def emit(self, action):
        if self.is_reachable():
            self.add_node(action, [self.here], self.here.variables)

    def set_action(self, at, action):
        self.nodes[at] = self.nodes[at]._replace(action=action)

    def set_line(self, at, line):
        self.nodes[at] = self.nodes[at]._replace(line=line)

    def dead_end(self, action):
        """Adds a branch that ends with this action, and stays here."""
        here, jumps, self.jumps = self.here, self.jumps, {}
        self.emit(action)
        self.here, self.jumps = here, jumps

    def bring_refusals_here(self, first):
        """Gives this line to the raises from that node on."""
        for at, node in enumerate(self.nodes[first:], first):
            if node.action == Action.refuse:
                self.set_line(at, self.line)

    def note_found(self, key):
        self.here = replace(self.here, found=self.here.found | {key})

    def secure(self, key):
        """Notes that no record goes on from here without the key, whichever outcomes led here."""
        here = self.here
        if key not in here.secured:
            tested = here.tested | {key: frozenset()} if key in here.tested else here.tested
            self.here = replace(here, secured=here.secured | {key}, tested=tested)

    def set_variables(self, variables):
        if self.is_reachable():
            self.move_to(replace(self.here, variables=variables))

    def assign(self, variable, value):
        self.set_variables({**self.here.variables, variable: value})

    def take(self, variable):
        """Removes a temporary variable, and returns its value."""
        variables = dict(self.here.variables)
        value = variables.pop(variable, UNKNOWN)
        self.set_variables(variables)
        return value

    def forget_lookups(self, is_removed):
        """After its key's removal, an earlier lookup is no longer followed."""
        self.set_variables({name: without(value, is_removed) for name, value in self.here.variables.items()})

    def join(self, points):
        """Goes on from where any of these points left off."""
        sources = [point for point in points if point.node is not None]
        if len(sources) <= 1:
            self.here = sources[0] if sources else NOWHERE
            return

        variables, deciding, looked_up = {}, deciding_keys(sources), set()
        for source in sources:
            for name, value in source.variables.items():
                earlier = variables.get(name, value)
                if isinstance(value, Clues) and value is not earlier:
                    # A variable that's assigned on one branch gives away which was taken.
                    variables[name] = Clues(earlier | value | deciding)
                else:
                    variables[name] = either(earlier, value)
                    if variables[name] is MAYBE_RECORD:
                        self.doubts.note_maybe_record(earlier, value)
                    elif isinstance(value, (Held, Lookup)):
                        looked_up.add(name)
        for name in looked_up:
            if not isinstance(variables[name], Lookup) and variables[name] is not MAYBE_RECORD:
                values = [source.variables.get(name, UNKNOWN) for source in sources]
                variables[name] = self.meetings.at_join(len(self.nodes), sources, values)
        self.add_node(Action.nothing, sources, variables)

    def jump(self, kind):
        if kind in self.jumps:
            self.jumps[kind].append(self.here)
        elif kind == "raise":
            self.emit(Action.refuse)
        else:
            self.lose_track(f"has a {kind} outside a loop")
        self.here = NOWHERE

    @contextmanager
    def catching(self, *kinds):
        """Collects the points that make these kinds of jump."""
        outer, caught = self.jumps, {kind: [] for kind in kinds}
        self.jumps = {**outer, **caught}
        self.may_raise()
        yield caught
        self.jumps = outer

    def start_loop(self, assigned, may_remove):
        """Returns the head of a loop that assigns these variables."""
        if self.is_reachable():
            variables = self.meetings.at_loop(len(self.nodes), self.here, assigned, may_remove)
            self.add_node(Action.nothing, [self.here], variables)
        return self.here

    def repeat(self, head):
        """Goes back to a loop's head. Returns that point again, with the lookups that a turn may leave in its variables."""
        variables = dict(head.variables)
        if self.is_reachable():
            for variable, value in head.variables.items():
                latest = self.here.variables.get(variable, value)
                if isinstance(value, Clues):
                    value |= latest
                elif latest != value and (may_be_record(latest) or may_be_record(value)):
                    self.mix_up()
                    self.lose_sight([value, latest], SWAPPED_IN_LOOP)
                    latest = UNKNOWN
                variables[variable] = after_turns(head.node, value, self.here, latest)
            self.nodes[self.here.node].next.append(head.node)
            self.meetings.add_way_back(head.node, self.here)
        self.here = NOWHERE
        return replace(head, variables=variables)
