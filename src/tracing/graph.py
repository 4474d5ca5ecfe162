"""Builds a step's graph, in the order that its code runs."""
from collections import defaultdict
from contextlib import contextmanager
from dataclasses import dataclass, field, replace
from functools import reduce

from stet import Action, Flow, Function, Merge, Node, Reason, Use

from .clues import EVERY_KEY, Clues, deciding_keys, tested_after, with_outcomes
from .doubts import SWAPPED_IN_LOOP, Doubts
from .held import HeldNotes
from .meetings import Meetings, after_turns
from .notes import Notes
from .own_dicts import OwnDicts
from .own_keys import stale_listings
from .values import GIVEN, MAYBE_RECORD, UNKNOWN, Held, Lookup, Record, either, may_be_record, without
from .walks import sources_of


@dataclass(frozen=True)
class Point:
    """A place in the code: the last node before it, and the variables there, which never change."""

    node: int | None  # This is None where no path leads.
    variables: dict
    dicts: int = 1  # How many dictionaries a path to here may be tracing.
    found: frozenset = frozenset()  # The keys that every path to here has found.
    secured: frozenset = frozenset()  # Those that every path has found or written.
    # For each key that's been through a test that isn't followed, the outcomes that lead here without it.
    tested: dict = field(default_factory=dict)
    # Pairs of a traced dictionary and what it may contain: GIVEN's fields, or the nodes that wrote a helper's result.
    contents: frozenset = frozenset({(GIVEN, GIVEN)})

    def has_tested(self, key):
        return key in self.tested or EVERY_KEY in self.tested

    def without_tested(self, value):
        """A test that isn't followed may be what keeps a lookup's default from getting here."""
        return without(value, lambda lookup: self.has_tested(lookup.key))


NOWHERE = Point(None, {})

# Unrolling loops and following helpers can multiply a step's size without end.
MAX_NODES = 50_000

MAX_DICTS = 8  # This is flow.max_dicts.


class TooLarge(Exception):
    pass


class Graph:
    def __init__(self, line):
        self.line = line
        self.nodes = [Node(Action.nothing, line, [])]
        self.doubts = Doubts()
        self.here = Point(0, {})
        # The points that jump to each kind of target, such as "return", innermost target only.
        self.jumps = {}

        self.clearings = defaultdict(list)  # The nodes that empty each traced dictionary.
        self.gains = defaultdict(set)  # The nodes that may give each one a key.
        self.losses = defaultdict(set)  # Those that may take one away.
        self.copies = set()  # The dictionaries that got all of the record's fields from it.
        self.with_computed_keys = set()
        self.has_listed_record = False
        self.copied_by_keys = []  # The nodes and dictionaries at which a computed key may be one that was listed.
        self.placed = set()  # The helpers' results that have gone into the record or a copy of it.
        self.dicts = 1  # The most dictionaries that any path traces.
        self.meetings = Meetings()

    def function(self, return_forks):
        stale = stale_listings(self)
        own = OwnDicts(self.nodes, self.copied_by_keys)
        own.set_apart()

        notes = Notes(self.nodes, spare=range(self.dicts, MAX_DICTS))
        too_many = Reason.not_followed("keeps too many of get's results to follow")
        for node in HeldNotes(self, sources_of(self.nodes)).add_to(notes):
            self.doubts.add(self.nodes[node].line, too_many, node)
        return_forks.add_notes(notes)
        doubts = self.doubts.as_list(own.is_own, stale, notes.put_in_order())
        return Function(Flow(self.nodes, self.doubts.is_mixed_up), doubts)

    def is_reachable(self):
        return self.here.node is not None

    @contextmanager
    def at(self, line):
        outer, self.line = self.line, line
        yield
        self.line = outer

    def split(self, clues):
        """Returns the points after a test that isn't followed, of a value with these clues."""
        if not clues or not self.is_reachable():
            return self.here, self.here
        return tuple(replace(self.here, tested=tested) for tested in with_outcomes(self.here.tested, clues))

    def doubt(self, reason, listing=None):
        if self.is_reachable():
            self.doubts.add(self.line, reason, self.here.node, listing)

    def lose_track(self, why, listing=None):
        self.doubt(Reason.not_followed(why), listing)

    def lose_sight(self, values, wording):
        """Like `lose_track`, of the traced dictionaries among these values."""
        if self.is_reachable():
            self.doubts.add_lost(self.line, wording, self.here.node, values)

    def mix_up(self):
        """Notes that it's no longer known which of its dictionaries the step is using. A doubt has to say why."""
        if self.is_reachable():
            self.doubts.note_mix_up()

    def came_from_record(self, record):
        return (record, GIVEN) in self.here.contents

    def write_computed_key(self, record):
        self.with_computed_keys.add(record)
        if self.has_listed_record and self.is_reachable():
            self.copied_by_keys.append((self.here.node, record.number))

    def add_node(self, action, sources, variables):
        if len(self.nodes) == MAX_NODES:
            raise TooLarge
        for node in {source.node for source in sources}:
            self.nodes[node].next.append(len(self.nodes))
        self.nodes.append(Node(action, self.line, []))
        found = reduce(frozenset.intersection, (source.found for source in sources))
        secured = reduce(frozenset.intersection, (source.secured for source in sources))
        dicts = max(source.dicts for source in sources)
        contents = reduce(frozenset.union, (source.contents for source in sources))
        self.move_to(Point(len(self.nodes) - 1, variables, dicts, found, secured, tested_after(sources), contents))

    def move_to(self, point):
        self.here = point
        self.may_raise()

    def may_raise(self):
        """Nearly anything can raise an exception, so every point inside a `try` is taken to."""
        if "raise" in self.jumps:
            self.jumps["raise"].append(self.here)

    def emit(self, action):
        if self.is_reachable():
            self.add_node(action, [self.here], self.here.variables)

    def set_action(self, at, action):
        self.nodes[at] = self.nodes[at]._replace(action=action)

    def dead_end(self, action):
        """Adds a branch that ends with this action, and stays here."""
        here, jumps, self.jumps = self.here, self.jumps, {}
        self.emit(action)
        self.here, self.jumps = here, jumps

    def bring_refusals_here(self, first):
        """Gives this line to the raises from that node on."""
        for at, node in enumerate(self.nodes[first:], first):
            if node.action == Action.refuse:
                self.nodes[at] = node._replace(line=self.line)

    def note_found(self, key):
        self.here = replace(self.here, found=self.here.found | {key})

    def note_change(self, use, record):
        (self.gains if use == Use.write else self.losses)[record].add(self.here.node)

    def secure(self, key):
        """Notes that no record goes on from here without the key, whichever outcomes led here."""
        here = self.here
        if key not in here.secured:
            tested = here.tested | {key: frozenset()} if key in here.tested else here.tested
            self.here = replace(here, secured=here.secured | {key}, tested=tested)

    def new_dict(self):
        """Starts to trace an empty dictionary, or returns None if there are too many."""
        if self.here.dicts == MAX_DICTS:
            self.mix_up()
            self.lose_track("makes too many copies of the record to follow")
            return None
        # Separate branches reuse the same numbers, so each can make its own copy under one name.
        record = Record(self.here.dicts)
        self.here = replace(self.here, dicts=record.number + 1)
        self.dicts = max(self.dicts, self.here.dicts)
        self.clear(record)
        return record

    def clear(self, record):
        if self.is_reachable():
            self.forget_lookups(lambda lookup: lookup.record == record)
            self.clearings[record].append(len(self.nodes))
            self.emit(Action.clear(record.number))
            self.losses[record].add(self.here.node)

    def merge(self, source, target):
        if target != GIVEN and (source == GIVEN or source in self.copies):
            self.copies.add(target)
        if source in self.with_computed_keys:
            self.with_computed_keys.add(target)
        self.emit(Action.merge(Merge(source.number, target.number)))
        self.gains[target].add(self.here.node)
        self.bring_results_here(source)
        for content in self.contents_of(source):
            self.add_content(target, content)

    def contents_of(self, record):
        return {content for holder, content in self.here.contents if holder == record}

    def add_content(self, record, content):
        if self.came_from_record(record):
            self.placed.add(content)
        elif self.is_reachable():
            self.move_to(replace(self.here, contents=self.here.contents | {(record, content)}))

    def bring_results_here(self, record):
        """Gives this line to the writes of each helper's result in a dictionary that's still apart from the record."""
        contents = self.contents_of(record)
        if GIVEN in contents:
            return
        for node in sorted(node for nodes in contents - self.placed for node in nodes):
            self.doubts.move(Reason.computed_write, node, self.nodes[node].line, self.line)
            self.nodes[node] = self.nodes[node]._replace(line=self.line)

    def finish(self, record):
        # A step that refills an empty dictionary by computed keys is copying the record in its own
        # way. As with any uncertain step, only the removals that it spells out are known.
        if record in self.with_computed_keys and record not in self.copies and self.clearings[record]:
            self.doubt(Reason.computed_removal)
            for node in self.clearings[record]:
                self.set_action(node, Action.merge(Merge(GIVEN.number, record.number)))
                self.doubts.add(self.line, Reason.computed_removal, node)  # It may lead to another return.
        self.emit(Action.finish(record.number))

    def set_variables(self, variables):
        if self.is_reachable():
            self.move_to(replace(self.here, variables=variables))

    def assign(self, variable, value):
        self.set_variables({**self.here.variables, variable: value})

    def take(self, variable):
        """Removes a temporary variable, and returns its value."""
        variables = dict(self.here.variables)
        value = variables.pop(variable, UNKNOWN)
        self.set_variables(variables)
        return value

    def forget_lookups(self, is_removed):
        """After its key's removal, an earlier lookup is no longer followed."""
        self.set_variables({name: without(value, is_removed) for name, value in self.here.variables.items()})

    def join(self, points):
        """Goes on from where any of these points left off."""
        sources = [point for point in points if point.node is not None]
        if len(sources) <= 1:
            self.here = sources[0] if sources else NOWHERE
            return

        variables, deciding, looked_up = {}, deciding_keys(sources), set()
        for source in sources:
            for name, value in source.variables.items():
                earlier = variables.get(name, value)
                if isinstance(value, Clues) and value is not earlier:
                    # A variable that's assigned on one branch gives away which was taken.
                    variables[name] = Clues(earlier | value | deciding)
                else:
                    variables[name] = either(earlier, value)
                    if variables[name] is MAYBE_RECORD:
                        self.doubts.note_maybe_record(earlier, value)
                    elif isinstance(value, (Held, Lookup)):
                        looked_up.add(name)
        for name in looked_up:
            if not isinstance(variables[name], Lookup) and variables[name] is not MAYBE_RECORD:
                values = [source.variables.get(name, UNKNOWN) for source in sources]
                variables[name] = self.meetings.at_join(len(self.nodes), sources, values)
        self.add_node(Action.nothing, sources, variables)

    def jump(self, kind):
        if kind in self.jumps:
            self.jumps[kind].append(self.here)
        elif kind == "raise":
            self.emit(Action.refuse)
        else:
            self.lose_track(f"has a {kind} outside a loop")
        self.here = NOWHERE

    @contextmanager
    def catching(self, *kinds):
        """Collects the points that make these kinds of jump."""
        outer, caught = self.jumps, {kind: [] for kind in kinds}
        self.jumps = {**outer, **caught}
        self.may_raise()
        yield caught
        self.jumps = outer

    def start_loop(self, assigned, may_remove):
        """Returns the head of a loop that assigns these variables."""
        if self.is_reachable():
            variables = self.meetings.at_loop(len(self.nodes), self.here, assigned, may_remove)
            self.add_node(Action.nothing, [self.here], variables)
        return self.here

    def repeat(self, head):
        """Goes back to a loop's head. Returns that point again, with the lookups that a turn may leave in its variables."""
        variables = dict(head.variables)
        if self.is_reachable():
            for variable, value in head.variables.items():
                latest = self.here.variables.get(variable, value)
                if isinstance(value, Clues):
                    value |= latest
                elif latest != value and (may_be_record(latest) or may_be_record(value)):
                    self.mix_up()
                    self.lose_sight([value, latest], SWAPPED_IN_LOOP)
                    latest = UNKNOWN
                variables[variable] = after_turns(head.node, value, self.here, latest)
            self.nodes[self.here.node].next.append(head.node)
            self.meetings.add_way_back(head.node, self.here)
        self.here = NOWHERE
        return replace(head, variables=variables)
