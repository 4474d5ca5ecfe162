"""Follows the result of a lookup where the record no longer shows whether it's the default.

That's so once branches that gave a variable different values meet, in a loop that may remove the key, and after a pop.
Each way into such a meeting notes the key in a spare dictionary, unless it brings that lookup's default. A later test or
crash then goes by that dictionary. The notes are only added once the graph is whole, and only for the values that were used.
"""
from collections import defaultdict

from stet import Access, Action, Fork, Merge, Use

from .values import Held, is_mixed, lookups
from .walks import nodes_between

# A variable that's given any of hundreds of fields would take the square of that many notes.
MIN_ROOM = 2000


class HeldNotes:
    """Plans the notes of one step. A fact here is a meeting and a lookup: whether that brought something but its default."""

    def __init__(self, graph, sources):
        self.graph, self.sources = graph, sources
        self.numbers = {}  # The spare dictionary of each fact.
        self.before = defaultdict(lambda: defaultdict(list))  # The accesses to add before each node, for each way into it.
        self.after = defaultdict(list)

    def add_to(self, notes):
        """Adds the notes that there's room for. Returns the uses that are left out, and that may hide a need."""
        nodes, by_key, unsure = self.graph.nodes, defaultdict(dict), []
        for at, (value, lookup) in self.graph.meetings.uses.items():
            match nodes[at].action:
                case Action.access(access):  # It's gone if it was about one of the step's own dictionaries.
                    by_key[lookup.key][at] = value, lookup, access

        room = MIN_ROOM + 2 * len(nodes)
        for key, uses in by_key.items():
            spans = self.spans({at: (value.meeting, lookup) for at, (value, lookup, _) in uses.items()}, room)
            if spans and (numbers := notes.reserve_shared(key, sorted(spans.items(), key=lambda item: item[0][0].node))):
                self.numbers |= numbers
                room -= sum(len(meeting.values) for meeting, _ in spans)
                for (meeting, lookup), span in spans.items():
                    self.plan(meeting, lookup, span)
                for at, (value, lookup, access) in uses.items():
                    self.graph.set_action(at, Action.access(access._replace(dict=self.numbers[value.meeting, lookup])))
            else:
                for at, (value, _, access) in uses.items():
                    self.graph.set_action(at, Action.nothing)
                    # A mixture's test has been noted as one that isn't followed.
                    if access.use == Use.rely or not is_mixed(value):
                        unsure.append(at)
        self.insert(notes)
        return unsure

    def spans(self, uses, room):
        """Returns the nodes at which each fact still matters, or None if there's no room."""
        ends, last_nodes, pending = defaultdict(list), defaultdict(set), [(at, at, fact) for at, fact in uses.items()]
        while pending:
            end, last_node, (meeting, lookup) = pending.pop()
            if (meeting, lookup) not in ends:
                room -= len(meeting.values)
                if room < 0:
                    return None
                for source, value in zip(self.graph.meetings.ways[meeting.node], meeting.values):
                    if isinstance(value, Held) and lookup in value.lookups:
                        pending.append((source, meeting.node, (value.meeting, lookup)))
            ends[meeting, lookup].append(end)
            last_nodes[meeting, lookup] |= {last_node, meeting.node}
        return {fact: nodes_between(fact[0].node, ends[fact], self.sources) | last_nodes[fact] for fact in ends}

    def plan(self, meeting, lookup, span):
        number = self.numbers[meeting, lookup]

        def access(use):
            return Access(use, number, lookup.key, Fork.held)

        for way, value in enumerate(meeting.values):
            accesses = self.before[meeting.node][way]
            if lookup not in lookups(value):
                accesses.append(access(Use.write))
                continue
            source = self.numbers[value.meeting, lookup] if isinstance(value, Held) else lookup.record.number
            if source != number:
                accesses += [access(Use.remove), access(Use.note(source))]

        # As with any lookup, the default stops counting once the key has been written.
        for at in span:
            match self.graph.nodes[at].action:
                case Action.access(Access(Use.write, target, lookup.key)) | Action.merge(Merge(_, target)):
                    if target == lookup.record.number:
                        self.after[at].append(access(Use.note(target)))

    def insert(self, notes):
        # These come first, since they have to find each way leading straight to its meeting.
        for at, accesses in self.before.items():
            sources = self.graph.meetings.ways[at]
            ways = [(source, tuple(accesses[way])) for way, source in enumerate(sources)]
            # A loop's notes go last, since they may come before the line that first names their key.
            notes.add_before(at, ways, is_last=max(sources) >= at)
        for at, accesses in self.after.items():
            notes.add_after(at, accesses, self.graph.nodes[at].line)
