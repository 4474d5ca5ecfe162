"""Follows the result of a lookup where the record no longer shows whether it's the default.

That's so once branches that gave a variable different values meet, in a loop that may remove the key, and after a pop.
Each way into such a meeting notes the key in a spare dictionary, unless it brings that lookup's default. A later test or
crash then goes by that dictionary. The notes are only added once the graph is whole, and only for the values that were used.
"""
from collections import defaultdict

from stet import Access, Action, Fork, Merge, Node, Use

from .values import Held, is_mixed, lookups
from .walks import nodes_between, sources_of

# A variable that's given any of hundreds of fields would take the square of that many notes.
MIN_ROOM = 2000


class Notes:
    def __init__(self, graph):
        self.graph, self.sources = graph, sources_of(graph.nodes)
        self.numbers = {}  # The spare dictionary of each meeting and lookup.
        self.before = defaultdict(lambda: defaultdict(list))  # The accesses to add before each node, for each way into it.
        self.after = defaultdict(list)
        self.places = {}  # Where each node that's been added belongs among the others.

    def add(self, spare):
        """Adds the notes that there's room for. Returns the uses that are left out, and that may hide a need."""
        nodes, by_key, unsure = self.graph.nodes, defaultdict(dict), []
        for at, (value, lookup) in self.graph.held_uses.items():
            match nodes[at].action:
                case Action.access(access):  # It's gone if it was about one of the step's own dictionaries.
                    by_key[lookup.key][at] = value, lookup, access

        room = MIN_ROOM + 2 * len(nodes)
        for key, uses in by_key.items():
            spans = self.spans({at: (value.meeting, lookup) for at, (value, lookup, _) in uses.items()}, room)
            if spans and self.give_numbers(spans, spare[key]):
                room -= sum(len(meeting.values) for meeting, _ in spans)
                for (meeting, lookup), span in spans.items():
                    self.plan(meeting, lookup, span)
                for at, (value, lookup, access) in uses.items():
                    self.set_action(at, Action.access(access._replace(dict=self.numbers[value.meeting, lookup])))
            else:
                for at, (value, _, access) in uses.items():
                    self.set_action(at, Action.nothing)
                    # A mixture's test has been noted as one that isn't followed.
                    if access.use == Use.rely or not is_mixed(value):
                        unsure.append(at)
        self.insert()
        return unsure

    def set_action(self, at, action):
        self.graph.nodes[at] = self.graph.nodes[at]._replace(action=action)

    def spans(self, uses, room):
        """Returns the nodes at which each meeting's note of a lookup still matters, or None if there's no room."""
        ends, last_nodes, pending = defaultdict(list), defaultdict(set), [(at, at, held) for at, held in uses.items()]
        while pending:
            end, last_node, (meeting, lookup) = pending.pop()
            if (meeting, lookup) not in ends:
                room -= len(meeting.values)
                if room < 0:
                    return None
                for source, value in zip(self.graph.ways[meeting.node], meeting.values):
                    if isinstance(value, Held) and lookup in value.lookups:
                        pending.append((source, meeting.node, (value.meeting, lookup)))
            ends[meeting, lookup].append(end)
            last_nodes[meeting, lookup] |= {last_node, meeting.node}
        return {held: nodes_between(held[0].node, ends[held], self.sources) | last_nodes[held] for held in ends}

    def give_numbers(self, spans, spare):
        """Takes as few of the spare numbers as it can. Returns whether there were enough."""
        taken = {number: set() for number in spare}
        for held, span in sorted(spans.items(), key=lambda item: item[0][0].node):
            self.numbers[held] = next((number for number in spare if taken[number].isdisjoint(span)), None)
            if self.numbers[held] is None:
                return False
            taken[self.numbers[held]] |= span
        spare[:] = [number for number in spare if not taken[number]]
        return True

    def plan(self, meeting, lookup, span):
        number = self.numbers[meeting, lookup]

        def access(use):
            return Access(use, number, lookup.key, Fork.held)

        for way, value in enumerate(meeting.values):
            accesses = self.before[meeting.node][way]
            if lookup not in lookups(value):
                accesses.append(access(Use.write))
                continue
            source = self.numbers[value.meeting, lookup] if isinstance(value, Held) else lookup.record.number
            if source != number:
                accesses += [access(Use.remove), access(Use.note(source))]

        # As with any lookup, the default stops counting once the key has been written.
        for at in span:
            match self.graph.nodes[at].action:
                case Action.access(Access(Use.write, target, lookup.key)) | Action.merge(Merge(_, target)):
                    if target == lookup.record.number:
                        self.after[at].append(access(Use.note(target)))

    def chain(self, accesses, following, line, place):
        """Adds nodes that make these accesses and lead on to those that follow. Returns the nodes to start with."""
        for count, access in enumerate(reversed(accesses)):
            self.graph.nodes.append(Node(Action.access(access), line, following))
            following = [len(self.graph.nodes) - 1]
            self.places[following[0]] = (*place, -count)
        return following

    def insert(self):
        nodes = self.graph.nodes
        for at, accesses in self.before.items():
            # A loop's notes go last, since they may come before the line that first names their key.
            place = (at, -1) if max(self.graph.ways[at]) < at else (len(nodes), 0)
            chains, starts = {}, defaultdict(dict)
            for way, source in enumerate(self.graph.ways[at]):
                if (alike := tuple(accesses[way])) not in chains:
                    [chains[alike]] = self.chain(alike, [at], nodes[at].line, (*place, len(chains)))
                starts[source][chains[alike]] = None
            for source, firsts in starts.items():
                nodes[source].next[:] = [new for old in nodes[source].next for new in (firsts if old == at else [old])]
        for at, accesses in self.after.items():
            nodes[at] = nodes[at]._replace(next=self.chain(accesses, nodes[at].next, nodes[at].line, (at, 1)))

    def put_in_order(self):
        """Renumbers the nodes, so that an edge seldom leads back unless it's a loop's. Returns their new numbers."""
        nodes = self.graph.nodes
        order = sorted(range(len(nodes)), key=lambda at: self.places.get(at, (at, 0)))
        numbers = {old: new for new, old in enumerate(order)}
        if self.places:
            nodes[:] = [nodes[at]._replace(next=[numbers[following] for following in nodes[at].next]) for at in order]
        return numbers
