"""Notes facts in the dictionaries that a step leaves spare, so that a later fork can go by them.

A path through the graph only remembers which dictionaries have a key. So to remember anything else, such as which return
a helper took, it puts the key in a spare dictionary or takes it out. Which are spare is only known once the graph is
whole, so the notes are spliced in then. held.py and return_forks.py say what to note.
"""
import math
from collections import defaultdict

from stet import Action, Node

# Where a note is numbered: just before a node, just after it, or after all of the step's own nodes.
BEFORE, AFTER, LAST = -1, 1, (math.inf,)


class Notes:
    def __init__(self, nodes, spare):
        self.nodes = nodes
        self.spare = defaultdict(lambda: list(spare))  # Keys are followed one at a time, so each can use them all.
        self.places = {}  # Where each note belongs among the nodes.

    def reserve(self, key):
        """Returns a spare dictionary that nothing else will note this key in, or None if there's none left."""
        return self.spare[key].pop() if self.spare[key] else None

    def reserve_shared(self, key, spans):
        """Like `reserve`, for pairs of a fact and the nodes at which it matters. Those that don't overlap may share."""
        numbers, taken = {}, {number: set() for number in self.spare[key]}
        for fact, span in spans:
            numbers[fact] = next((number for number, nodes in taken.items() if nodes.isdisjoint(span)), None)
            if numbers[fact] is None:
                return None
            taken[numbers[fact]] |= span
        self.spare[key] = [number for number, nodes in taken.items() if not nodes]
        return numbers

    def add_before(self, at, ways, is_last=False):
        """Adds notes on the ways into a node. Each way is a node that leads straight to it, and a tuple of accesses."""
        line, chains, starts = self.nodes[at].line, {}, defaultdict(dict)
        for source, accesses in ways:
            if accesses not in chains:
                [chains[accesses]] = self.chain(accesses, [at], line, LAST if is_last else (at, BEFORE))
            starts[source][chains[accesses]] = None
        for source, firsts in starts.items():
            following = self.nodes[source].next
            following[:] = [new for old in following for new in (firsts if old == at else [old])]

    def add_after(self, at, accesses, line, is_last=False):
        """Adds notes on every way out of a node."""
        first = self.chain(accesses, self.nodes[at].next, line, LAST if is_last else (at, AFTER))
        self.nodes[at] = self.nodes[at]._replace(next=first)

    def chain(self, accesses, following, line, place):
        """Adds nodes that make these accesses and lead on to those that follow. Returns the nodes to start with."""
        end = len(self.nodes)
        for count, access in enumerate(reversed(accesses)):
            self.nodes.append(Node(Action.access(access), line, following))
            following = [end + count]
            self.places[end + count] = (*place, end, -count)
        return following

    def put_in_order(self):
        """Numbers each note by its place, as flow.Flow describes. Returns the new number of each node."""
        nodes = self.nodes
        if not self.places:
            return range(len(nodes))
        order = sorted(range(len(nodes)), key=lambda at: self.places.get(at, (at, 0)))
        numbers = {old: new for new, old in enumerate(order)}
        nodes[:] = [Node(nodes[at].action, nodes[at].line, [numbers[to] for to in nodes[at].next]) for at in order]
        return numbers
