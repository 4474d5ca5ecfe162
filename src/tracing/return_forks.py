"""Ties the forks on whether a helper's result has a key to the return that the helper took."""
from collections import defaultdict

from stet import Access, Action, Fork, Use

from .graph import MAX_NODES, NOWHERE
from .values import as_key


class ReturnForks:
    def __init__(self, graph):
        self.graph = graph
        self.outcomes = defaultdict(list)  # For each Choice and key, the nodes that start its two branches.

    def branch(self, choice, key):
        """Returns the point where a helper's result lacks the key, and the point where it may have it."""
        graph, start = self.graph, self.graph.here
        if all(key in option.named for option in choice.options):
            return NOWHERE, start
        if not (choice.is_in_graph and as_key(key) is not None and graph.is_reachable()):
            return start, start

        ends = []
        for use in (Use.not_found, Use.found):
            graph.here = start
            graph.emit(Action.nothing)
            self.outcomes[choice, key].append((graph.here.node, use))
            ends.append(graph.here)
        return ends

    def add_notes(self, notes):
        """Has each return note whether it has the key, and each fork go by that. With no room, a fork goes both ways."""
        nodes = self.graph.nodes
        for (choice, key), outcomes in self.outcomes.items():
            returns = [(node, key in option.named) for option in choice.options for node in option.nodes]
            if len(nodes) + 2 * len(returns) > MAX_NODES or (number := notes.reserve(key.value)) is None:
                continue

            def access(use):
                return Access(use, number, key.value, Fork.returned)

            for node, use in outcomes:
                self.graph.set_action(node, Action.access(access(use)))
            for node, has_key in returns:
                # An earlier turn of a loop may have left the key there.
                uses = [Use.remove, Use.write] if has_key else [Use.remove]
                # These go last, since the step only names the key where the result goes into the record.
                notes.add_after(node, list(map(access, uses)), nodes[outcomes[0][0]].line, is_last=True)
