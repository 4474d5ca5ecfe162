"""Walks over the nodes of a graph that's whole."""
from collections import defaultdict


def sources_of(nodes):
    """Maps each node to those that lead straight to it."""
    sources = defaultdict(list)
    for number, node in enumerate(nodes):
        for following in node.next:
            sources[following].append(number)
    return sources


def reached_from(starts, neighbors, barriers=()):
    """Returns the starts, and all that `neighbors` leads to from them without entering a barrier."""
    seen, pending = set(barriers), list(starts)
    while pending:
        if (place := pending.pop()) not in seen:
            seen.add(place)
            pending += neighbors(place)
    seen.difference_update(barriers)
    return seen


def nodes_between(start, ends, sources):
    """Returns the nodes that lead to one of the ends without passing the start."""
    return reached_from(ends, sources.__getitem__, barriers=[start])
