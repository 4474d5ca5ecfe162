"""Turns what's been traced into the Function that Stet is given, by passes that need the whole graph."""
from stet import Action, Doubt, Flow, Function, Node, Reason

from .held import HeldNotes
from .notes import Notes
from .own_dicts import OwnDicts
from .values import GIVEN
from .walks import sources_of

TOO_MANY_RESULTS = Reason.not_followed("keeps too many of get's results to follow")


def finished(step):
    """Takes the Tracer of a step. The passes rewrite its nodes in place, so their order matters."""
    graph, nodes = step.graph, step.graph.nodes

    # 1. This and the next two passes walk the edges as they were traced, so no note can be spliced in before them.
    sources = sources_of(nodes)
    stale = step.listings.stale(graph.doubts.listings(), sources)

    # 2. This would take a spare dictionary for one of the step's own, and drop its notes. And a use that it drops
    # needs no note.
    own = OwnDicts(nodes, sources, step.listings.copied_by_keys)
    own.set_apart()

    # 3. Lookups get first pick of the spare dictionaries, since a crash that's left without one makes the step uncertain.
    notes = Notes(nodes, step.dicts.spare_numbers())
    for node in HeldNotes(graph, sources).add_to(notes):
        graph.doubts.add(nodes[node].line, TOO_MANY_RESULTS, node)

    # 4. A fork on a helper's return that's left without one only goes both ways.
    step.return_forks.add_notes(notes)

    # 5. All of the above know the nodes by the numbers that they were traced with, so those change last.
    new_numbers = notes.put_in_order()
    return Function(Flow(nodes, graph.doubts.is_mixed_up), graph.doubts.as_list(own.is_own, stale, new_numbers))


def untraced(line, why):
    """Returns an uncertain step that's only known to hand its record on."""
    nodes = [Node(Action.nothing, line, [1]), Node(Action.finish(GIVEN.number), line, [])]
    return Function(Flow(nodes, False), [Doubt(line, Reason.not_followed(why), False, [0])])
