"""Keeps track of the variables that may hold a lookup's result, where ways through the graph meet. held.py says why."""
from .values import UNKNOWN, Held, Meeting, lookups, lookups_in, may_be_record, origin


class Meetings:
    def __init__(self):
        self.ways = {}  # For the node of each Meeting, the node that each way into it comes from.
        self.uses = {}  # The accesses that are about a Held value, each with it and one of its lookups.

    def note_use(self, node, value, lookup):
        self.uses[node] = value, lookup

    def at_pop(self, node, source, lookup):
        """Returns the result of a lookup whose key this node removes."""
        if source.node is not None:
            self.ways[node] = [source.node]
        return Held(Meeting(node, [lookup]), (lookup,), lookup)

    def at_join(self, node, sources, values):
        """Returns a variable's value at a node, given those that it has at the points that lead there."""
        if all(value is values[0] for value in values):
            return values[0]
        self.ways[node] = [source.node for source in sources]
        if all(origin(value) == origin(values[0]) for value in values):
            return Held(Meeting(node, values), lookups_in(values), origin(values[0]))
        values = [source.without_tested(value) for source, value in zip(sources, values)]
        return Held(Meeting(node, values), lookups_in(values)) if any(map(lookups, values)) else UNKNOWN

    def at_loop(self, node, source, assigned, may_remove):
        """Returns the variables at a loop's head. Of those that it assigns, only a record or a lookup is still known."""
        variables = dict(source.variables)
        for variable, value in (dict.fromkeys(assigned, UNKNOWN) | variables).items():
            if variable in assigned and not may_be_record(value):
                variables[variable] = Held(Meeting(node, [value]), lookups(value)) if lookups(value) else UNKNOWN
            elif lookups(value) and may_remove:
                variables[variable] = Held(Meeting(node, [value]), lookups(value), origin(value))
        self.ways[node] = [source.node]
        return variables

    def add_way_back(self, node, source):
        self.ways[node].append(source.node)


def after_turns(node, value, source, latest):
    """Adds the way back to a variable's meeting at a loop's head. Returns its value once any number of turns are over."""
    if not (isinstance(value, Held) and value.meeting.node == node or value is UNKNOWN and lookups(latest)):
        return value
    held = Held(Meeting(node, [UNKNOWN]), ()) if value is UNKNOWN else value
    if origin(latest) != held.origin:
        held.origin, latest = object(), source.without_tested(latest)
    held.meeting.values.append(latest)
    every = lookups_in([held, latest])
    return value if every == held.lookups else Held(held.meeting, every)
