"""Tells a step's own dictionaries from the record. They're traced alike, since either may go into the record.

A dictionary is the step's own if it neither came from the record nor becomes it. That's only known once the graph is
whole. Separate branches reuse the same numbers, so a place here is a node and a dictionary's number.
"""
from stet import Action, Fork, Use

from .values import GIVEN
from .walks import reached_from


class OwnDicts:
    def __init__(self, nodes, sources, copied_by_keys):
        """`copied_by_keys` has the places where a computed key may be one of the record's."""
        self.nodes, self.sources = nodes, sources
        self.merges, self.accesses, self.finishes = {}, {}, []
        for at, node in enumerate(nodes):
            match node.action:
                case Action.merge(merge):
                    self.merges[at] = merge
                case Action.access(access) if access.dict != GIVEN.number:
                    self.accesses[at] = access
                case Action.finish(number) if number != GIVEN.number:
                    self.finishes.append((at, number))

        copies = [(at, merge.target) for at, merge in self.merges.items() if merge.source == GIVEN.number]
        self.records = reached_from(copies + copied_by_keys, self.later) | reached_from(self.finishes, self.earlier)

    def later(self, place):
        """Returns the places that a dictionary's fields go to next."""
        at, number = place
        places = [(following, number) for following in self.nodes[at].next]
        merge = self.merges.get(at)
        return [*places, (at, merge.target)] if merge and merge.source == number else places

    def earlier(self, place):
        at, number = place
        return [(source, number) for source in self.sources[at]]

    def is_own(self, at, number):
        return number != GIVEN.number and (at, number) not in self.records

    def set_apart(self):
        """Leaves only what the step's own dictionaries do to the record, and to which branch is taken."""
        own = {at: access for at, access in self.accesses.items() if self.is_own(at, access.dict)}
        tests = [(at, access.dict) for at, access in own.items() if access.use in (Use.found, Use.not_found)]
        poured = [(at, merge.source) for at, merge in self.merges.items()]
        in_use = reached_from([*tests, *poured, *self.records], self.earlier)
        written = {access.field for at, access in own.items() if access.use == Use.write and (at, access.dict) in in_use}

        for at, access in own.items():
            match access.use:
                case Use.found | Use.not_found:
                    kept = access._replace(fork=Fork.own) if access.fork == Fork.condition else access
                case Use.write | Use.remove:
                    kept = access if (at, access.dict) in in_use else None
                case Use.demand | Use.look if access.field in written:
                    kept = access._replace(use=Use.look)  # The value may be the record's too, and now it's been read.
                case _:
                    kept = None
            self.nodes[at] = self.nodes[at]._replace(action=Action.access(kept) if kept else Action.nothing)
