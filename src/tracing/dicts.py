"""Keeps track of the dictionaries that are traced: the record, its copies, and those that may go into it."""
from collections import defaultdict
from dataclasses import replace

from stet import Action, Merge, Reason

from .values import GIVEN, Record

MAX_DICTS = 8  # This is flow.max_dicts.


class Dicts:
    def __init__(self, graph, listings):
        self.graph, self.listings = graph, listings
        self.count = 1  # The most that any path traces.
        self.clearings = defaultdict(list)  # The nodes that empty each one.
        self.copies = set()  # Those that got all of the record's fields from it.
        self.with_computed_keys = set()
        self.placed = set()  # The helpers' results that have gone into the record or a copy of it.

    def spare_numbers(self):
        return range(self.count, MAX_DICTS)

    def new(self):
        """Starts to trace an empty dictionary, or returns None if there are too many."""
        graph = self.graph
        if graph.here.dicts == MAX_DICTS:
            graph.mix_up()
            graph.lose_track("makes too many copies of the record to follow")
            return None
        # Separate branches reuse the same numbers, so each can make its own copy under one name.
        record = Record(graph.here.dicts)
        graph.here = replace(graph.here, dicts=record.number + 1)
        self.count = max(self.count, graph.here.dicts)
        self.clear(record)
        return record

    def clear(self, record):
        graph = self.graph
        if graph.is_reachable():
            graph.forget_lookups(lambda lookup: lookup.record == record)
            graph.emit(Action.clear(record.number))
            self.clearings[record].append(graph.here.node)
            self.listings.note_loss(record, graph.here.node)

    def merge(self, source, target):
        if target != GIVEN and (source == GIVEN or source in self.copies):
            self.copies.add(target)
        if source in self.with_computed_keys:
            self.with_computed_keys.add(target)
        self.graph.emit(Action.merge(Merge(source.number, target.number)))
        self.listings.note_gain(target, self.graph.here.node)
        self.bring_results_here(source)
        for content in self.contents_of(source):
            self.add_content(target, content)

    def write_computed_key(self, record):
        self.with_computed_keys.add(record)
        if self.graph.is_reachable():
            self.listings.note_computed_key(record, self.graph.here.node)

    def finish(self, record):
        # A step that refills an empty dictionary by computed keys is copying the record in its own
        # way. As with any uncertain step, only the removals that it spells out are known.
        graph = self.graph
        if record in self.with_computed_keys and record not in self.copies and self.clearings[record]:
            graph.doubt(Reason.computed_removal)
            for node in self.clearings[record]:
                graph.set_action(node, Action.merge(Merge(GIVEN.number, record.number)))
                graph.doubts.add(graph.line, Reason.computed_removal, node)  # It may lead to another return.
        graph.emit(Action.finish(record.number))

    # What each may contain at this point

    def came_from_record(self, record):
        return (record, GIVEN) in self.graph.here.contents

    def contents_of(self, record):
        return {content for container, content in self.graph.here.contents if container == record}

    def add_content(self, record, content):
        here = self.graph.here
        if self.came_from_record(record):
            self.placed.add(content)
        elif self.graph.is_reachable():
            self.graph.move_to(replace(here, contents=here.contents | {(record, content)}))

    def bring_results_here(self, record):
        """Gives this line to the writes of each helper's result in a dictionary that's still apart from the record."""
        graph, contents = self.graph, self.contents_of(record)
        if GIVEN in contents:
            return
        for node in sorted(node for nodes in contents - self.placed for node in nodes):
            graph.doubts.move(Reason.computed_write, node, graph.nodes[node].line, graph.line)
            graph.set_line(node, graph.line)
