"""Traces the uses of a dictionary's keys, and what's done with a dictionary as a whole."""
from stet import Access, Action, Fork, Reason, Use

from .clues import EVERY_KEY
from .doubts import USED_UNSEEN
from .values import MAYBE_RECORD, Held, OwnKey, Record, as_key, is_mixed, may_be_record

COMPUTED = {
    Use.demand: Reason.computed_read,
    Use.look: Reason.computed_read,
    Use.found: Reason.computed_read,
    Use.not_found: Reason.computed_read,
    Use.write: Reason.computed_write,
    Use.remove: Reason.computed_removal,
}


class Accesses:
    """This is a part of steps.Tracer."""

    def access(self, use, record, key_value, fork=Fork.condition):
        key = as_key(key_value)
        if key is None:
            is_rewrite = use == Use.write and isinstance(key_value, OwnKey) and key_value.record == record
            self.graph.doubt(COMPUTED[use], key_value if is_rewrite else None)
            self.clues.add({EVERY_KEY})
            if use == Use.write:
                self.dicts.write_computed_key(record)
        elif use == Use.demand:
            self.demand(record, key, fork)
        else:
            self.access_key(use, record, key, fork)

    def access_key(self, use, record, key, fork=Fork.condition):
        """Adds one access of a key that's known, and notes what follows from it."""
        graph = self.graph
        if use == Use.remove:
            graph.forget_lookups(lambda lookup: (lookup.record, lookup.key) == (record, key))
        graph.emit(Action.access(Access(use, record.number, key, fork)))
        if use == Use.write:
            self.listings.note_gain(record, graph.here.node)
        elif use == Use.remove:
            self.listings.note_loss(record, graph.here.node)
        elif use == Use.look:
            self.ask_about(record, key)
        elif use in (Use.demand, Use.rely, Use.found) and self.dicts.came_from_record(record):
            graph.note_found(key)

        if use in (Use.found, Use.write):
            graph.secure(key)
        if use == Use.write:
            self.clues.note_write(key)
        else:
            self.clues.note_read(key)

    def access_result(self, use, value, lookup, fork=Fork.condition):
        """Like `access_key`, but it's about whether the lookup that may have given this value found its key."""
        if is_mixed(value):  # A record that lacks the key may get past this with another value.
            self.graph.emit(Action.access(Access(use, lookup.record.number, lookup.key, fork)))
        else:
            self.access_key(use, lookup.record, lookup.key, fork)
        if isinstance(value, Held) and self.graph.is_reachable():
            self.graph.meetings.note_use(self.graph.here.node, value, lookup)

    def pop(self, lookup):
        """Removes the lookup's key, and returns its result, which outlasts that."""
        result = self.graph.meetings.at_pop(len(self.graph.nodes), self.graph.here, lookup)
        self.access_key(Use.remove, lookup.record, lookup.key)
        return result

    def ask_about(self, record, key):
        if self.dicts.came_from_record(record):
            self.clues.ask_about(key)

    def release(self, value, wording=USED_UNSEEN):
        """Notes that a value goes where the tracer can't see."""
        if may_be_record(value):
            self.clues.add({EVERY_KEY})
            self.graph.lose_sight([value], wording)
            if value is MAYBE_RECORD:
                self.graph.mix_up()

    def inspect(self, value):
        """Notes that a value may be read all through, and that nothing else is done with it."""
        if isinstance(value, Record):
            self.graph.emit(Action.look_at_all(value.number))
        else:
            self.release(value)

    def list_keys(self, value):
        self.inspect(value)
        if isinstance(value, Record):
            if self.dicts.came_from_record(value):
                self.listings.note_record_listed()
            self.clues.ask_about(EVERY_KEY)
            self.clues.add({EVERY_KEY})

    def may_copy_keys(self):
        """Notes that a dictionary that isn't traced gets keys that aren't known. They may be the record's."""
        if self.clues.has_listed_keys():
            self.graph.doubt(Reason.computed_read)
