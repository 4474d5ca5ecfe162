"""Traces the tuples, lists and dictionaries that a step builds."""
import ast
from itertools import chain

from stet import Use

from .values import UNKNOWN, Items, Literal, Record, SameKeys, Table, Views, as_key, has_unknown_key, lasting, versions


class Displays:
    """This is a part of steps.Tracer."""

    def evaluate_Tuple(self, node):
        values = tuple(lasting(self.consume(element)) for element in node.elts)
        if any(isinstance(element, ast.Starred) for element in node.elts):
            return UNKNOWN
        return Items(values, is_list=isinstance(node, ast.List))

    evaluate_List = evaluate_Tuple

    def evaluate_entry(self, key, value):
        return Table(((key if as_key(key) is not None else UNKNOWN, lasting(self.consume(value))),))

    def evaluate_Dict(self, node):
        # This is lazy, since each part has to be added before the next one is evaluated.
        return self.combine(
            self.evaluate_entry(self.consume(key), value) if key else self.evaluate(value)
            for key, value in zip(node.keys, node.values)
        )

    def evaluate_update(self, call):
        """Returns the dictionaries that the arguments of dict() or update() stand for."""
        positional = [self.evaluate_argument(call, argument) for argument in call.args]
        keywords = (
            self.evaluate_entry(Literal(keyword.arg), keyword.value) if keyword.arg else self.evaluate(keyword.value)
            for keyword in call.keywords
        )
        # Python copies what ** spreads before it evaluates the next keyword, which may change the original.
        is_copied_early = any(keyword.arg is None for keyword in call.keywords[:-1])
        return positional + ([self.combine(keywords)] if is_copied_early else list(keywords))

    def entries(self, value):
        if isinstance(value, Table):
            return value.entries
        self.release(value)
        return ((UNKNOWN, UNKNOWN),)

    def combine(self, parts):
        """Returns a new dictionary with the entries of all these."""
        parts, entries, is_returned = iter(parts), [], False
        for part in parts:
            if isinstance(part, Record):
                return self.start_tracing(chain([Table(tuple(entries), is_returned=is_returned), part], parts))
            entries += self.entries(part)
            is_returned |= isinstance(part, Table) and part.is_returned
        table = Table(tuple(entries), is_returned=is_returned)
        if has_unknown_key(table):
            self.may_copy_keys()
        return table

    def start_tracing(self, parts):
        """Like `combine`, but the dictionary is traced even if no part is a record."""
        record = self.dicts.new()
        if record is None:
            list(parts)  # They still have to be evaluated.
            return UNKNOWN
        self.update(record, parts)
        return record

    def update(self, record, parts):
        for part in parts:
            if isinstance(part, Record):
                self.dicts.merge(part, record)
            elif isinstance(part, SameKeys):
                self.access(Use.write, record, part.key)
            elif isinstance(part, Table) and part.is_returned:
                self.write_result(record, part)
            else:
                for key, _ in self.entries(part):
                    self.access(Use.write, record, key)

    def view(self, table, method):
        if tables := versions(table):
            return Views(tuple(self.view(version, method) for version in tables))
        if not table.is_complete():
            return UNKNOWN
        entries = dict(table.entries)
        values = map(Items, entries.items()) if method == "items" else getattr(entries, method)()
        return Items(tuple(values), constant=table.constant)
