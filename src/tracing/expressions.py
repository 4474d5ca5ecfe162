"""Traces expressions. A record that's used in a way that no evaluate_Kind method follows makes the step uncertain."""
import ast

from stet import Use

from .values import UNKNOWN, Literal, Record, SameKeys, Table, as_fixed, lasting, lookups, may_be_record


class Expressions:
    """This is a part of steps.Tracer."""

    def evaluate(self, node):
        with self.graph.at(node.lineno):
            return getattr(self, f"evaluate_{type(node).__name__}", self.evaluate_parts)(node)

    def consume(self, node):
        """Evaluates an expression whose value mustn't be the record."""
        value = self.evaluate(node)
        self.release(value)
        return UNKNOWN if may_be_record(value) else value

    def evaluate_parts(self, node):
        for child in ast.iter_child_nodes(node):
            if isinstance(child, ast.expr):
                self.consume(child)
        return UNKNOWN

    def evaluate_Constant(self, node):
        return Literal(node.value)

    def evaluate_Name(self, node):
        value = self.load(node.id)
        if not isinstance(value, (Literal, Record)):
            self.clues.add(self.clues_in(node.id))
        return value

    def evaluate_Attribute(self, node):
        self.get_attribute(self.evaluate(node.value), node.attr)
        return UNKNOWN

    def get_attribute(self, owner, name):
        self.release(owner)
        if not hasattr(None, name):
            self.crash_on_none(owner, error=AttributeError)

    def evaluate_Lambda(self, node):
        return UNKNOWN  # `bind` notices if it can reach the record.

    def evaluate_NamedExpr(self, node):
        value = self.evaluate(node.value)
        self.bind(node.target.id, value if lookups(value) else lasting(value))
        return UNKNOWN if isinstance(value, SameKeys) else value

    def evaluate_FormattedValue(self, node):
        self.inspect(self.evaluate(node.value))
        if node.format_spec:
            self.consume(node.format_spec)
        return UNKNOWN

    def evaluate_Subscript(self, node):
        owner, key = self.subscript(node, Use.demand)
        if isinstance(owner, Table) and owner.is_complete():
            entry = dict(owner.entries).get(key, UNKNOWN)
            is_looped_over = owner.constant and isinstance(key, Literal) and key.fixed_by == owner.constant
            return as_fixed(entry, owner.constant) if is_looped_over else entry
        return UNKNOWN

    def subscript(self, node, *uses):
        owner, key = self.evaluate_pair(node.value, node.slice)
        self.release(key)
        self.crash_on_none(owner)
        if isinstance(owner, Record):
            for use in uses:
                self.access(use, owner, key)
        else:
            self.release(owner)
            if isinstance(node.ctx, ast.Store) and not isinstance(key, Literal):
                self.may_copy_keys()
        return owner, key

    def evaluate_IfExp(self, node):
        result, ends = (self.frame, node), []
        for start, arm in zip(self.branch(node.test), [node.body, node.orelse]):
            self.graph.here = start
            self.graph.assign(result, self.evaluate(arm))
            ends.append(self.graph.here)
        self.graph.join(ends)
        return self.graph.take(result)
