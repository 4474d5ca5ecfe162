"""Traces conditions. Each `branch` method returns the point where its test passed, and the point where it failed."""
import ast

from stet import Fork, Use

from .graph import NOWHERE
from .operators import MEMBERSHIPS
from .values import UNKNOWN, Held, Items, Literal, Lookup, Record, are_fixed_strings, as_key, is_mixed, lookups, without

NEGATIONS = (ast.NotIn, ast.IsNot, ast.NotEq)

# None is an instance of none of these.
VALUE_TYPES = {"dict", "float", "int", "list", "str"}


class Conditions:
    """This is a part of steps.Tracer."""

    def branch(self, node, is_value_used=False):
        with self.clues.gathering() as clues:
            passed, failed = self.branch_on_node(node, is_value_used)
        if passed is not failed:
            return passed, failed
        self.guess_outcome(node)
        self.graph.here = passed
        return self.graph.split(clues)

    def branch_on_node(self, node, is_value_used):
        with self.graph.at(node.lineno):
            match node:
                case ast.UnaryOp(op=ast.Not()):
                    return self.branch(node.operand)[::-1]
                case ast.BoolOp():
                    return self.branch_on_operands(node, is_value_used)
                case ast.Compare():
                    return self.branch_on_comparison(node)
                case ast.Call() if not is_value_used and self.is_given_record(node) and self.helper(node):
                    return self.branch_on_helper(self.helper(node), node)
                case ast.Call(args=[ast.GeneratorExp() as tests], keywords=[]):
                    name = self.library_name(node.func)
                    if name in ("all", "any"):
                        return self.branch_on_each(tests, 1 if name == "all" else -1)
                case ast.Call(args=[_, types], keywords=[]) if self.library_name(node.func) == "isinstance":
                    if self.are_value_types(types):
                        return self.branch_on_type(node)
            value = self.consume(node) if is_value_used else self.evaluate(node)
            return self.branch_on_value(value, bool)

    def branch_on_fact(self, passes):
        return (self.graph.here, NOWHERE) if passes else (NOWHERE, self.graph.here)

    def branch_on_value(self, value, test):
        """`test` gives the condition's outcome for a constant."""
        start = self.graph.here
        match value:
            case Literal(is_setting=False):
                return self.branch_on_fact(test(value.value))
            case Held() | Lookup():
                return self.branch_on_lookups(value, test)
            case Record():
                return start, start
        self.release(value)
        return start, start

    def branch_on_lookups(self, value, test):
        """The branch that a lookup's default doesn't take shows that its key was found."""
        starts, ends = [self.graph.here] * 2, []
        if is_mixed(value):  # The test isn't followed for whatever else the value may be.
            self.guess()
            starts = self.graph.split(self.clues.current - {lookup.key for lookup in lookups(value)})
        for start, outcome in zip(starts, [True, False]):
            self.graph.here = start
            kept_out = [lookup for lookup in lookups(value) if test(lookup.default) != outcome]
            for lookup in kept_out:
                self.access_result(Use.found, value, lookup)
            if is_mixed(value):
                self.graph.here, _ = self.graph.split({lookup.key for lookup in kept_out})
            ends.append(self.graph.here)
        return tuple(ends)

    def are_value_types(self, node):
        match node:
            case ast.Tuple():
                return all(map(self.are_value_types, node.elts))
            case ast.BinOp(op=ast.BitOr()):
                return self.are_value_types(node.left) and self.are_value_types(node.right)
        return self.library_name(node) in VALUE_TYPES

    def branch_on_type(self, call):
        value = self.evaluate_argument(call, call.args[0])
        if lookups(may_be_none := without(value, lambda lookup: lookup.default is not None)):
            return self.branch_on_lookups(may_be_none, lambda _: False)
        self.call_unfollowed(call, "isinstance", [value], is_logging=False)
        return self.graph.here, self.graph.here

    def branch_on_key(self, record, key, fork):
        start, ends = self.graph.here, []
        for use in (Use.found, Use.not_found):
            self.graph.here = start
            self.access(use, record, key, fork)
            ends.append(self.graph.here)
        return ends

    def branch_on_operands(self, node, is_value_used):
        way = 1 if isinstance(node.op, ast.And) else -1
        cut_short = []
        for operand in node.values:
            self.graph.here, stopped = self.branch(operand, is_value_used)[::way]
            cut_short.append(stopped)
        went_on = self.graph.here
        self.graph.join(cut_short)
        return (went_on, self.graph.here)[::way]

    def without_keys(self, node):
        """Treats record.keys() as the record."""
        match node:
            case ast.Call(func=ast.Attribute(value=ast.Name() as owner, attr="keys"), args=[]):
                return owner if isinstance(self.load(owner.id), Record) else node
        return node

    def branch_on_comparison(self, node):
        operator, second = node.ops[0], node.comparators[0]
        is_membership = isinstance(operator, MEMBERSHIPS)
        left, right = self.evaluate_pair(node.left, self.without_keys(second) if is_membership else second)
        self.crash_in_comparison(left, operator, right)
        if len(node.ops) > 1:
            return self.branch_on_chain(node, left, right)

        way = -1 if isinstance(operator, NEGATIONS) else 1
        if is_membership:
            return self.branch_on_membership(node, left, right)[::way]
        return self.branch_on_sameness(left, operator, right)[::way]

    def branch_on_chain(self, node, first, second):
        """A chain such as `a < b < c` isn't followed, and may stop after any of its comparisons."""
        self.inspect(first)
        self.inspect(second)
        ends = [self.graph.here]
        for operator, operand in zip(node.ops[1:], node.comparators[1:]):
            self.inspect(value := self.evaluate(operand))
            self.crash_in_comparison(UNKNOWN, operator, value)
            ends.append(self.graph.here)
        self.graph.join(ends)
        return self.graph.here, self.graph.here

    def branch_on_membership(self, node, item, container):
        """Branches on `item in container`, even for `not in`."""
        match container:
            case Record():
                self.release(item)
                self.ask_about(container, as_key(item))
                if isinstance(node.ops[0], ast.In):
                    self.note_if_asserted(node, container, as_key(item))
                return self.branch_on_key(container, item, Fork.condition)
            case Items() if are_fixed_strings(item, *container.values):
                return self.branch_on_fact(item in container.values)
        return self.branch_unfollowed(item, container)

    def branch_on_sameness(self, left, operator, right):
        """Branches on `==` or `is`, even for their negations. An ordering isn't followed."""
        match operator, left, right:
            case ast.Eq() | ast.NotEq(), _, _ if are_fixed_strings(left, right):
                return self.branch_on_fact(left == right)
            case ast.Is() | ast.IsNot(), Record(), Literal():
                return self.branch_on_fact(False)
            case ast.Is() | ast.IsNot(), _, Literal(None, is_setting=False):
                return self.branch_on_value(left, lambda value: value is None)
            case ast.Eq() | ast.NotEq(), _, Literal(str()) if lookups(left) or not right.is_setting:
                return self.branch_on_value(left, lambda value: value == right.value)
        return self.branch_unfollowed(left, right)

    def branch_unfollowed(self, left, right):
        self.inspect(left)
        self.inspect(right)
        return self.graph.here, self.graph.here
