"""Traces operators, and their crashes on get's None. conditions.py follows the ones that may be tests."""
import ast

from .values import UNKNOWN, Record, Table, lookups

MEMBERSHIPS = (ast.In, ast.NotIn)
ORDERINGS = (ast.Lt, ast.LtE, ast.Gt, ast.GtE)


class Operators:
    """This is a part of steps.Tracer."""

    def evaluate_pair(self, first, second):
        """Evaluates two operands in turn. A lookup waits in a variable, since the second may remove its key."""
        left, variable = self.evaluate(first), (self.frame, first)
        if not lookups(left):
            return left, self.evaluate(second)
        self.graph.assign(variable, left)
        right = self.evaluate(second)
        return self.graph.take(variable), right

    def crash_in_arithmetic(self, left, operator, right):
        if isinstance(operator, ast.Mod):
            self.crash_on_none(left)  # A string can format None.
        elif not isinstance(operator, ast.BitOr):
            self.crash_on_none(left, right)

    def crash_in_comparison(self, left, operator, right):
        if isinstance(operator, ORDERINGS):
            self.crash_on_none(left, right)
        elif isinstance(operator, MEMBERSHIPS):
            self.crash_on_none(right)

    def evaluate_BinOp(self, node):
        left, right = self.evaluate_pair(node.left, node.right)
        self.crash_in_arithmetic(left, node.op, right)
        if isinstance(node.op, ast.BitOr) and any(isinstance(side, (Record, Table)) for side in (left, right)):
            return self.combine([left, right])
        self.release(left)
        self.release(right)
        return UNKNOWN

    def evaluate_UnaryOp(self, node):
        operand = self.consume(node.operand)
        if not isinstance(node.op, ast.Not):
            self.crash_on_none(operand)
        return UNKNOWN

    def evaluate_BoolOp(self, node):
        self.graph.join(self.branch_on_operands(node, is_value_used=True))
        return UNKNOWN

    def evaluate_Compare(self, node):
        self.graph.join(self.branch_on_comparison(node))
        return UNKNOWN
