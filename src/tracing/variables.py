"""Keeps the value of each variable, and the clues in it."""
import ast

from .clues import Clues
from .values import UNKNOWN, Held, Lookup, OwnKey, Record, SameKeys, Table, as_table, lasting, may_be_record


class Frame:
    """One call of a function."""

    def __init__(self, scope, callers, is_condition=False):
        self.scope = scope
        self.callers = callers  # The functions that are running, this one included.
        self.is_condition = is_condition  # Whether the caller only tests the result.
        # The variables of the comprehensions that are being traced, which hide the function's own.
        self.hidden = {}

    def is_local(self, name):
        return name in self.hidden or name in self.scope.locals

    def variable(self, name):
        return self.hidden.get(name, self), name

    def clues_in(self, name):
        """Returns the variable that holds the clues in this one."""
        return *self.variable(name), Clues


class Variables:
    """This is a part of steps.Tracer."""

    def load(self, name):
        if not self.frame.is_local(name):
            return self.module.constants.get(name, UNKNOWN)
        return as_table(self.graph.here.variables.get(self.frame.variable(name), UNKNOWN))

    def bind(self, name, value):
        scope = self.frame.scope
        if isinstance(value, Table) and self.is_only_returned(name):
            value = self.as_kept_result(value)
        if isinstance(value, Table) and name in scope.handed_on and name in scope.changeable and not self.is_aside:
            value = self.start_tracing([value])
        if may_be_record(value) and name in scope.shared:
            self.graph.lose_track(f"shares {name} with code that may run at any time")
        if name in scope.reassignable:
            value = UNKNOWN
        elif isinstance(value, SameKeys):
            value = UNKNOWN if name in scope.changeable_from(self.graph.line) else value
        elif name in scope.changeable and not isinstance(value, (Held, Lookup, OwnKey)):
            value = lasting(value)
        assigned = {self.frame.variable(name): value, self.frame.clues_in(name): Clues(self.clues.current)}
        self.graph.set_variables(self.graph.here.variables | assigned)

    def clues_in(self, name):
        return self.graph.here.variables.get(self.frame.clues_in(name), Clues())

    def change_in_place(self, node):
        """Notes that the statement's clues may go into a variable, as they do by `errors.append(…)`."""
        if isinstance(node, ast.Name) and not isinstance(self.load(node.id), Record):
            self.graph.assign(self.frame.clues_in(node.id), Clues(self.clues_in(node.id) | self.clues.current))

    def library_name(self, node):
        match node:
            case ast.Name(id=name) if not self.frame.is_local(name):
                return self.module.library_name(name)
            case ast.Name(id=name) if name not in self.frame.hidden:
                return self.frame.scope.imports.get(name)
            case ast.Attribute(value=owner, attr=name) if prefix := self.library_name(owner):
                return f"{prefix}.{name}"
        return None
