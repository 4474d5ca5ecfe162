"""Traces the ways in which a step refuses a record.

A field is needed if any branch crashes without it, or if the graph shows that the step always raises. But a step may
ask about a field, pass the answer through a list or a string, and raise on a test of that. The graph
can't show this, so the step is uncertain.
"""
import ast
from dataclasses import replace

from stet import Fork, Reason, Use

from .values import Literal, Record, lookups


class Refusals:
    """This is a part of steps.Tracer."""

    def run_Raise(self, node):
        self.refuse(self.error_raised_by(node), [node.exc, node.cause])

    def run_Assert(self, node):
        passed, self.graph.here = self.branch(node.test)
        self.refuse(AssertionError, [node.msg])
        self.graph.here = passed

    def note_if_asserted(self, test, record, key):
        """Notes a test of `key in record`, in case an assert can't hold without it."""
        assertion = self.frame.scope.asserted.get(test)
        if assertion and key is not None and not self.is_excused(AssertionError, key):
            with self.graph.at(assertion.lineno):
                self.access_key(Use.rely, record, key)

    def crash_on_none(self, *values, error=TypeError):
        """Notes an operation that raises if one of these is the None that get() returns for a missing key."""
        for value in values:
            for lookup in lookups(value):
                if lookup.default is None:
                    self.crash_without(value, lookup, error)

    def crash_without(self, value, lookup, error):
        if not self.is_excused(error, lookup.key):
            return self.access_result(Use.rely, value, lookup)

        start = self.graph.here
        self.access_result(Use.found, value, lookup, Fork.crash)
        found, self.graph.here = self.graph.here, start
        self.access_result(Use.not_found, value, lookup, Fork.crash)
        self.handlers.note_known_error(self.graph.here)
        self.graph.jump("raise")
        self.graph.here = replace(found, tested=start.tested)  # A crash is no guard for what comes after it.

    def is_excused(self, error, key):
        """Whether a crash here, for want of the key, may never happen or be dealt with."""
        return self.graph.here.has_tested(key) or self.handlers.deals_with(error)

    def refuse(self, error, details):
        for detail in filter(None, details):
            self.evaluate(detail)
        self.may_refuse()
        self.throw(error)

    def may_refuse(self):
        if self.clues.has_guessed_beyond(self.graph.here.found):
            self.graph.doubt(Reason.unfollowed_check)

    def guess(self):
        """Notes a choice that isn't followed, and may depend on any field that the step has asked about."""
        if self.graph.is_reachable():
            self.clues.guess(self.graph.here.found)

    def guess_outcome(self, test):
        """Like `guess`, unless the test only has constants, globals and subscripts of the record to go on."""
        nodes = list(ast.walk(test))
        owners = {node.value for node in nodes if isinstance(node, ast.Subscript)}
        for node in nodes:
            if isinstance(node, ast.Name) and self.frame.is_local(node.id):
                value = self.load(node.id)
                if not (isinstance(value, Literal) or isinstance(value, Record) and node in owners):
                    return self.guess()

    def may_refuse_in(self, call):
        """Notes a call that isn't followed, in case it exits, or is to a function in this file that raises or exits."""
        start, errors = self.graph.here, self.errors_raised_by(call)
        for error in errors:
            self.graph.here = start
            self.refuse(error, [])
        if not errors and self.may_stop(call):
            self.guess()
            self.may_refuse()
