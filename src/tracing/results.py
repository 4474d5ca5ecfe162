"""Finds the keys of the written-out dictionaries that a helper returns.

A helper that isn't given the record can't do anything to it. So it's traced aside, in a graph that's thrown away,
and only its result reaches the step.
"""
from contextlib import suppress
from dataclasses import replace

from stet import Action, Use

from .graph import MAX_NODES, Graph, TooLarge
from .values import UNKNOWN, Choice, Literal, Returns, Table, has_unknown_key, may_be_record


class Asides:
    """What's been traced aside for one step."""

    def __init__(self):
        self.results = {}
        self.nodes = 0


class Results:
    """This is a part of steps.Tracer."""

    def result_of(self, call, values):
        """Returns what's known of the result of a call that isn't followed."""
        function = self.callee(call)
        is_in_step = self.frame.callers and self.graph.is_reachable()
        if not (is_in_step and function and self.module.writes_out(function)):
            return UNKNOWN

        # Each new set of constants takes a trace of its own, so in the end a long loop has to do without them.
        is_affordable = self.asides.nodes < MAX_NODES
        given = self.given_values(function, call, values) if is_affordable and self.helper(call) else {}
        constants = {name: value for name, value in given.items() if isinstance(value, Literal)}
        case = function, repr(constants)
        if case not in self.asides.results:
            self.asides.results[case] = self.trace_aside(function, call, constants)
        result = self.asides.results[case]
        may_be_copy = isinstance(result, Table) and has_unknown_key(result) and any(map(may_be_record, values))
        return UNKNOWN if may_be_copy else result

    def trace_aside(self, function, call, given):
        aside, result = self.aside(Graph(function.lineno)), UNKNOWN
        with suppress(RecursionError, TooLarge):
            result = aside.call_helper(function, call, given)
        self.asides.nodes += len(aside.graph.nodes)
        return result if isinstance(result, Table) and aside.graph.doubts.is_empty() else UNKNOWN

    def is_in_such_helper(self):
        return len(self.frame.callers) > 1 and self.module.writes_out(self.frame.scope.function)

    def is_only_returned(self, name):
        return self.is_in_such_helper() and name in self.module.returned_by(self.frame.scope.function).variables

    def as_kept_result(self, table):
        """Like `as_result`, for a variable. A helper that's given the record traces that, unless its other results aren't."""
        is_traced = not (self.is_aside or self.module.returned_by(self.frame.scope.function).is_direct)
        return replace(table, is_returned=True) if is_traced else self.as_result(table)

    def as_result(self, value):
        """Keeps a written-out dictionary that a helper returns apart from the others that it may."""
        if not (isinstance(value, Table) and self.is_in_such_helper()):
            return value
        self.graph.emit(Action.nothing)
        return Returns({self.graph.here.node: value}, is_in_graph=not self.is_aside)

    def write_result(self, record, table):
        first = len(self.graph.nodes)
        self.graph.emit(Action.nothing)  # A computed key's doubt moves with this node.
        for key, _ in table.entries:
            if isinstance(key, Choice):
                for one in key.named:
                    self.write_if_returned(record, one, key)
            else:
                self.access(Use.write, record, key)
        self.dicts.add_content(record, range(first, len(self.graph.nodes)))

    def write_if_returned(self, record, key, choice):
        if key in choice.sure:
            return self.access(Use.write, record, key)

        lacking, having = self.return_forks.branch(choice, key)
        ends, options = [lacking], [option for option in choice.options if key in option.named]
        if not choice.is_in_graph or any(key in option.sure for option in options):
            self.graph.here = having
            self.access(Use.write, record, key)
            ends.append(self.graph.here)

        # These returns only have the key if another helper gave it to them.
        for option in (option for option in options if key not in option.sure):
            self.graph.here = having
            for inner in option.keys if choice.is_in_graph else ():
                if isinstance(inner, Choice) and key in inner.named:
                    self.write_if_returned(record, key, inner)
            ends.append(self.graph.here)
        self.graph.join(ends)
