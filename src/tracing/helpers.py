"""Traces calls that pass the record to another function in the same file."""
import ast

from stet import Action

from .names import Scope, parameters, positional_parameters
from .values import NONE, UNKNOWN, Held, Literal, Lookup, Record, SameKeys, as_table
from .variables import Frame

RESULT = "return"  # No variable can have this name.


class Helpers:
    """This is a part of steps.Tracer."""

    def callee(self, call):
        """Returns the function in this file that a call runs, unless it's running already."""
        if not isinstance(call.func, ast.Name) or self.frame.is_local(call.func.id):
            return None
        function = self.module.function(call.func.id)
        return None if function in self.frame.callers else function

    def helper(self, call):
        """Returns the function that a call runs, if it can be traced as if it were written there."""
        function = self.callee(call)
        if function is None:
            return None

        positional, keywords = positional_parameters(function), [keyword.arg for keyword in call.keywords]
        named = positional + [parameter.arg for parameter in function.args.kwonlyargs]
        is_spread = any(isinstance(argument, ast.Starred) for argument in call.args)
        is_simple = not is_spread and len(call.args) <= len(positional) and set(keywords) <= set(named)
        return function if is_simple else None

    def is_given_record(self, call):
        return any(isinstance(name, ast.Name) and isinstance(self.load(name.id), Record) for name in call.args)

    def evaluate_arguments(self, call):
        arguments = call.args + [word.value for word in call.keywords]
        return [self.evaluate_argument(call, argument) for argument in arguments]

    def default_values(self, function):
        arguments = function.args
        defaults = [
            *zip(reversed(positional_parameters(function)), reversed(arguments.defaults)),
            *zip((parameter.arg for parameter in arguments.kwonlyargs), arguments.kw_defaults),
        ]
        return {name: Literal(default.value) for name, default in defaults if isinstance(default, ast.Constant)}

    def given_values(self, function, call, values):
        names = positional_parameters(function)[: len(call.args)] + [word.arg for word in call.keywords]
        return self.default_values(function) | dict(zip(names, values))

    def run_helper(self, function, given, is_condition):
        """Returns each point at which the helper returns, with its result there."""
        caller, first = self.frame, len(self.graph.nodes)
        self.frame = Frame(Scope(function, self.module), (*caller.callers, function), is_condition)
        for name in parameters(function):
            value = given.get(name, UNKNOWN)
            self.bind(name, UNKNOWN if isinstance(value, (Held, Lookup, SameKeys)) else value)

        ends = []
        for point in self.run_function(function):
            self.graph.here = point
            result = self.take_result()
            variables = self.graph.here.variables.items()
            self.graph.set_variables({name: value for name, value in variables if name[0] is not self.frame})
            ends.append((self.graph.here, result))
        self.frame = caller
        if not ends:
            self.graph.bring_refusals_here(first)
        return ends

    def call_helper(self, function, call, given):
        variable, ends = (self.frame, call), []
        for point, result in self.run_helper(function, given, is_condition=False):
            self.graph.here = point
            self.graph.assign(variable, result)
            ends.append(self.graph.here)
        self.graph.join(ends)
        result = as_table(self.graph.take(variable))
        self.dicts.bring_results_here(result)
        return result

    def branch_on_helper(self, function, call):
        outcomes, given = [], self.given_values(function, call, self.evaluate_arguments(call))
        for point, result in self.run_helper(function, given, is_condition=True):
            self.graph.here = point
            outcomes.append(self.branch_on_value(result, bool))
        self.graph.join([passed for passed, _ in outcomes])
        passed = self.graph.here
        self.graph.join([failed for _, failed in outcomes])
        return passed, self.graph.here

    def run_function(self, function):
        """Returns the points at which the function returns. Each has a result to take."""
        with self.graph.catching("return") as caught:
            self.run(function.body)
            self.leave(NONE)
        return [point for point in caught["return"] if point.node is not None]

    def run_Return(self, node):
        if node.value is None:
            self.leave(NONE)
        elif self.frame.is_condition:
            for start, outcome in zip(self.branch(node.value), [True, False]):
                self.graph.here = start
                self.leave(Literal(outcome))
        elif isinstance(node.value, ast.IfExp):
            for start, arm in zip(self.branch(node.value.test), [node.value.body, node.value.orelse]):
                self.graph.here = start
                self.run_Return(ast.Return(value=arm))
        else:
            self.leave(self.as_result(self.evaluate(node.value)))

    def leave(self, result):
        self.graph.assign((self.frame, RESULT), result)
        self.graph.emit(Action.nothing)  # This keeps the line, for whatever the result leads to.
        self.graph.jump("return")

    def take_result(self):
        return self.graph.take((self.frame, RESULT))
