"""Finds the functions in the file that may raise or exit, and those that always do."""
import ast
from collections import defaultdict, namedtuple
from contextlib import suppress
from enum import IntEnum

from .graph import TooLarge
from .names import walk_scope

EXITS = {"exit", "quit", "sys.exit", "os._exit", "os.abort"}


class Frequency(IntEnum):
    NEVER = 0
    MAYBE = 1
    ALWAYS = 2


# Whether a function raises or exits, and if it always does, the classes that it may raise.
Stopping = namedtuple("Stopping", ["frequency", "errors"], defaults=[frozenset()])

NEVER, MAYBE = Stopping(Frequency.NEVER), Stopping(Frequency.MAYBE)


class Stops:
    """This is a part of steps.Tracer."""

    def errors_raised_by(self, call):
        """Returns the classes that a call may raise, if it always raises or exits. Otherwise there are none."""
        if self.library_name(call.func) in EXITS:
            return [SystemExit]
        if not (self.may_stop(call) and isinstance(call.func, ast.Name)) or self.frame.is_local(call.func.id):
            return []
        return sorted(self.module.stops.get(self.module.function(call.func.id), NEVER).errors, key=str)

    def may_stop(self, call):
        """Whether a call may be to a function in this file that raises or exits, however deep."""
        functions = self.module.named_by(call) if self.frame.callers else []
        self.survey(functions)
        return any(self.module.stops[function] != NEVER for function in functions)

    def survey(self, functions):
        """Fills in `module.stops` for these functions and all that they call. It doesn't recurse, so any depth will do."""
        stops, callers, unsettled, pending = self.module.stops, defaultdict(list), [], list(functions)
        while pending:
            if (function := pending.pop()) not in stops:
                stops[function] = NEVER
                unsettled.append(function)
                for call in (node for node in walk_scope(function.body) if isinstance(node, ast.Call)):
                    for callee in self.module.named_by(call):
                        callers[callee].append(function)
                        pending.append(callee)

        # A function is looked at again whenever more is found out about one that it calls.
        while unsettled:
            function = unsettled.pop()
            known, latest = stops[function], self.apart(function).how_it_stops(function)
            found = Stopping(max(known.frequency, latest.frequency), known.errors | latest.errors)
            if found != known:
                stops[function] = found
                unsettled += callers[function]

    def how_it_stops(self, function):
        if not any(map(self.is_way_to_stop, walk_scope(function.body))):
            return NEVER
        with suppress(RecursionError, TooLarge):
            is_plain = self.module.function(function.name) is function  # No call is sure to run any other.
            if is_plain and not self.run_function(function) and self.graph.doubts.is_empty() and self.handlers.uncaught:
                return Stopping(Frequency.ALWAYS, frozenset(self.handlers.uncaught))
        return MAYBE

    def is_way_to_stop(self, node):
        if isinstance(node, ast.Call):
            return self.library_name(node.func) in EXITS or self.may_stop(node)
        return isinstance(node, (ast.Raise, ast.Assert))
