"""Traces `try` and `with`."""
import ast
from contextlib import contextmanager

from .names import walk_scope
from .values import UNKNOWN

KEY_ERROR_BASES = {"KeyError", "LookupError", "Exception", "BaseException"}


class Handlers:
    """This is a part of steps.Tracer."""

    def catches_key_error(self, classes):
        if classes is None:
            return True
        if isinstance(classes, ast.Tuple):
            return any(map(self.catches_key_error, classes.elts))
        return self.library_name(classes) in KEY_ERROR_BASES

    @contextmanager
    def guarded(self, key_error_handlers):
        """Traces the code inside, and then leaves in the list each point where it may have raised."""
        outer = self.graph.key_error_handlers
        self.graph.key_error_handlers = outer + key_error_handlers
        with self.graph.catching("raise") as caught:
            yield caught["raise"]
        self.graph.key_error_handlers = outer

    def run_Try(self, node):
        if not node.finalbody:
            return self.run_handled(node)

        with self.graph.catching("raise", "return", "break", "continue") as caught:
            self.run_handled(node)
        end = self.graph.here
        for kind, points in caught.items():
            self.graph.join(points)
            self.run(node.finalbody)
            if self.graph.is_reachable():
                self.graph.jump(kind)
        self.graph.here = end
        self.run(node.finalbody)

    def run_handled(self, node):
        # A handler that may raise again is no protection against a missing key.
        for_key_error = [handler for handler in node.handlers if self.catches_key_error(handler.type)]
        with self.guarded([is_quiet(handler) for handler in for_key_error[:1]]) as raised:
            self.run(node.body)
        self.run(node.orelse)
        ends = [self.graph.here]

        self.graph.join(raised)
        caught = self.graph.here
        for handler in node.handlers:
            self.graph.here = caught
            if handler.name:
                self.bind(handler.name, UNKNOWN)
            self.run(handler.body)
            ends.append(self.graph.here)

        self.graph.here = caught
        self.graph.may_raise()  # Perhaps no handler matches.
        self.graph.join(ends)

    def run_With(self, node):
        self.enter_managers(node.items, node.body)

    def enter_managers(self, items, body):
        if not items:
            return self.run(body)

        manager = items[0].context_expr
        self.consume(manager)
        if items[0].optional_vars:
            self.assign(items[0].optional_vars, UNKNOWN)
        name = self.library_name(manager.func) if isinstance(manager, ast.Call) else None
        if name == "open":
            return self.enter_managers(items[1:], body)

        # Any other manager may swallow an exception, and so skip the rest of the body.
        hides_key_error = name == "contextlib.suppress" and any(map(self.catches_key_error, manager.args))
        with self.guarded([True] if hides_key_error else []) as raised:
            self.enter_managers(items[1:], body)
        self.graph.join([self.graph.here, *raised])


def is_quiet(handler):
    return not any(isinstance(node, ast.Raise) for node in walk_scope(handler.body))
