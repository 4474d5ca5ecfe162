"""Traces `try` and `with`."""
import ast
import builtins
from contextlib import contextmanager
from dataclasses import dataclass

from stet import Action

from .names import walk_scope
from .values import UNKNOWN

KEY_ERROR_BASES = {"KeyError", "LookupError", "Exception", "BaseException"}

AGAIN = object()  # What a bare `raise` raises.


@dataclass(frozen=True)
class Handler:
    """Each of these is one of Python's own exception classes, or None for any other."""

    catches: tuple
    raises: tuple = ()

    def is_sure_to_catch(self, error):
        return error is not None and issubclass(error, tuple(filter(None, self.catches)))

    def may_catch(self, error):
        return error is None or None in self.catches or self.is_sure_to_catch(error)


@dataclass(frozen=True)
class KeyErrorHandler:
    is_quiet: bool = True  # Whether it has no `raise`.
    stops_at: int | None = None  # The line of a call in it that stops the run.


def deals_with(blocks, error):
    """Whether the step may go on after the error, given the handlers of each block that it's in."""
    if not blocks:
        return False
    *outer, handlers = blocks
    for handler in handlers:
        passed_on = [error if raised is AGAIN else raised for raised in handler.raises]
        if handler.may_catch(error) and all(deals_with(outer, raised) for raised in passed_on):
            return True
        if handler.is_sure_to_catch(error):
            return False
    return deals_with(outer, error)


class Handlers:
    """This is a part of steps.Tracer."""

    def catches_key_error(self, classes):
        if classes is None:
            return True
        if isinstance(classes, ast.Tuple):
            return any(map(self.catches_key_error, classes.elts))
        return self.library_name(classes) in KEY_ERROR_BASES

    def built_in_error(self, node):
        error = getattr(builtins, (self.library_name(node) or "").removeprefix("builtins."), None)
        return error if isinstance(error, type) and issubclass(error, BaseException) else None

    def error_raised_by(self, statement):
        return self.built_in_error(statement.exc.func if isinstance(statement.exc, ast.Call) else statement.exc)

    def error_classes(self, node):
        if node is None:
            return (BaseException,)
        if isinstance(node, ast.Tuple):
            return sum(map(self.error_classes, node.elts), ())
        return (self.built_in_error(node),)

    def read_handler(self, handler):
        raises = []
        for node in walk_scope(handler.body):
            match node:
                case ast.Raise(exc=None):
                    raises.append(AGAIN)
                case ast.Raise(exc=ast.Name(id=name)) if name == handler.name:
                    raises.append(AGAIN)
                case ast.Raise():
                    raises.append(self.error_raised_by(node))
                case ast.Call():
                    raises += self.errors_raised_by(node)
        return Handler(self.error_classes(handler.type), tuple(raises))

    def read_key_error_handler(self, handler):
        nodes = list(walk_scope(handler.body))
        calls = [node for node in nodes if isinstance(node, ast.Call)]
        lines = (call.lineno for call in calls if not all(map(self.is_dealt_with, self.errors_raised_by(call))))
        return KeyErrorHandler(not any(isinstance(node, ast.Raise) for node in nodes), next(lines, None))

    def is_dealt_with(self, error):
        return deals_with(self.graph.handlers, error)

    def throw(self, error):
        handlers = [handler for block in self.graph.handlers for handler in block]
        if any(handler.may_catch(error) for handler in handlers):
            self.graph.known_errors.append(self.graph.here)
        elif self.graph.is_reachable():
            self.graph.raised.add(error)
            if handlers:
                self.graph.escapes += 1
                self.graph.dead_end(Action.refuse)
        self.graph.jump("raise")

    @contextmanager
    def handled_by(self, handlers):
        self.graph.handlers.append(handlers)
        yield
        self.graph.handlers.pop()

    @contextmanager
    def guarded(self, key_error_handlers, handlers):
        """Traces the code inside, and then leaves in the list each point where it may have raised."""
        outer, start = self.graph.key_error_handlers, len(self.graph.tried_out)
        known, escapes = len(self.graph.known_errors), self.graph.escapes
        self.graph.key_error_handlers = outer + key_error_handlers
        with self.graph.catching("raise") as caught, self.handled_by(handlers):
            yield caught["raise"]
            if any(not handler.raises for handler in handlers):
                self.test_by_raising(set(self.graph.tried_out[start:]))
        self.graph.key_error_handlers = outer

        if handlers and self.graph.escapes > escapes:
            end = self.graph.here
            self.graph.join(caught["raise"])
            self.graph.emit(Action.mishap)
            caught["raise"][:] = [self.graph.here, *self.graph.known_errors[known:]]
            self.graph.here = end

    def try_out(self, key):
        """Notes that a function is given what get() returned. Under a handler, that's a way to test it."""
        self.graph.tried_out.append(key)
        if self.is_dealt_with(TypeError):
            self.test_by_raising({key})

    def test_by_raising(self, keys):
        if keys:
            passed, self.graph.here = self.graph.split(keys)
            self.graph.known_errors.append(self.graph.here)
            self.graph.may_raise()
            self.graph.here = passed

    def run_Try(self, node):
        if not node.finalbody:
            return self.run_handled(node)

        # A `finally` that jumps away discards any exception.
        is_discarding = isinstance(node.finalbody[-1], (ast.Return, ast.Break, ast.Continue))
        handlers = [Handler((BaseException,))] if is_discarding else []
        with self.graph.catching("raise", "return", "break", "continue") as caught, self.handled_by(handlers):
            self.run_handled(node)
        end = self.graph.here
        for kind, points in caught.items():
            self.graph.join(points)
            self.run(node.finalbody)
            if self.graph.is_reachable():
                self.graph.jump(kind)
        self.graph.here = end
        self.run(node.finalbody)

    def run_handled(self, node):
        # A handler that may raise again is no protection against a missing key.
        for_key_error = [handler for handler in node.handlers if self.catches_key_error(handler.type)]
        handlers = [self.read_handler(handler) for handler in node.handlers]
        with self.guarded([self.read_key_error_handler(handler) for handler in for_key_error[:1]], handlers) as raised:
            self.run(node.body)
        self.run(node.orelse)
        ends = [self.graph.here]

        self.graph.join(raised)
        caught = self.graph.here
        for handler in node.handlers:
            self.graph.here = caught
            if handler.name:
                self.bind(handler.name, UNKNOWN)
            self.run(handler.body)
            ends.append(self.graph.here)

        self.graph.here = caught
        self.graph.may_raise()  # Perhaps no handler matches.
        self.graph.join(ends)

    def run_With(self, node):
        self.enter_managers(node.items, node.body)

    def enter_managers(self, items, body):
        if not items:
            return self.run(body)

        manager = items[0].context_expr
        self.consume(manager)
        if items[0].optional_vars:
            self.assign(items[0].optional_vars, UNKNOWN)
        name = self.library_name(manager.func) if isinstance(manager, ast.Call) else None
        if name == "open":
            return self.enter_managers(items[1:], body)

        # Any other manager may swallow an exception, and so skip the rest of the body.
        hidden = manager.args if name == "contextlib.suppress" else []
        handlers = [Handler(self.error_classes(classes)) for classes in hidden]
        with self.guarded([KeyErrorHandler()] if any(map(self.catches_key_error, hidden)) else [], handlers) as raised:
            self.enter_managers(items[1:], body)
        self.graph.join([self.graph.here, *raised])
