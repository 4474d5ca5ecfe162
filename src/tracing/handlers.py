"""Traces `try` and `with`."""
import ast
import builtins
from contextlib import contextmanager
from dataclasses import dataclass

from stet import Access, Action, Use

from .names import walk_scope
from .values import UNKNOWN

AGAIN = object()  # What a bare `raise` raises.


@dataclass(frozen=True)
class Handler:
    """An `except`, an argument of `suppress`, or a `finally` that jumps away."""

    # Each of these is one of Python's own exception classes, or None for any other.
    catches: tuple
    raises: tuple = ()
    # Whether a read's KeyError is taken to come here. That's stricter than `catches`: it has to be a bare `except`, or
    # give the plain name of KeyError or a class above it.
    is_for_reads: bool = False
    has_raise: bool = False  # Whether it has a `raise` of its own, rather than only calls that raise.
    stops_at: int | None = None  # The line of a call in it that stops the run.

    def is_sure_to_catch(self, error):
        return error is not None and issubclass(error, tuple(filter(None, self.catches)))

    def may_catch(self, error):
        return error is None or None in self.catches or self.is_sure_to_catch(error)


class Block:
    """A `try` or a `with`, and what has happened inside it so far."""

    def __init__(self, handlers):
        self.handlers = handlers
        self.known_errors = []  # The points that raise for a known reason, and may be caught.
        self.tried_out = set()  # The keys whose lookups have been passed to functions.
        self.has_escape = False  # Whether some raise gets past all of the handlers around it.


class HandlerStack:
    """The blocks around the code that's being traced, outermost first."""

    def __init__(self):
        self.blocks = []
        self.uncaught = set()  # The classes of the raises that no handler catches.

    @contextmanager
    def inside(self, handlers):
        self.blocks.append(Block(handlers))
        yield self.blocks[-1]
        self.blocks.pop()

    def has_handlers(self):
        return any(block.handlers for block in self.blocks)

    def may_catch(self, error):
        return any(handler.may_catch(error) for block in self.blocks for handler in block.handlers)

    def deals_with(self, error):
        return deals_with(self.blocks, error)

    def guard_of_reads(self):
        """Returns the handler that a read's KeyError goes to, unless that may raise again and so is no protection."""
        for block in reversed(self.blocks):
            for handler in block.handlers:
                if handler.is_for_reads:
                    return None if handler.has_raise else handler
        return None

    def note_known_error(self, point):
        for block in self.blocks:
            block.known_errors.append(point)

    def note_tried_out(self, key):
        for block in self.blocks:
            block.tried_out.add(key)

    def note_uncaught(self, error):
        self.uncaught.add(error)
        for block in self.blocks:
            block.has_escape = True


def deals_with(blocks, error):
    """Whether the step may go on after the error, given the blocks that it's in."""
    if not blocks:
        return False
    *outer, block = blocks
    for handler in block.handlers:
        passed_on = [error if raised is AGAIN else raised for raised in handler.raises]
        if handler.may_catch(error) and all(deals_with(outer, raised) for raised in passed_on):
            return True
        if handler.is_sure_to_catch(error):
            return False
    return deals_with(outer, error)


def built_in_error(name):
    error = getattr(builtins, (name or "").removeprefix("builtins."), None)
    return error if isinstance(error, type) and issubclass(error, BaseException) else None


class Handlers:
    """This is a part of steps.Tracer."""

    def error_raised_by(self, statement):
        raised = statement.exc.func if isinstance(statement.exc, ast.Call) else statement.exc
        return built_in_error(self.library_name(raised))

    def class_names(self, classes):
        if classes is None:
            return ["BaseException"]
        if isinstance(classes, ast.Tuple):
            return sum(map(self.class_names, classes.elts), [])
        return [self.library_name(classes)]

    def read_handler(self, classes, body=(), variable=None):
        """Reads `except classes as variable: body`. Call it outside the handler's own block."""
        raises, has_raise, stops_at = [], False, None
        for node in walk_scope(body):
            if isinstance(node, ast.Raise):
                is_again = node.exc is None or isinstance(node.exc, ast.Name) and node.exc.id == variable
                raises.append(AGAIN if is_again else self.error_raised_by(node))
                has_raise = True
            elif isinstance(node, ast.Call):
                errors = self.errors_raised_by(node)
                raises += errors
                if stops_at is None and not all(map(self.handlers.deals_with, errors)):
                    stops_at = node.lineno

        names = self.class_names(classes)
        catches = tuple(map(built_in_error, names))
        is_for_reads = any(error in KeyError.__mro__ and error.__name__ in names for error in catches)
        return Handler(catches, tuple(raises), is_for_reads, has_raise, stops_at)

    def demand(self, record, key, fork):
        """Traces a read that raises KeyError without the key. Under a guard, that's a test of the key."""
        guard = self.handlers.guard_of_reads()
        if guard is None:
            return self.access_key(Use.demand, record, key, fork)

        if guard.stops_at:
            self.access_key(Use.look, record, key)  # This line is still the first to name the key.
            with self.graph.at(guard.stops_at):
                self.graph.dead_end(Action.access(Access(Use.rely, record.number, key, fork)))
        # Without the key, the only way on is by the handler.
        self.handlers.note_known_error(self.graph.here)
        self.access_key(Use.found, record, key)
        self.access_key(Use.look, record, key, fork)

    def throw(self, error):
        if self.handlers.may_catch(error):
            self.handlers.note_known_error(self.graph.here)
        elif self.graph.is_reachable():
            self.handlers.note_uncaught(error)
            if self.handlers.has_handlers():
                self.graph.dead_end(Action.refuse)
        self.graph.jump("raise")

    @contextmanager
    def guarded(self, handlers):
        """Traces the code inside, and then leaves in the list each point where it may have raised."""
        with self.graph.catching("raise") as caught, self.handlers.inside(handlers) as block:
            yield caught["raise"]
            if any(not handler.raises for handler in handlers):
                self.test_by_raising(block.tried_out)

        if handlers and block.has_escape:
            end = self.graph.here
            self.graph.join(caught["raise"])
            self.graph.emit(Action.mishap)
            caught["raise"][:] = [self.graph.here, *block.known_errors]
            self.graph.here = end

    def try_out(self, key):
        """Notes that a function is given what get() returned. Under a handler, that's a way to test it."""
        self.handlers.note_tried_out(key)
        if self.handlers.deals_with(TypeError):
            self.test_by_raising({key})

    def test_by_raising(self, keys):
        if keys:
            passed, self.graph.here = self.graph.split(keys)
            self.handlers.note_known_error(self.graph.here)
            self.graph.may_raise()
            self.graph.here = passed

    def run_Try(self, node):
        if not node.finalbody:
            return self.run_handled(node)

        # A `finally` that jumps away discards any exception.
        is_discarding = isinstance(node.finalbody[-1], (ast.Return, ast.Break, ast.Continue))
        handlers = [Handler((BaseException,))] if is_discarding else []
        with self.graph.catching("raise", "return", "break", "continue") as caught, self.handlers.inside(handlers):
            self.run_handled(node)
        end = self.graph.here
        for kind, points in caught.items():
            self.graph.join(points)
            self.run(node.finalbody)
            if self.graph.is_reachable():
                self.graph.jump(kind)
        self.graph.here = end
        self.run(node.finalbody)

    def run_handled(self, node):
        handlers = [self.read_handler(clause.type, clause.body, clause.name) for clause in node.handlers]
        with self.guarded(handlers) as raised:
            self.run(node.body)
        self.run(node.orelse)
        ends = [self.graph.here]

        self.graph.join(raised)
        caught = self.graph.here
        for handler in node.handlers:
            self.graph.here = caught
            if handler.name:
                self.bind(handler.name, UNKNOWN)
            self.run(handler.body)
            ends.append(self.graph.here)

        self.graph.here = caught
        self.graph.may_raise()  # Perhaps no handler matches.
        self.graph.join(ends)

    def run_With(self, node):
        self.enter_managers(node.items, node.body)

    def enter_managers(self, items, body):
        if not items:
            return self.run(body)

        manager = items[0].context_expr
        self.consume(manager)
        if items[0].optional_vars:
            self.assign(items[0].optional_vars, UNKNOWN)
        name = self.library_name(manager.func) if isinstance(manager, ast.Call) else None
        if name == "open":
            return self.enter_managers(items[1:], body)

        # Any other manager may swallow an exception, and so skip the rest of the body.
        hidden = manager.args if name == "contextlib.suppress" else []
        with self.guarded([self.read_handler(classes) for classes in hidden]) as raised:
            self.enter_managers(items[1:], body)
        self.graph.join([self.graph.here, *raised])
