"""Traces statements, and whole steps."""
import ast
from contextlib import suppress

from stet import SourceError, Use

from .accesses import Accesses
from .calls import Calls
from .clues import ClueLog
from .conditions import Conditions
from .dicts import Dicts
from .displays import Displays
from .expressions import Expressions
from .finishing import finished, untraced
from .graph import Graph, TooLarge
from .handlers import Handlers, HandlerStack
from .helpers import Helpers
from .loops import Loops
from .names import Module, Scope, bindings, changeable_names, positional_parameters
from .operators import Operators
from .own_keys import Listings, OwnKeys
from .refusals import Refusals
from .results import Asides, Results
from .return_forks import ReturnForks
from .stops import Stops
from .values import GIVEN, MAYBE_RECORD, UNKNOWN, Literal, Record, SameKeys, Table, as_setting, elements, lasting
from .variables import Frame, Variables


class Tracer(
    Accesses, Calls, Conditions, Displays, Expressions, Handlers, Helpers, Loops, Operators, OwnKeys, Refusals, Results,
    Stops, Variables,
):
    """Traces one step. Each kind of node has a method, run_Kind or evaluate_Kind."""

    def __init__(self, module, graph, frame, asides=None):
        self.module = module
        self.graph = graph
        self.frame = frame
        self.is_aside = asides is not None  # Whether it's only tracing a helper for its result.
        self.asides = asides or Asides()

        # What's been found out so far. Each of these is only changed by its own methods.
        self.clues = ClueLog()
        self.handlers = HandlerStack()
        self.listings = Listings()
        self.dicts = Dicts(graph, self.listings)
        self.return_forks = ReturnForks(graph)

    def aside(self, graph):
        return Tracer(self.module, graph, self.frame, self.asides)

    def apart(self, function):
        """Returns a tracer for a function by itself, which shares nothing with this step's."""
        return Tracer(self.module, Graph(function.lineno), Frame(Scope(function, self.module), (function,)), Asides())

    def run(self, statements):
        for statement in statements:
            if not self.graph.is_reachable():
                break
            self.graph.may_raise()
            with self.graph.at(statement.lineno), self.clues.gathering():
                getattr(self, f"run_{type(statement).__name__}", self.run_unknown)(statement)

    def run_unknown(self, node):
        self.graph.lose_track(f"has a kind of statement that isn't followed ({type(node).__name__})")
        self.forget_bindings(node)

    def forget_bindings(self, node):
        for name in bindings([node]):
            self.bind(name, UNKNOWN)

    run_Pass = run_Global = run_Nonlocal = run_Import = run_ImportFrom = forget_bindings
    run_FunctionDef = run_AsyncFunctionDef = run_ClassDef = forget_bindings

    def run_Expr(self, node):
        self.evaluate(node.value)
        match node.value:
            case ast.Call(func=ast.Attribute(value=receiver)):
                self.change_in_place(receiver)

    # Assignments

    def assign(self, target, value):
        with self.graph.at(target.lineno):
            if isinstance(target, ast.Name):
                return self.bind(target.id, value)

            self.release(value)
            match target:
                case ast.Subscript():
                    self.subscript(target, Use.write)
                    self.change_in_place(target.value)
                case ast.Tuple() | ast.List():
                    values = elements(value) or ()
                    has_star = any(isinstance(part, ast.Starred) for part in target.elts)
                    if has_star or len(values) != len(target.elts):
                        values = [UNKNOWN] * len(target.elts)
                    for part, part_value in zip(target.elts, values):
                        self.assign(part, part_value)
                case ast.Starred():
                    self.assign(target.value, UNKNOWN)
                case ast.Attribute():
                    self.consume(target.value)
                    self.change_in_place(target.value)

    def run_Assign(self, node):
        value = self.evaluate(node.value)
        for target in node.targets:
            self.assign(target, value if len(node.targets) == 1 else lasting(value))

    def run_AnnAssign(self, node):
        if node.value:
            self.assign(node.target, self.evaluate(node.value))

    def run_AugAssign(self, node):
        if isinstance(node.target, ast.Subscript):
            owner, key = self.subscript(node.target, Use.demand)
            self.crash_in_arithmetic(UNKNOWN, node.op, self.consume(node.value))
            if isinstance(owner, Record):
                self.access(Use.write, owner, key)
        elif isinstance(node.op, ast.BitOr) and isinstance(owner := self.evaluate(node.target), Record):
            self.update(owner, [self.evaluate(node.value)])
        else:
            left, right = self.evaluate_pair(node.target, node.value)
            self.release(left)
            self.release(right)
            self.crash_in_arithmetic(left, node.op, right)
            self.forget_bindings(node.target)

    def run_Delete(self, node):
        for target in node.targets:
            self.delete(target)

    def delete(self, target):
        match target:
            case ast.Subscript():
                self.subscript(target, Use.demand, Use.remove)
            case ast.Tuple() | ast.List():
                for part in target.elts:
                    self.delete(part)
            case _:
                self.assign(target, UNKNOWN)

    # Branches

    def run_If(self, node):
        # A long chain of elifs is nested too deeply to follow by recursion.
        ends, rest = [], [node]
        while len(rest) == 1 and isinstance(rest[0], ast.If):
            self.graph.here, otherwise = self.branch(rest[0].test)
            self.run(rest[0].body)
            ends.append(self.graph.here)
            self.graph.here, rest = otherwise, rest[0].orelse
        self.run(rest)
        self.graph.join([*ends, self.graph.here])

    def run_Match(self, node):
        self.consume(node.subject)
        self.guess_outcome(node.subject)
        ends, clues = [], set(self.clues.current)
        for case in node.cases:
            self.forget_bindings(case.pattern)
            matches_all = isinstance(case.pattern, ast.MatchAs) and case.pattern.pattern is None
            self.graph.here, failed = self.branch_on_fact(True) if matches_all else self.graph.split(clues)
            missed = [failed]
            if case.guard:
                self.graph.here, failed = self.branch(case.guard)
                missed.append(failed)
            self.run(case.body)
            ends.append(self.graph.here)
            self.graph.join(missed)
        self.graph.join([*ends, self.graph.here])

    def finish(self):
        """Hands on the record that the step returned, or else the one that it was given."""
        result = self.take_result()
        if isinstance(result, Table):
            result = self.start_tracing([result])
        if result is MAYBE_RECORD:
            self.graph.mix_up()
        if not isinstance(result, (Record, Literal)):
            listing = result if isinstance(result, SameKeys) and result.key.record == GIVEN else None
            self.graph.lose_track("returns something that isn't known to be the record", listing)
        self.dicts.finish(result if isinstance(result, Record) else GIVEN)


def read_module(tree):
    """Finds the module's constants: names that are assigned once, with values that nothing changes."""
    module = Module(tree)
    changeable = changeable_names(tree, module)
    no_function = Frame(Scope(ast.parse("def no_function(): pass").body[0], module), ())
    for statement in tree.body:
        match statement:
            case ast.Assign(targets=[ast.Name(id=name)], value=value) | ast.AnnAssign(
                target=ast.Name(id=name), value=ast.expr() as value
            ) if module.is_bound_once(name):
                with suppress(RecursionError, TooLarge):  # Then it isn't a known constant.
                    constant = Tracer(module, Graph(statement.lineno), no_function).evaluate(value)
                    module.constants[name] = as_setting(lasting(constant) if name in changeable else constant, name)
    return module


def trace_step(module, name):
    if name not in module.bindings:
        raise SourceError.undefined(name)
    function = module.function(name)
    if function is None:
        return untraced(module.bindings[name][-1].lineno, "isn't a plain, undecorated function in this file")
    if not positional_parameters(function):
        if function.args.vararg:
            return untraced(function.lineno, "doesn't give the record a name")
        raise SourceError.takes_no_record(name)

    graph = Graph(function.lineno)
    step = Tracer(module, graph, Frame(Scope(function, module), (function,)))
    try:
        step.bind(positional_parameters(function)[0], GIVEN)
        returns = step.run_function(function)
        for point in returns:
            graph.here = point
            with graph.at(graph.nodes[point.node].line):
                step.finish()
    except (RecursionError, TooLarge):
        return untraced(function.lineno, "is too large or too deeply nested to follow")

    return finished(step) if returns else untraced(function.lineno, "never returns")
