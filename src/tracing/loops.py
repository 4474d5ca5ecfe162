"""Traces loops and comprehensions."""
import ast

from stet import Action

from .clues import EVERY_KEY
from .doubts import USED_IN_GENERATOR
from .names import bindings, names_in, walk_scope
from .values import UNKNOWN, OwnKey, SameKeys, as_fixed, elements, may_be_record, versions


class Loops:
    """This is a part of steps.Tracer."""

    def start_loop(self, nodes):
        assigned = {self.frame.variable(name) for name in bindings(nodes)}
        return self.graph.start_loop(assigned, any(map(self.may_remove, walk_scope(nodes))))

    def may_remove(self, node):
        if isinstance(node, ast.Call):
            return getattr(node.func, "attr", None) in ("pop", "clear") or self.helper(node) is not None
        return isinstance(node, ast.Delete)

    def iterate(self, items, target, body, run_body, any_item):
        """Runs the body for each of the items, or for `any_item` if they aren't known, and goes on from their end."""
        clues = self.clues.current - {EVERY_KEY}  # One of the record's items says nothing of the others.
        if choices := versions(items):
            ends, (start, others) = [], self.graph.split(clues)
            for choice in choices:
                self.graph.here, start = start, others
                self.iterate(choice, target, body, run_body, any_item)
                ends.append(self.graph.here)
            return self.graph.join(ends)

        if elements(items) is not None:
            for element in elements(items):
                self.graph.emit(Action.nothing)  # Every turn counts towards the graph's limit.
                with self.clues.gathering(clues):
                    self.assign(target, as_fixed(element, items.constant) if items.constant else element)
                run_body()
            return

        self.crash_on_none(items)
        self.list_keys(items)
        head = self.start_loop([target, *body])
        self.graph.here, _ = self.graph.split(clues)
        with self.clues.gathering(clues):
            self.assign(target, any_item)
        run_body()
        self.graph.here = self.graph.repeat(head)

    def run_loop_body(self, body, breaks):
        with self.graph.catching("break", "continue") as caught:
            self.run(body)
        breaks += caught["break"]
        self.graph.join([self.graph.here, *caught["continue"]])

    def run_For(self, node):
        breaks, any_item, items = [], self.any_item(node), self.evaluate(node.iter)
        if elements(items) is None:
            self.guess_outcome(node.iter)
        self.iterate(items, node.target, node.body, lambda: self.run_loop_body(node.body, breaks), any_item)
        self.run(node.orelse)
        self.graph.join([self.graph.here, *breaks])

    def run_While(self, node):
        breaks = []
        head = self.start_loop([node.test, *node.body])
        self.graph.here, done = self.branch(node.test)
        self.run_loop_body(node.body, breaks)
        self.graph.repeat(head)
        self.graph.here = done
        self.run(node.orelse)
        self.graph.join([self.graph.here, *breaks])

    def run_Break(self, node):
        self.graph.jump("break")

    def run_Continue(self, node):
        self.graph.jump("continue")

    def comprehend(self, node):
        parts = [node.key, node.value] if isinstance(node, ast.DictComp) else [node.elt]
        start, stopped, keys = self.graph.here.node, [], []

        def run_element():
            if isinstance(node, ast.GeneratorExp):
                stopped.append(self.graph.here)  # Whatever uses a generator needn't finish it.
            first, *_ = [self.consume(part) for part in parts]
            keys.append(first)

        self.run_clauses(node, node.generators, run_element)
        self.graph.join([self.graph.here, *stopped])
        if isinstance(node, ast.DictComp):
            self.may_copy_keys()
            match node.generators, keys:
                case [ast.comprehension(ifs=[])], [OwnKey() as key] if key.listed_at == start:
                    return SameKeys(key)
        return UNKNOWN

    def branch_on_each(self, generator, way):
        """Branches on all(generator) if `way` is 1, and on any(generator) if it's -1."""
        cut_short = []

        def run_element():
            self.graph.here, stopped = self.branch(generator.elt)[::way]
            cut_short.append(stopped)

        self.run_clauses(generator, generator.generators, run_element)
        went_on = self.graph.here
        self.graph.join(cut_short)
        return (went_on, self.graph.here)[::way]

    evaluate_ListComp = evaluate_SetComp = evaluate_DictComp = comprehend

    def evaluate_GeneratorExp(self, node):
        self.put_off([node])
        return UNKNOWN

    def put_off(self, parts):
        """Notes that these parts of a generator run at a time that isn't known."""
        values = [self.load(name) for part in parts for name in names_in(part)]
        if any(map(may_be_record, values)):
            self.graph.lose_sight(values, USED_IN_GENERATOR)

    def run_clauses(self, comprehension, clauses, run_element):
        if not clauses:
            return run_element()

        def run_body():
            if not self.graph.is_reachable():
                return
            skipped = []
            for test in clause.ifs:
                self.graph.here, failed = self.branch(test)
                skipped.append(failed)
            self.run_clauses(comprehension, clauses[1:], run_element)
            self.graph.join([self.graph.here, *skipped])

        clause, outer = clauses[0], self.frame.hidden
        any_item, items = self.any_item(clause), self.evaluate(clause.iter)
        self.frame.hidden = {**outer, **dict.fromkeys(bindings([clause.target]), clause)}
        self.iterate(items, clause.target, [comprehension], run_body, any_item)
        self.frame.hidden = outer
