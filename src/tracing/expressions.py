"""Traces expressions. A record that's used in any way that isn't listed here makes the step uncertain."""
import ast

from stet import Fork, Reason, Use

from .clues import Clues
from .doubts import method_called, passed_to
from .graph import NOWHERE
from .values import (
    LOGGER, MAYBE_RECORD, NONE, UNKNOWN, Held, Items, Literal, Lookup, OwnKey, Record, SameKeys, Table,
    are_fixed_strings, as_fixed, as_key, as_table, is_mixed, lasting, lookups, may_be_record, without,
)

# These don't look inside a dictionary.
GLANCERS = {"bool", "isinstance", "len"}

# These may read all of a dictionary, but they don't need any key, change it or keep it.
READERS = {
    "print", "repr", "str", "pprint.pformat", "pprint.pprint",
    "Exception", "KeyError", "RuntimeError", "TypeError", "ValueError",
}
LOG_METHODS = {"debug", "info", "warning", "error", "exception", "critical"}

# These only read it too, but what they return has its keys.
LISTERS = {"list", "set", "sorted", "tuple", "json.dumps"}

# These can fill another dictionary with keys that were listed.
DICT_MAKERS = {"collections.OrderedDict", "collections.defaultdict", "dict.fromkeys", "json.loads"}
FILLING_METHODS = {"setdefault", "update"}

# These are done with a generator by the time that they return.
CONSUMERS = {
    "all", "any", "dict", "frozenset", "list", "max", "min", "next", "set", "sorted", "sum", "tuple",
    "collections.Counter", "math.fsum", "statistics.mean",
}
CONSUMING_METHODS = {"extend", "join", "update"}

# These raise TypeError for None.
CONVERTERS = {"float", "int", "len"}
ORDERINGS = (ast.Lt, ast.LtE, ast.Gt, ast.GtE)

# None is an instance of none of these.
VALUE_TYPES = {"dict", "float", "int", "list", "str"}

COPIERS = {"copy.copy", "copy.deepcopy"}

# These reach variables without naming them.
REFLECTION = {"eval", "exec", "locals", "vars"}


class Frame:
    """One call of a function."""

    def __init__(self, scope, callers, is_condition=False):
        self.scope = scope
        self.callers = callers  # The functions that are running, this one included.
        self.is_condition = is_condition  # Whether the caller only tests the result.
        # The variables of the comprehensions that are being traced, which hide the function's own.
        self.hidden = {}

    def is_local(self, name):
        return name in self.hidden or name in self.scope.locals

    def variable(self, name):
        return self.hidden.get(name, self), name

    def clues_in(self, name):
        """Returns the variable that holds the clues in this one."""
        return *self.variable(name), Clues


class Expressions:
    """This is a part of steps.Tracer."""

    # Variables

    def load(self, name):
        if not self.frame.is_local(name):
            return self.module.constants.get(name, UNKNOWN)
        return as_table(self.graph.here.variables.get(self.frame.variable(name), UNKNOWN))

    def bind(self, name, value):
        scope = self.frame.scope
        if isinstance(value, Table) and self.is_only_returned(name):
            value = self.as_kept_result(value)
        if isinstance(value, Table) and name in scope.handed_on and name in scope.changeable and not self.is_aside:
            value = self.start_tracing([value])
        if may_be_record(value) and name in scope.shared:
            self.graph.lose_track(f"shares {name} with code that may run at any time")
        if name in scope.reassignable:
            value = UNKNOWN
        elif isinstance(value, SameKeys):
            value = UNKNOWN if name in scope.changeable_from(self.graph.line) else value
        elif name in scope.changeable and not isinstance(value, (Held, Lookup, OwnKey)):
            value = lasting(value)
        assigned = {self.frame.variable(name): value, self.frame.clues_in(name): Clues(self.clues.current)}
        self.graph.set_variables(self.graph.here.variables | assigned)

    def clues_in(self, name):
        return self.graph.here.variables.get(self.frame.clues_in(name), Clues())

    def change_in_place(self, node):
        """Notes that the statement's clues may go into a variable, as they do by `errors.append(…)`."""
        if isinstance(node, ast.Name) and not isinstance(self.load(node.id), Record):
            self.graph.assign(self.frame.clues_in(node.id), Clues(self.clues_in(node.id) | self.clues.current))

    def library_name(self, node):
        match node:
            case ast.Name(id=name) if not self.frame.is_local(name):
                return self.module.library_name(name)
            case ast.Name(id=name) if name not in self.frame.hidden:
                return self.frame.scope.imports.get(name)
            case ast.Attribute(value=owner, attr=name) if prefix := self.library_name(owner):
                return f"{prefix}.{name}"
        return None

    def crash_on_none(self, *values, error=TypeError):
        """Notes an operation that raises if one of these is the None that get() returns for a missing key."""
        for value in values:
            for lookup in lookups(value):
                if lookup.default is None:
                    self.crash_without(value, lookup, error)

    def crash_in_arithmetic(self, left, operator, right):
        if isinstance(operator, ast.Mod):
            self.crash_on_none(left)  # A string can format None.
        elif not isinstance(operator, ast.BitOr):
            self.crash_on_none(left, right)

    def evaluate_pair(self, first, second):
        """Evaluates two operands in turn. A lookup waits in a variable, since the second may remove its key."""
        left, variable = self.evaluate(first), (self.frame, first)
        if not lookups(left):
            return left, self.evaluate(second)
        self.graph.assign(variable, left)
        right = self.evaluate(second)
        return self.graph.take(variable), right

    # Expressions

    def evaluate(self, node):
        with self.graph.at(node.lineno):
            return getattr(self, f"evaluate_{type(node).__name__}", self.evaluate_parts)(node)

    def consume(self, node):
        """Evaluates an expression whose value mustn't be the record."""
        value = self.evaluate(node)
        self.release(value)
        return UNKNOWN if may_be_record(value) else value

    def evaluate_parts(self, node):
        for child in ast.iter_child_nodes(node):
            if isinstance(child, ast.expr):
                self.consume(child)
        return UNKNOWN

    def evaluate_Constant(self, node):
        return Literal(node.value)

    def evaluate_Name(self, node):
        value = self.load(node.id)
        if not isinstance(value, (Literal, Record)):
            self.clues.add(self.clues_in(node.id))
        return value

    def evaluate_Attribute(self, node):
        self.get_attribute(self.evaluate(node.value), node.attr)
        return UNKNOWN

    def get_attribute(self, owner, name):
        self.release(owner)
        if not hasattr(None, name):
            self.crash_on_none(owner, error=AttributeError)

    def evaluate_Lambda(self, node):
        return UNKNOWN  # `bind` notices if it can reach the record.

    def evaluate_NamedExpr(self, node):
        value = self.evaluate(node.value)
        self.bind(node.target.id, value if lookups(value) else lasting(value))
        return UNKNOWN if isinstance(value, SameKeys) else value

    def evaluate_FormattedValue(self, node):
        self.inspect(self.evaluate(node.value))
        if node.format_spec:
            self.consume(node.format_spec)
        return UNKNOWN

    def evaluate_Subscript(self, node):
        owner, key = self.subscript(node, Use.demand)
        if isinstance(owner, Table) and owner.is_complete():
            entry = dict(owner.entries).get(key, UNKNOWN)
            is_looped_over = owner.constant and isinstance(key, Literal) and key.fixed_by == owner.constant
            return as_fixed(entry, owner.constant) if is_looped_over else entry
        return UNKNOWN

    def subscript(self, node, *uses):
        owner, key = self.evaluate_pair(node.value, node.slice)
        self.release(key)
        self.crash_on_none(owner)
        if isinstance(owner, Record):
            for use in uses:
                self.access(use, owner, key)
        else:
            self.release(owner)
            if isinstance(node.ctx, ast.Store) and not isinstance(key, Literal):
                self.may_copy_keys()
        return owner, key

    def evaluate_IfExp(self, node):
        result, ends = (self.frame, node), []
        for start, arm in zip(self.branch(node.test), [node.body, node.orelse]):
            self.graph.here = start
            self.graph.assign(result, self.evaluate(arm))
            ends.append(self.graph.here)
        self.graph.join(ends)
        return self.graph.take(result)

    def evaluate_BinOp(self, node):
        left, right = self.evaluate_pair(node.left, node.right)
        self.crash_in_arithmetic(left, node.op, right)
        if isinstance(node.op, ast.BitOr) and any(isinstance(side, (Record, Table)) for side in (left, right)):
            return self.combine([left, right])
        self.release(left)
        self.release(right)
        return UNKNOWN

    def evaluate_UnaryOp(self, node):
        operand = self.consume(node.operand)
        if not isinstance(node.op, ast.Not):
            self.crash_on_none(operand)
        return UNKNOWN

    def evaluate_BoolOp(self, node):
        self.graph.join(self.branch_on_operands(node, is_value_used=True))
        return UNKNOWN

    def evaluate_Compare(self, node):
        self.graph.join(self.branch_on_comparison(node))
        return UNKNOWN

    # Calls

    def evaluate_Call(self, node):
        is_logging = False
        if isinstance(node.func, ast.Attribute):
            receiver = self.evaluate(node.func.value)
            is_logging = node.func.attr in LOG_METHODS and (receiver is LOGGER or is_named_as_log(node.func.value))
            if isinstance(receiver, Record):
                return self.call_record_method(receiver, node)
            if isinstance(receiver, Table) and node.func.attr in ("keys", "values", "items"):
                return self.view(receiver, node.func.attr)
            self.get_attribute(receiver, node.func.attr)
        else:
            self.consume(node.func)

        name = self.library_name(node.func)
        if name == "dict":
            return self.combine(self.evaluate_update(node))
        if name in COPIERS and len(node.args) == 1 and not node.keywords:
            original = self.evaluate(node.args[0])
            return self.combine([original]) if may_be_record(original) else UNKNOWN
        if name in REFLECTION:
            self.graph.lose_track(f"calls {name}")

        values = self.evaluate_arguments(node)
        if any(isinstance(value, Record) for value in values) and (function := self.helper(node)):
            return self.call_helper(function, node, self.given_values(function, node, values))
        self.call_unfollowed(node, name, values, is_logging)
        return LOGGER if name == "logging.getLogger" else self.result_of(node, values)

    def call_unfollowed(self, node, name, values, is_logging):
        if name in CONVERTERS and len(values) == 1:
            self.crash_on_none(*values)
        if name in DICT_MAKERS or getattr(node.func, "attr", None) in FILLING_METHODS:
            self.may_copy_keys()

        is_harmless = is_logging or name in GLANCERS | LISTERS | READERS
        is_spread = any(keyword.arg is None for keyword in node.keywords)
        for value in values:
            if lookups(value) and not is_harmless and name not in CONVERTERS:
                for lookup in lookups(value):
                    self.try_out(lookup.key)
            elif is_spread or not is_harmless or value is MAYBE_RECORD:
                self.release(value, passed_to(callee_name(node)))
            elif name in LISTERS:
                self.list_keys(value)
            elif name not in GLANCERS:
                self.inspect(value)
        self.may_refuse_in(node)

    def evaluate_argument(self, call, node):
        if not isinstance(node, ast.GeneratorExp):
            return self.evaluate(node)
        if self.library_name(call.func) not in CONSUMERS and getattr(call.func, "attr", None) not in CONSUMING_METHODS:
            # Only what its first clause loops over is worked out at once.
            first, *others = node.generators
            self.put_off([node.elt, first.target, *first.ifs, *others])
        return self.comprehend(node)

    def call_record_method(self, record, node):
        if node.func.attr == "update":
            self.update(record, self.evaluate_update(node))
            return NONE

        arguments = [self.consume(argument) for argument in node.args]
        for keyword in node.keywords:
            self.consume(keyword.value)

        is_used = node not in self.frame.scope.discarded
        match node.func.attr, arguments:
            case "get", [key, *rest]:
                self.access(Use.look, record, key)
                default = rest[0] if rest else NONE
                if as_key(key) is not None and isinstance(default, Literal):
                    return Lookup(record, as_key(key), default.value)
            case "pop", [key, *default]:
                if not default:
                    self.access(Use.demand, record, key)
                elif is_used:
                    self.access(Use.look, record, key)
                    if default == [NONE] and as_key(key) is not None:
                        return self.pop(Lookup(record, as_key(key), None))
                self.access(Use.remove, record, key)
            case "setdefault", [key, *_]:
                self.set_default(record, key)
                if is_used:
                    self.access(Use.look, record, key)
            case "keys" | "items", []:
                self.list_keys(record)
            case "values", []:
                self.inspect(record)
            case "clear", []:
                self.dicts.clear(record)
            case "copy", []:
                return self.combine([record])
            case "popitem", []:
                self.graph.doubt(Reason.computed_removal)
            case method, _:
                self.graph.lose_sight([record], method_called(method))
        return UNKNOWN

    def set_default(self, record, key):
        found, self.graph.here = self.branch_on_key(record, key, Fork.set_default)
        self.access(Use.write, record, key)
        self.graph.join([found, self.graph.here])

    # Conditions. Each of these returns the point where the test passed, and the point where it didn't.

    def branch(self, node, is_value_used=False):
        with self.clues.gathering() as clues:
            passed, failed = self.branch_on_node(node, is_value_used)
        if passed is not failed:
            return passed, failed
        self.guess_outcome(node)
        self.graph.here = passed
        return self.graph.split(clues)

    def branch_on_node(self, node, is_value_used):
        with self.graph.at(node.lineno):
            match node:
                case ast.UnaryOp(op=ast.Not()):
                    return self.branch(node.operand)[::-1]
                case ast.BoolOp():
                    return self.branch_on_operands(node, is_value_used)
                case ast.Compare():
                    return self.branch_on_comparison(node)
                case ast.Call() if not is_value_used and self.is_given_record(node) and self.helper(node):
                    return self.branch_on_helper(self.helper(node), node)
                case ast.Call(args=[ast.GeneratorExp() as tests], keywords=[]):
                    name = self.library_name(node.func)
                    if name in ("all", "any"):
                        return self.branch_on_each(tests, 1 if name == "all" else -1)
                case ast.Call(args=[_, types], keywords=[]) if self.library_name(node.func) == "isinstance":
                    if self.are_value_types(types):
                        return self.branch_on_type(node)
            value = self.consume(node) if is_value_used else self.evaluate(node)
            return self.branch_on_value(value, bool)

    def branch_on_fact(self, passes):
        return (self.graph.here, NOWHERE) if passes else (NOWHERE, self.graph.here)

    def branch_on_value(self, value, test):
        """`test` gives the condition's outcome for a constant."""
        start = self.graph.here
        match value:
            case Literal(is_setting=False):
                return self.branch_on_fact(test(value.value))
            case Held() | Lookup():
                return self.branch_on_lookups(value, test)
            case Record():
                return start, start
        self.release(value)
        return start, start

    def branch_on_lookups(self, value, test):
        """The branch that a lookup's default doesn't take shows that its key was found."""
        starts, ends = [self.graph.here] * 2, []
        if is_mixed(value):  # The test isn't followed for whatever else the value may be.
            self.guess()
            starts = self.graph.split(self.clues.current - {lookup.key for lookup in lookups(value)})
        for start, outcome in zip(starts, [True, False]):
            self.graph.here = start
            kept_out = [lookup for lookup in lookups(value) if test(lookup.default) != outcome]
            for lookup in kept_out:
                self.access_result(Use.found, value, lookup)
            if is_mixed(value):
                self.graph.here, _ = self.graph.split({lookup.key for lookup in kept_out})
            ends.append(self.graph.here)
        return tuple(ends)

    def are_value_types(self, node):
        match node:
            case ast.Tuple():
                return all(map(self.are_value_types, node.elts))
            case ast.BinOp(op=ast.BitOr()):
                return self.are_value_types(node.left) and self.are_value_types(node.right)
        return self.library_name(node) in VALUE_TYPES

    def branch_on_type(self, call):
        value = self.evaluate_argument(call, call.args[0])
        if lookups(may_be_none := without(value, lambda lookup: lookup.default is not None)):
            return self.branch_on_lookups(may_be_none, lambda _: False)
        self.call_unfollowed(call, "isinstance", [value], is_logging=False)
        return self.graph.here, self.graph.here

    def branch_on_key(self, record, key, fork):
        start, ends = self.graph.here, []
        for use in (Use.found, Use.not_found):
            self.graph.here = start
            self.access(use, record, key, fork)
            ends.append(self.graph.here)
        return ends

    def branch_on_operands(self, node, is_value_used):
        way = 1 if isinstance(node.op, ast.And) else -1
        cut_short = []
        for operand in node.values:
            self.graph.here, stopped = self.branch(operand, is_value_used)[::way]
            cut_short.append(stopped)
        went_on = self.graph.here
        self.graph.join(cut_short)
        return (went_on, self.graph.here)[::way]

    def without_keys(self, node):
        """Treats record.keys() as the record."""
        match node:
            case ast.Call(func=ast.Attribute(value=ast.Name() as owner, attr="keys"), args=[]):
                return owner if isinstance(self.load(owner.id), Record) else node
        return node

    def branch_on_comparison(self, node):
        operator, second = node.ops[0], node.comparators[0]
        is_membership = isinstance(operator, (ast.In, ast.NotIn))
        left, right = self.evaluate_pair(node.left, self.without_keys(second) if is_membership else second)
        if isinstance(operator, ORDERINGS):
            self.crash_on_none(left, right)
        elif is_membership:
            self.crash_on_none(right)

        if len(node.ops) > 1:
            self.inspect(left)
            self.inspect(right)
            ends = [self.graph.here]
            for later, operand in zip(node.ops[1:], node.comparators[1:]):
                self.inspect(value := self.evaluate(operand))
                if isinstance(later, (*ORDERINGS, ast.In, ast.NotIn)):
                    self.crash_on_none(value)
                ends.append(self.graph.here)
            self.graph.join(ends)
            return self.graph.here, self.graph.here

        way = -1 if isinstance(operator, (ast.NotIn, ast.IsNot, ast.NotEq)) else 1
        match operator, left, right:
            case ast.In() | ast.NotIn(), _, Record():
                self.release(left)
                self.ask_about(right, as_key(left))
                if isinstance(operator, ast.In):
                    self.note_if_asserted(node, right, as_key(left))
                return self.branch_on_key(right, left, Fork.condition)[::way]
            case ast.In() | ast.NotIn(), _, Items() if are_fixed_strings(left, *right.values):
                return self.branch_on_fact(left in right.values)[::way]
            case ast.Eq() | ast.NotEq(), _, _ if are_fixed_strings(left, right):
                return self.branch_on_fact(left == right)[::way]
            case ast.Is() | ast.IsNot(), Record(), Literal():
                return self.branch_on_fact(False)[::way]
            case ast.Is() | ast.IsNot(), _, Literal(None, is_setting=False):
                return self.branch_on_value(left, lambda value: value is None)[::way]
            case ast.Eq() | ast.NotEq(), _, Literal(str()) if lookups(left) or not right.is_setting:
                return self.branch_on_value(left, lambda value: value == right.value)[::way]
        self.inspect(left)
        self.inspect(right)
        return self.graph.here, self.graph.here


def is_named_as_log(node):
    match node:
        case ast.Name(id=name) | ast.Attribute(attr=name):
            return name.lower().rpartition("_")[2] in ("log", "logger", "logging")
    return False


def callee_name(call):
    match call.func:
        case ast.Name(id=name) | ast.Attribute(attr=name):
            return name
    return "another function"
