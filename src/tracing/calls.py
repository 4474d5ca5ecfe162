"""Traces calls. helpers.py follows those that pass the record to another function in the same file."""
import ast
from enum import Enum, auto

from stet import Fork, Reason, Use

from .doubts import method_called, passed_to
from .values import LOGGER, MAYBE_RECORD, NONE, UNKNOWN, Literal, Lookup, Record, Table, as_key, lookups, may_be_record

# These don't look inside a dictionary.
GLANCERS = {"bool", "isinstance", "len"}

# These may read all of a dictionary, but they don't need any key, change it or keep it.
READERS = {
    "print", "repr", "str", "pprint.pformat", "pprint.pprint",
    "Exception", "KeyError", "RuntimeError", "TypeError", "ValueError",
}
LOG_METHODS = {"debug", "info", "warning", "error", "exception", "critical"}

# These only read it too, but what they return has its keys.
LISTERS = {"list", "set", "sorted", "tuple", "json.dumps"}

# These can fill another dictionary with keys that were listed.
DICT_MAKERS = {"collections.OrderedDict", "collections.defaultdict", "dict.fromkeys", "json.loads"}
FILLING_METHODS = {"setdefault", "update"}

# These are done with a generator by the time that they return.
CONSUMERS = {
    "all", "any", "dict", "frozenset", "list", "max", "min", "next", "set", "sorted", "sum", "tuple",
    "collections.Counter", "math.fsum", "statistics.mean",
}
CONSUMING_METHODS = {"extend", "join", "update"}

# These raise TypeError for None.
CONVERTERS = {"float", "int", "len"}

COPIERS = {"copy.copy", "copy.deepcopy"}

# These reach variables without naming them.
REFLECTION = {"eval", "exec", "locals", "vars"}


class Reach(Enum):
    """What a function that isn't followed may do with its arguments."""

    GLANCES = auto()
    READS = auto()
    LISTS = auto()
    ANYTHING = auto()


def reach_of(name, is_logging):
    if name in GLANCERS:
        return Reach.GLANCES
    if name in LISTERS:
        return Reach.LISTS
    return Reach.READS if is_logging or name in READERS else Reach.ANYTHING


class Calls:
    """This is a part of steps.Tracer."""

    def evaluate_Call(self, node):
        is_logging = False
        if isinstance(node.func, ast.Attribute):
            receiver = self.evaluate(node.func.value)
            is_logging = node.func.attr in LOG_METHODS and (receiver is LOGGER or is_named_as_log(node.func.value))
            if isinstance(receiver, Record):
                return self.call_record_method(receiver, node)
            if isinstance(receiver, Table) and node.func.attr in ("keys", "values", "items"):
                return self.view(receiver, node.func.attr)
            self.get_attribute(receiver, node.func.attr)
        else:
            self.consume(node.func)

        name = self.library_name(node.func)
        if name == "dict":
            return self.combine(self.evaluate_update(node))
        if name in COPIERS and len(node.args) == 1 and not node.keywords:
            original = self.evaluate(node.args[0])
            return self.combine([original]) if may_be_record(original) else UNKNOWN
        if name in REFLECTION:
            self.graph.lose_track(f"calls {name}")

        values = self.evaluate_arguments(node)
        if any(isinstance(value, Record) for value in values) and (function := self.helper(node)):
            return self.call_helper(function, node, self.given_values(function, node, values))
        self.call_unfollowed(node, name, values, is_logging)
        return LOGGER if name == "logging.getLogger" else self.result_of(node, values)

    def call_unfollowed(self, node, name, values, is_logging):
        if name in CONVERTERS and len(values) == 1:
            self.crash_on_none(*values)
        if name in DICT_MAKERS or getattr(node.func, "attr", None) in FILLING_METHODS:
            self.may_copy_keys()

        reach = reach_of(name, is_logging)
        for value in values:
            if may_be_record(value):
                self.pass_record(node, value, reach)
            elif reach is Reach.ANYTHING and name not in CONVERTERS:
                for lookup in lookups(value):
                    self.try_out(lookup.key)
        self.may_refuse_in(node)

    def pass_record(self, call, value, reach):
        is_spread = any(keyword.arg is None for keyword in call.keywords)
        if reach is Reach.ANYTHING or is_spread or value is MAYBE_RECORD:
            self.release(value, passed_to(callee_name(call)))
        elif reach is Reach.LISTS:
            self.list_keys(value)
        elif reach is Reach.READS:
            self.inspect(value)

    def evaluate_argument(self, call, node):
        if not isinstance(node, ast.GeneratorExp):
            return self.evaluate(node)
        if self.library_name(call.func) not in CONSUMERS and getattr(call.func, "attr", None) not in CONSUMING_METHODS:
            # Only what its first clause loops over is worked out at once.
            first, *others = node.generators
            self.put_off([node.elt, first.target, *first.ifs, *others])
        return self.comprehend(node)

    def call_record_method(self, record, node):
        if node.func.attr == "update":
            self.update(record, self.evaluate_update(node))
            return NONE

        arguments = [self.consume(argument) for argument in node.args]
        for keyword in node.keywords:
            self.consume(keyword.value)

        is_used = node not in self.frame.scope.discarded
        match node.func.attr, arguments:
            case "get", [key, *rest]:
                self.access(Use.look, record, key)
                default = rest[0] if rest else NONE
                if as_key(key) is not None and isinstance(default, Literal):
                    return Lookup(record, as_key(key), default.value)
            case "pop", [key, *default]:
                if not default:
                    self.access(Use.demand, record, key)
                elif is_used:
                    self.access(Use.look, record, key)
                    if default == [NONE] and as_key(key) is not None:
                        return self.pop(Lookup(record, as_key(key), None))
                self.access(Use.remove, record, key)
            case "setdefault", [key, *_]:
                self.set_default(record, key)
                if is_used:
                    self.access(Use.look, record, key)
            case "keys" | "items", []:
                self.list_keys(record)
            case "values", []:
                self.inspect(record)
            case "clear", []:
                self.dicts.clear(record)
            case "copy", []:
                return self.combine([record])
            case "popitem", []:
                self.graph.doubt(Reason.computed_removal)
            case method, _:
                self.graph.lose_sight([record], method_called(method))
        return UNKNOWN

    def set_default(self, record, key):
        found, self.graph.here = self.branch_on_key(record, key, Fork.set_default)
        self.access(Use.write, record, key)
        self.graph.join([found, self.graph.here])


def is_named_as_log(node):
    match node:
        case ast.Name(id=name) | ast.Attribute(attr=name):
            return name.lower().rpartition("_")[2] in ("log", "logger", "logging")
    return False


def callee_name(call):
    match call.func:
        case ast.Name(id=name) | ast.Attribute(attr=name):
            return name
    return "another function"
