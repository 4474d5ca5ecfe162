"""Facts about the names in a module or a function, which hold wherever they're used."""
import ast
from collections import defaultdict

FUNCTIONS = (ast.FunctionDef, ast.AsyncFunctionDef)
DEFINITIONS = (*FUNCTIONS, ast.ClassDef)
NESTED_SCOPES = (*DEFINITIONS, ast.Lambda)


def walk_scope(nodes):
    """Like ast.walk, but it stays out of the bodies of nested functions and classes."""
    pending = list(reversed(nodes))
    while pending:
        node = pending.pop()
        yield node
        if isinstance(node, ast.comprehension):
            pending += [*node.ifs, node.iter]  # Its target is in a scope of its own.
        elif not isinstance(node, NESTED_SCOPES):
            pending += reversed(list(ast.iter_child_nodes(node)))


def bindings(nodes):
    """Maps each name that the code assigns, defines, imports or deletes to the nodes that do."""
    found = defaultdict(list)
    for node in walk_scope(nodes):
        match node:
            case ast.Name(id=name, ctx=ast.Store() | ast.Del()):
                found[name].append(node)
            case ast.alias(name=name, asname=alias):
                found[alias or name.partition(".")[0]].append(node)
            case ast.MatchMapping(rest=str(name)):
                found[name].append(node)
            case ast.ExceptHandler() | ast.MatchAs() | ast.MatchStar() if node.name:
                found[node.name].append(node)
            case _ if isinstance(node, DEFINITIONS):
                found[node.name].append(node)
    return dict(found)


def imports(nodes):
    """Maps each name that the code only binds by importing one thing to that thing's full name, such as "copy.deepcopy"."""
    full_names = {}
    for node in walk_scope(nodes):
        if isinstance(node, ast.ImportFrom):
            full_names |= {alias: f"{node.module}.{alias.name}" for alias in node.names}
        elif isinstance(node, ast.Import):
            full_names |= {alias: alias.name if alias.asname else alias.name.partition(".")[0] for alias in node.names}
    meanings = {name: {full_names.get(node) for node in binders} for name, binders in bindings(nodes).items()}
    return {name: meant.pop() for name, meant in meanings.items() if len(meant) == 1 and None not in meant}


def names_in(node):
    return {child.id for child in ast.walk(node) if isinstance(child, ast.Name)}


def declared(kind, tree):
    return {name for node in ast.walk(tree) if isinstance(node, kind) for name in node.names}


def changeable_names(tree, module=None, harmless=()):
    """Returns the names that are used in some way that could change a list or a dictionary."""
    only_read = set(harmless)
    for node in ast.walk(tree):
        match node:
            case ast.For(iter=used) | ast.comprehension(iter=used) | ast.Subscript(value=used, ctx=ast.Load()):
                only_read.add(used)
            case ast.Attribute(value=used, attr="get" | "items" | "keys" | "values"):
                only_read.add(used)
            case ast.Call(func=ast.Attribute(attr="update"), args=[used]) | ast.keyword(arg=None, value=used):
                only_read.add(used)
            case ast.Call(func=ast.Name(id=name)) if module:
                only_read.update(argument for argument, is_read in zip(node.args, module.only_reads(name)) if is_read)
            case ast.Compare():
                only_read.update(node.comparators)
            case ast.Dict():
                only_read.update(value for key, value in zip(node.keys, node.values) if key is None)
    names = [node for node in ast.walk(tree) if isinstance(node, ast.Name)]
    added_to = {node.target for node in ast.walk(tree) if isinstance(node, ast.AugAssign)}
    return {name.id for name in names if isinstance(name.ctx, ast.Load) and name not in only_read or name in added_to}


def names_handed_on(function):
    """Returns the names whose values the function returns, or pours into another dictionary."""
    used = []
    for node in walk_scope(function.body):
        match node:
            case ast.Return(value=ast.Call(args=arguments)) | ast.Call(func=ast.Attribute(attr="update"), args=arguments):
                used += arguments
            case ast.Return():
                used.append(node.value)
            case ast.Dict():
                used += [value for key, value in zip(node.keys, node.values) if key is None]
    return {node.id for node in used if isinstance(node, ast.Name)}


def arms(values):
    """Replaces each conditional expression by its two arms."""
    found, pending = [], list(values)
    while pending:
        match pending.pop():
            case ast.IfExp(body=one, orelse=other):
                pending += [one, other]
            case value:
                found.append(value)
    return found


class Returned:
    """What one function returns."""

    def __init__(self, function, module):
        nodes = list(walk_scope(function.body))
        returned = arms(node.value for node in nodes if isinstance(node, ast.Return))
        assigned = {node.targets[0]: node.value for node in nodes if isinstance(node, ast.Assign)}
        assigned |= {node.target: node.value for node in nodes if isinstance(node, ast.AnnAssign)}
        bound = bindings(function.body)

        # The variables that it returns just as they were assigned.
        self.variables = {value.id for value in returned if isinstance(value, ast.Name)} & bound.keys()
        self.variables -= {*parameters(function), *changeable_names(function, module, harmless=returned)}
        # The expressions that it gets its results from. None stands for anything else.
        self.sources = [value for value in returned or [None] if getattr(value, "id", None) not in self.variables]
        self.sources += arms(assigned.get(target) for name in self.variables for target in bound[name])
        # Whether it returns some dictionary as it writes it out, and none that could be a copy of another.
        self.is_direct = any(isinstance(value, ast.Dict) for value in returned) and all(
            isinstance(source, ast.Dict) and None not in source.keys for source in self.sources
        )


def conjuncts(test):
    if isinstance(test, ast.BoolOp) and isinstance(test.op, ast.And):
        return [part for operand in test.values for part in conjuncts(operand)]
    return [test]


def parameters(function):
    arguments = function.args
    every = [*arguments.posonlyargs, *arguments.args, arguments.vararg, *arguments.kwonlyargs, arguments.kwarg]
    return [parameter.arg for parameter in every if parameter]


def positional_parameters(function):
    return [parameter.arg for parameter in function.args.posonlyargs + function.args.args]


class Scope:
    """The names of one function."""

    def __init__(self, function, module):
        self.function = function
        nested = [node for node in walk_scope(function.body) if isinstance(node, NESTED_SCOPES)]
        self.locals = {*parameters(function), *bindings(function.body)}
        self.imports = {name: full for name, full in imports(function.body).items() if name not in parameters(function)}
        # Names that other code can assign, and names that it can read, at times that aren't known.
        self.reassignable = declared((ast.Global, ast.Nonlocal), function)
        self.shared = self.reassignable.union(*map(names_in, nested))
        self.changeable = changeable_names(function, module)
        self.handed_on = names_handed_on(function)
        self.discarded = {node.value for node in walk_scope(function.body) if isinstance(node, ast.Expr)}
        # The tests that an assert can't hold without, each with that assert.
        assertions = [node for node in walk_scope(function.body) if isinstance(node, ast.Assert)]
        self.asserted = {test: assertion for assertion in assertions for test in conjuncts(assertion.test)}

    def changeable_from(self, line):
        """Returns the names whose values the function may change between this line and its return."""
        nodes = list(walk_scope(self.function.body))
        later = [statement for statement in self.function.body if statement.end_lineno >= line]
        later += [node for node in nodes if isinstance(node, (*NESTED_SCOPES, ast.GeneratorExp))]
        returned = [node.value for node in nodes if isinstance(node, ast.Return)]
        return changeable_names(ast.Module(later, []), harmless=returned)


class Module:
    def __init__(self, tree):
        self.constants = {}  # steps.read_module fills this in.
        self.bindings = bindings(tree.body)
        self.reassignable = declared(ast.Global, tree)
        self.top_level = set(tree.body)
        self.read_only_parameters, self.returned, self.writers_out = {}, {}, {}  # These are caches.
        self.stops = {}  # The stops.Stopping of each function that's been surveyed.
        self.imports = imports(tree.body)

        # The functions at any depth, by their names and whether they're methods.
        self.definitions = defaultdict(list)
        for parent in ast.walk(tree):
            for node in ast.iter_child_nodes(parent):
                if isinstance(node, FUNCTIONS):
                    self.definitions[node.name, isinstance(parent, ast.ClassDef)].append(node)

        # A star import may replace any constant or function above it, as `from local_settings import *` is meant to.
        for star in self.bindings.pop("*", []):
            for name, nodes in self.bindings.items():
                if name not in self.imports and nodes[-1].lineno <= star.lineno:
                    nodes.append(star)

    def is_bound_once(self, name):
        return len(self.bindings.get(name, [])) == 1 and name not in self.reassignable

    def function(self, name):
        """Returns the function that a name is sure to stand for, if calling it just runs its body."""
        if name not in self.bindings or name in self.reassignable:
            return None
        last = self.bindings[name][-1]
        if not isinstance(last, ast.FunctionDef) or last not in self.top_level or last.decorator_list:
            return None
        is_generator = any(isinstance(node, (ast.Yield, ast.YieldFrom)) for node in walk_scope(last.body))
        return None if is_generator else last

    def named_by(self, call):
        """Returns the functions in this file that a call may run, going by its name alone."""
        match call.func:
            case ast.Name(id=name) | ast.Attribute(attr=name):
                return self.definitions.get((name, isinstance(call.func, ast.Attribute)), [])
        return []

    def only_reads(self, name):
        """Says of each of a function's parameters whether the function is sure to leave it unchanged."""
        if name not in self.read_only_parameters:
            function = self.function(name)
            changeable = changeable_names(function) if function else set()
            positional = positional_parameters(function) if function else []
            self.read_only_parameters[name] = [parameter not in changeable for parameter in positional]
        return self.read_only_parameters[name]

    def returned_by(self, function):
        if function not in self.returned:
            self.returned[function] = Returned(function, self)
        return self.returned[function]

    def writes_out(self, function):
        """Whether each of the function's returns has the form of a dictionary that's written out."""
        if function not in self.writers_out:
            self.writers_out[function] = self.has_written_out_returns(function)
        return self.writers_out[function]

    def has_written_out_returns(self, function):
        seen, pending = {function}, [function]
        while pending:
            for value in self.returned_by(pending.pop()).sources:
                match value:
                    case ast.Dict() | ast.BinOp(op=ast.BitOr()):
                        pass
                    case ast.Call(func=ast.Name(id=name)) if self.library_name(name) == "dict":
                        if value.args and not value.keywords:
                            return False
                    case ast.Call(func=ast.Name(id=name)) if other := self.function(name):
                        pending += {other} - seen
                        seen.add(other)
                    case _:
                        return False
        return True

    def library_name(self, name):
        """Returns the full name of the builtin or the import that a global name stands for."""
        if name not in self.bindings:
            return name
        return None if name in self.reassignable else self.imports.get(name)
