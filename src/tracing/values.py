"""What the tracer knows about the value of an expression."""
from collections import defaultdict
from dataclasses import dataclass, field, replace
from functools import reduce

# Anything that isn't one of the dictionaries that are being traced.
UNKNOWN = object()

# A value that's a traced dictionary on some paths, and something else on others.
MAYBE_RECORD = object()

LOGGER = object()  # What logging.getLogger returns.


@dataclass(frozen=True)
class Record:
    """A traced dictionary, by its number in the graph."""

    number: int


@dataclass(frozen=True)
class Literal:
    value: object
    # A module's constant may be a switch that its users flip, so it never rules out a branch.
    is_setting: bool = field(default=False, compare=False)
    # But a string can be compared if a loop got it from a module's table. This is that table's name.
    fixed_by: str | None = field(default=None, compare=False)


@dataclass(frozen=True)
class Lookup:
    """The result of record.get(key, default), which shows that the key is there if it differs."""

    record: Record
    key: str
    default: object


@dataclass(frozen=True, eq=False)
class Meeting:
    """A node, and what one variable holds on each of the ways into it."""

    node: int
    values: list


@dataclass(eq=False)
class Held:
    """A value that may be the result of one of these lookups, by the way that it came to a meeting."""

    meeting: Meeting
    lookups: tuple
    # This is the lookup if every way brings the same one. Otherwise it only tells one mixture from another.
    origin: object = field(default_factory=object)


@dataclass(frozen=True)
class Items:
    """A tuple or a list that's written out in the code."""

    values: tuple
    is_list: bool = False
    constant: str | None = field(default=None, compare=False)  # The module's constant that it is, or is in.


@dataclass(frozen=True)
class Table:
    """A dictionary that's written out in the code, and isn't being traced."""

    entries: tuple  # Pairs of a key and a value. A key that isn't known is UNKNOWN, and a Choice stands for several.
    constant: str | None = field(default=None, compare=False)  # The module's constant that it is.
    is_returned: bool = field(default=False, compare=False)  # Whether it holds a helper's result.

    def is_complete(self):
        return all(isinstance(key, Literal) for key, _ in self.entries)


class Option:
    """The keys of one of a helper's returns, as a Table has them."""

    def __init__(self, keys, nodes):
        self.keys = keys
        self.nodes = nodes  # The returns that have these keys.
        self.named = dict.fromkeys(one for key in keys for one in (key.named if isinstance(key, Choice) else [key]))
        self.sure = {one for key in keys for one in (key.sure if isinstance(key, Choice) else [key])}


class Choice:
    """The keys of a helper's result, where they depend on which return is taken."""

    def __init__(self, options, is_in_graph):
        self.options = options
        self.is_in_graph = is_in_graph  # Whether its returns are nodes of the step's own graph.
        self.named = dict.fromkeys(key for option in options for key in option.named)  # Those that it may have.
        self.sure = set.intersection(*(option.sure for option in options))

    def tables(self):
        """Returns each dictionary that the result may be, without its values."""
        tables = (Table(tuple((key, UNKNOWN) for key in option.keys)) for option in self.options)
        return tuple(dict.fromkeys(version for table in tables for version in versions(table) or [table]))


@dataclass(frozen=True)
class Views:
    """What keys(), values() or items() returns for each dictionary that a helper's result may be."""

    versions: tuple


@dataclass(frozen=True)
class Returns:
    """The written-out dictionaries that a helper may be about to return."""

    tables: dict  # Each is under the node that leads to it.
    is_in_graph: bool

    def table(self):
        """Returns one dictionary that stands for them all."""
        alike = defaultdict(dict)
        for node, table in sorted(self.tables.items()):
            entries = dict(table.entries)
            alike[tuple(entries)][node] = entries

        keys, *others = alike
        if others or any(isinstance(key, Choice) for key in keys):
            choice = Choice([Option(keys, list(nodes)) for keys, nodes in alike.items()], self.is_in_graph)
            return Table(((choice, UNKNOWN),), is_returned=True)
        values = [reduce(either, (entries[key] for entries in alike[keys].values())) for key in keys]
        return Table(tuple(zip(keys, values)), is_returned=True)


@dataclass(frozen=True)
class OwnKey:
    """Some key that a record had at a node of the graph. In all else it's like UNKNOWN."""

    record: Record
    listed_at: int


@dataclass(frozen=True)
class SameKeys:
    """A dictionary that isn't traced, and has each of those keys and no other. In all else it's like UNKNOWN."""

    key: OwnKey


GIVEN = Record(0)
NONE = Literal(None)


def may_be_record(value):
    return isinstance(value, Record) or value is MAYBE_RECORD


def lookups(value):
    """Returns the lookups whose result the value may be."""
    return value.lookups if isinstance(value, Held) else (value,) if isinstance(value, Lookup) else ()


def lookups_in(values):
    return tuple(dict.fromkeys(lookup for value in values for lookup in lookups(value)))


def origin(value):
    return value.origin if isinstance(value, Held) else value


def is_mixed(value):
    return isinstance(value, Held) and not isinstance(value.origin, Lookup)


def without(value, is_unwanted):
    """Returns what's known of the value once some lookups are no longer followed."""
    left = tuple(lookup for lookup in lookups(value) if not is_unwanted(lookup))
    if left == lookups(value):
        return value
    return Held(value.meeting, left) if left else UNKNOWN


def lasting(value):
    """Returns what's still known about a value once other code has had a chance to change things."""
    is_mutable = isinstance(value, (Table, SameKeys)) or isinstance(value, Items) and value.is_list
    return UNKNOWN if is_mutable or isinstance(value, (Held, Lookup, OwnKey)) else value


def elements(value):
    """Returns what a loop over the value yields, or None if that isn't known."""
    if isinstance(value, Items):
        return value.values
    if isinstance(value, Table) and value.is_complete():
        return tuple(dict(value.entries))
    return None


def versions(value):
    """Returns each thing that a helper's result or a view of it may be, or nothing for any other value."""
    match value:
        case Table(entries=[(Choice() as choice, _)]):
            return choice.tables()
        case Views():
            return value.versions
    return ()


def as_setting(value, constant=None):
    """Marks each constant in the value as one that the module's users may set another way."""
    match value:
        case Literal():
            return Literal(value.value, is_setting=True)
        case Items():
            return Items(tuple(as_setting(item, constant) for item in value.values), value.is_list, constant)
        case Table():
            entries = tuple((as_setting(key), as_setting(entry, constant)) for key, entry in value.entries)
            return replace(value, entries=entries, constant=constant)
    return value


def as_fixed(value, constant):
    """Marks the strings in a value that a loop got from the module's table with this name."""
    match value:
        case Literal(str()):
            return replace(value, fixed_by=constant)
        case Items():
            return replace(value, values=tuple(as_fixed(item, constant) for item in value.values))
    return value


def are_fixed_strings(*values):
    return all(as_key(value) is not None and (value.fixed_by or not value.is_setting) for value in values)


def has_setting(value):
    match value:
        case Literal():
            return value.is_setting
        case Items():
            return any(map(has_setting, value.values))
        case Table():
            return any(has_setting(key) or has_setting(entry) for key, entry in value.entries)
    return False


def either(first, second):
    if first is second:
        return first
    if isinstance(first, Returns) and isinstance(second, Returns):
        return replace(first, tables=first.tables | second.tables)
    if first == second:
        return as_setting(first) if has_setting(second) else first
    return MAYBE_RECORD if may_be_record(first) or may_be_record(second) else UNKNOWN


def as_table(value):
    return value.table() if isinstance(value, Returns) else value


def has_unknown_key(table):
    return any(UNKNOWN in key.named if isinstance(key, Choice) else key is UNKNOWN for key, _ in table.entries)


def as_key(value):
    """Returns the field that a value names, or None if that isn't known."""
    if not (isinstance(value, Literal) and isinstance(value.value, str)):
        return None
    has_surrogate = any("\ud800" <= char <= "\udfff" for char in value.value)
    return None if has_surrogate else value.value
