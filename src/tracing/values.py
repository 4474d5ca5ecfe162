"""What the tracer knows about the value of an expression."""
from dataclasses import dataclass

# Anything that isn't one of the dictionaries that are being traced.
UNKNOWN = object()

# A value that's a traced dictionary on some paths, and something else on others.
MAYBE_RECORD = object()


@dataclass(frozen=True)
class Record:
    """A traced dictionary, by its number in the graph."""

    number: int


@dataclass(frozen=True)
class Literal:
    value: object


@dataclass(frozen=True)
class Lookup:
    """The result of record.get(key, default), which shows that the key is there if it differs."""

    record: Record
    key: str
    default: object


GIVEN = Record(0)
NONE = Literal(None)


def may_be_record(value):
    return isinstance(value, Record) or value is MAYBE_RECORD


def either(first, second):
    if first == second:
        return first
    return MAYBE_RECORD if may_be_record(first) or may_be_record(second) else UNKNOWN


def as_key(value):
    """Returns the field that a value names, or None if that isn't known."""
    if not (isinstance(value, Literal) and isinstance(value.value, str)):
        return None
    has_surrogate = any("\ud800" <= char <= "\udfff" for char in value.value)
    return None if has_surrogate else value.value
