"""The Python side of python.stet."""
import ast
import warnings

from stet import Invalid, SourceError
from tracing.steps import read_module, trace_step


def parse(source):
    try:
        with warnings.catch_warnings():
            warnings.simplefilter("ignore")
            return ast.parse(source)
    except SyntaxError as error:
        raise SourceError.invalid(Invalid(error.lineno or None, error.msg))
    except ValueError as error:
        raise SourceError.invalid(Invalid(None, str(error)))
    except (RecursionError, MemoryError):
        raise SourceError.invalid(Invalid(None, "it's nested too deeply for Python to parse"))


def read_functions(source, names):
    module = read_module(parse(source))
    return [trace_step(module, name) for name in names]
