#!/usr/bin/env python3
"""Tries roundabout ways to use a record. Each step has to be uncertain, or do nothing that the report left out."""
import itertools
import sys

from made_up import function, load
from real_runs import CONSTANTS, check, computed
from tracer import Report

IMPORTS = "import collections, itertools, json, logging\n"
HELPERS = """
def kept(values): return values
def kept_for(record, values): return values
class Catalog:
    def __getattr__(self, _): return lambda record, *_: record.pop('a')
catalog = login = Catalog()
registro = logging.getLogger('cleaning')
logging.disable()
"""


def copies():
    """Yields steps that make a dictionary of the record's keys, and then rely on one."""
    pairs = ["r.items()", "sorted(r.items())", "zip(r.keys(), r.values())", "[(k, 1) for k in r]", "[(k, 1) for k in list(r)]"]
    makers = [
        "clean = {k: v for k, v in PAIRS}", "clean = dict(PAIRS)", "clean = collections.OrderedDict(PAIRS)",
        "pairs = PAIRS; clean = dict(pairs, new=1)", "clean = {}; clean.update(PAIRS)",
        "clean = {}\nfor k, v in PAIRS: clean[k.lower()] = v", "clean = {}\nfor k, v in PAIRS: clean.setdefault(k, v)",
        "clean = {}\nfor k, v in PAIRS: clean = {**clean, k: v}",
    ]
    starts = [maker.replace("PAIRS", source) for maker in makers for source in pairs]
    starts += ["clean = json.loads(json.dumps(r))", "clean = dict.fromkeys(r.keys())"]
    for start, use in itertools.product(starts, ["r['b'] = clean['a']", "del clean['a']", "'{a}'.format(**clean)"]):
        yield f"{start}\n{use}"


def generators():
    """Yields steps that pass a generator to a function, change the record, and only then use the result."""
    takers = [
        "enumerate(G)", "map(str, G)", "filter(None, G)", "zip(G, 'xy')", "iter(G)", "itertools.chain(G)", "kept(G)",
        "kept_for(r, G)", "list(G)", "sorted(G)", "[max(G)]", "'-'.join(G)",
    ]
    elements = ["r[k]", "r.pop(k)", "r.setdefault(k, 1)"]
    for taker, element, change in itertools.product(takers, elements, ["r.pop('a', 0)", "r['a'] = 1"]):
        generator = f"(str({element}) for k in ('a',))"
        yield f"later = {taker.replace('G', generator)}\n{change}\nlist(later)"


def method_calls():
    """Yields steps that pass the record to a method that has the name of a harmless function."""
    methods = "debug info warning error exception critical print list sorted dumps copy deepcopy".split()
    for owner, method in itertools.product(["catalog", "login", "Catalog()", "kept(catalog)"], methods):
        yield f"{owner}.{method}(r)"


# These are close to the others, but hide nothing.
CERTAIN = [
    "r['a'] = ', '.join(f'{k}={v}' for k, v in r.items())",
    "for k in sorted(r): str(k)",
    "r['a'] = json.dumps(r); r['b'] = {'c': 1}",
    "r['c'] = len(list(r[k] for k in ('a', 'b')))",
    "r['c'] = max(str(r[k]) for k in ('a', 'b'))",
    "logging.warning('%s', r); registro.info('%s', r); logging.getLogger('other').error('%s', r)",
    "codes = {n: n for n in range(3)}; r['a'] = codes[0]",
]


def main():
    bodies = [*copies(), *generators(), *method_calls(), *CERTAIN]
    sources = {f"step{number}": function(f"step{number}", body.splitlines()) for number, body in enumerate(bodies)}
    source = CONSTANTS + HELPERS + "".join(sources.values()) + "def last(r): r['unsupplied']\n"
    report = Report(IMPORTS + source, [*sources, "last"], ["other"])

    module, certain, dropped = load(IMPORTS + source, computed=computed), report.certain_steps(), report.dropped()
    for body, name in zip(bodies, sources):
        assert name in certain or body not in CERTAIN, f"this is uncertain:\n{sources[name]}"
        try:
            if name in certain:
                check(module, name, certain[name], dropped)
        except AssertionError as error:
            sys.exit(f"{sources[name]}\nThe report says {certain[name]}, but the step {error}.")


main()
