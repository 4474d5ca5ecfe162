#!/usr/bin/env python3
"""Tries roundabout ways to use a record. Each step has to be uncertain, or do nothing that the report left out."""
import itertools

from batches import Batch, numbered
from made_up import load
from real_runs import CONSTANTS, check_certain, computed

IMPORTS = "import collections, itertools, json, logging\n"
HELPERS = """
def kept(values): return values
def kept_for(record, values): return values
class Catalog:
    def __getattr__(self, _): return lambda record, *_: record.pop('a')
catalog = login = Catalog()
registro = logging.getLogger('cleaning')
logging.disable()
"""


def copies():
    """Yields steps that make a dictionary of the record's keys, and then rely on one."""
    pairs = ["r.items()", "sorted(r.items())", "zip(r.keys(), r.values())", "[(k, 1) for k in r]", "[(k, 1) for k in list(r)]"]
    makers = [
        "clean = {k: v for k, v in PAIRS}", "clean = dict(PAIRS)", "clean = collections.OrderedDict(PAIRS)",
        "pairs = PAIRS; clean = dict(pairs, new=1)", "clean = {}; clean.update(PAIRS)",
        "clean = {}\nfor k, v in PAIRS: clean[k.lower()] = v", "clean = {}\nfor k, v in PAIRS: clean.setdefault(k, v)",
        "clean = {}\nfor k, v in PAIRS: clean = {**clean, k: v}",
    ]
    starts = [maker.replace("PAIRS", source) for maker in makers for source in pairs]
    starts += ["clean = json.loads(json.dumps(r))", "clean = dict.fromkeys(r.keys())"]
    for start, use in itertools.product(starts, ["r['b'] = clean['a']", "del clean['a']", "'{a}'.format(**clean)"]):
        yield f"{start}\n{use}"


def generators():
    """Yields steps that pass a generator to a function, change the record, and only then use the result."""
    takers = [
        "enumerate(G)", "map(str, G)", "filter(None, G)", "zip(G, 'xy')", "iter(G)", "itertools.chain(G)", "kept(G)",
        "kept_for(r, G)", "list(G)", "sorted(G)", "[max(G)]", "'-'.join(G)",
    ]
    elements = ["r[k]", "r.pop(k)", "r.setdefault(k, 1)"]
    for taker, element, change in itertools.product(takers, elements, ["r.pop('a', 0)", "r['a'] = 1"]):
        generator = f"(str({element}) for k in ('a',))"
        yield f"later = {taker.replace('G', generator)}\n{change}\nlist(later)"


def method_calls():
    """Yields steps that pass the record to a method that has the name of a harmless function."""
    methods = "debug info warning error exception critical print list sorted dumps copy deepcopy".split()
    for owner, method in itertools.product(["catalog", "login", "Catalog()", "kept(catalog)"], methods):
        yield f"{owner}.{method}(r)"


# These are close to the others, but hide nothing.
CERTAIN = [
    "r['a'] = ', '.join(f'{k}={v}' for k, v in r.items())",
    "for k in sorted(r): str(k)",
    "r['a'] = json.dumps(r); r['b'] = {'c': 1}",
    "r['c'] = len(list(r[k] for k in ('a', 'b')))",
    "r['c'] = max(str(r[k]) for k in ('a', 'b'))",
    "logging.warning('%s', r); registro.info('%s', r); logging.getLogger('other').error('%s', r)",
    "codes = {n: n for n in range(3)}; r['a'] = codes[0]",
]


def main():
    bodies = [*copies(), *generators(), *method_calls(), *CERTAIN]
    prelude = IMPORTS + CONSTANTS + HELPERS
    batch = Batch(prelude, numbered(bodies))
    for body, step in zip(bodies, batch.steps):
        step.expect(step.is_certain or body not in CERTAIN, "the step hides nothing")
    check_certain(load(prelude + batch.code, computed=computed), batch)


main()
