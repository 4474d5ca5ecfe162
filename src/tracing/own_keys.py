"""Tells a step that only rewrites values under the record's own keys from one that may add or remove keys."""
import ast
from collections import defaultdict

from .values import UNKNOWN, Items, OwnKey, Record, SameKeys
from .walks import nodes_between

# A loop over what these return gets the same items as one over their argument.
WRAPPERS = {"list", "reversed", "set", "sorted", "tuple"}


class OwnKeys:
    """This is a part of steps.Tracer."""

    def any_item(self, loop):
        """Returns what's known of each item of a `for`, before what it loops over is evaluated."""
        source = loop.iter
        while isinstance(source, ast.Call) and len(source.args) == 1 and self.library_name(source.func) in WRAPPERS:
            source = source.args[0]
        match source, loop.target:
            case ast.Call(func=ast.Attribute(value=owner, attr="items")), ast.Tuple(elts=[_, _]) | ast.List(elts=[_, _]):
                return Items((self.any_key(owner), UNKNOWN))
            case ast.Call(func=ast.Attribute(value=owner, attr="keys")), _:
                return self.any_key(owner)
        return self.any_key(source)

    def any_key(self, node):
        match node:
            case ast.Name(id=name) if isinstance(self.load(name), Record):
                return OwnKey(self.load(name), self.graph.here.node)
            case ast.Call(func=ast.Attribute(value=original, attr="copy"), args=[]):
                return self.any_key(original)
            case ast.Call(args=[original], keywords=[]) if self.library_name(node.func) == "dict":
                return self.any_key(original)
        return UNKNOWN


class Listings:
    """What it takes to tell whether keys that were listed are still a dictionary's own, and where they may have gone."""

    def __init__(self):
        self.gains = defaultdict(set)  # The nodes that may give each dictionary a key.
        self.losses = defaultdict(set)  # Those that may take one away.
        self.has_listed_record = False
        self.copied_by_keys = []  # The nodes and dictionaries at which a computed key may be one that was listed.

    def note_gain(self, record, node):
        self.gains[record].add(node)

    def note_loss(self, record, node):
        self.losses[record].add(node)

    def note_record_listed(self):
        self.has_listed_record = True

    def note_computed_key(self, record, node):
        if self.has_listed_record:
            self.copied_by_keys.append((node, record.number))

    def stale(self, used_at, sources):
        """Returns each OwnKey that its record may have lost when it's used, and each SameKeys that may no longer match."""
        stale = set()
        for listing, ends in used_at.items():
            is_whole = isinstance(listing, SameKeys)
            key = listing.key if is_whole else listing
            between = nodes_between(key.listed_at, ends, sources)
            is_bypassed = 0 in between
            if is_bypassed or between & self.losses[key.record] or is_whole and between & self.gains[key.record]:
                stale.add(listing)
        return stale
