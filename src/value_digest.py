"""Sums up a value in a digest, so that values from two processes can be compared.

This runs none of the script's code, and doesn't recurse. A part that's held many times is read once.
"""
import marshal
import operator
import sys
from collections import defaultdict
from hashlib import blake2b

ENDLESS = "..."  # Stands for a part that leads into a cycle.


def digest(value):
    labels, edges = explore(value)
    if not edges:
        return labels[id(value)]

    # Merging the parts that read the same leaves one graph for each value, however it was built.
    merged = classes_of(labels, edges)
    labels, edges = renamed(labels, edges, merged)

    # Those classes' numbers depend on how many parts each had, and so on how the value was built. This merges
    # nothing more, but it numbers the merged graph afresh, and so by its shape alone.
    number = classes_of(labels, edges)
    labels, edges = renamed(labels, edges, number)
    return hash_of([ascii((number[merged[id(value)]], sorted(labels.items()), sorted(edges.items()))).encode()])


def hash_of(pieces):
    state = blake2b(digest_size=16)
    for piece in pieces:
        state.update(piece)
    return state.hexdigest()


def explore(root):
    """Returns a label for each part, by its id, and the edges between the parts that lead into a cycle.

    A label is a digest of all but those edges. An edge is a slot, such as an index, and the id of what's in it.
    """
    labels, edges = {}, {}
    found = {id(root): root}  # This keeps each part alive, so that no other gets its id.

    # A part is on this stack twice: as an id until it's opened, and then as an OpenPart, below the parts that it holds.
    pending = [id(root)]
    while pending:
        entry = pending.pop()
        if type(entry) is OpenPart:
            entry.close(labels, edges)
        elif entry not in labels:
            labels[entry] = None
            part = OpenPart(entry, found)
            pending.append(part)
            pending += part.inner.values()
    return labels, edges


class OpenPart:
    """A part that has been taken apart, and can't have its label until those that it holds have theirs."""

    __slots__ = ("key", "head", "slots", "texts", "inner")

    def __init__(self, key, found):
        """Opens the part that has this id, and adds the ones that it holds to those found."""
        self.key = key
        self.head, items, self.slots = take_apart(found[key])
        self.texts = list(map(short_text, items))
        self.inner = {}  # By its index, the id of each item that's too large for a text.
        for at, text in enumerate(self.texts):
            if text is None:
                self.inner[at] = id(items[at])
                found[self.inner[at]] = items[at]

    def close(self, labels, edges):
        slots, texts = self.slots, self.texts
        for at, inner in self.inner.items():
            # An inner part with no label is still open, so it holds this one in turn.
            if labels[inner] is None or inner in edges:
                texts[at] = ENDLESS
                edges.setdefault(self.key, []).append((slots[at] if slots else at, inner))
            else:
                texts[at] = "#" + labels[inner]
        rows = sorted(map(": ".join, zip(slots, texts))) if slots else texts
        labels[self.key] = hash_of(["\n".join([self.head, *rows]).encode()])


def short_text(value):
    """Returns the text of a number, a word or a row of them, if it's too small to need a label."""
    for item in value if type(value) is tuple and len(value) <= 8 else [value]:
        kind = type(item)
        if not (
            kind is float or kind is bool or item is None
            or (kind is int and item.bit_length() <= 256)
            or (kind is str and len(item) <= 64)
        ):
            return None
    return ascii(value)


def take_apart(value):
    """Returns a line for the value itself, the values that it holds, and their slots if they have no order."""
    kind = type(value)
    base = base_of(kind)
    if base is None:
        return f"object {kind.__name__!a}", [], None

    head = f"{base.__name__} {kind.__module__!a} {kind.__name__!a}"
    if base in (list, tuple):
        items = value if kind is base else list(base.__iter__(value))
        if len(items) > 100 and all(item is float or item is int for item in map(type, items)):
            return f"{head} {hash_of(packed(items))}", [], None
        return head, items[:], None  # It's copied since the script's other threads may still be running.
    if base in (set, frozenset):
        items = list(base.__iter__(value))
        return head, items, [""] * len(items)
    if base is dict:
        pairs = list(dict.items(value))
        keys = [short_text(key) for key, _ in pairs]
        return (head, pairs, [""] * len(pairs)) if None in keys else (head, [item for _, item in pairs], keys)
    return f"{head} {hash_of([contents_of(base, value)])}", [], None


def base_of(kind):
    """Returns the type that this one is or derives from, of those that go by their contents."""
    for base in (tuple, list, dict, str, int, float, set, frozenset, bytes, bytearray, complex):
        if issubclass(kind, base):
            return base

    # Importing these would slow down every run.
    for module, name in [("decimal", "Decimal"), ("fractions", "Fraction")]:
        base = getattr(sys.modules.get(module), name, None)
        if any(base is ancestor for ancestor in kind.__mro__):
            return base
    return None


def packed(numbers):
    """Yields a long list's numbers as bytes, in far less time and memory than their texts take."""
    for start in range(0, len(numbers), 1000):
        run = numbers[start:start + 1000]

        # Version 0 writes every not-a-number alike. Neither version says which numbers are one object.
        yield marshal.dumps(run, 0 if any(map(operator.ne, run, run)) else 2)


def contents_of(base, value):
    match base.__name__:
        case "bytes" | "bytearray":
            return value
        case "str":
            return str.encode(value, "utf-8", "surrogatepass")
        case "int" | "Fraction":
            return b"%x/%x" % base.as_integer_ratio(value)
        case "Decimal":
            return b"nan" if base.is_nan(value) else base.__str__(value).lower().encode()
        case _:
            return base.__repr__(value).encode()


def classes_of(labels, edges):
    """Numbers the nodes, so that two get the same number just if no path from them can tell them apart.

    Classes are split until their members' edges agree, as in Hopcroft's algorithm. The largest piece keeps
    its number, so a node seldom gets a new one, and a long ring isn't slow. No number depends on an id.
    """
    by_label = defaultdict(set)
    for node in edges:
        by_label[labels[node]].add(node)
    classes = [by_label[label] for label in sorted(by_label)]
    number = {node: index for index, nodes in enumerate(classes) for node in nodes}

    holders = defaultdict(list)
    for node, outgoing in edges.items():
        for slot, part in outgoing:
            holders[part].append((node, slot))

    renumbered = list(edges)
    while renumbered:
        news = defaultdict(list)
        for part in renumbered:
            for node, slot in holders[part]:
                news[node].append((slot, number[part]))

        splits = defaultdict(lambda: defaultdict(set))
        for node, changes in news.items():
            classes[number[node]].remove(node)
            splits[number[node]][tuple(sorted(changes))].add(node)

        renumbered = []
        for index, by_changes in sorted(splits.items()):
            pieces = [classes[index], *(by_changes[changes] for changes in sorted(by_changes))]
            *smaller, classes[index] = sorted(filter(None, pieces), key=len)
            for piece in smaller:
                number.update(dict.fromkeys(piece, len(classes)))
                classes.append(piece)
                renumbered += piece
    return number


def renamed(labels, edges, name):
    return (
        {name[node]: labels[node] for node in edges},
        {name[node]: sorted((slot, name[part]) for slot, part in outgoing) for node, outgoing in edges.items()},
    )
