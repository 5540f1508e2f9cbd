#!/usr/bin/env python3
"""Checks that two values get the same digest just when --exact should take them for the same."""
import copy
import enum
import math
import random
import sys
from collections import Counter, OrderedDict, defaultdict, deque, namedtuple
from decimal import Decimal
from fractions import Fraction

sys.dont_write_bytecode = True
import fake_stet
from value_digest import digest


class Node(list):
    """Can be in a set or a key. None of the script's code may run, so the rest of its methods don't work."""

    __hash__ = object.__hash__
    __eq__ = __iter__ = __len__ = __getitem__ = __repr__ = None


Point = namedtuple("Point", "x y")
Level = enum.IntEnum("Level", "LOW HIGH")
LONG = list(range(2500))

# The values in a group are the same, and differ from all the others.
GROUPS = [
    [math.nan, -math.nan, float("nan")],
    [[(math.nan,)], [(-math.nan,)]],
    [LONG + [math.nan], LONG + [-math.nan]],
    [complex(1, math.nan), complex(1, -math.nan)],
    [Decimal("nan"), Decimal("-nan")],
    [{0, 8}, {8, 0}],
    [{"a": 1, "b": 2}, {"b": 2, "a": 1}],
    [{(1,): 1, (2,): 2}, {(2,): 2, (1,): 1}],
    [OrderedDict(a=1, b=2), OrderedDict(b=2, a=1)],
    [[[0]] * 2, [[0], [0]]],
    [[1000.5] * 200, [float("1000.5") for _ in range(200)]],
    [iter([1]), iter([])],
    [deque([1]), deque(), type("deque", (), {})()],
    [range(1), range(2)],
    [[len], [abs]],
    [Node([1]), Node([1])],
    [Node([2]), Node([2])],
    *([value, copy.deepcopy(value)] for value in [
        None, 0, False, 0.0, -0.0, 0j, 1, True, Level.LOW, Level.HIGH, 2940, 2940.0, 0.3, 0.1 + 0.2,
        10**5000, 10**5000 + 1, Decimal(1), Decimal("1.0"), Decimal(2), Fraction(1), Fraction(1, 2),
        "", "1", "nan", "\ud800", "\ud801", b"", b"1", bytearray(b"1"), bytearray(b"2"), type("int", (), {})(),
        [], (), {}, set(), frozenset(), [1], [1.0], [True], ["1"], [[1]], [1, 2], [2, 1], ["1\n2"],
        (1, 2), Point(1, 2), Point(1, 3), {1}, {1.0}, {object()}, {object(), object()}, ["a" * 99], ["a" * 100],
        {"a": 2, "b": 1}, {(1,): 2, (2,): 1}, {"a": 1}, Counter("a"), Counter("aa"), defaultdict(int, a=1),
        [(1, 2)], [(1, 2.0)], [(1,), (2,)], [Point(1, 2)], [None], ["None"],
        LONG, tuple(LONG), LONG + [1], LONG + [1.0], LONG + [True], LONG[::-1],
    ]),
]
digests = [{digest(value) for value in group} for group in GROUPS]
for index, found in enumerate(digests):
    assert len(found) == 1, f"the values in group {index} differ"
    assert digests.index(found) == index, f"group {index} is taken for group {digests.index(found)}"


def tangle(chooser):
    """Returns a few containers that hold one another."""
    nodes = [Node() for _ in range(chooser.randint(1, 4))]
    others = [chooser.choice([set, dict])() for _ in range(chooser.randint(0, 2))]
    for holder in nodes + others:
        for _ in range(chooser.randint(1, 2)):
            item = chooser.choice([*nodes, *others, 0])
            match holder:
                case list():
                    holder.append(item)
                case set():
                    holder.add(chooser.choice(nodes))
                case dict():
                    holder[chooser.choice(["a", "b", chooser.choice(nodes)])] = item
    return nodes + others


def unfolded(value, depth, known={}, names={}):
    """The slow model: gives a number to the value as it would be written out, down to this depth."""
    if not isinstance(value, (list, set, dict)):
        return repr(value)
    if depth and (id(value), depth) not in known:
        match value:
            case list():
                parts = [unfolded(item, depth - 1) for item in list.__iter__(value)]
            case set():
                parts = sorted(unfolded(item, depth - 1) for item in value)
            case dict():
                parts = sorted((unfolded(key, depth - 1), unfolded(item, depth - 1)) for key, item in value.items())
        known[id(value), depth] = names.setdefault((type(value), *parts), f"#{len(names)}")
    return known.get((id(value), depth), "...")


# Two tangles have at most 12 containers, so any difference shows by that depth.
values = [value for seed in range(3000) for value in tangle(random.Random(seed))]
pairs = {(digest(value), unfolded(value, 13)) for value in values}
assert len(pairs) == len({mine for mine, _ in pairs}), "two tangles that differ have one digest"
assert len(pairs) == len({model for _, model in pairs}), "two tangles that read the same have two digests"
assert 1000 < len(pairs) < len(values) - 1000, "too few tangles differ, or too few read the same"


def nested(core, copies):
    for _ in range(20_000):
        core = [core] * copies
    return core


def ring(mark):
    links = [[0] for _ in range(20_000)]
    for before, after in zip(links, links[1:] + links[:1]):
        before.append(after)
    links[-1][0] = mark
    return links


# These would overflow the stack, or take minutes or for ever, if they were compared in the plain way.
for make in [lambda core: nested(core, 1), lambda core: nested(core, 2), ring, lambda n: ["a" * 10**7] * 10**5 + [n]]:
    assert digest(make(1)) == digest(make(1)) != digest(make(2))
