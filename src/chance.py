"""Notices what may make two runs of a script differ: a draw from `random` with no seed, and the order of a set."""
import ast
import functools
import random
import threading
from collections import Counter

from outline import place_of
from script_frames import calling_point
from stet import Seeding

plain_seed, plain_getstate, plain_setstate = random.Random.seed, random.Random.getstate, random.Random.setstate


class RandomWatch:
    """Counts the seeds that the script gives, and notices draws that have none, even through a library.

    The draws themselves aren't watched. A generator has been drawn from if its state has changed since it was set.
    """

    def __init__(self, script_file):
        self.script_file = script_file
        self.seeds = Counter()  # By the point of the script's call that gave them, or None.
        self.chance_states = set()  # The states that generators got for want of a seed.
        self.unseeded = {}  # By its id, each generator that was put in one of those, and which one.
        self.drew_before_reset = False  # One of those was drawn from, and then given another state.
        self.drew_before_seed = False

    def install(watch):
        """Replaces the methods that get and set a generator's state.

        The new ones have the plain ones' names and parameters, which a TypeError quotes. So `self` is the generator.
        """
        resetting = threading.RLock()

        @functools.wraps(plain_seed)
        def seed(self, a=None, version=2):
            with resetting:
                watch.before_reset(self)
                plain_seed(self, a, version)
                if a is None:
                    watch.chance_states.add(state_of(self))
                    watch.after_reset(self)
                else:
                    watch.note_seed()

        @functools.wraps(plain_getstate)
        def getstate(self):
            state = plain_getstate(self)
            if id(self) in watch.unseeded:
                watch.chance_states.add(hash(state))
            return state

        # Copying or unpickling a generator makes one with no seed, and then calls this.
        @functools.wraps(plain_setstate)
        def setstate(self, state):
            with resetting:
                watch.before_reset(self)
                plain_setstate(self, state)
                watch.after_reset(self)
                if id(self) not in watch.unseeded:
                    watch.note_seed()

        random.Random.seed, random.Random.getstate, random.Random.setstate = seed, getstate, setstate
        shared = random.random.__self__
        random.seed, random.getstate, random.setstate = shared.seed, shared.getstate, shared.setstate
        random.seed()

    def before_reset(self, generator):
        if id(generator) in self.unseeded:
            self.drew_before_reset |= has_moved(*self.unseeded.pop(id(generator)))

    def after_reset(self, generator):
        if (state := state_of(generator)) in self.chance_states:
            self.unseeded[id(generator)] = generator, state

    def note_seed(self):
        if not self.seeds:  # The watch starts again at the first seed.
            self.drew_before_seed, self.drew_before_reset = self.has_drawn(), False
            for generator, _ in list(self.unseeded.values()):
                self.unseeded[id(generator)] = generator, state_of(generator)
        self.count_seed()

    def count_seed(self):
        self.seeds[calling_point(self.script_file)] += 1

    def has_drawn(self):
        """Whether there's been an unseeded draw since the first seed, or since the start if none has been given."""
        return self.drew_before_reset or any(has_moved(*entry) for entry in list(self.unseeded.values()))

    def drew_unseeded(self):
        return self.drew_before_seed or self.has_drawn()

    def drew_past_seed(self):
        return bool(self.seeds) and self.has_drawn()

    def seedings(self, outline):
        counts = list(self.seeds.items())  # The script's other threads may still be running.
        return [Seeding(point and place_of(outline.statement_at(point)), count) for point, count in counts]


def state_of(generator):
    return hash(plain_getstate(generator))


def has_moved(generator, state):
    return state_of(generator) != state


def may_see_set_order(tree):
    """Whether the script makes a set, other than just to sort it, count it or look something up in it."""
    sets, harmless = set(), set()
    for node in nodes_of(tree):
        match node:
            case ast.Set() | ast.SetComp() | ast.Name("set" | "frozenset"):
                sets.add(node)
            case ast.BinOp(left, _, right) if is_dict_view(left) or is_dict_view(right):
                sets.add(node)
            case ast.Call(ast.Name("sorted" | "len"), [items], []) | ast.Compare(_, [ast.In() | ast.NotIn()], [items]):
                harmless.add(items.func if isinstance(items, ast.Call) else items)
    return bool(sets - harmless)


def nodes_of(tree):
    """`ast.walk` won't do, since it imports a module each time that it's called."""
    nodes = [tree]
    for node in nodes:
        nodes += ast.iter_child_nodes(node)
    return nodes


def is_dict_view(node):
    return isinstance(node, ast.Call) and isinstance(node.func, ast.Attribute) and node.func.attr in ("keys", "items")
