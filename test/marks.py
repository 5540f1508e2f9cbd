#!/usr/bin/env python3
"""Checks the two things that "from the same statement" takes on trust from the Python side:
that the right statement is blamed for an error, and that a cut carries each statement's mark along.
It also checks that --exact holds the variable that the failing call was given.

generated.py only sees the one failure of each script, and the cuts that the search accepts. This
calls the Python directly, so it has time to make every risky call fail, and to try any cut.
To try more scripts of each form, pass their number.
"""
import ast
import random
import sys
import types
from itertools import product

sys.dont_write_bytecode = True
from fake_stet import stet

import cutter
from cause_watch import CauseWatch
from generator import FORMS, Generator
from outline import Outline, place_of
from script_frames import failing_point
from value_digest import digest

RISKY = [f"trap.risky{number}" for number in range(1000)]
CUTS_IN_A_ROW = 25


def holders(source):
    """Returns each risky function's name, with the place of the statement that it's written in."""
    def walk(node, place):
        if isinstance(node, ast.stmt):
            place = node.lineno, node.col_offset
        if isinstance(node, ast.Attribute) and node.attr.startswith("risky"):
            yield node.attr, place
        for child in ast.iter_child_nodes(node):
            yield from walk(child, place)

    return list(walk(ast.parse(source), None))


class Sprung(BaseException):
    """The generated scripts don't catch this."""


class Trap:
    """Has every risky function, of which just the armed one fails."""

    def __init__(self, armed):
        self.armed = armed

    def __getattr__(self, name):
        def call(_number):
            if name == self.armed:
                caller = sys._getframe(1)
                raise Sprung(eval("x", caller.f_globals, caller.f_locals))  # Each call's argument reads it.
            return 1

        return call


def check_blame(source):
    """Makes each risky function fail in turn. Returns those that the script reached."""
    code, reached = compile(source, "script", "exec"), []
    outline = Outline(ast.parse(source), source)
    cause = CauseWatch(code, outline, types.SimpleNamespace(lines=[], exact=True))
    for name, place in holders(source):
        try:
            exec(code, {"trap": Trap(name)})
        except Sprung as error:
            failing = outline.statement_at(failing_point(error, code.co_filename))
            blamed = place_of(failing)
            assert blamed == place, f"{name} is at {place}, but {blamed} was blamed\n{source.decode()}"
            held = cause.held(failing, error)
            assert ("x", digest(*error.args)) in held, f"{name} saw x = {error}, but {held} was held\n{source.decode()}"
            reached.append(name)
    return reached


def check_marks(source, chooser):
    """Makes random cuts, one on top of another. Returns their kinds."""
    script, text, kinds = stet.Script.original(source), source, []
    allowed = {name: {place} for name, place in holders(source)}
    for _ in range(CUTS_IN_A_ROW):
        # A drop can take most of the script, which would leave little for the others to get wrong.
        [kind] = chooser.choices(list(stet.Kind), [1, 1, 6, 2, 4, 6])
        positions = [position for position, _ in cutter.CUTS[kind](cutter.parse(script))]
        candidate = cutter.next_cut(script, kind, chooser.choice(positions)) if positions else None
        if candidate is None:
            continue

        version = candidate.version
        for name, place in holders(version.source):
            origin = version.origins.get(place)

            # Only unwrapping moves code into a statement that it has made up.
            if origin is None and kind is stet.Kind.unwrap:
                allowed[name].add(None)
            assert origin in allowed[name], (
                f"{name} is marked {origin} after: {candidate.description}\n{text.decode()}\n{version.source.decode()}"
            )
        script, text = stet.Script.cut(version), version.source
        kinds.append(kind)
    return kinds


forms_reached, kinds_made = set(), set()
for form, number in product(FORMS, range(int(sys.argv[1]) if sys.argv[1:] else 1)):
    generator = Generator(f"{form} {number}", RISKY, share_risky=1)
    source = generator.script(form, depth=1).encode()

    # The user's layout is the hard one, but every candidate has the other.
    for layout in [source, cutter.next_cut(stet.Script.original(source), stet.Kind.comments, []).version.source]:
        forms_reached.update(generator.form_of[f"trap.{name}"] for name in check_blame(layout))
    kinds_made.update(check_marks(source, random.Random(source)))

assert forms_reached >= set(FORMS) and kinds_made == set(stet.Kind), "something was never tried"
