"""Parses a script, makes one cut, and writes it out again. It never runs the script."""
import ast
import sys
import warnings

from cuts import comments, drop, inline, shorten, simplify, unwrap
from cuts.tree import fill_empty_bodies, statements
from outline import place_of
from spelling import spell_literals
from stet import Candidate, Kind, Script, Version

CUTS = {
    Kind.comments: comments.cuts,
    Kind.drop: drop.cuts,
    Kind.unwrap: unwrap.cuts,
    Kind.shorten: shorten.cuts,
    Kind.simplify: simplify.cuts,
    Kind.inline: inline.cuts,
}

# Writing out a tree takes several calls for each level, and Python compiles some 3,000 levels.
sys.setrecursionlimit(30_000)
warnings.simplefilter("ignore")


def next_cut(script, kind, start, kept=()):
    start = tuple(start)
    while True:
        tree = parse(script, set(kept))
        position, apply = next(((at, cut) for at, cut in CUTS[kind](tree) if at >= start), (None, None))
        if position is None:
            return None
        try:
            description = apply()
            return Candidate(write(tree), description, list(position))
        except (SyntaxError, ValueError, MemoryError, RecursionError):
            # Python has no source for this tree, such as a `try` with nothing after it, or it's too deep to parse.
            start = (*position, 0)


def parse(script, kept=()):
    match script:
        case Script.original(source):
            origin_of = lambda place: place
        case Script.cut(Version(source, origins)):
            origin_of = origins.get
    tree = ast.parse(source)
    tree.source = source
    for statement in statements(tree):
        statement.origin = origin_of(place_of(statement))
        statement.is_kept = statement.origin in kept
    return tree


def write(tree):
    fill_empty_bodies(tree)
    spell_literals(ast.fix_missing_locations(tree), tree.source)
    source = (ast.unparse(tree) + "\n").encode()
    pairs = zip(statements(ast.parse(source)), statements(tree), strict=True)
    return Version(source, {place_of(written): cut.origin for written, cut in pairs if cut.origin})
