"""Parses a script, makes one cut, and writes it out again. It never runs the script."""
import ast
import sys
import warnings

from cuts import comments, drop, inline, shorten, simplify, unwrap
from cuts.tree import fill_empty_bodies, sites, statements
from stet import Candidate, Kind, Place, Script, Version

CUTS = {
    Kind.comments: comments.cuts,
    Kind.drop: drop.cuts,
    Kind.unwrap: unwrap.cuts,
    Kind.shorten: shorten.cuts,
    Kind.simplify: simplify.cuts,
    Kind.inline: inline.cuts,
}

# Writing out a tree takes several calls for each level, and Python compiles some 3,000 levels.
sys.setrecursionlimit(30_000)
warnings.simplefilter("ignore")


def next_cut(script, kind, start):
    start = tuple(start)
    while True:
        tree = parse(script)
        position, apply = next(((at, cut) for at, cut in CUTS[kind](tree) if at >= start), (None, None))
        if position is None:
            return None
        try:
            description = apply()
            return Candidate(write(tree), description, list(position))
        except (SyntaxError, ValueError, MemoryError, RecursionError):
            # Python has no source for this tree, such as a `try` with nothing after it, or it's too deep to parse.
            start = (*position, 0)


def parse(script):
    match script:
        case Script.original(source):
            origin_of = lambda place: place
        case Script.cut(Version(source, origins)):
            origin_of = origins.get
    tree = ast.parse(source)
    for statement in statements(tree):
        statement.origin = origin_of(place_of(statement))
    return tree


def write(tree):
    fill_empty_bodies(tree)
    keep_line_breaks(tree)
    source = (ast.unparse(ast.fix_missing_locations(tree)) + "\n").encode()
    pairs = zip(statements(ast.parse(source)), statements(tree), strict=True)
    return Version(source, {place_of(written): cut.origin for written, cut in pairs if cut.origin})


def keep_line_breaks(tree):
    """Has a table in a string written as lines. On one line it's unreadable, and its escapes make it larger."""
    in_f_string = set()
    for site in sites(tree):
        if isinstance(site.parent, ast.JoinedStr) or site.parent in in_f_string:
            in_f_string.add(site.node)
        elif isinstance(site.node, ast.Constant) and is_plain_table(site.node.value):
            # ast has no node for source that's already written, but it copies a name as it is.
            site.replace(ast.Name(f"'''{site.node.value}'''"))


def is_plain_table(text):
    return (
        isinstance(text, str)
        and text.count("\n") > 2  # With fewer, the escapes are no longer than the extra quotes.
        and text.replace("\n", "").replace("\t", "").isprintable()
        and "\\" not in text
        and "'''" not in text
        and not text.endswith("'")
    )


def place_of(statement):
    return Place(statement.lineno, statement.col_offset)
