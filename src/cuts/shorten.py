"""Shortens the data that's written out in the script: collections, strings, numbers and arguments."""
import ast
import math
from functools import partial

from .tree import chunks, describe, open_sites, quote


def cuts(tree):
    found = list(open_sites(tree))

    # Collections go first, since what's dropped from them needn't be shortened.
    for stage, cuts_at in enumerate([collection_cuts, string_cuts, number_cuts, argument_cuts]):
        for index, site in enumerate(found):
            for position, cut in cuts_at(site):
                yield (stage, index, *position), cut


def collection_cuts(site):
    match site.node:
        case ast.List(items) | ast.Tuple(items) | ast.Set(items):
            columns = [items]
        case ast.Dict(keys, values):
            columns = [keys, values]
        case _:
            return
    for position, run in chunks(len(columns[0])):
        yield position, partial(drop_items, site, columns, run)


def drop_items(site, columns, run):
    count = len(columns[0])
    for column in columns:
        del column[run]
    kind = type(site.node).__name__.lower()
    return describe([site.statement], f"shortened a {kind} from {count} to {len(columns[0])} items")


def string_cuts(site):
    if not (isinstance(site.node, ast.Constant) and isinstance(site.node.value, (str, bytes))):
        return
    text = site.node.value

    # A table in a string only stays well formed if it loses whole lines.
    lines = text.splitlines(keepends=True)
    if len(lines) > 1:
        for position, run in chunks(len(lines)):
            yield (0, *position), partial(drop_lines, site, lines, run)
    for position, run in chunks(len(text)):
        yield (1, *position), partial(drop_characters, site, run)


def drop_lines(site, lines, run):
    return shorten_string(site, site.node.value[:0].join(lines[:run.start] + lines[run.stop:]))


def drop_characters(site, run):
    return shorten_string(site, site.node.value[:run.start] + site.node.value[run.stop:])


def shorten_string(site, text):
    length, site.node.value = len(site.node.value), text
    return describe([site.statement], f"shortened a string from {length} to {len(text)} characters")


def number_cuts(site):
    if isinstance(site.node, ast.Constant):
        for choice, number in enumerate(shorter_numbers(site.node.value)):
            yield (choice,), partial(change_number, site, number)


def shorter_numbers(number):
    if type(number) is int and number >= 10:
        # The last is the largest with a digit less, for a failure that needs a large number.
        choices = [0, 1, number // 10, 10 ** int(math.log10(number)) - 1]
    elif type(number) is float and math.isfinite(number):
        choices = [0, 1, int(number), round(number, 1), round(number, 3)]
        choices = [choice for choice in choices if len(repr(choice)) < len(repr(number))]
    else:
        choices = []
    return dict.fromkeys(choices)


def change_number(site, number):
    before = quote(site.node)
    site.node.value = number
    return describe([site.statement], f"changed {before} to {quote(site.node)}")


def argument_cuts(site):
    """Passes a blank where only the type matters, which frees all the code that worked it out.

    Only what's passed or collected is replaced. Doing this to operands too would turn most failures
    into something like `0 / 0`, which tells its reader nothing.
    """
    is_passed = isinstance(site.parent, (ast.Call, ast.keyword)) and site.field in ("args", "value")
    is_item = isinstance(site.parent, (ast.List, ast.Tuple, ast.Dict)) and site.field in ("elts", "values")
    is_computed = isinstance(site.node, (ast.Name, ast.Attribute, ast.Subscript, ast.Call, ast.BinOp))
    if (is_passed or is_item) and is_computed and not isinstance(getattr(site.node, "ctx", None), (ast.Store, ast.Del)):
        for choice, blank in enumerate([0, "", 0.0]):
            yield (choice,), partial(replace_with_blank, site, ast.Constant(blank))


def replace_with_blank(site, blank):
    site.replace(blank)
    return describe([site.statement], f"changed {quote(site.node)} to {quote(blank)}")
