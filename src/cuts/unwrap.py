"""Replaces a compound statement with what's inside it, and a loop or a comprehension with one pass of it."""
import ast
from functools import partial

from outline import branches

from .tree import blocks, describe, open_sites, quote, with_origin

# The items that a loop may be run for: its first and its last.
PASSES = (0, -1)


def cuts(tree):
    for index, block in enumerate(blocks(tree)):
        for at, statement in enumerate(block):
            for choice, contents in enumerate(contents_of(statement)):
                yield (0, index, at, choice), partial(unwrap, block, at, contents)

    for index, site in enumerate(open_sites(tree)):
        if isinstance(site.node, (ast.ListComp, ast.GeneratorExp, ast.SetComp, ast.DictComp)):
            for choice, item in enumerate(PASSES):
                yield (1, index, choice), partial(unwrap_comprehension, tree, site, item)


def unwrap(block, at, contents):
    statement = block[at]
    block[at:at + 1] = contents
    return describe([statement], f"unwrapped {quote(statement)}")


def contents_of(statement):
    """Yields each list of statements that could stand in for this one."""
    if statement.is_kept:
        return
    yield from filter(None, branches(statement).values())

    match statement:
        case ast.For(target, items, body):
            for item in PASSES:
                yield [assign_item(target, items, item), *body]
        case ast.With(items, body) if any(item.optional_vars for item in items):
            yield [assign(item.optional_vars, item.context_expr) for item in items if item.optional_vars] + body
        case ast.Try(body, _, orelse, finalbody) if orelse or finalbody:
            yield body + orelse + finalbody


def unwrap_comprehension(tree, site, item):
    description = describe([site.statement], f"unwrapped {quote(site.node)}")
    block = next(block for block in blocks(tree) if site.statement in block)
    at = block.index(site.statement)
    block[at:at] = [assign_item(loop.target, loop.iter, item) for loop in site.node.generators]
    match site.node:
        case ast.DictComp(key, value):
            site.replace(ast.Dict([key], [value]))
        case ast.SetComp(element):
            site.replace(ast.Set([element]))
        case _:
            site.replace(ast.List([site.node.elt]))
    return description


def assign_item(target, items, item):
    return assign(target, ast.Subscript(items, ast.Constant(item)))


def assign(target, value):
    """This does something that the original didn't, so it has no origin, and its errors never count."""
    return with_origin(ast.Assign([target], value), None)
