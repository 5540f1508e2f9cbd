"""Replaces a compound statement with what's inside it."""
import ast
from functools import partial

from .tree import BLOCK_FIELDS, blocks, describe, quote, with_origin


def cuts(tree):
    for index, block in enumerate(blocks(tree)):
        for at, statement in enumerate(block):
            for choice, contents in enumerate(contents_of(statement)):
                yield (index, at, choice), partial(unwrap, block, at, contents)


def unwrap(block, at, contents):
    statement = block[at]
    block[at:at + 1] = contents
    return describe([statement], f"unwrapped {quote(statement)}")


def contents_of(statement):
    """Yields each list of statements that could stand in for this one."""
    for field in BLOCK_FIELDS:
        if getattr(statement, field, None):
            yield getattr(statement, field)
    for branch in getattr(statement, "handlers", []) + getattr(statement, "cases", []):
        yield branch.body

    match statement:
        case ast.For(target, items, body):
            # One pass of the loop, for its first or its last item.
            for index in (0, -1):
                yield [assign(target, ast.Subscript(items, ast.Constant(index))), *body]
        case ast.With(items, body) if any(item.optional_vars for item in items):
            yield [assign(item.optional_vars, item.context_expr) for item in items if item.optional_vars] + body
        case ast.Try(body, _, orelse, finalbody) if orelse or finalbody:
            yield body + orelse + finalbody


def assign(target, value):
    """This does something that the original didn't, so it has no origin, and its errors never count."""
    return with_origin(ast.Assign([target], value), None)
