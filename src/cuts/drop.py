"""Drops runs of statements."""
from functools import partial

from .tree import blocks, chunks, describe, quote, statements


def cuts(tree):
    for index, block in enumerate(blocks(tree)):
        for position, run in chunks(len(block)):
            if not any(statement.is_kept for statement in block[run]):
                yield (index, *position), partial(drop, block, run)


def drop(block, run):
    dropped = block[run]
    del block[run]
    what = quote(dropped[0]) if len(dropped) == 1 else f"{len(dropped)} statements"
    nested = [inner for statement in dropped for inner in statements(statement)]
    return describe(dropped + nested, f"dropped {what}")
