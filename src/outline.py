"""Says where a script's statements are, and which ones hold which, for the runner and the cutter."""
import ast

from stet import Place


def place_of(statement):
    """Returns the Place by which Stet knows the statement. A decorated definition's is at its `def` or `class`."""
    return Place(statement.lineno, statement.col_offset)


def branches(node):
    """Returns each of the node's blocks of statements by name, including those in its clauses."""
    blocks = direct_blocks(node)
    for index, clause in enumerate(clauses(node)):
        blocks[f"clause {index}"] = clause.body
    return blocks


def direct_blocks(node):
    if isinstance(node, ast.expr):  # A lambda has a `body` too, but that isn't a block.
        return {}
    return {field: getattr(node, field) for field in ("body", "orelse", "finalbody") if hasattr(node, field)}


def clauses(node):
    """Returns each `except` of a `try`, or each `case` of a `match`."""
    return getattr(node, "handlers", None) or getattr(node, "cases", [])
