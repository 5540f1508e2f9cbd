"""Says where a script's statements are, and which ones hold which, for the runner and the cutter.

In Python a statement is known by its node, and `place_of` gives the Place that stands for it in Stet.
A point is a pair of a line and a column anywhere in the source, such as where an instruction's code starts.
"""
import ast
import functools
from collections import defaultdict

from decoding import lines_of
from stet import Place


class Outline:
    """An index of the statements in the source. Any that are added to its tree later aren't listed."""

    def __init__(self, tree, source):
        self.tree, self.source = tree, source
        self.holder_of = {}  # For each statement, the one around it or None, and which branch of that it's in.
        self.on_line = defaultdict(list)

        pending = [None]
        while pending:
            parent = pending.pop()
            for branch, block in branches(parent or tree).items():
                pending += block
                for statement in block:
                    self.holder_of[statement] = parent, branch
                    for line in range(self.first_line(statement), statement.end_lineno + 1):
                        self.on_line[line].append(statement)

    @functools.cached_property
    def text(self):
        return lines_of(self.source)

    def first_line(self, statement):
        """A decorator's `@` may be on a line above its code. Nothing runs there, but the user may ask to keep it."""
        line, _ = start_of(statement)
        while line < statement.lineno and not self.text[line - 1].lstrip().startswith("@"):
            line -= 1
        return line

    def covering(self, span):
        lines = range(span.first, min(span.last, len(self.text)) + 1)
        return {statement for line in lines for statement in self.on_line[line]}

    def statement_at(self, point):
        """Returns the innermost one."""
        line, _ = point
        on_line = self.on_line[line]

        # Inside an f-string of several lines, Python 3.11 gets the column wrong.
        at_point = [statement for statement in on_line if start_of(statement) <= point < end_of(statement)] or on_line
        return max(at_point, key=start_of)

    def around(self, statement):
        """Returns the statements that this one is in, from the inside out."""
        outer = []
        while statement := self.holder_of[statement][0]:
            outer.append(statement)
        return outer


def place_of(statement):
    """Returns the Place by which Stet knows the statement. A decorated definition's is at its `def` or `class`."""
    return Place(statement.lineno, statement.col_offset)


def start_of(statement):
    """Returns the point where the statement's code starts, which is in its first decorator if it has any."""
    first = (getattr(statement, "decorator_list", None) or [statement])[0]
    return first.lineno, first.col_offset


def end_of(statement):
    return statement.end_lineno, statement.end_col_offset


def branches(node):
    """Returns each of the node's blocks of statements by name, including those in its clauses."""
    blocks = direct_blocks(node)
    for index, clause in enumerate(clauses(node)):
        blocks[f"clause {index}"] = clause.body
    return blocks


def direct_blocks(node):
    if isinstance(node, ast.expr):  # A lambda has a `body` too, but that isn't a block.
        return {}
    return {field: getattr(node, field) for field in ("body", "orelse", "finalbody") if hasattr(node, field)}


def clauses(node):
    """Returns each `except` of a `try`, or each `case` of a `match`."""
    return getattr(node, "handlers", None) or getattr(node, "cases", [])
