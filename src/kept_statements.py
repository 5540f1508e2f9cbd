"""Finds the statements that a run is asked about, and says how they read and where they are."""
import ast
from collections import defaultdict

from decoding import lines_of
from outline import branches, place_of
from stet import Statement


class Outline:
    def __init__(self, source):
        self.tree = ast.parse(source)
        self.text = lines_of(source)
        self.holder_of = {}  # For each statement, the one around it or None, and which branch of that it's in.
        self.on_line = defaultdict(list)

        pending = [None]
        while pending:
            parent = pending.pop()
            for branch, block in branches(parent or self.tree).items():
                pending += block
                for statement in block:
                    self.holder_of[statement] = parent, branch
                    for line in range(self.first_line(statement), statement.end_lineno + 1):
                        self.on_line[line].append(statement)

    def first_line(self, statement):
        if not getattr(statement, "decorator_list", None):
            return statement.lineno

        # ast has no place for the `@`, which may be above its expression.
        line = statement.decorator_list[0].lineno
        while not self.text[line - 1].lstrip().startswith("@"):
            line -= 1
        return line

    def covering(self, span):
        lines = range(span.first, min(span.last, len(self.text)) + 1)
        return {statement for line in lines for statement in self.on_line[line]}

    def path_from(self, place):
        """Returns the statement at this place and those around it, from the inside out."""
        path = [statement for statement in self.on_line[place.line] if position_of(statement) == (place.line, place.column)]
        while parent := self.holder_of[path[-1]][0]:
            path.append(parent)
        return path

    def report(self, statements, reached):
        return [self.describe(statement, reached) for statement in sorted(statements, key=position_of)]

    def describe(self, statement, reached):
        parent, branch = self.holder_of[statement]
        parts = own_parts(statement)
        lines = set(range(self.first_line(statement), statement.lineno))
        for part in parts:
            if hasattr(part, "lineno"):
                lines.update(range(part.lineno, (part.lineno if branches(part) else part.end_lineno) + 1))
        return Statement(
            place=place_of(statement),
            parent=parent and place_of(parent),
            branch=branch,
            form=" ".join(map(form_of, parts)),
            lines=sorted(lines),
            ran=position_of(statement) in reached,
        )


def position_of(statement):
    return statement.lineno, statement.col_offset


def own_fields(node):
    """Returns each field that isn't a block, as a list. A string's `kind` is only the `u` in its spelling."""
    left_out = {"kind", *branches(node)}
    values = [value for field, value in ast.iter_fields(node) if field not in left_out]
    return [value if isinstance(value, list) else [value] for value in values]


def own_children(node):
    return [item for items in own_fields(node) for item in items if isinstance(item, ast.AST)]


def own_parts(node):
    """Returns the node and all that's in it, but for the statements that it holds."""
    parts = [node]
    for part in parts:
        parts += own_children(part)
    return parts


def form_of(node):
    """Writes one node, with a hole for each child. `ast.dump` can't write deep trees or long integers."""
    def write(item):
        return "_" if isinstance(item, ast.AST) else hex(item) if type(item) is int else ascii(item)

    return f"{type(node).__name__}({';'.join(','.join(map(write, items)) for items in own_fields(node))})"
