"""Reports the statements that a run is asked about: how they read, where they are, and whether they ran."""
import ast

from outline import branches, place_of, start_of
from stet import Statement


def report_statements(outline, statements, reached):
    return [report(outline, statement, statement in reached) for statement in sorted(statements, key=start_of)]


def report(outline, statement, ran):
    parent, branch = outline.holder_of[statement]
    parts = own_parts(statement)
    lines = set(range(outline.first_line(statement), statement.lineno))
    for part in parts:
        if hasattr(part, "lineno"):
            lines.update(range(part.lineno, (part.lineno if branches(part) else part.end_lineno) + 1))
    return Statement(
        place=place_of(statement),
        parent=parent and place_of(parent),
        branch=branch,
        form=" ".join(map(form_of, parts)),
        lines=sorted(lines),
        ran=ran,
    )


def own_fields(node):
    """Returns each field that isn't a block, as a list. A string's `kind` is only the `u` in its spelling."""
    left_out = {"kind", *branches(node)}
    values = [value for field, value in ast.iter_fields(node) if field not in left_out]
    return [value if isinstance(value, list) else [value] for value in values]


def own_children(node):
    return [item for items in own_fields(node) for item in items if isinstance(item, ast.AST)]


def own_parts(node):
    """Returns the node and all that's in it, but for the statements that it holds."""
    parts = [node]
    for part in parts:
        parts += own_children(part)
    return parts


def form_of(node):
    """Writes one node, with a hole for each child. `ast.dump` can't write deep trees or long integers."""
    def write(item):
        return "_" if isinstance(item, ast.AST) else hex(item) if type(item) is int else ascii(item)

    return f"{type(node).__name__}({';'.join(','.join(map(write, items)) for items in own_fields(node))})"
