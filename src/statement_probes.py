"""Notes which statements a run reaches, by a probe in front of each.

Tracing wouldn't do. The lines don't say if `b` ran in `if a: b`, and a `continue` there has no code at all.
A probe uses no name and makes no call, so the script's variables and its depth are as usual.
"""
import ast
import sys
import types

from outline import branches, start_of

STAND_IN = "\0the statements that were reached"


class Reached(dict):
    """Each probe stores its statement's start in this. It's one of the code's constants, so it has to be hashable."""

    __hash__ = object.__hash__

    def among(self, statements):
        return {statement for statement in statements if start_of(statement) in self}


def with_probes(code, outline, statements):
    """Returns the code compiled anew, and the Reached that its run will fill. This edits the outline's tree."""
    lines = starting_lines(code, outline)
    for parent, branch in {outline.holder_of[statement] for statement in statements}:
        block = branches(parent or outline.tree)[branch]
        first_free = preamble_size(parent, block)

        # A probe takes no step if it's on the line of the code that runs next.
        next_line = None
        for index, statement in reversed(list(enumerate(block))):
            if index >= first_free or not next_line:
                next_line = lines.get(statement, next_line)
            if statement in statements:
                block.insert(max(index, first_free), probe(statement, next_line or statement.lineno))

    # Python compiles deeper code from source than it would from a tree.
    limit = sys.getrecursionlimit()
    sys.setrecursionlimit(10 * limit)
    reached = Reached()
    probed = with_constant(compile(outline.tree, code.co_filename, "exec", dont_inherit=True), reached)
    sys.setrecursionlimit(limit)
    return probed, reached


def starting_lines(code, outline):
    """Returns the line of each statement's first instruction, if it has any."""
    lines, pending = {}, [code]
    for outer in pending:
        pending += [inner for inner in outer.co_consts if isinstance(inner, types.CodeType)]
        for line, _, column, _ in outer.co_positions():
            for statement in outline.on_line.get(line, []):
                is_before_statement = line == statement.lineno and (column or 0) < statement.col_offset
                if not is_before_statement:
                    lines.setdefault(statement, line)
    return lines


def preamble_size(parent, block):
    """Counts the statements that only work at the start of their block: a docstring, and imports from the future."""
    can_have_docstring = parent is None or isinstance(parent, (ast.FunctionDef, ast.AsyncFunctionDef, ast.ClassDef))
    for index, statement in enumerate(block):
        match statement:
            case ast.Expr(ast.Constant(str())) if index == 0 and can_have_docstring:
                pass
            case ast.ImportFrom("__future__"):
                pass
            case _:
                return index
    return len(block)


def probe(statement, line):
    target = ast.Subscript(ast.Constant(STAND_IN), ast.Constant(start_of(statement)), ast.Store())
    assignment = ast.Assign([target], ast.Constant(True), lineno=line, end_lineno=line, col_offset=-1, end_col_offset=-1)
    return ast.fix_missing_locations(assignment)


def with_constant(code, reached):
    def replace(constant):
        if isinstance(constant, types.CodeType):
            return with_constant(constant, reached)
        return reached if constant == STAND_IN else constant

    return code.replace(co_consts=tuple(map(replace, code.co_consts)))
