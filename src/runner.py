"""Runs one script and says how it ended. Every call has a new process, so nothing is put back afterward."""
import ast
import os
import re
import sys
import types

from stet import Crash, Outcome, Place

FILE_NAME = "<script>"


def run(source):
    silence_output()
    try:
        code = compile(source, FILE_NAME, "exec", dont_inherit=True)
    except (SyntaxError, ValueError, RecursionError, MemoryError) as error:
        return Outcome.invalid(describe(error).replace(FILE_NAME + ", ", ""))

    error = execute(code)
    if error is None:
        return Outcome.finished
    return Outcome.crashed(Crash(kind_of(error), describe(error), failing_place(source, error)))


def silence_output():
    nowhere = os.open(os.devnull, os.O_WRONLY)
    os.dup2(nowhere, 1)
    os.dup2(nowhere, 2)


def execute(code):
    """Runs the code as the main module, and returns the error that it raised, if any."""
    module = sys.modules["__main__"] = types.ModuleType("__main__")
    module.__file__ = FILE_NAME
    sys.argv = [FILE_NAME]
    try:
        exec(code, module.__dict__)
    except SystemExit:
        return None
    except BaseException as error:
        return error
    return None


def kind_of(error):
    kind = type(error)
    if kind.__module__ == "builtins":
        return kind.__name__
    return printable(f"{kind.__module__}.{kind.__name__}")


def describe(error):
    """Returns the error's message without objects' addresses, which differ from run to run."""
    try:
        message = str(error)
    except BaseException:
        return "(its message can't be printed)"
    return printable(re.sub(r" at 0x[0-9a-f]+", "", message))


def printable(text):
    return text.encode("utf-8", "backslashreplace").decode()


def failing_place(source, error):
    """Returns the statement that was running in the innermost of the script's own frames."""
    line, column = innermost_position(error.__traceback__)
    statements = [node for node in ast.walk(ast.parse(source)) if isinstance(node, ast.stmt)]
    on_line = [node for node in statements if start_of(node)[0] <= line <= node.end_lineno]

    # Inside an f-string of several lines, Python 3.11 gets the column wrong.
    around = [node for node in on_line if start_of(node) <= (line, column) < end_of(node)] or on_line
    innermost = max(around, key=start_of)
    return Place(innermost.lineno, innermost.col_offset)


def innermost_position(traceback):
    entries = []
    while traceback is not None:
        if traceback.tb_frame.f_code.co_filename == FILE_NAME:
            entries.append(traceback)
        traceback = traceback.tb_next

    for entry in reversed(entries):
        line, _, column, _ = list(entry.tb_frame.f_code.co_positions())[entry.tb_lasti // 2]
        if line:
            return line, column or 0
    raise LookupError("the error didn't pass through the script")


def start_of(statement):
    """A decorator belongs to its definition, though ast starts that at `def` or `class`."""
    first = (getattr(statement, "decorator_list", None) or [statement])[0]
    return first.lineno, first.col_offset


def end_of(statement):
    return statement.end_lineno, statement.end_col_offset
