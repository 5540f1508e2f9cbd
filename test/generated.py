#!/usr/bin/env python3
"""Shrinks generated scripts with the built program, and checks each result with plain Python.

For each form of statement, one script fails in it, among others that could raise the same ValueError.
To try more scripts of each form, pass their number.
"""
import re
import sys
from itertools import product

sys.dont_write_bytecode = True
from comparing import check_all, run_plain, shrink
from generator import FORMS, Generator

FAIL_AT_ZERO = ["log", "log2", "log10", "acosh", "gamma", "lgamma"]
MAX_SIZE = 550  # Each of these takes a few seconds to shrink.
ORACLE = """
import math, sys

def signing_errors(name, function):
    def call(*arguments):
        try:
            return function(*arguments)
        except ValueError as error:
            error.function = "math." + name
            raise
    return call

for name in sys.argv[2:]:
    setattr(math, name, signing_errors(name, getattr(math, name)))
try:
    exec(compile(open(sys.argv[1], "rb").read(), "script", "exec"), {"__name__": "__main__"})
except Exception as error:
    print(type(error).__name__, getattr(error, "function", ""))
"""


def failure_of(path):
    result = run_plain(path.parent, "-c", ORACLE, path, *FAIL_AT_ZERO)
    assert result.returncode == 0, result.stderr
    return result.stdout.split()


def size_of(text):
    return len(b"".join(text.encode().split()))


def script_failing_in(folder, form, number):
    path = folder / f"{form} {number}.py"
    for attempt in range(10_000):
        generator = Generator(f"{path.name} {attempt}", [f"math.{name}" for name in FAIL_AT_ZERO], share_risky=0.2)
        source = generator.script(form, depth=2)
        if form in generator.form_of.values() and size_of(source) <= MAX_SIZE:
            path.write_text(source)
            match failure_of(path):
                case ["ValueError", function] if generator.form_of[function] == form:
                    return path
    raise LookupError(f"no script fails in the form {form}")


def check(folder, case):
    path = script_failing_in(folder, *case)
    source = path.read_text()
    result = shrink(folder, path.name)
    assert result.returncode == 0, f"{result.stderr}\n{source}"
    smallest, record = (folder / "out/smallest.py").read_text(), (folder / "out/cuts.txt").read_text()
    context = f"\n{source}\n{smallest}\n{record}"

    assert path.read_text() == source, "the original was changed" + context
    assert failure_of(folder / "out/smallest.py") == failure_of(path), "the failure is another" + context

    cuts = [(int(before), int(after)) for before, after in re.findall(r"(?m)^ *\d+ +(\d+) +(\d+) ", record)]
    sizes = [size_of(source)] + [after for _, after in cuts]
    assert [before for before, _ in cuts] == sizes[:-1], "the record has a gap" + context
    assert all(after < before for before, after in cuts), "a cut isn't smaller" + context
    assert sizes[-1] == size_of(smallest) < size_of(source) / 2, "the result isn't small" + context


rounds = int(sys.argv[1]) if sys.argv[1:] else 1
check_all(check, product(FORMS, range(rounds)))
