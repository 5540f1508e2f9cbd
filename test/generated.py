#!/usr/bin/env python3
"""Shrinks generated scripts with the built program, and checks each result with plain Python.

The scripts are full of statements that could raise the same ValueError. Each calls a different math
function, so the function that fails tells which statement it was, with no help from the program.
To try more scripts, pass their number.
"""
import os
import random
import re
import subprocess
import sys
from concurrent.futures import ThreadPoolExecutor
from pathlib import Path

FAIL_AT_ZERO = ["log", "log2", "log10", "acosh", "gamma", "lgamma"]
ORACLE = """
import sys
failed = []
sys.setprofile(lambda frame, event, function: failed.append(function.__name__) if event == "c_exception" else None)
try:
    exec(compile(open(sys.argv[1]).read(), "script", "exec"), {"__name__": "__main__"})
except Exception as error:
    print(type(error).__name__, failed[0] if failed else "")
"""


class Generator:
    def __init__(self, seed):
        self.random = random.Random(seed)
        self.unused = self.random.sample(FAIL_AT_ZERO, len(FAIL_AT_ZERO))
        self.helpers = []

    def value(self):
        choices = ["x", "x - 1", "x + 1", "len([x, 5])", "min(n for n in [x, 2])"]
        return self.random.choice(choices + [f"{helper}(x)" for helper in self.helpers] * 2)

    def risky_value(self):
        if self.unused and self.random.random() < 0.5:
            return f"int(math.{self.unused.pop()}({self.value()})) % 2 + {self.value()}"
        return self.value()

    def block(self, depth):
        return [line for _ in range(self.random.randint(1, 3)) for line in self.statement(depth)]

    def statement(self, depth):
        form = self.random.randrange(6 if depth else 2)
        if form < 2:
            return [["x = ", ""][form] + self.risky_value()]
        before, after = [
            ([f"if {self.risky_value()} != 7:"], []),
            ([f"for x in [3, {self.risky_value()}, 1]:"], []),
            (["try:"], ["finally:", "  pass"]),
            ([f"i{depth} = 0", f"while i{depth} < 2:", f"  i{depth} += 1"], []),
        ][form - 2]
        return before + ["  " + line for line in self.block(depth - 1)] + after

    def script(self):
        lines = ["import math"]
        for helper in ["first", "second"]:
            lines += [f"def {helper}(x):", *("  " + line for line in self.block(1)), f"  return {self.risky_value()}"]
            self.helpers.append(helper)
        return "\n".join(lines + ["x = 2"] + self.block(2) + self.block(2)) + "\n"


def failure_of(path):
    return subprocess.run([sys.executable, "-S", "-c", ORACLE, path], capture_output=True, text=True, check=True).stdout


def size_of(text):
    return len("".join(text.split()))


def failing_scripts(count):
    seed = 0
    while count:
        seed += 1
        path = Path(f"{seed}.py")
        path.write_text(Generator(seed).script())
        if failure_of(path).startswith("ValueError"):
            count -= 1
            yield path


def check(path):
    source, folder = path.read_text(), Path(path.stem)
    subprocess.run([os.environ["PROGRAM"], path, folder], check=True, stdout=subprocess.DEVNULL)
    smallest, record = (folder / "smallest.py").read_text(), (folder / "cuts.txt").read_text()
    context = f"\n{source}\n{smallest}\n{record}"

    assert path.read_text() == source, "the original was changed" + context
    assert failure_of(folder / "smallest.py") == failure_of(path), "the failure is another" + context

    cuts = [(int(before), int(after)) for before, after in re.findall(r"(?m)^ *\d+ +(\d+) +(\d+) ", record)]
    sizes = [size_of(source)] + [after for _, after in cuts]
    assert [before for before, _ in cuts] == sizes[:-1], "the record has a gap" + context
    assert all(after < before for before, after in cuts), "a cut isn't smaller" + context
    assert sizes[-1] == size_of(smallest) < size_of(source) / 2, "the result isn't small" + context


with ThreadPoolExecutor(2) as pool:
    list(pool.map(check, failing_scripts(int(sys.argv[1]) if sys.argv[1:] else 10)))
