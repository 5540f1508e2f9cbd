#!/usr/bin/env python3
"""Checks scripts that use a file beside them, however they find it and wherever the command is run.

If plain Python gets past the file, the script has to be refused. If it stops there, that's the error to shrink.
"""
import _ctypes
import dbm.dumb
import os
import sys
from itertools import product
from pathlib import Path

sys.dont_write_bytecode = True
from comparing import UNCUT, check_all, plain_error, recorded_error

USES = [
    "open(os.path.join(os.path.dirname(__file__), 'calc.csv'))",
    "(Path(__file__).resolve().parent / 'calc.csv').read_text()",
    "Path(__file__).with_suffix('.csv').read_text()",
    "open(__file__.replace('.py', '.csv'))",
    "os.chdir(os.path.dirname(__file__)); open('calc.csv')",
    "open(Path(sys.argv[0]).with_name('calc.csv'))",
    "open(Path(sys.path[0], 'calc.csv'))",
    "open(Path(inspect.getfile(inspect.currentframe())).resolve().with_suffix('.csv'))",
    "open('calc.csv')",
    "import ctypes; ctypes.CDLL(__file__.replace('.py', '.so'))",
    "import logging.config; logging.config.fileConfig(__file__.replace('.py', '.ini'))",
    "import shelve; shelve.open(__file__.removesuffix('.py'), 'r')",
    "from code import spread",
    "import decoding; decoding.spread",
]

# The working folder, and the script's name from there.
PLACES = [
    ("analysis", "calc.py"),
    (".", "analysis/calc.py"),
    ("other", "../analysis/calc.py"),
    ("other", "{top}/analysis/calc.py"),
    ("other", "link.py"),
    ("other", os.fsdecode(b"./Bod\xf8/calc.py")),
]

LOGGING = "[loggers]\nkeys=root\n[handlers]\nkeys=\n[formatters]\nkeys=\n[logger_root]\nhandlers="


def check(top, case):
    use, (folder, script), has_files = case
    (top / "analysis").mkdir()
    (top / "analysis/calc.py").write_text(f"import inspect, os, sys\nfrom pathlib import Path\n{use}\n1 / 0\n")
    (top / "analysis/decoding.py").write_text("spread = 1")  # The program has a module of this name.
    (top / "other").mkdir()
    (top / "other/link.py").symlink_to("../analysis/calc.py")
    (top / os.fsdecode(b"other/Bod\xf8")).symlink_to("../analysis")
    if has_files:
        (top / "analysis/calc.csv").touch()
        (top / "analysis/calc.ini").write_text(LOGGING)
        with dbm.dumb.open(top / "analysis/calc") as shelf:
            shelf["depth"] = "250"
        (top / "analysis/calc.so").write_bytes(Path(_ctypes.__file__).read_bytes())
        (top / "analysis/code.py").write_text("spread = 1")

    script = script.format(top=top)
    plain, recorded = plain_error(top / folder, script), recorded_error(top / folder, script, *UNCUT)
    if plain.startswith("ZeroDivisionError"):
        assert recorded.startswith("1 smallest: the script isn't self-contained: "), recorded
    else:
        assert recorded.split(" (")[0] == plain.split(" (")[0], (plain, recorded)


check_all(check, product(USES, PLACES, [True, False]))
