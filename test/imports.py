#!/usr/bin/env python3
"""Checks that a script can reach just the modules that it could in plain Python, so that no needed import is cut."""
import sys
from itertools import product

sys.dont_write_bytecode = True
from comparing import UNCUT, check_all, plain_error, recorded_error

# A module is reached through `sys.modules`, or as an attribute of its package.
REPORT = """
import sys
loaded = {name: module for name, module in sys.modules.items() if type(module) is type(sys)}
raise ValueError(" ".join([*loaded] + [
    f"{name}:{key}" for name, module in loaded.items() if "__path__" in vars(module)
    for key, value in vars(module).items() if type(value) is type(sys)
]))
"""

# These open a browser or windows, or install packages.
NOT_FOR_COMPUTING = {"antigravity", "ensurepip", "idlelib", "tkinter", "turtle", "turtledemo"}
STANDARD = sorted(sys.stdlib_module_names - NOT_FOR_COMPUTING)

TABLE = "class Table(collections.abc.Mapping): pass\nTable()"
NEEDY_SCRIPTS = [
    f"import collections\nimport collections.abc\n{TABLE}",
    f"import collections\nimport statistics\n{TABLE}",
    f"import collections\nimport array\n{TABLE}",
    "import importlib\nimport importlib.util\nimportlib.util.resolve_name('.', '')",
    "import sys\nimport random\nsys.modules['math'].log(0)",
    "import sys\nimport hashlib\nsys.modules['hashlib'].md5('')",
]


def check_reach(folder, case):
    name, options = case
    (folder / "calc.py").write_text(f"import {name}{REPORT}")
    plain, recorded = plain_error(folder, "calc.py"), recorded_error(folder, "calc.py", *UNCUT, *options)
    if plain.startswith("ValueError: "):  # Some modules are for other systems.
        differences = set(plain.split()) ^ set(recorded.split())
        assert not differences, sorted(differences)


def check_result(folder, case):
    source, options = case
    (folder / "calc.py").write_text(source)
    recorded = recorded_error(folder, "calc.py", *options)
    mine, partners = plain_error(folder, "calc.py"), plain_error(folder, "out/smallest.py")
    assert mine == partners == recorded, (mine, partners, recorded)


check_all(check_reach, [("sys", ["--exact"]), *((name, []) for name in STANDARD)])
check_all(check_result, product(NEEDY_SCRIPTS, [[], ["--exact", "--label"]]))
