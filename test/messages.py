#!/usr/bin/env python3
"""Checks the record's message against plain Python's, wherever the runner might leave a mark on it or tidy too much."""
import os
import re
import shutil
import sys
from itertools import product

sys.dont_write_bytecode = True
from comparing import UNCUT, check_all, plain_error, recorded_error

# The runner has its own versions of these.
REPLACED = [
    "random.seed", "random.getstate", "random.setstate", "random.Random", "random.Random.seed",
    "random.Random.getstate", "random.Random.setstate", "sys.settrace", "sys.setrecursionlimit", "sys.getrecursionlimit",
]
ARGUMENTS = ["", "None", "1, 2, 3, 4", "seed=42", "self=1", "limit=50"]
MISUSES = [f"import random, sys; {function}({arguments}); 1 / 0" for function, arguments in product(REPLACED, ARGUMENTS)]
MISUSES.remove("import random, sys; sys.settrace(None); 1 / 0")  # This call is valid, and the sandbox refuses it.

# These only look like what's left off.
LOOK_ALIKES = [
    *(f"raise ValueError('bad byte at 0x{number} in header')" for number in ["1f", "deadbeef", "000000001f40"]),
    "raise ValueError('<register at 0x1f>')",
    "raise RecursionError('maximum recursion depth exceeded in my solver')",
    "raise ImportError(\"cannot import name 'clamp' from 'math' (see the notes)\", name='math')",
    "import sys; sys.modules['mine'] = type(sys)('mine'); from mine import clamp",
]

# What README.md says is left off, and scripts whose messages have it.
LEFT_OFF = {
    r" \([^()]*\)$": [
        f"from {module} import clamp" for module in ["collections", "collections.abc", "math", "os", "os.path", "sys"]
    ],
    r"(?<=exceeded).*": [
        "f = lambda n: f(n); f(1)",
        "f = lambda n: n == 0 or f(n - 1); f(2.5)",
        "a, b = [], []; a.append(a); b.append(b); a == b",
        "import json; json.loads('[' * 9999)",
    ],
    r" at 0x\w+": [
        f"import weakref; raise ValueError({value})"
        for value in ["object()", "lambda: 0", "[].append", "weakref.ref(int)", "str(object())[:-1]"]
    ],
}

SETTINGS = ["{}", "try: {}\nexcept Exception as error: raise RuntimeError(f'stage 2: {{error}}')"]


def check(folder, case):
    (source, left_off), options = case
    (folder / "calc.py").write_text(source)
    expected = re.sub(left_off, "", plain_error(folder, "calc.py"))
    recorded = recorded_error(folder, "calc.py", *UNCUT, *options)
    assert recorded == expected, (expected, recorded)


# The path that's left off may have brackets of its own.
os.mkdir("tools (new)")
installed = shutil.copy(os.environ["PROGRAM"], os.path.abspath("tools (new)"))
shutil.copytree(os.environ["PROGRAM"] + ".foreign", installed + ".foreign", symlinks=True)
os.environ["PROGRAM"] = installed

scripts = [(source, "") for source in MISUSES] + [
    (setting.format(source), left_off)
    for left_off, sources in [("", LOOK_ALIKES), *LEFT_OFF.items()]
    for source, setting in product(sources, SETTINGS)
]
check_all(check, product(scripts, [[], ["--exact"]]))
