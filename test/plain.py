#!/usr/bin/env python3
"""Checks that the failure that the built program takes on is the one that plain Python has.

Each script uses something of the world around it, and then crashes. The program has to name the same
error and line as plain Python, or refuse the script if the sandbox lacks what it uses.
"""
import re
import sys
from itertools import product

sys.dont_write_bytecode = True
from comparing import check_all, run_plain, shrink

SELF_CONTAINED = [
    "import argparse; argparse.ArgumentParser().parse_args()",
    "import asyncio; asyncio.run(asyncio.sleep(0))",
    "import concurrent.futures as c; c.ThreadPoolExecutor().submit(abs, 1).result()",
    "import cProfile, timeit; cProfile.run('1'); timeit.timeit(number=1)",
    "'>>> 1\\n1'; import doctest; assert doctest.testmod() == (0, 1)",
    "import faulthandler, tracemalloc; faulthandler.enable(); tracemalloc.start()",
    "import inspect; assert 'é' in inspect.getsource(lambda: 'é')",
    "import inspect\nclass A: pass\ninspect.getsource(A)",
    "import logging, warnings; logging.warning('é'); warnings.warn('é')",
    "import os; os.chdir(os.path.dirname(__file__))",
    "import pathlib; pathlib.Path(__file__).parents[1]",
    "import pickle\nclass A: pass\npickle.loads(pickle.dumps(A()))",
    "import platform; platform.platform()",
    "import sqlite3; sqlite3.connect(':memory:').execute('select 1')",
    "import sys; sys.settrace(sys.gettrace())",
    "import sys; assert sys.getrecursionlimit() == 1000",
    *(f"import sys; sys.setrecursionlimit({limit})" for limit in ["0", "1e6", "2 ** 31 - 1", "2 ** 31"]),
    *(f"import sys; sys.setrecursionlimit(99); f = lambda n: n and f(n - 1); f({depth})" for depth in [97, 98]),
    "try: import helper\nexcept ImportError: pass",
]
NEEDS_MORE = [
    "import helper",
    "open('helper.py')",
    "open(__file__)",
    "import getpass; getpass.getuser()",
    "import os; os.environ['USER']",
    "import sqlite3; sqlite3.connect('results.db')",
    "import subprocess; subprocess.run('true')",
    "import sys; sys.settrace(lambda *_: None)",
]
HANDLERS = [
    "raise",
    "raise RuntimeError('no')",
    "raise RuntimeError('no') from None",
    "kept = error\nelse: kept = None\nif kept: raise RuntimeError('no') from kept",
    "kept = error\nelse: kept = None\nif kept: raise ExceptionGroup('no', [KeyError(), kept])",
]


def check(folder, start):
    (folder / "calc.py").write_text(f"{start}\n1 / 0\n")
    (folder / "helper.py").touch()
    traceback = run_plain(folder, "calc.py").stderr
    error, line = re.findall(r"(?m)^(\w+Error)\b", traceback)[-1], re.findall(r'calc.py", line (\d+)', traceback)[-1]

    result = shrink(folder, "calc.py")
    answer = f"{result.returncode} {result.stdout}{result.stderr}"
    if start in SELF_CONTAINED:
        expected = f"0 {error} from line {line}:"
    else:
        assert error == "ZeroDivisionError", f"plain Python stops early too\n{traceback}"
        expected = "1 smallest: the script isn't self-contained:"
    assert answer.startswith(expected), (expected, answer)


handled = [
    f"try: {use}\nexcept Exception as error: {handler}" for use, handler in product(NEEDS_MORE, HANDLERS)
]
check_all(check, SELF_CONTAINED + handled)
