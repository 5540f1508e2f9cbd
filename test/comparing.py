"""Runs a script in the built program and in a partner's Python, which has no packages installed."""
import os
import re
import subprocess
import sys
import venv
from concurrent.futures import ThreadPoolExecutor
from pathlib import Path

# A package can import modules as Python starts.
venv.create("partner", symlinks=True)
PYTHON = Path("partner/bin/python").absolute()

UNCUT = ["--keep", "1-999"]


def run(folder, *command):
    environment = {name: value for name, value in os.environ.items() if not name.startswith("PYTHON")}
    return subprocess.run(
        command, cwd=folder, env=environment, stdin=subprocess.DEVNULL, capture_output=True, errors="replace"
    )


def plain_error(folder, script):
    """Returns the last line of the script's traceback, which has its error and message."""
    return run(folder, PYTHON, "-B", script).stderr.rstrip("\n").rpartition("\n")[2]


def recorded_error(folder, script, *options):
    """Shrinks the script into out/. Returns the result's error and message from the record, or else the refusal."""
    result = run(folder, os.environ["PROGRAM"], script, "out", *options)
    if result.returncode:
        assert not Path(folder, "out").exists(), f"something was written\n{result.stderr}"
        return f"{result.returncode} {result.stderr.strip()}"
    return re.search(r"(?m)^smallest.py fails at line \d+ with (.*)", Path(folder, "out/cuts.txt").read_text())[1]


def check_all(check, cases):
    """Calls `check` with a new folder and each case. If any assertion fails, this reports them all and exits."""
    def attempt(number, case):
        folder = Path(f"{check.__name__} {number}").absolute()
        folder.mkdir()
        try:
            check(folder, case)
        except AssertionError as error:
            return f"{case!r}\n  {error}"

    cases = list(cases)
    with ThreadPoolExecutor(4) as pool:
        failures = list(filter(None, pool.map(attempt, range(len(cases)), cases)))
    if failures:
        sys.exit("\n".join([*failures, f"{check.__name__}: {len(failures)} of {len(cases)} cases failed"]))
