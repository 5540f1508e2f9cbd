"""Runs scripts in the built program and in plain Python, which is a partner's: it has no packages and no settings."""
import os
import re
import subprocess
import sys
import venv
from concurrent.futures import ThreadPoolExecutor
from pathlib import Path

# A package can import modules as Python starts.
venv.create("partner", symlinks=True)
PYTHON = Path("partner/bin/python").absolute()

# USER is always there, so that a test has a variable that plain Python can read and the sandbox can't.
ENVIRONMENT = {name: value for name, value in os.environ.items() if not name.startswith("PYTHON")} | {"USER": "her"}

UNCUT = ["--keep", "1-999"]


def start(folder, *command, **options):
    pipes = dict(stdin=subprocess.DEVNULL, stdout=subprocess.PIPE, stderr=subprocess.PIPE, errors="replace")
    return subprocess.Popen(command, cwd=folder, env=ENVIRONMENT, **pipes, **options)


def run(folder, *command):
    with start(folder, *command) as process:
        stdout, stderr = process.communicate()
    return subprocess.CompletedProcess(command, process.returncode, stdout, stderr)


def run_plain(folder, *arguments):
    return run(folder, PYTHON, "-B", *arguments)


def plain_error(folder, script):
    """Returns the last line of the script's traceback, which has its error and message."""
    return run_plain(folder, script).stderr.rstrip("\n").rpartition("\n")[2]


def shrink_command(script, *options):
    return os.environ["PROGRAM"], script, "out", *options


def shrink(folder, script, *options):
    """Shrinks the script into out/, and checks that nothing is written if it's refused."""
    result = run(folder, *shrink_command(script, *options))
    assert result.returncode == 0 or not Path(folder, "out").exists(), f"something was written\n{result.stderr}"
    return result


def recorded_failure(folder):
    """Returns the line that the record gives for the result, and the error with its message."""
    record = Path(folder, "out/cuts.txt").read_text()
    return re.search(r"(?m)^smallest.py fails at line (\d+) with (.*)", record).groups()


def recorded_error(folder, script, *options):
    """Shrinks the script. Returns the result's error and message from the record, or else the refusal."""
    result = shrink(folder, script, *options)
    if result.returncode:
        return f"{result.returncode} {result.stderr.strip()}"
    _, error = recorded_failure(folder)
    return error


def check_all(check, cases):
    """Calls `check` with a new folder and each case. If any assertion fails, this reports them all and exits."""
    def attempt(number, case):
        folder = Path(f"{check.__name__} {number}").absolute()
        folder.mkdir()
        try:
            check(folder, case)
        except AssertionError as error:
            return f"{case!r}\n  {error}"

    cases = list(cases)
    with ThreadPoolExecutor(4) as pool:
        failures = list(filter(None, pool.map(attempt, range(len(cases)), cases)))
    if failures:
        sys.exit("\n".join([*failures, f"{check.__name__}: {len(failures)} of {len(cases)} cases failed"]))
