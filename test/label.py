#!/usr/bin/env python3
"""Checks labels against plain Python, which a partner would use, and tries --label with a real Ctrl-C."""
import os
import signal
import sys
import time

sys.dont_write_bytecode = True
from comparing import UNCUT, check_all, recorded_failure, run_plain, shrink, shrink_command, start

MARK = b"\xef\xbb\xbf"
LEFT_OUT = "smallest: the label was left out, since the result may not fail the same way with it\n"

# Once these are kept, no cut can pay for their brackets, so the script comes back as it was written.
BARE_TUPLES = b"a=0,0;" * 40

# Each script, and whether it can take a label.
SCRIPTS = [
    (b"\r\n\r\n1 / 0\r\n", True),
    (b"# Fails at line 2 with KeyError\n1 / 0", True),
    (MARK + "float('é')".encode(), True),
    ("#!/usr/bin/env python3\n# coding: utf-8\nfloat('é')".encode(), True),
    (b"# coding: latin-1\n'\xe9' / 0", True),
    (b"#!/usr/bin/env python3\n# coding: latin-1\n1 / 0  # \xe9", False),
    (b"# coding: ascii\nfloat(chr(233))", False),
    (b"''.encode('foo')", False),
    (MARK + b"assert 0, 'bad encoding: utf8'", False),
]


def check_result(folder, is_labelled, stderr):
    path = folder / "out/smallest.py"
    line, error = recorded_failure(folder)
    label = f"# Fails at line {line} with {error}\n".encode()
    assert path.read_bytes().removeprefix(MARK).startswith(label) == is_labelled, path.read_bytes()
    assert stderr == ("" if is_labelled else LEFT_OUT), stderr

    traceback = run_plain(folder, path).stderr
    assert traceback.endswith(f"\n{error}\n"), traceback
    assert f'smallest.py", line {line},' in traceback, traceback
    return path.read_bytes().replace(label, b"", 1)


def check_uncut(folder, case):
    script, is_labelled = case
    source = script + b"\n" + BARE_TUPLES
    (folder / "calc.py").write_bytes(source)
    result = shrink(folder, "calc.py", *UNCUT, "--label")
    assert result.returncode == 0, result.stderr
    assert check_result(folder, is_labelled, result.stderr) == source, source


def check_interrupted(folder, presses):
    """The first Ctrl-C stops the search, and a second comes while the labelled file is being run."""
    (folder / "calc.py").write_text("import time\ntime.sleep(6)\n1 / 0\n")
    with start(folder, *shrink_command("calc.py", "--keep", "2", "--label"), process_group=0) as program:
        # The folder is made just before the search starts.
        while program.poll() is None and not (folder / "out").exists():
            time.sleep(0.1)
        for _ in range(presses):
            time.sleep(3)
            os.killpg(program.pid, signal.SIGINT)  # A terminal sends it to the whole group.
        stdout, stderr = program.communicate()

    assert program.returncode == -signal.SIGINT, (program.returncode, stderr)
    assert stdout.endswith(", until it was interrupted\n"), stdout
    check_result(folder, presses == 1, stderr)


signal.signal(signal.SIGINT, signal.default_int_handler)  # A background job would pass on that it's ignored.
check_all(check_uncut, SCRIPTS)
check_all(check_interrupted, [1, 2])
