#!/usr/bin/env python3
"""Checks that a byte that isn't UTF-8 gets a script refused just if plain Python won't run it."""
import sys
from itertools import product

sys.dont_write_bytecode = True
from comparing import UNCUT, check_all, plain_error, recorded_error

STARTS = [
    [b"#", b"#"],
    [b"\xef\xbb\xbf#", b"#"],
    [b"# coding: latin-1", b"#"],
    [b"# coding: utf-8", b"#"],
    [b"#!python", b"# -*- coding: latin-1 -*-"],
    [b"", b" # coding=cp1252"],
    [b"import os", b"# coding: latin-1"],
    [b"import os  # coding: latin-1", b"#"],
    [b"#", b"#", b"# coding: latin-1"],
]


def check(folder, case):
    start, odd_line, newline = case
    lines = [*start, b"1 / 0", b"pass"]
    lines[odd_line] += b"  # Bod\xf8"
    (folder / "calc.py").write_bytes(newline.join(lines))
    plain, recorded = plain_error(folder, "calc.py"), recorded_error(folder, "calc.py", *UNCUT)
    if plain.startswith("SyntaxError"):
        assert recorded.startswith("1 smallest: the script doesn't compile: "), recorded
    else:
        assert recorded == plain, (plain, recorded)


check_all(check, product(STARTS, [0, 1, -1], [b"\n", b"\r\n", b"\r"]))
