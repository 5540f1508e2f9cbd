#!/usr/bin/env python3
"""Checks the probes that say whether a kept statement ran, against Python's own trace of the plain script.

They have to notice just the statements that ran, in any layout, and to take no steps.
"""
import ast
import random
import sys

sys.dont_write_bytecode = True
import fake_stet
from generator import FORMS, Generator
from kept_statements import report_statements
from outline import Outline
from statement_probes import with_probes

ODD_SCRIPTS = [
    "a = 0\nif a or len: 1",
    "a = 1 if len else 2; b = (\n1, len); c = len(\n''); d = 1",
    "for i in range(5):\n if i == 1: continue\n if i == 9: continue\n if i > 2: break\n if i > 7: break\n pass",
    "i = 0\nwhile i < 3: i += 1\nwhile True:\n i += 1\n if i > 5:\n  break",
    "try: pass\nexcept: pass\nfinally: pass",
    "try: 1 / 0; a = 1\nexcept* KeyError: pass\nexcept* Exception: pass\nelse: pass",
    "def f():\n try:\n  return 1\n finally:\n  pass\nf()",
    "@id\ndef f(): pass",
    "class A:\n 'a docstring'\n x: int\nassert A.__doc__",
    "'a docstring'\nfrom __future__ import annotations\nfrom __future__ import division\nx: later = __doc__[0]",
]


def lines_run(code):
    lines = []

    def trace(frame, event, _argument):
        if frame.f_code.co_filename == "script":
            if event == "line":
                lines.append(frame.f_lineno)
            return trace

    sys.settrace(trace)
    exec(code, {})
    sys.settrace(None)
    return lines


def watch(source, share=1):
    """Returns a report on this share of the script's statements, and the lines that ran."""
    plain, chooser = compile(source, "script", "exec"), random.Random(source)
    outline = Outline(ast.parse(source), source.encode())
    statements = {statement for statement in outline.holder_of if chooser.random() < share}
    probed, reached = with_probes(plain, outline, statements)
    lines = lines_run(plain)
    assert lines_run(probed) == lines, f"the probes changed the steps\n{source}"
    return report_statements(outline, statements, reached.among(statements)), lines


generated = [Generator(f"{form} {n}", [], share_risky=0).script(form, depth=2) for form in FORMS for n in range(3)]
for source in ODD_SCRIPTS + generated:
    watch(source, share=0.5)
    written, _ = watch(source)

    # Once it's tidied, each statement has lines of its own.
    tidied, lines = watch(ast.unparse(ast.parse(source)))
    for before, after in zip(written, tidied, strict=True):
        assert before.form == after.form, f"tidying changed the form at {before.place}\n{source}"
        assert before.ran == after.ran == any(line in lines for line in after.lines), f"{before}\n{source}"
