"""Lets a test import the program's Python. In the built program, the compiler writes the module `stet`."""
import enum
import sys
import types
from collections import namedtuple
from pathlib import Path

sys.path.insert(0, str(Path(__file__).resolve().parent.parent / "src"))

stet = sys.modules["stet"] = types.SimpleNamespace(
    Candidate=namedtuple("Candidate", "version description position"),
    Kind=enum.Enum("Kind", "comments drop unwrap shorten simplify inline"),
    Place=namedtuple("Place", "line column"),
    Script=types.SimpleNamespace(original=namedtuple("original", "source"), cut=namedtuple("cut", "version")),
    Statement=namedtuple("Statement", "place parent branch form lines ran"),
    Variable=namedtuple("Variable", "name digest"),
    Version=namedtuple("Version", "source origins"),
)
