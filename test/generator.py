"""Generates scripts in which many statements could raise the same error.

Each statement calls at most one risky function, and no two call the same one. So the function tells
which statement it is, wherever a cut has moved it, with no help from the program.
"""
import random
import re
import textwrap

# VALUE is an integer that may be risky, BLOCK is more statements, and NAME is a new name.
SIMPLE = {
    "assignment": "x = VALUE",
    "expression": "VALUE",
    "semicolons": "VALUE; y = 'é→√∑'; x = VALUE; VALUE",
    "one-line blocks": "if VALUE != 7: VALUE; x = VALUE\nelse: VALUE",
    "several lines": "VALUE; x = [\n0,\nVALUE][1]; \\\nVALUE",
    "f-string": "VALUE; x = int(f'''\n{VALUE}'''); VALUE",
    "lambda": "NAME = lambda x: VALUE\nNAME(x) + VALUE",
    "comprehension": "x = sum([VALUE for x in [1, x]])\n[x for x in [VALUE]]",
    "decorator": "@(lambda f, n=VALUE: f)\ndef NAME(): return VALUE\nNAME()",
}
COMPOUND = {
    "if": "if VALUE != 7:\n  BLOCK",
    "elif": "if VALUE == 77:\n  BLOCK\nelif VALUE != 7:\n  BLOCK",
    "for": "for x in [3, VALUE, 1]:\n  BLOCK\nelse:\n  VALUE",
    "while": "NAME = 0\nwhile NAME < 2 + 0 * (VALUE):\n  NAME += 1\n  BLOCK",
    "finally": "try:\n  BLOCK\nfinally:\n  VALUE",
    "except": "try:\n  BLOCK\n  [][0]\nexcept (ValueError, [IndexError, VALUE][0]):\n  VALUE\n  BLOCK",
    "raise again": "try:\n  BLOCK\nexcept ValueError:\n  VALUE\n  raise\nelse:\n  VALUE",
    "with": "with memoryview(bytes(abs(VALUE))) as NAME:\n  VALUE\n  BLOCK",
    "match": "match VALUE:\n  case 77: VALUE\n  case _:\n    BLOCK",
    "guard": "match x:\n  case NAME if VALUE != 7:\n    BLOCK",
    "class": "class NAME([object, VALUE][0]):\n  y = VALUE\n  def run(self, x):\n    BLOCK\nNAME().run(VALUE)",
    "generator": "def NAME(x):\n  yield VALUE\n  BLOCK\n  yield VALUE\nfor x in NAME(VALUE):\n  VALUE",
    "default argument": "def NAME(y, x=VALUE):\n  BLOCK\n  return VALUE\nx = NAME(VALUE)",
}
FORMS = SIMPLE | COMPOUND


class Generator:
    def __init__(self, seed, risky_functions, share_risky):
        self.random = random.Random(seed)
        self.unused = self.random.sample(risky_functions, len(risky_functions))
        self.share_risky = share_risky
        self.form_of = {}  # For each risky function that was used, the form whose VALUE calls it.
        self.helpers = []
        self.names = 0

    def safe_value(self):
        choices = ["x", "x - 1", "x + 1", "len([x, 5])", "min(n for n in [x, 2])"]
        return self.random.choice(choices + [f"{helper}(x)" for helper in self.helpers] * 2)

    def value(self, form):
        if not self.unused or self.random.random() >= self.share_risky:
            return self.safe_value()
        function = self.unused.pop()
        self.form_of[function] = form
        call = f"int({function}({self.safe_value()})) % 2"

        # An argument moves when its helper is inlined.
        shapes = ["CALL", "CALL", *(f"{helper}(CALL)" for helper in self.helpers)]
        return f"{self.random.choice(shapes).replace('CALL', call)} + {self.safe_value()}"

    def block(self, depth):
        forms, count = list(FORMS if depth else SIMPLE), self.random.randint(1, 2)
        return "\n".join(self.statement(self.random.choice(forms), depth) for _ in range(count))

    def statement(self, form, depth):
        self.names += 1
        template = FORMS[form].replace("NAME", f"n{self.names}")

        def fill(hole):
            return self.value(form) if hole[0] == "VALUE" else textwrap.indent(self.block(depth - 1), hole[1])

        return re.sub(r"VALUE|( +)BLOCK", fill, template)

    def script(self, form, depth):
        """Returns a script that has a statement of this form, among others."""
        parts = ["import math"]
        for helper in ["first", "second"]:
            parts += [f"def {helper}(x):", textwrap.indent(f"{self.block(depth - 1)}\nreturn {self.value('return')}", "  ")]
            self.helpers.append(helper)
        return "\n".join(parts + ["x = 2", self.statement(form, depth), self.block(depth)]) + "\n"
