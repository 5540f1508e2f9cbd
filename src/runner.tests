fn crash_of(source: Str) -> Crash {
  :crashed(crash) = run(source) else panic("it didn't crash")
  crash
}

// Returns the line and the column of the statement that is blamed.
fn blamed(source: Str) -> (Int, Int) {
  place = crash_of(source).place
  (place.line, place.column)
}

test "a crash has its kind, message and statement" {
  expect crash_of("x = 0\ny = 1 / x\n") == Crash {
    kind: "ZeroDivisionError",
    message: "division by zero",
    place: Place { line: 2, column: 0 },
  }
}

test "a script that ends, exits or catches its error has finished" {
  expect run("print(1)") == :finished
  expect run("import sys\nsys.exit(3)") == :finished
  expect run("try: 1 / 0\nexcept ArithmeticError: pass") == :finished
}

test "a script that doesn't compile is invalid, which isn't a crash" {
  expect run("x = (") == :invalid("'(' was never closed (line 1)")
  expect run("return 1") is :invalid(_)
  expect run(concat(["x = 1", [0]])) is :invalid(_)
  expect crash_of("eval('(')").kind == "SyntaxError"
}

test "the innermost statement of the script is blamed" {
  expect blamed("def f():\n  return 1 / 0\nf()") == (2, 2)
  expect blamed("a = 1; b = 1 / 0; c = 2") == (1, 7)
  expect blamed("if 1 / 0: pass") == (1, 0)
  expect blamed("if 1: 1 / 0") == (1, 6)
  expect blamed("if 0: pass\nelif 1 / 0: pass") == (2, 0)
  expect blamed("for x in (1 / n for n in [1, 0]):\n  pass") == (1, 0)
  expect blamed("for x in map(int, '1a'):\n  pass") == (1, 0)
  expect blamed("f = lambda: 1 / 0\nf()") == (1, 0)
  expect blamed("x = 1\ny = [\n  1,\n  1 / 0,\n]") == (2, 0)
  expect blamed("if 1:\n  @len\n  def f(): pass") == (3, 2)
  expect blamed("if 1:\n  x = f'''\n\{1 / 0}'''") == (2, 2)
  expect blamed("try:\n  1 / 0\nexcept Exception as e:\n  raise e") == (2, 2)
  expect blamed("try:\n  1 / 0\nexcept Exception:\n  raise KeyError") == (4, 2)
}

test "an error from a library is blamed on the statement that called it" {
  crash = crash_of("import statistics\nstatistics.mean([])")
  expect crash.kind == "statistics.StatisticsError" and crash.place.line == 2
}

test "the script's own class isn't taken for a builtin of the same name" {
  expect crash_of("class KeyError(Exception): pass\nraise KeyError").kind == "__main__.KeyError"
}

test "any message can be reported" {
  expect crash_of("raise ValueError(object())").message == "<object object>"
  expect crash_of(`raise ValueError('\ud800')`).message == `\ud800`
  expect crash_of("class E(Exception): __str__ = None\nraise E").place.line == 2
}

test "the script is the main module" {
  expect crash_of("if __name__ == '__main__': 1 / 0").kind == "ZeroDivisionError"
}

test "a run sees nothing that an earlier one left, even in a module" {
  expect run("import builtins, math\nx = builtins.y = math.z = 1") == :finished
  expect crash_of("x").kind == "NameError"
  expect crash_of("y").kind == "NameError"
  expect crash_of("import math\nmath.z").kind == "AttributeError"
}
