// What a run reports of its message and its seeds is tried in messages.tests and seeds.tests.
import ./helpers { crash_of, outcome_of, usual_limits }

// How a run ends

test "a crash has its kind, message and statement" {
  expect crash_of("x = 0\ny = 1 / x\n") == Crash {
    kind: "ZeroDivisionError",
    message: "division by zero",
    place: Place { line: 2, column: 0 },
    steps: 2,
    drew_unseeded: false,
  }
}

test "the script's own class isn't taken for a builtin of the same name" {
  expect crash_of("class KeyError(Exception): pass\nraise KeyError").kind == "__main__.KeyError"
}

test "a script that ends, exits or catches its error has finished" {
  expect outcome_of("print(1)") == :finished
  expect outcome_of("import sys\nsys.exit(3)") == :finished
  expect outcome_of(each("exit(3)", "quit()", "help, license")) == :finished
  expect outcome_of("try: 1 / 0\nexcept ArithmeticError: pass") == :finished
}

test "a script that doesn't compile is invalid, which isn't a crash" {
  expect outcome_of("x = (") == :invalid("'(' was never closed (line 1)")
  expect outcome_of("return 1") is :invalid(_)
  expect outcome_of(concat(["x = 1", [0]])) is :invalid(_)
  expect crash_of("eval('(')").kind == "SyntaxError"
}

test "a comment may have a byte that isn't in the script's encoding" {
  expect outcome_of(concat(["# coding: utf-8 ", [0xe9], "\n1 / 0"])) is :crashed(_)
}

// The statement that's blamed

// Returns the line and the column of the statement that is blamed.
fn blamed(source: Str) -> (Int, Int) {
  place = crash_of(source).place
  (place.line, place.column)
}

test "the innermost statement of the script is blamed" {
  expect blamed("def f():\n  return 1 / 0\nf()") == (2, 2)
  expect blamed("a = 1; b = 1 / 0; c = 2") == (1, 7)
  expect blamed("if 1 / 0: pass") == (1, 0)
  expect blamed("if 1: 1 / 0") == (1, 6)
  expect blamed("if 0: pass\nelif 1 / 0: pass") == (2, 0)
  expect blamed("for x in (1 / n for n in [1, 0]):\n  pass") == (1, 0)
  expect blamed("for x in map(int, '1a'):\n  pass") == (1, 0)
  expect blamed("f = lambda: 1 / 0\nf()") == (1, 0)
  expect blamed("x = 1\ny = [\n  1,\n  1 / 0,\n]") == (2, 0)
  expect blamed("if 1:\n  @len\n  def f(): pass") == (3, 2)
  expect blamed("if 1:\n  x = f'''\n\{1 / 0}'''") == (2, 2)
  expect blamed("try:\n  1 / 0\nexcept Exception as e:\n  raise e") == (2, 2)
  expect blamed("try:\n  1 / 0\nexcept Exception:\n  raise KeyError") == (4, 2)
}

test "an error from a statement's own workings is blamed on it, and not on its block" {
  expect blamed("import io\nwith io.StringIO() as (a, b):\n  pass") == (2, 0)
  expect blamed("import contextlib\nwith contextlib.ExitStack() as s:\n  s.callback(int, 'a')")
    == (2, 0)
  expect blamed("try:\n  1 / 0\nexcept 5:\n  pass") == (1, 0)
  expect blamed("match 1:\n  case 0: pass\n  case len(): pass") == (1, 0)
  expect blamed("class A(int, str):\n  pass") == (1, 0)
  expect blamed("for a, b in [(1, 2), 3]:\n  pass") == (1, 0)
  expect blamed("def f():\n  yield\ng = f()\nnext(g)\ng.throw(KeyError)") == (2, 2)
}

test "a group that except* makes is blamed on the statement that raised its first error" {
  expect blamed("try:\n  1 / 0\nexcept* ZeroDivisionError:\n  raise") == (2, 2)
  expect blamed(
    "try:\n  raise ExceptionGroup('', [KeyError(), OSError()])\nexcept* KeyError:\n  1 / 0"
  ) == (4, 2)
}

test "an error that's put in a group without being raised is blamed on the group's statement" {
  expect blamed("error = KeyError()\nraise ExceptionGroup('', [error])") == (2, 0)
}

test "an error from a library is blamed on the statement that called it" {
  crash = crash_of("import statistics\nstatistics.mean([])")
  expect crash.kind == "statistics.StatisticsError" and crash.place.line == 2
}

test "so is one from code that the script compiled under its own file's name" {
  expect blamed(`exec(compile('\n\n1 / 0', __file__, 'exec'))`) == (1, 0)
}

// The Python that a script runs in

test "the script is the main module" {
  expect crash_of("if __name__ == '__main__': 1 / 0").kind == "ZeroDivisionError"
}

test "a self-contained script gets as far as its own crash" {
  start = each(
    "import doctest; doctest.testmod()",
    "import os; os.chdir(os.path.dirname(__file__))",
    "import inspect; inspect.getsource(lambda: 0)",
    "import sys; sys.setrecursionlimit(5005); f = lambda n: n and f(n - 1); f(5000)",
  )
  expect crash_of("{start}\n1 / 0").kind == "ZeroDivisionError"
}

test "endless recursion is a crash of the statement that calls" {
  crash = crash_of("def f(n):\n  m = n + 1\n  return f(m)\nf(0)")
  expect crash.kind == "RecursionError" and crash.place.line == 3
}

// Plain Python allows 1,000 frames, of which the module takes one.
test "a script can recurse as deep as in plain Python, and no deeper" {
  countdown = "def f(n):\n  return n and f(n - 1)\n"
  expect outcome_of("{countdown}f(998)") == :finished
  expect crash_of("{countdown}f(999)").kind == "RecursionError"
}

test "no setting that a script changes has any effect on the report of its crash" {
  change = each(
    "warnings.simplefilter('error')",
    "warnings.filterwarnings('error', category=SyntaxWarning)",
    "warnings.simplefilter('always'); warnings.showwarning = None",
    "sys.set_int_max_str_digits(640)",
    "sys.setrecursionlimit(3)",
    "sys.setrecursionlimit(20)",
    "sys.path.clear(); sys.meta_path.clear(); sys.modules.clear()",
    "sys.stdout.close(); sys.stderr.close()",
    "sys.tracebacklimit = 0",
    "os.chdir('/')",
  )
  watch = each(Watch {}, Watch { lines: [Span { first: 3, last: 3 }], exact: true })
  warned_of = `'\d+', '$\sigma$', 1 is 1, 1if 1else 2`
  rest = "å = {warned_of}, {"9".repeat(700)}, 1{" + 1".repeat(200)}\nå[9]"
  unchanged = outcome_of("import os, sys, warnings\npass\n{rest}", watch)
  expect unchanged is :crashed(_)
  expect outcome_of("import os, sys, warnings\n{change}\n{rest}", watch) == unchanged
}

test "a run sees nothing that an earlier one left, even in a module" {
  expect outcome_of("import builtins, math\nx = builtins.y = math.z = 1") == :finished
  expect crash_of("x").kind == "NameError"
  expect crash_of("y").kind == "NameError"
  expect crash_of("import math\nmath.z").kind == "AttributeError"
}

// Limits

test "a run may take exactly its steps, and no more" {
  source = "a = 1\nb = 2\n1 / 0"
  expect outcome_of(source, limits: Limits { ..usual_limits, steps: 3 }) is :crashed(_)
  expect outcome_of(source, limits: Limits { ..usual_limits, steps: 2 }) == :out_of_steps
}

test "an endless loop runs out of steps, whatever it catches or raises" {
  source = each(
    "while True:\n  pass",
    "import itertools\n[0 for _ in itertools.count() if False]",
    "try:\n  while True:\n    pass\nexcept BaseException:\n  1 / 0",
    "try:\n  while True:\n    pass\nfinally:\n  1 / 0",
    "while True:\n  try:\n    while True:\n      pass\n  except: pass",
    "def f(): f()\ntry: f()\nexcept RecursionError: pass\nwhile True:\n  pass",
    "def f():\n  try: f()\n  except RecursionError:\n    while True:\n      pass\nf()",
    "import sys\ntry: sys.settrace(None)\nexcept RuntimeError: pass\nwhile True:\n  pass",
    "import threading\ndef f():\n  while True:\n    pass\nt = threading.Thread(target=f)\nt.start()\nt.join()",
    "class E(Exception):\n  def __str__(self):\n    while True:\n      pass\nraise E",
  )
  expect outcome_of(source) == :out_of_steps
}

// Time is simulated here, so test/run.sh tries the real limit.
test "a run that gives no answer is out of time" {
  Runner.run.answer_next(:timed_out)
  expect outcome_of("1 / 0") == :out_of_time
}

test "running out of memory isn't a crash" {
  expect outcome_of("bytearray(600 << 20)") == :out_of_memory
  expect outcome_of("try: bytearray(600 << 20)\nfinally: 1 / 0") == :out_of_memory
  expect outcome_of("import threading as t\nt.stack_size(600 << 20)\nt.Thread().start()")
    == :out_of_memory
  expect outcome_of("bytearray(100 << 20)") == :finished
}

// The sandbox

test "the sandbox's refusals aren't crashes" {
  expect outcome_of("import no_such_package")
    == :not_self_contained("No module named 'no_such_package'")
  expect outcome_of("open('results.txt', 'w')") is :not_self_contained(_)
  expect crash_of("raise PermissionError('mine')").kind == "PermissionError"
}

test "nor is the lack of a temporary folder or the main thread" {
  source = each(
    "import tempfile\ntempfile.TemporaryFile()",
    "import signal\nsignal.signal(signal.SIGALRM, print)",
    "import asyncio\nasyncio.get_event_loop()",
  )
  expect outcome_of(source) is :not_self_contained(_)
}

test "a refusal by the sandbox isn't a crash when it comes as another error" {
  source = each(
    "import urllib.request\nurllib.request.urlopen('http://data.example')",
    "import getpass\ngetpass.getuser()",
    "import sqlite3\nsqlite3.connect('results.db')",
    "try: import no_such_package\nexcept ImportError: raise RuntimeError('please install it')",
  )
  expect outcome_of(source) is :not_self_contained(_)
}

// Kept statements

fn watching(source: Str, first: Int, last: Int) -> Outcome {
  outcome_of(source, Watch { lines: [Span { first, last }] })
}

fn kept_at(source: Str, line: Int) -> List<Statement> {
  :crashed(crash) = watching("{source}\n1 / 0", line, line) else panic("it didn't crash")
  crash.kept
}

test "a line is covered by each statement on it, and by those around them" {
  source = """
    if 1:
      @(
        id)
      def f():
        # a comment
        a; b
    elif 2:
      c = [
        1]
    """
  (line, starts) = each(
    (1, "[1]"),
    (2, "[1, 4]"),
    (5, "[1, 4]"),
    (6, "[1, 4, 6, 6]"),
    (7, "[1, 7]"),
    (9, "[1, 7, 8]"),
  )
  expect "{kept_at(source, line).map(kept => kept.place.line)}" == starts
}

test "a range has to meet a statement, but may go past the end" {
  source = "x = 1\n\n# the wells\n1 / 0\n"
  (first, last) = each((2, 2), (2, 3), (5, Int.max_value()))
  expect watching(source, first, last) == :no_statement(Span { first, last })
  expect watching(source, 2, Int.max_value()) is :crashed(crash) and crash.kept.size == 1
}

test "a statement has run once it's reached, even if it shares a line or has nothing to do" {
  body = each("pass", "return", "'doc'", "global x", "x: int", "x = 1; y = 2")
  (call, ran) = each(("f()", true), ("f", false))
  expect kept_at("def f(): {body}\n{call}", 1).last()?.ran == ran
  expect kept_at("[][0]; x = 1", 1).map(kept => kept.ran) == [true, false]
}

test "statements are seen to run though several threads reach them at once" {
  source = """
    import sys, threading
    sys.setswitchinterval(1e-6)
    ready = threading.Barrier(3)
    def work(n):
      ready.wait()
      if n == 0: pass
      elif n == 1: pass
      else: pass
    threads = [threading.Thread(target=work, args=[n]) for n in range(3)]
    for thread in threads: thread.start()
    for thread in threads: thread.join()
    1 / 0
    """
  expect watching(source, 6, 8) is :crashed(crash) and crash.kept.count(kept => kept.ran) == 6
}

fn form_of(statement: Str) -> Text { kept_at(statement, 1)[0].form }

test "a statement's form has all of its own parts" {
  (one, other) = each(
    ("x = 1", "x = 1.0"),
    ("x = 1", "x = True"),
    ("x = [[1], 2]", "x = [[1, 2]]"),
    ("x = lambda: 1", "x = lambda: 2"),
    ("x = 1 if 2 else 3", "x = 1 if 2 else 4"),
    ("x[1:]", "x[:1]"),
    ("import os, re", "import os"),
    ("def f(a: int): pass", "def f(a): pass"),
    ("@id\nclass A: pass", "class A: pass"),
    ("try: a\nexcept A: b\nexcept B: c", "try: a\nexcept A: b"),
    ("match 1:\n case 1 if 2: a", "match 1:\n case 1: a"),
  )
  expect form_of(one) != form_of(other)
}

test "a statement's form leaves out its spelling, and the statements inside it" {
  (one, other) = each(
    ("x = (0x10,  # wells\n u'a' 'b')", "x = 16, 'ab'"),
    ("for x in []:\n a; b\nelse: c", "for x in []: pass"),
    ("try: 1\nexcept A: b\nfinally: 2", "try: pass\nexcept A: pass"),
  )
  expect form_of(one) == form_of(other)
}

test "a statement can be watched however deep or long it is" {
  expect kept_at(each("1{" + 1".repeat(2500)}", "0x{"f".repeat(4000)}"), 1)[0].ran
}

// What --exact holds

fn exact_crash_of(source: Str) -> Crash { crash_of(source, Watch { exact: true }) }

test "an exact run reports the failing statement and those around it, but not its neighbors" {
  kept = exact_crash_of("def f():\n  if 1:\n    a = 1; 1 / 0\nf()").kept
  expect kept.map(found => (found.place.line, found.place.column)) == [(1, 0), (2, 2), (3, 11)]
  expect kept.all(found => found.ran)
}

// Makes the variables of a list such as "a=1 b", in which b has no value.
fn variables(list: Str) -> List<Variable> {
  list.words().map(item => {
    (name, value) = item.cut('=')
    literal = value else return Variable { name, digest: none }
    Variable { name, digest: exact_crash_of("x = {literal}\nx, 1 / 0").held[0].digest }
  })
}

test "the variables of the failing statement are held, and those of the tests around it" {
  (source, held) = each(
    ("a = 1\nb = 2\nb = a / 0 + c", "a=1 c"),
    ("a = 1\na /= 0", "a=1"),
    ("a = None\ndel a[0]", "a=None"),
    ("len(1)", "len=abs"),
    ("a = b = 1\nfor x in a: b", "a=1"),
    ("a, b, c = 0, 1, 2\nif a: c\nelif b:\n  while c: 1 / 0", "a=0 b=1"),
    ("a = b = 1\nif a:\n  def f(c):\n    if c: 1 / 0\nif b: f(3)", "c=3"),
    ("a, b = 1, 0\nif a:\n  def f(c=1 / b): d", "a=1 b=0"),
    ("a = [1]\ntry: a / b\nfinally: a.append(2); b = 3", "a=[1,2] b=3"),
    ("try: 1 / 0\nexcept Exception as e: e / 0", "e"),
  )
  expect exact_crash_of(source).held == variables(held)
}

test "a held variable is the one that the failing statement sees" {
  (source, held) = each(
    ("a = 1\ndef f(a): a / 0\nf(2)", "a=2"),
    ("a = 1\ndef f(): a; a = 2\nf()", "a"),
    ("a = 1\ndef f(): a / 0\ndef g(a): f()\ng(2)", "a=1"),
    ("def f(n): 1 / n; f(n - 1)\nf(2)", "n=0"),
    ("def f(a):\n  def g(): a / 0\n  return g\nf(2)()", "a=2"),
    ("a = 1\ndef f(a):\n  def g(): global a; a / 0\n  g()\nf(2)", "a=1"),
    ("def f(a): yield 1 / a\nlist(f(0))", "a=0"),
    ("def f(a, b):\n  if a:\n    class C: c = 3; b / c / 0\nf(1, 2)", "a=1 b=2 c=3"),
    ("a = 0\nclass C: a = 1; [1 / a for i in [2]]", "a=0 i=2"),
    ("class C:\n  def f(__a): 1 / __a\nC.f(0)", "_C__a=0"),
    ("def f(a): 1 / a\ntry: f(0)\nexcept* Exception: raise", "a=0"),
    ("def f(a):\n  try: 1 / a\n  except Exception as e: return e\nraise f(0)", "a=0"),
  )
  expect exact_crash_of(source).held == variables(held)
}

test "the variables of a comprehension or a lambda are held only if it was running" {
  (source, held) = each(
    ("def f(a, n): [n / x for x in a]\nf([1, 0], 2)", "a=[1,0] n=2 x=0"),
    ("[[1 / x for x in row] for row in [[1], [0]]]", "row=[0] x=0"),
    ("x = [0]\n[1 / x for k, x in [(2, *x)]]", "k=2 x=0 x=[0]"),
    ("x = 5\n[x for x in [1]], lambda x: x, 1 / 0", ""),
    ("y = 5\n[y for x in [1] for y in x]", "x=1 y"),
    ("f = lambda a, b: 1 / a\nf(0, 1)", "a=0"),
    ("def f(a):\n  g = (1 / x for x in a)\n  sum(g)\nf([0])", "a=[0] x=0"),
    ("a = 5\ndef f(a, n): return (n / x for x in a)\nsum(f([0], 2))", "a n=2 x=0"),
  )
  expect exact_crash_of(source).held == variables(held)
}
