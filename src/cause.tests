import ./helpers { offer_cut, start, verdict_between }
import ./progress { UnsteadyCrash, Verdict }
import ./runner { Outcome, Runner }
import ./script { Place }

const exact = Watch { exact: true }

fn keeping(line: Int) -> Watch { Watch { lines: [Span { first: line, last: line }] } }

test "a kept statement can't be changed, dropped, moved or left unrun" {
  (line, original, cut) = each(
    (1, "x = 250", "x = 25"),
    (1, "x = 250", "pass"),
    (1, "x = 1; y = 2", "x = 1"),
    (2, "if 10:\n  x = 1", "if 1:\n  x = 1"),
    (2, "if 10:\n  x = 1", "\nx = 1"),
    (2, "def f(a=1):\n  x = 1\nf()", "def f():\n  x = 1\nf()"),
    (2, "def f():\n  x = 1\nf()", "def f():\n  x = 1\nf"),
    (2, "a = 1\nif a: x = 1", "a = 0\nif a: x = 1"),
    (3, "a = [1]\nfor _ in a:\n  x = 1", "a = []\nfor _ in a:\n  x = 1"),
    (4, "if 1:\n  pass\nelse:\n  x = 1", "if 1:\n\n\n  x = 1"),
    (2, "try:\n  x = 1\nexcept OSError: pass", "try:\n  x = 1\nexcept: pass"),
  )
  expect verdict_between("{original}\n1 / 0", "{original}\n1 / 0", keeping(line)) == :accepted
  expect verdict_between("{original}\n1 / 0", "{cut}\n1 / 0", keeping(line)) == :cause_lost
  expect verdict_between("{original}\n1 / 0", "{cut}\n1 / 0") == :accepted
}

test "a kept statement may be tidied, emptied or run less often, and needn't run if it didn't" {
  (line, original, cut) = each(
    (1, "x = (0xfa)  # deep", "x = 250"),
    (1, "if 10:\n  x = 1", "if 10:\n  pass"),
    (3, "a = [1, 2]\nfor _ in a:\n  x = 1", "a = [1]\nfor _ in a:\n  x = 1"),
    (2, "def f():\n  x = 1\nf", "def f():\n  x = 1\n"),
    (2, "a = 0\nif a: x = 1", "a = 1\nif a: x = 1"),
  )
  expect verdict_between("{original}\n1 / 0", "{cut}\n1 / 0", keeping(line)) == :accepted
}

test "a statement that reads the same doesn't pass for a kept one" {
  expect verdict_between("x = 1\nx = 1\n1 / 0", "\nx = 1\n1 / 0", keeping(1)) == :cause_lost
}

test "a kept statement has to run in every run" {
  source = "x = 1\n1 / 0"
  var progress = start("{source}\npass", keeping(1))
  crash = progress.original_crash
  for _ in 0..each(1, 2) { Runner.run.answer_next(:ok(:crashed(crash))) }

  unrun = Statement { ..crash.kept[0], ran: false }
  Runner.run.answer_next(:ok(:crashed(Crash { ..crash, kept: [unrun] })))
  expect offer_cut(edit progress, source, [1, 2]) == :by_chance
}

test "neither option lets a version through that would be refused without it" {
  (original, cut, verdict) = each(
    ("pass", "1 / 0", Verdict.other_error),
    ("pass", "#".repeat(600), Verdict.not_smaller),
    ("pass", "[0 for _ in range(10 ** 5)]", :over_limit),
    ("random.Random(1).random()", "random.Random().random()", :by_chance),
  )
  watch = each(keeping(1), exact)
  expect verdict_between("import random\n{original}\n1 / 0", "import random\n{cut}\n1 / 0", watch)
    == verdict
}

test "--exact refuses the cuts that keep an error and lose its cause" {
  (original, cut) = each(
    ("float('12,2')", "float('')"),
    ("print(1 / 0)", "1 / 0"),
    ("cells = iter(['12,2'])\nfloat(*cells)", "cells = iter([''])\nfloat(*cells)"),
    ("a = iter(['bad at 0x1f'])\nint(*a)", "a = iter(['bad at 0x1'])\nint(*a)"),
    ("import math\ndet = -0.25\nmath.sqrt(det)", "import math\ndet = -1\nmath.sqrt(det)"),
    ("a = [1]\nfor i in 0, 1:\n  a[i]", "a = []\nfor i in 0, 1:\n  a[i]"),
    ("m = 2940.0\nif m:\n  raise OSError", "m = 2940\nif m:\n  raise OSError"),
    ("m = 2940.0\nif m:\n  raise OSError", "m = 2940.0\n\nraise OSError"),
    ("a = iter([7])\n[x / 0 for x in a]", "a = iter([1])\n[x / 0 for x in a]"),
    ("a = None\n1 / 0 + a", "\n1 / 0 + a"),
    ("a = None\ndel a\n1 / 0 + a", "a = None\n\n1 / 0 + a"),
  )
  expect verdict_between(original, original, exact) == :accepted
  expect verdict_between(original, cut, exact) == :cause_lost
  expect verdict_between(original, cut) == :accepted
}

test "--exact lets other variables change, and how a held value is reached" {
  (original, cut) = each(
    ("a = 20 + 1\nb = 30\na / 0", "a = 21\n\na / 0"),
    ("a = range(50)\nraise OSError(object(), a[0])", "a = range(5)\nraise OSError(object(), a[0])"),
    ("a = [[]]\na[0].append(a)\na / 0", "a = []\na.append(a)\na / 0"),
  )
  expect verdict_between(original, cut, exact) == :accepted
}

test "--exact first runs the script as often as a version, and any of those runs may differ" {
  (source, runs) = each(("a = 1\na / 0", 3), ("a = set()\na / 0", 20))
  crash = start(source, exact).original_crash
  expect Runner.run.calls.size == runs

  others: List<Outcome> = [
    :finished,
    :out_of_steps,
    :crashed(Crash { ..crash, kind: "OSError" }),
    :crashed(Crash { ..crash, group: "ExceptionGroup" }),
    :crashed(Crash { ..crash, place: Place { line: 1, column: 0 } }),
    :crashed(Crash { ..crash, message: "{crash.message}: 1" }),
    :crashed(Crash { ..crash, held: [] }),
  ]
  for other in others {
    for _ in 1..runs { Runner.run.answer_next(:ok(:crashed(crash))) }
    Runner.run.answer_next(:ok(other))
    expect start(source, exact) fails UnsteadyCrash {}
  }
}
