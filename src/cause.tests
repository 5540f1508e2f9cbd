import ./progress { Progress, UnsteadyCrash, Verdict }
import ./runner { Limits, Outcome, Runner }
import ./script { Place }

const limits = Limits { steps: 1_000_000, time: 60s, megabytes: 500 }
const exact = Watch { exact: true }

fn keeping(line: Int) -> Watch { Watch { lines: [Span { first: line, last: line }] } }

// A statement starts after the indentation, or after `; ` or `: `.
fn starts_on(source: Str, line: Int) -> List<Place> {
  text = source.lines()[line - 1]
  indent = text.size - text.trim_start().size
  List.filled_by(text.size, column => Place { line, column }).filter(place => {
    before = text.bytes[..place.column]
    place.column == indent or before.ends_with("; ") or before.ends_with(": ")
  })
}

// Makes a cut of the original in which each statement is still on its line.
fn in_place(original: Str, source: Str) -> Version {
  var origins = Map<Place, Place>()
  for line in 1..=source.lines().size {
    for index, place in starts_on(source, line) {
      origins[place] = starts_on(original, line)[index]
    }
  }

  Version { source: copy source.bytes, origins }
}

// The comment makes any candidate smaller.
fn start(watch: Watch, original: Str) -> Progress {
  Progress.start("{original}\n{"#".repeat(500)}", limits, watch)
}

fn verdict_between(watch: Watch, original: Str, candidate: Str) -> Verdict {
  var progress = start(watch, original)
  progress.offer(in_place(original, candidate), "a cut")
}

test "a kept statement can't be changed, dropped, moved or left unrun" {
  (line, original, cut) = each(
    (1, "x = 250", "x = 25"),
    (1, "x = 250", "pass"),
    (1, "x = 1; y = 2", "x = 1"),
    (2, "if 10:\n  x = 1", "if 1:\n  x = 1"),
    (2, "if 10:\n  x = 1", "\nx = 1"),
    (2, "def f(a=1):\n  x = 1\nf()", "def f():\n  x = 1\nf()"),
    (2, "def f():\n  x = 1\nf()", "def f():\n  x = 1\nf"),
    (2, "a = 1\nif a: x = 1", "a = 0\nif a: x = 1"),
    (3, "a = [1]\nfor _ in a:\n  x = 1", "a = []\nfor _ in a:\n  x = 1"),
    (4, "if 1:\n  pass\nelse:\n  x = 1", "if 1:\n\n\n  x = 1"),
    (2, "try:\n  x = 1\nexcept OSError: pass", "try:\n  x = 1\nexcept: pass"),
  )
  expect verdict_between(keeping(line), "{original}\n1 / 0", "{original}\n1 / 0") == :accepted
  expect verdict_between(keeping(line), "{original}\n1 / 0", "{cut}\n1 / 0") == :cause_lost
  expect verdict_between(Watch {}, "{original}\n1 / 0", "{cut}\n1 / 0") == :accepted
}

test "a kept statement may be tidied, emptied or run less often, and needn't run if it didn't" {
  (line, original, cut) = each(
    (1, "x = (0xfa)  # deep", "x = 250"),
    (1, "if 10:\n  x = 1", "if 10:\n  pass"),
    (3, "a = [1, 2]\nfor _ in a:\n  x = 1", "a = [1]\nfor _ in a:\n  x = 1"),
    (2, "def f():\n  x = 1\nf", "def f():\n  x = 1\n"),
    (2, "a = 0\nif a: x = 1", "a = 1\nif a: x = 1"),
  )
  expect verdict_between(keeping(line), "{original}\n1 / 0", "{cut}\n1 / 0") == :accepted
}

test "a statement that reads the same doesn't pass for a kept one" {
  expect verdict_between(keeping(1), "x = 1\nx = 1\n1 / 0", "\nx = 1\n1 / 0") == :cause_lost
}

test "a kept statement has to run in every run" {
  source = "x = 1\n1 / 0"
  var progress = start(keeping(1), source)
  crash = progress.original_crash
  for _ in 0..each(1, 2) { Runner.run.answer_next(:ok(:crashed(crash))) }

  unrun = Statement { ..crash.kept[0], ran: false }
  Runner.run.answer_next(:ok(:crashed(Crash { ..crash, kept: [unrun] })))
  expect progress.offer(in_place(source, source), "a cut") == :by_chance
}

test "a version that keeps the cause still has to meet the old rules" {
  (original, cut, verdict) = each(
    ("pass", "1 / 0", Verdict.other_error),
    ("pass", "#".repeat(600), Verdict.not_smaller),
    ("pass", "[0 for _ in range(10 ** 5)]", :over_limit),
    ("random.Random(1).random()", "random.Random().random()", :by_chance),
  )
  watch = each(keeping(1), exact)
  expect verdict_between(watch, "import random\n{original}\n1 / 0", "import random\n{cut}\n1 / 0")
    == verdict
}

test "--exact refuses the cuts that keep an error and lose its cause" {
  (original, cut) = each(
    ("float('12,2')", "float('')"),
    ("print(1 / 0)", "1 / 0"),
    ("cells = iter(['12,2'])\nfloat(*cells)", "cells = iter([''])\nfloat(*cells)"),
    ("a = iter(['bad at 0x1f'])\nint(*a)", "a = iter(['bad at 0x1'])\nint(*a)"),
    ("import math\ndet = -0.25\nmath.sqrt(det)", "import math\ndet = -1\nmath.sqrt(det)"),
    ("a = [1]\nfor i in 0, 1:\n  a[i]", "a = []\nfor i in 0, 1:\n  a[i]"),
    ("m = 2940.0\nif m:\n  raise OSError", "m = 2940\nif m:\n  raise OSError"),
    ("m = 2940.0\nif m:\n  raise OSError", "m = 2940.0\n\nraise OSError"),
    ("a = iter([7])\n[x / 0 for x in a]", "a = iter([1])\n[x / 0 for x in a]"),
    ("a = None\n1 / 0 + a", "\n1 / 0 + a"),
    ("a = None\ndel a\n1 / 0 + a", "a = None\n\n1 / 0 + a"),
  )
  expect verdict_between(exact, original, original) == :accepted
  expect verdict_between(exact, original, cut) == :cause_lost
  expect verdict_between(Watch {}, original, cut) == :accepted
}

test "--exact lets other variables change, and how a held value is reached" {
  (original, cut) = each(
    ("a = 20 + 1\nb = 30\na / 0", "a = 21\n\na / 0"),
    ("a = range(50)\nraise OSError(object(), a[0])", "a = range(5)\nraise OSError(object(), a[0])"),
    ("a = [[]]\na[0].append(a)\na / 0", "a = []\na.append(a)\na / 0"),
  )
  expect verdict_between(exact, original, cut) == :accepted
}

test "--exact first runs the script as often as a version, and any of those runs may differ" {
  (source, runs) = each(("a = 1\na / 0", 3), ("a = set()\na / 0", 20))
  crash = Progress.start(source, limits, exact).original_crash
  expect Runner.run.calls.size == runs

  others: List<Outcome> = [
    :finished,
    :out_of_steps,
    :crashed(Crash { ..crash, kind: "OSError" }),
    :crashed(Crash { ..crash, group: "ExceptionGroup" }),
    :crashed(Crash { ..crash, place: Place { line: 1, column: 0 } }),
    :crashed(Crash { ..crash, message: "{crash.message}: 1" }),
    :crashed(Crash { ..crash, held: [] }),
  ]
  for other in others {
    for _ in 1..runs { Runner.run.answer_next(:ok(:crashed(crash))) }
    Runner.run.answer_next(:ok(other))
    expect Progress.start(source, limits, exact) fails UnsteadyCrash {}
  }
}
