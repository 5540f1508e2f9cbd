import ./helpers { deliveries, offer_cut, start, verdict_between, verdict_on }
import ./runner { Runner }
import ./script { Place }

test "a smaller version that fails in the same way becomes the best" {
  var progress = start("a = 1\nb = 0\n1 / b")
  expect offer_cut(edit progress, "b = 0\n1 / b", [2, 3], "dropped a") == :accepted
  expect progress.best.source() == "b = 0\n1 / b".bytes
  expect progress.cuts == [Cut { description: "dropped a", size_before: 9, size_after: 6 }]
}

test "the same error from another statement is refused, even if that reads the same" {
  expect verdict_on("1 / 0\n1 / 0", "1 / 0", [1]) == :accepted
  expect verdict_on("1 / 0\n1 / 0", "1 / 0", [2]) == :other_error
  expect verdict_on("1 / 0\n1 / 0", "1 / 0", []) == :other_error
}

test "another error from the same statement is refused, and so is a subclass" {
  expect verdict_on("b = 0\n1 / b", "1 / b", [2]) == :other_error
  expect verdict_on("raise ArithmeticError", "1 / 0", [1]) == :other_error
}

test "a version is accepted just if its class has the same full name, and its group's too" {
  definitions = """
    def make(base):
      class E(base): pass
      return E
    def make_other(base):
      class E(base): pass
      return E
    class E(base): pass
    class A:
      class E(base): pass
      class A:
        class E(base): pass
    """
  classes = ["E", "A.E", "A.A.E", "make(base)", "make_other(base)"]
  mine = classes[each(0..classes.size)]
  other = classes[each(0..classes.size)]
  (base, arguments) = each(("Exception", ""), ("ExceptionGroup", "'', [KeyError()]"))
  top = "base = {base}\n{definitions}\nraise"
  expect verdict_between("{top} {mine}({arguments})", "{top} {other}({arguments})")
    == if mine == other { :accepted } else { :other_error }
}

test "a version of the same size is refused without being run" {
  expect verdict_on("10 / 0", "11/0", [1]) == :not_smaller
  expect Runner.run.calls.all(call => call.args.source == "10 / 0".bytes)
}

test "a version that passes is refused" {
  expect verdict_on("a = 1\n1 / 0", "a = 1", [1]) == :no_error
}

test "a version that would fail in the same way after too many steps is refused" {
  original = "[0 for _ in range(10 ** 5)[:3]]\n1 / 0"
  expect verdict_on(original, "[0 for _ in range(10 ** 5)]\n1 / 0", [1, 2]) == :over_limit
  expect verdict_on(original, "[0 for _ in range(10 ** 3)]\n1 / 0", [1, 2]) == :accepted
}

test "an original that runs out of steps has no failure to look for" {
  expect start("while True:\n  pass") fails NoCrash { outcome: :out_of_steps }
}

test "a version that has lost its seed is refused, unless the original had none" {
  draw = "1 / int(random.random())"
  unseeded = "import random\n{draw}"
  expect verdict_on("import random\nrandom.seed(1)\n{draw}", unseeded, [1, 3]) == :by_chance
  expect verdict_on("import random\npass\n{draw}", unseeded, [1, 3]) == :accepted
}

test "a version is refused if a repeat is out of steps, fails elsewhere or has lost its seed" {
  var progress = start("1 / 0\npass")
  crash = progress.original_crash
  for _ in 0..each(1, 2) { Runner.run.answer_next(:ok(:crashed(crash))) }

  Runner.run.answer_next(
    :ok(
      each(
        Outcome.out_of_steps,
        :crashed(Crash { ..crash, steps: progress.setup.limits.steps + 1 }),
        :crashed(Crash { ..crash, place: Place { line: 2, column: 0 } }),
        :crashed(Crash { ..crash, drew_unseeded: true }),
      )
    )
  )
  expect offer_cut(edit progress, "1 / 0", [1]) == :by_chance
}

test "a version that only fails now and then is refused" {
  var progress = start("1 / 0\npass")
  for _ in 0..each(1, 2) {
    Runner.run.answer_next(:ok(:crashed(progress.original_crash)))
  }

  Runner.run.answer_next(:ok(:finished))
  expect offer_cut(edit progress, "1 / 0", [1]) == :by_chance
}

test "a group isn't taken for one that holds another error" {
  collect = "errors = []\ntry: 1 / x\nexcept Exception as e: errors.append(e)\n"
  rest = "{collect}raise ExceptionGroup('bad rows', errors)"
  expect verdict_on("x = 0\n{rest}", rest, [2, 3, 4, 5]) == :other_error
}

test "a failure only passes for itself, however its error is delivered" {
  delivery = each(deliveries)
  (mine, other) = each(
    ("task = lambda: 1 / 0", "task = lambda: [][0]"),
    ("task = lambda: int('')", "task = lambda: min([])"),
    ("task = lambda: typo", "task = lambda: dropped"),
    ("task = lambda: 1 / 0\npass", "pass\ntask = lambda: 1 / 0"),
  )
  expect verdict_between("{mine}\n{delivery}", "{mine}\n{delivery}") == :accepted
  expect verdict_between("{mine}\n{delivery}", "{other}\n{delivery}") == :other_error
}

test "a group doesn't pass for a bare error, nor that for a group" {
  bare = "task = lambda: 1 / 0\ntask()"
  grouped = "task = lambda: 1 / 0\n{each(deliveries[2..])}"
  expect verdict_between(bare, grouped) == :other_error
  expect verdict_between(grouped, bare) == :other_error
}

test "a version that leaves its failure to the order of a set is refused" {
  fail_if_sorted = "1 / (low > high)"
  var progress = start("low, high = sorted(\{'A', 'B'})\n{fail_if_sorted}")
  unsorted = "low, high = \{'A', 'B'}\n{fail_if_sorted}"

  // A search offers the same cut again in each lap.
  for _ in 0..50 {
    expect offer_cut(edit progress, unsorted, [1, 2]) != :accepted
  }
}

test "a long run of luck isn't enough for a version that can see a set's order" {
  items = each(
    `{'a', 'b'}`,
    `{c for c in 'ab'}`,
    "set('ab')",
    "list(frozenset('ab'))",
    "map(set, ['ab'])",
    "sorted(set('ab'), key=len)",
    "dict(a=1, b=2).keys() - ['c']",
    "[] | dict(a=1, b=2).items()",
  )
  source = "x = {items}\n1 / 0"
  var progress = start("{source}\npass")
  for _ in 0..19 {
    Runner.run.answer_next(:ok(:crashed(progress.original_crash)))
  }

  Runner.run.answer_next(:ok(:finished))
  expect offer_cut(edit progress, source, [1, 2]) == :by_chance
  expect offer_cut(edit progress, source, [1, 2]) == :accepted
}

test "a set whose order can't be seen doesn't slow the search" {
  source =
    "x = {each("sorted(set('ab'))", "len(set('ab'))", `'a' in {'a', 'b'}`, "['set']")}\n1 / 0"
  expect verdict_between(source, source) == :accepted
  expect Runner.run.calls.count(call => call.args.source == source.bytes) == 3
}

test "an unrelated draw with no seed doesn't let a seed be cut" {
  top = "import random\nrun_id = random.random()\n"
  draw = "1 / int(random.random())"
  expect verdict_between("{top}random.seed(1)\n{draw}", "{top}pass\n{draw}") == :by_chance
}

// Makes a script that draws without a seed, runs this code, and then fails whatever was drawn.
fn with_run_id(code: Str) -> Text {
  "import random, statistics, threading\nrun_id = random.random()\n{code}\n1 / 0"
}

test "a seed only goes with the last draw that has none, however it's given or taken away" {
  (seeded, cut) = each(
    ("random.seed(0)", "random.seed()"),
    ("random.seed('oslo')", "random.seed"),
    ("random.Random(1).random()", "random.Random().random()"),
    ("random.Random().seed(1)", "random.Random()"),
    ("from random import seed as s\ns(a=1)", "from random import seed as s\ns()"),
    ("class R(random.Random): pass\nR(1)", "class R(random.Random): pass\nR()"),
    ("statistics.NormalDist().samples(1, seed=5)", "statistics.NormalDist().samples(1)"),
    ("random.setstate(random.Random(1).getstate())", "random.Random(1).getstate()"),
    ("random.Random(1), random.Random(1)", "random.Random(1)"),
    ("[random.Random(n) for n in [1, 2]]", "[random.Random(n) for n in [1]]"),
    ("f = lambda n=None: random.seed(n)\nf(1)", "f = lambda n=None: random.seed(n)\nf()"),
    ("t = threading.Thread(target=random.seed, args=[1]); t.start(); t.join()", "pass"),
    // Here another seed starts to be given, so there are as many as before.
    ("x = random.seed(1)\nx and random.Random(1)", "x = 1\nx and random.Random(1)"),
  )
  original = with_run_id(seeded)
  expect verdict_between(original, original) == :accepted
  expect verdict_between(original, with_run_id(cut)) == :by_chance
  expect verdict_on(original, "1 / 0", [original.lines().size]) == :accepted
}

test "a seed isn't taken away by changing it, or by cutting a draw or a generator that has none" {
  (seeded, cut) = each(
    ("random.seed(2024)", "random.seed(0)"),
    ("random.Random(1).random()", "random.Random(1)"),
    ("random.Random(), random.Random(1)", "random.Random(1)"),
    ("random.setstate(random.getstate()), random.seed(1)", "random.seed(1)"),
  )
  expect verdict_between(with_run_id(seeded), with_run_id(cut)) == :accepted
}

test "in any order of drops, a version goes by the one that it was cut from" {
  lines = ["import random", "random.Random(1)", "random.random()", "random.Random(2)", "1 / 0"]
  draw = 3
  var progress = start(lines.join("\n"))
  var kept: List<Int> = [1, 2, 3, 4, 5]
  for dropped in each([2, 3, 4], [2, 4, 3], [3, 2, 4], [3, 4, 2], [4, 2, 3], [4, 3, 2]) {
    left = kept.filter(line => line != dropped)
    verdict = offer_cut(edit progress, left.map(line => lines[line - 1]).join("\n"), left)
    expect verdict == if left.has(draw) { :by_chance } else { :accepted }
    if verdict is :accepted { kept = left }
  }
}

test "once no draw is without a seed, none comes back" {
  var progress = start(with_run_id("(random.Random(1) or random).random()"))
  seeded = "import random\n(random.Random(1) or random).random()\n1 / 0"
  unseeded = "import random\nrandom.Random(1), random.random()\n1 / 0"
  expect offer_cut(edit progress, seeded, [1, 3, 4]) == :accepted
  expect offer_cut(edit progress, unseeded, [1, 3, 4]) == :by_chance
}

test "a seed is followed as cuts move it" {
  var progress = start(with_run_id("pass\npass\nrandom.seed(1)"))
  expect offer_cut(edit progress, with_run_id("pass\nrandom.seed(1)"), [1, 2, 4, 5, 6]) == :accepted
  expect offer_cut(edit progress, with_run_id("random.seed(1)"), [1, 2, 5, 6]) == :accepted
  expect offer_cut(edit progress, with_run_id("random.seed()"), [1, 2, 5, 6]) == :by_chance
}

test "a run's id doesn't let a cut leave the seed in place, and draw past it" {
  (seeded, cut) = each(
    ("rng = random\nrng = random.Random(1)", "rng = random\nrandom.Random(1)"),
    ("mine = random.Random(1)\nrng = mine or random", "mine = random.Random(1)\nrng = random"),
    (
      "rng = random.Random(1)\nrng = rng or random.Random()",
      "rng = random.Random(1)\nrng = random.Random()",
    ),
    ("rng = random\nrng.seed(1)\n0 and rng.seed()", "rng = random\nrng.seed(1)\nrng.seed()"),
  )
  draw = each("rng.random()", "rng.randrange(2), rng.seed(2)")
  original = with_run_id("{seeded}\n{draw}")
  expect verdict_between(original, original) == :accepted
  expect verdict_between(original, with_run_id("{cut}\n{draw}")) == :by_chance
}
