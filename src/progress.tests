// The other rules that a version has to meet are tried in messages.tests, seeds.tests and
// cause.tests.
import ./helpers { deliveries, offer_cut, start, verdict_between, verdict_on }
import ./runner { Runner }
import ./script { Place }

// Sizes and limits

test "a smaller version that fails in the same way becomes the best" {
  var progress = start("a = 1\nb = 0\n1 / b")
  expect offer_cut(edit progress, "b = 0\n1 / b", [2, 3], "dropped a") == :accepted
  expect progress.best.source() == "b = 0\n1 / b".bytes
  expect progress.cuts == [Cut { description: "dropped a", size_before: 9, size_after: 6 }]
}

test "a version of the same size is refused without being run" {
  expect verdict_on("10 / 0", "11/0", [1]) == :not_smaller
  expect Runner.run.calls.all(call => call.args.source == "10 / 0".bytes)
}

test "a version that passes is refused" {
  expect verdict_on("a = 1\n1 / 0", "a = 1", [1]) == :no_error
}

test "a version that would fail in the same way after too many steps is refused" {
  original = "[0 for _ in range(10 ** 5)[:3]]\n1 / 0"
  expect verdict_on(original, "[0 for _ in range(10 ** 5)]\n1 / 0", [1, 2]) == :over_limit
  expect verdict_on(original, "[0 for _ in range(10 ** 3)]\n1 / 0", [1, 2]) == :accepted
}

test "an original that runs out of steps has no failure to look for" {
  expect start("while True:\n  pass") fails NoCrash { outcome: :out_of_steps }
}

// The error's class and statement

test "the same error from another statement is refused, even if that reads the same" {
  expect verdict_on("1 / 0\n1 / 0", "1 / 0", [1]) == :accepted
  expect verdict_on("1 / 0\n1 / 0", "1 / 0", [2]) == :other_error
  expect verdict_on("1 / 0\n1 / 0", "1 / 0", []) == :other_error
}

test "another error from the same statement is refused, and so is a subclass" {
  expect verdict_on("b = 0\n1 / b", "1 / b", [2]) == :other_error
  expect verdict_on("raise ArithmeticError", "1 / 0", [1]) == :other_error
}

test "a version is accepted just if its class has the same full name, and its group's too" {
  definitions = """
    def make(base):
      class E(base): pass
      return E
    def make_other(base):
      class E(base): pass
      return E
    class E(base): pass
    class A:
      class E(base): pass
      class A:
        class E(base): pass
    """
  classes = ["E", "A.E", "A.A.E", "make(base)", "make_other(base)"]
  mine = classes[each(0..classes.size)]
  other = classes[each(0..classes.size)]
  (base, arguments) = each(("Exception", ""), ("ExceptionGroup", "'', [KeyError()]"))
  top = "base = {base}\n{definitions}\nraise"
  expect verdict_between("{top} {mine}({arguments})", "{top} {other}({arguments})")
    == if mine == other { :accepted } else { :other_error }
}

// Groups of errors

test "a group isn't taken for one that holds another error" {
  collect = "errors = []\ntry: 1 / x\nexcept Exception as e: errors.append(e)\n"
  rest = "{collect}raise ExceptionGroup('bad rows', errors)"
  expect verdict_on("x = 0\n{rest}", rest, [2, 3, 4, 5]) == :other_error
}

test "a failure only passes for itself, however its error is delivered" {
  delivery = each(deliveries)
  (mine, other) = each(
    ("task = lambda: 1 / 0", "task = lambda: [][0]"),
    ("task = lambda: int('')", "task = lambda: min([])"),
    ("task = lambda: typo", "task = lambda: dropped"),
    ("task = lambda: 1 / 0\npass", "pass\ntask = lambda: 1 / 0"),
  )
  expect verdict_between("{mine}\n{delivery}", "{mine}\n{delivery}") == :accepted
  expect verdict_between("{mine}\n{delivery}", "{other}\n{delivery}") == :other_error
}

test "a group doesn't pass for a bare error, nor that for a group" {
  bare = "task = lambda: 1 / 0\ntask()"
  grouped = "task = lambda: 1 / 0\n{each(deliveries[2..])}"
  expect verdict_between(bare, grouped) == :other_error
  expect verdict_between(grouped, bare) == :other_error
}

// Failures that come by luck

test "a version that only fails now and then is refused" {
  var progress = start("1 / 0\npass")
  for _ in 0..each(1, 2) {
    Runner.run.answer_next(:ok(:crashed(progress.original_crash)))
  }

  Runner.run.answer_next(:ok(:finished))
  expect offer_cut(edit progress, "1 / 0", [1]) == :by_chance
}

test "a version is refused if a repeat is out of steps, fails elsewhere or has lost its seed" {
  var progress = start("1 / 0\npass")
  crash = progress.original_crash
  for _ in 0..each(1, 2) { Runner.run.answer_next(:ok(:crashed(crash))) }

  Runner.run.answer_next(
    :ok(
      each(
        Outcome.out_of_steps,
        :crashed(Crash { ..crash, steps: progress.setup.limits.steps + 1 }),
        :crashed(Crash { ..crash, place: Place { line: 2, column: 0 } }),
        :crashed(Crash { ..crash, drew_unseeded: true }),
      )
    )
  )
  expect offer_cut(edit progress, "1 / 0", [1]) == :by_chance
}

test "a version that leaves its failure to the order of a set is refused" {
  fail_if_sorted = "1 / (low > high)"
  var progress = start("low, high = sorted(\{'A', 'B'})\n{fail_if_sorted}")
  unsorted = "low, high = \{'A', 'B'}\n{fail_if_sorted}"

  // A search offers the same cut again in each lap.
  for _ in 0..50 {
    expect offer_cut(edit progress, unsorted, [1, 2]) != :accepted
  }
}

test "a long run of luck isn't enough for a version that can see a set's order" {
  items = each(
    `{'a', 'b'}`,
    `{c for c in 'ab'}`,
    "set('ab')",
    "list(frozenset('ab'))",
    "map(set, ['ab'])",
    "sorted(set('ab'), key=len)",
    "dict(a=1, b=2).keys() - ['c']",
    "[] | dict(a=1, b=2).items()",
  )
  source = "x = {items}\n1 / 0"
  var progress = start("{source}\npass")
  for _ in 0..19 {
    Runner.run.answer_next(:ok(:crashed(progress.original_crash)))
  }

  Runner.run.answer_next(:ok(:finished))
  expect offer_cut(edit progress, source, [1, 2]) == :by_chance
  expect offer_cut(edit progress, source, [1, 2]) == :accepted
}

test "a set whose order can't be seen doesn't slow the search" {
  source =
    "x = {each("sorted(set('ab'))", "len(set('ab'))", `'a' in {'a', 'b'}`, "['set']")}\n1 / 0"
  expect verdict_between(source, source) == :accepted
  expect Runner.run.calls.count(call => call.args.source == source.bytes) == 3
}
