import ./helpers { crash_of, offer_cut, start, verdict_between, verdict_on }

// Noticing seeds and draws

test "a draw with no seed is noticed" {
  draw = each(
    "random.random()",
    "random.Random().gauss(0, 1)",
    "random.seed()\nrandom.random()",
    "random.random()\nrandom.seed(1)",
  )
  expect crash_of("import random\n{draw}\n1 / 0").drew_unseeded
}

test "a draw with a seed isn't, and gives Python's usual number" {
  draw = each("random.seed(1)\nx = random.random()", "x = random.Random(1).random()")
  crash = crash_of("import random\n{draw}\nraise ValueError(x)")
  expect not crash.drew_unseeded and crash.message == "0.13436424411240122"
}

test "a library's draw with no seed is noticed" {
  expect crash_of("import statistics\nstatistics.NormalDist().samples(1)\n1 / 0").drew_unseeded
}

test "copying a generator that has a seed isn't a draw without one" {
  expect not crash_of("import copy, random\ncopy.deepcopy(random.Random(5))\n1 / 0").drew_unseeded
}

test "a draw is said to have no seed exactly when two runs get different numbers" {
  seed = each("1", "None")
  draw = each(
    "import random\nrandom.seed(seed)\nx = random.random()",
    "import statistics\nx = statistics.NormalDist().samples(1, seed=seed)",
    "import copy, random\nx = copy.deepcopy(random.Random(seed)).random()",
    "import pickle, random\nx = pickle.loads(pickle.dumps(random.Random(seed))).random()",
    "import random\nrandom.setstate(random.Random(seed).getstate())\nx = random.random()",
    "import random\nr = random.Random(seed)\ns = r.getstate()\nx = r.random()\nr.setstate(s)",
    "import random\nr = random.Random(seed)\ns = r.getstate()\nr.seed(2)\nr.setstate(s)\nx = r.random()",
  )
  source = "seed = {seed}\n{draw}\nraise ValueError(x)"
  crash = crash_of(source)
  expect crash.kind == "ValueError"
  expect crash.drew_unseeded == (crash.message != crash_of(source).message)
}

test "seeds are counted though several threads give them at once" {
  crash = crash_of("""
    import random, sys, threading
    sys.setswitchinterval(1e-6)
    generators = [random.Random() for _ in range(800)]
    ready = threading.Barrier(8)
    def work(first):
      ready.wait()
      for generator in generators[first::8]:
        generator.seed(1)
        generator.random()
    threads = [threading.Thread(target=work, args=[n]) for n in range(8)]
    for thread in threads: thread.start()
    for thread in threads: thread.join()
    1 / 0
    """)
  expect crash.seedings == [Seeding { place: Place { line: 8, column: 4 }, seeds: 800 }]
  expect not crash.drew_unseeded
}

// Refusing a cut that takes a seed away

test "a version that has lost its seed is refused, unless the original had none" {
  draw = "1 / int(random.random())"
  unseeded = "import random\n{draw}"
  expect verdict_on("import random\nrandom.seed(1)\n{draw}", unseeded, [1, 3]) == :by_chance
  expect verdict_on("import random\npass\n{draw}", unseeded, [1, 3]) == :accepted
}

test "an unrelated draw with no seed doesn't let a seed be cut" {
  top = "import random\nrun_id = random.random()\n"
  draw = "1 / int(random.random())"
  expect verdict_between("{top}random.seed(1)\n{draw}", "{top}pass\n{draw}") == :by_chance
}

// Makes a script that draws without a seed, runs this code, and then fails whatever was drawn.
fn with_run_id(code: Str) -> Text {
  "import random, statistics, threading\nrun_id = random.random()\n{code}\n1 / 0"
}

test "a seed only goes with the last draw that has none, however it's given or taken away" {
  (seeded, cut) = each(
    ("random.seed(0)", "random.seed()"),
    ("random.seed('oslo')", "random.seed"),
    ("random.Random(1).random()", "random.Random().random()"),
    ("random.Random().seed(1)", "random.Random()"),
    ("from random import seed as s\ns(a=1)", "from random import seed as s\ns()"),
    ("class R(random.Random): pass\nR(1)", "class R(random.Random): pass\nR()"),
    ("statistics.NormalDist().samples(1, seed=5)", "statistics.NormalDist().samples(1)"),
    ("random.setstate(random.Random(1).getstate())", "random.Random(1).getstate()"),
    ("random.Random(1), random.Random(1)", "random.Random(1)"),
    ("[random.Random(n) for n in [1, 2]]", "[random.Random(n) for n in [1]]"),
    ("f = lambda n=None: random.seed(n)\nf(1)", "f = lambda n=None: random.seed(n)\nf()"),
    ("t = threading.Thread(target=random.seed, args=[1]); t.start(); t.join()", "pass"),
    // Here another seed starts to be given, so there are as many as before.
    ("x = random.seed(1)\nx and random.Random(1)", "x = 1\nx and random.Random(1)"),
  )
  original = with_run_id(seeded)
  expect verdict_between(original, original) == :accepted
  expect verdict_between(original, with_run_id(cut)) == :by_chance
  expect verdict_on(original, "1 / 0", [original.lines().size]) == :accepted
}

test "a seed isn't taken away by changing it, or by cutting a draw or a generator that has none" {
  (seeded, cut) = each(
    ("random.seed(2024)", "random.seed(0)"),
    ("random.Random(1).random()", "random.Random(1)"),
    ("random.Random(), random.Random(1)", "random.Random(1)"),
    ("random.setstate(random.getstate()), random.seed(1)", "random.seed(1)"),
  )
  expect verdict_between(with_run_id(seeded), with_run_id(cut)) == :accepted
}

test "in any order of drops, a version goes by the one that it was cut from" {
  lines = ["import random", "random.Random(1)", "random.random()", "random.Random(2)", "1 / 0"]
  draw = 3
  var progress = start(lines.join("\n"))
  var kept: List<Int> = [1, 2, 3, 4, 5]
  for dropped in each([2, 3, 4], [2, 4, 3], [3, 2, 4], [3, 4, 2], [4, 2, 3], [4, 3, 2]) {
    left = kept.filter(line => line != dropped)
    verdict = offer_cut(edit progress, left.map(line => lines[line - 1]).join("\n"), left)
    expect verdict == if left.has(draw) { :by_chance } else { :accepted }
    if verdict is :accepted { kept = left }
  }
}

test "once no draw is without a seed, none comes back" {
  var progress = start(with_run_id("(random.Random(1) or random).random()"))
  seeded = "import random\n(random.Random(1) or random).random()\n1 / 0"
  unseeded = "import random\nrandom.Random(1), random.random()\n1 / 0"
  expect offer_cut(edit progress, seeded, [1, 3, 4]) == :accepted
  expect offer_cut(edit progress, unseeded, [1, 3, 4]) == :by_chance
}

test "a seed is followed as cuts move it" {
  var progress = start(with_run_id("pass\npass\nrandom.seed(1)"))
  expect offer_cut(edit progress, with_run_id("pass\nrandom.seed(1)"), [1, 2, 4, 5, 6]) == :accepted
  expect offer_cut(edit progress, with_run_id("random.seed(1)"), [1, 2, 5, 6]) == :accepted
  expect offer_cut(edit progress, with_run_id("random.seed()"), [1, 2, 5, 6]) == :by_chance
}

test "a run's id doesn't let a cut leave the seed in place, and draw past it" {
  (seeded, cut) = each(
    ("rng = random\nrng = random.Random(1)", "rng = random\nrandom.Random(1)"),
    ("mine = random.Random(1)\nrng = mine or random", "mine = random.Random(1)\nrng = random"),
    (
      "rng = random.Random(1)\nrng = rng or random.Random()",
      "rng = random.Random(1)\nrng = random.Random()",
    ),
    ("rng = random\nrng.seed(1)\n0 and rng.seed()", "rng = random\nrng.seed(1)\nrng.seed()"),
  )
  draw = each("rng.random()", "rng.randrange(2), rng.seed(2)")
  original = with_run_id("{seeded}\n{draw}")
  expect verdict_between(original, original) == :accepted
  expect verdict_between(original, with_run_id("{cut}\n{draw}")) == :by_chance
}
