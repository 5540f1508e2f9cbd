// These tests run the real main, and the real Python, on a simulated disk.
import file_details
import sim
import system { FakeDisk }
import server/scenarios { CommandResult, read_file, run_command, write_file }
import ./cutter { Candidate, Cutter, Kind, Position }
import ./script { Place, Script, Version }

fn with_script(source: Str, scene: fn()) {
  scenarios.run(main, autostart: false, files: [("in.py", source)], scene)
}

fn success(summary: Str, stderr: Str = "") -> CommandResult {
  CommandResult { stdout: "{summary}\n", stderr }
}

fn refusal(exit_code: u8, message: Str) -> CommandResult {
  CommandResult { exit_code, stderr: "smallest: {message}\n" }
}

// Runs the command once on this script, and checks its answer and the script that it writes.
fn expect_shrunk(source: Str, options: Str, answer: CommandResult, smallest: Str) {
  with_script(source, () => {
    expect run_command("in.py out {options}") == answer
    expect read_file("out/smallest.py") == smallest
  })
}

fn expect_nothing_written() {
  expect read_file("out/smallest.py") is none and read_file("out/cuts.txt") is none
}

// The two files

test "the smallest script is written, and the original is left alone" with scenarios {
  source = "pass\n1 / 0\n"
  with_script(source, () => {
    expect run_command("in.py out")
      == success("ZeroDivisionError from line 2: size 7 to 3 in 1 cut")
    expect read_file("out/smallest.py") == "1 / 0\n"
    expect read_file("out/cuts.txt") is some(cuts)
      and cuts.contains("1       7      3  line 1: dropped `pass`")
    expect read_file("in.py") == source
  })
}

test "an earlier run's files are replaced, by a copy of the original if no cut works"
    with scenarios {
  with_script("1/0", () => {
    write_file("smallest.py", "an earlier script")
    write_file("cuts.txt", "an earlier record")
    expect run_command("in.py .").exit_code == 0
    expect read_file("smallest.py") == "1/0"
    expect read_file("cuts.txt") is some(cuts)
      and cuts.starts_with("ZeroDivisionError from line 1: size 3 to 3 in 0 cuts\n")
  })
}

test "a result that can't be saved isn't reported as a success" with scenarios {
  blocked = each("smallest.py", "cuts.txt")
  with_script("1/0", () => {
    write_file("out/{blocked}/notes", "")
    expect run_command("in.py out") == refusal(2, "\"out/{blocked}\": it's a folder")
  })
}

test "an earlier result isn't shrunk on top of itself" with scenarios {
  name = each("smallest.py", "cuts.txt")
  with_script("", () => {
    write_file(name, "x = 1\n1 / 0\n")
    expect run_command("{name} .") == refusal(2, "the output would replace the script itself")
    expect read_file(name) == "x = 1\n1 / 0\n"
  })
}

// Scripts that are refused

test "a script that is missing or doesn't fail is refused" with scenarios {
  with_script("x = 1\n", () => {
    expect run_command("in.py out") == refusal(1, "the script ends without an error")
    expect run_command("other.py out") == refusal(2, `"other.py": no such file or folder`)
    expect_nothing_written()
  })
}

test "a script that doesn't fail within its limits is refused" with scenarios {
  with_script("x = bytearray(200 << 20)\n1 / 0\n", () => {
    expect run_command("in.py out --steps 1")
      == refusal(1, "the script takes more than 1 step (see --steps)")
    expect run_command("in.py out --megabytes 150")
      == refusal(1, "the script needs more than 150 MB (see --megabytes)")
    expect_nothing_written()
  })
}

test "a script may take just as many steps as --steps gives" with scenarios {
  with_script("a = 1\nb = 2\n1 / 0\n", () => {
    expect run_command("in.py out --steps 2")
      == refusal(1, "the script takes more than 2 steps (see --steps)")
    expect_nothing_written()
    expect run_command("in.py out --steps 3")
      == success("ZeroDivisionError from line 3: size 9 to 3 in 1 cut")
    expect read_file("out/smallest.py") == "1 / 0\n"
  })
}

test "sys.exit and a missing package aren't failures to shrink" with scenarios {
  (source, reason) = each(
    ("import sys\nsys.exit(3)\n", "ends without an error"),
    (
      "try:\n    import numpy\nexcept ImportError:\n    raise RuntimeError('please install numpy')\n",
      "isn't self-contained: No module named 'numpy'",
    ),
  )
  with_script(source, () => {
    expect run_command("in.py out") == refusal(1, "the script {reason}")
    expect_nothing_written()
  })
}

test "a script that isn't in UTF-8, and doesn't say so, is refused" with scenarios {
  with_script("", () => {
    write_file("in.py", concat(["import os  # Bod", [0xf8], "\n1/0\n"]))
    reason = "it isn't in UTF-8, and no encoding is declared (line 1)"
    expect run_command("in.py out") == refusal(1, "the script doesn't compile: {reason}")
    expect_nothing_written()
  })
}

// Seeds

test "a run's id is cut, and the seed stays" with scenarios {
  start = "import random\nrun_id = random.randrange(1000000)\n"
  (seeded_draw, sizes) = each(
    ("random.seed(1)\nwet_days = random.randrange(2)\n", "111 to 64"),
    ("rng = random.Random(1)\nwet_days = rng.randrange(2)\n", "114 to 67"),
  )
  expect_shrunk(
    "{start}{seeded_draw}print(run_id, 10 / wet_days)\n",
    "",
    success("ZeroDivisionError from line 5: size {sizes} in 7 cuts"),
    "import random\n{seeded_draw}0 / wet_days\n",
  )
}

test "a seed can go once no draw is left without one" with scenarios {
  expect_shrunk(
    "import random\nrun_id = random.random()\nrandom.seed(1)\n1 / 0\n",
    "",
    success("ZeroDivisionError from line 4: size 51 to 3 in 4 cuts"),
    "1 / 0\n",
  )
}

const warning =
  "smallest: the result draws random numbers with no seed, so it may not fail every time\n"

test "a result that draws without a seed comes with a warning, even if it's uncut" with scenarios {
  smallest = "import random\nrandom.randbytes(1).mean\n"
  (source, summary) = each(
    ("import random\nn = 5\nrandom.randbytes(1).mean\n", "line 3: size 39 to 36 in 1 cut"),
    (smallest, "line 2: size 36 to 36 in 0 cuts"),
  )
  expect_shrunk(source, "", success("AttributeError from {summary}", warning), smallest)
}

// The same error and wording

test "an import that the failure needs isn't cut" with scenarios {
  class = "class Table(collections.abc.Mapping):\n    pass\nTable()\n"
  expect_shrunk(
    "import collections\nimport collections.abc\n{class}",
    "",
    success("TypeError from line 5: size 85 to 68 in 1 cut"),
    "import collections.abc\n\n{class}",
  )
}

test "a crash for want of an import is shrunk" with scenarios {
  source = "import collections\ncollections.abc\n"
  expect_shrunk(source, "", success("AttributeError from line 2: size 32 to 32 in 0 cuts"), source)
}

test "a script that turns warnings into errors may have a bad escape" with scenarios {
  start = "import os\nimport re, warnings\nwarnings.simplefilter('error')\n"
  with_script("{start}found = re.findall('\\d+', 'no digits')\nprint(found[0])\n", () => {
    expect run_command("in.py out --keep 2-5 {each("", "--exact --label")}")
      == success("IndexError from line 5: size 104 to 96 in 1 cut")
  })
}

test "a class isn't traded for another with the same short name" with scenarios {
  missing = "    class Missing(Exception): pass\n"
  choice = "kind = Sensor\nkind = Station\nraise kind.Missing('not found')\n"
  source = "class Station:\n{missing}class Sensor:\n{missing}{choice}"
  with_script(source, () => {
    expect run_command("in.py out --keep 1-5,7 --label")
      == success("__main__.Station.Missing from line 7: size 133 to 133 in 0 cuts")
    expect_labelled("out", "line 8 with __main__.Station.Missing: not found", source)
  })
}

test "a message that starts with data isn't traded for another" with scenarios {
  site = "import enum\nclass Site(enum.Enum):\n    OSLO = 'oslo'\n"
  expect_shrunk(
    "{site}names = ['oslo', 'bodo']\nx = names.index('bodo'), Site('bodo')\n",
    "",
    success("ValueError from line 5: size 97 to 47 in 7 cuts"),
    "import enum\n\nclass Site(enum.Enum):\n    OSLO = ''\nSite('b')\n",
  )
}

test "a message that starts with data keeps its words" with scenarios {
  raise = "raise ValueError('3 wells are dry')\n"
  expect_shrunk(
    "n = 5\n{raise}",
    "",
    success("ValueError from line 2: size 34 to 31 in 1 cut"),
    raise,
  )
}

test "the script's own TypeError is shrunk, though it quotes the time" with scenarios {
  expect_shrunk(
    "import time\nlimit = 3\nraise TypeError(f'bad grid at \{time.time()}')\n",
    "",
    success("TypeError from line 3: size 58 to 27 in 3 cuts"),
    "raise TypeError('bad grid at ')\n",
  )
}

test "the script's own TypeError is shrunk, though it quotes a set" with scenarios {
  start = "seen = \{'oslo', 'bergen', 'tromso', 'bodo'}\nsecret = 42\ntotal = secret * 2\n"
  expect_shrunk(
    "{start}raise TypeError(f'expected a list, got \{seen}')\n",
    "",
    success("TypeError from line 4: size 103 to 35 in 6 cuts"),
    "raise TypeError('expected a list, got ')\n",
  )
}

// --keep and --exact

test "a kept statement keeps the call that runs it" with scenarios {
  expect_shrunk(
    "def weight(n):\n    import os\n    return 1 // n\nweight(3)\n1 / 0\n",
    "--keep 3",
    success("ZeroDivisionError from line 5: size 43 to 35 in 1 cut"),
    "def weight(n):\n    return 1 // n\nweight(3)\n1 / 0\n",
  )
}

test "a kept draw with no seed keeps the seeds" with scenarios {
  expect_shrunk(
    "import os\nimport random\ntag = random.random()\nrandom.seed(1)\n1 / 0\n",
    "--keep 3",
    success("ZeroDivisionError from line 5: size 56 to 48 in 1 cut", warning),
    "import random\ntag = random.random()\nrandom.seed(1)\n1 / 0\n",
  )
}

test "a line that meets no statement is a wrong argument, even if the script doesn't fail"
    with scenarios {
  with_script("depth = 250\n# the wells\n1 / {each(0, 1)}\n", () => {
    expect run_command("in.py out --keep 1,2")
      == refusal(2, "--keep 2 meets no statement of the script")
    expect_nothing_written()
  })
}

test "a malformed list is a wrong argument" with scenarios {
  list = each("", "0", "0-1", "2-1", "1,", ",1", "1-", "-1", "1-2-3", "+1", "1-+2", "1.0", "a")
  with_script("x = 1\n1 / 0\n", () => {
    answer = run_command("in.py out --keep={list}")
    expect answer.exit_code == 2 and answer.stdout == "" and answer.stderr.contains("--keep")
    expect_nothing_written()
  })
}

test "--exact keeps a bad cell" with scenarios {
  expect_shrunk(
    "import os\nline = '11.8;12,2'\nprint([float(cell) for cell in line.split(';')])\n",
    "--exact",
    success("ValueError from line 3: size 68 to 60 in 1 cut"),
    "line = '11.8;12,2'\nprint([float(cell) for cell in line.split(';')])\n",
  )
}

test "--exact keeps the test in front of a raise" with scenarios {
  check = "total = 2940.0\nexpected = 3000.0\nif abs(total - expected) > 0.5:\n"
  raise = "    raise ValueError('mass is not conserved')\n"
  expect_shrunk(
    "{check}    import os\n{raise}",
    "--exact",
    success("ValueError from line 5: size 98 to 90 in 1 cut"),
    "{check}{raise}",
  )
}

test "--exact holds not-a-number, a set and an iterator" with scenarios {
  values = "gap = float('nan')\nsites = \{'a', 'b'}\ncells = iter(['12,2'])\n"
  use = "print(gap, len(sites), float(next(cells)))\n"
  expect_shrunk(
    "import os\n{values}{use}",
    "--exact",
    success("ValueError from line 5: size 99 to 91 in 1 cut"),
    "{values}{use}",
  )
}

test "--exact refuses a script whose values change" with scenarios {
  with_script("import time\nstarted = time.time_ns()\nstarted / 0\n", () => {
    expect run_command("in.py out --exact")
      == refusal(1, "the failure changes from run to run, so --exact can't hold it")
    expect_nothing_written()
  })
}

test "lists of lines add up, and go together with --exact" with scenarios {
  expect_shrunk(
    "import os\nrates = [0.12,\n         0.08]\nimport re\ndepth = 250\nwidth = 40\nyears = 100\n12 / 0\n",
    "--keep 3,5-6 --keep 7 --exact",
    success("ZeroDivisionError from line 8: size 63 to 47 in 2 cuts"),
    "rates = [0.12, 0.08]\ndepth = 250\nwidth = 40\nyears = 100\n12 / 0\n",
  )
}

// --label

// Checks that a folder has this code below a label, and a record that agrees with the label.
fn expect_labelled(folder: Str, failure: Str, code: Str) {
  expect read_file("{folder}/smallest.py") == "# Fails at {failure}\n{code}"
  expect read_file("{folder}/cuts.txt") is some(cuts)
    and cuts.contains("\nsmallest.py fails at {failure}\n")
}

const by_zero = "ZeroDivisionError: division by zero"

test "the label doesn't count toward a size, until its file is shrunk again" with scenarios {
  with_script("import os\n1 / 0\n", () => {
    expect run_command("in.py out --label")
      == success("ZeroDivisionError from line 2: size 11 to 3 in 1 cut")
    expect_labelled("out", "line 2 with {by_zero}", "1 / 0\n")
    expect run_command("out/smallest.py again --label")
      == success("ZeroDivisionError from line 2: size 52 to 3 in 1 cut")
    expect_labelled("again", "line 2 with {by_zero}", "1 / 0\n")
  })
}

test "the label has the result's own message" with scenarios {
  with_script("float('12,2')\n", () => {
    expect run_command("in.py out --label")
      == success("ValueError from line 1: size 13 to 9 in 1 cut")
    failure = "line 2 with ValueError: could not convert string to float: ''"
    expect_labelled("out", failure, "float('')\n")
    expect run_command("out/smallest.py again --exact")
      == success("ValueError from line 2: size 68 to 9 in 1 cut")
  })
}

test "the label and the record have the message that a partner will see" with scenarios {
  (source, failure) = each(
    (
      "from collections import Mapping\n",
      "line 2 with ImportError: cannot import name 'Mapping' from 'collections'",
    ),
    ("def f(n):\n    f(n)\nf(1)\n", "line 3 with RecursionError: maximum recursion depth exceeded"),
    (
      "import random\nrandom.seed(seed=42)\n",
      "line 3 with TypeError: Random.seed() got an unexpected keyword argument 'seed'",
    ),
    (
      "raise ValueError('bad byte at 0x1f in header')\n",
      "line 2 with ValueError: bad byte at 0x1f in header",
    ),
  )
  with_script(source, () => {
    expect run_command("in.py out --label --keep 1-3 {each("", "--exact")}").exit_code == 0
    expect_labelled("out", failure, source)
  })
}

test "the label's size doesn't depend on where the command is installed" with scenarios {
  with_script("from collections import Mapping\n", () => {
    expect run_command("in.py out --label")
      == success("ImportError from line 1: size 28 to 28 in 0 cuts")
    expect run_command("out/smallest.py again")
      == success("ImportError from line 2: size 99 to 28 in 1 cut")
  })
}

test "--label goes together with --keep and --exact" with scenarios {
  check = "def check(n):\n    assert n > 5\ncheck(3)\n"
  with_script("import os\ndepth = 250\n{check}", () => {
    expect run_command("in.py out --keep 2 --exact --label")
      == success("AssertionError from line 4: size 46 to 38 in 1 cut")
    expect_labelled("out", "line 5 with AssertionError", "depth = 250\n\n{check}")
    expect run_command("out/smallest.py again --keep 2-6")
      == success("AssertionError from line 5: size 69 to 38 in 1 cut")
  })
}

test "a group of errors is named with its first error, in the summary and the label"
    with scenarios {
  raise = "raise ExceptionGroup('rows', [KeyError(1)])\n"
  with_script("import os\n{raise}", () => {
    expect run_command("in.py out --keep 2 --label")
      == success("KeyError in ExceptionGroup from line 2: size 49 to 41 in 1 cut")
    expect_labelled("out", "line 2 with KeyError in ExceptionGroup: 1", raise)
  })
}

test "a script is labelled even if no cut works" with scenarios {
  with_script("1/0", () => {
    expect run_command("in.py out --label")
      == success("ZeroDivisionError from line 1: size 3 to 3 in 0 cuts")
    expect_labelled("out", "line 2 with {by_zero}", "1/0")
    expect run_command("out/smallest.py again")
      == success("ZeroDivisionError from line 2: size 52 to 3 in 1 cut")
    expect read_file("again/smallest.py") == "1 / 0\n"
  })
}

test "--label changes nothing in the record but the result's line" with scenarios {
  with_script("rates = [4, 0]\nfor rate in rates:\n    print(1 / rate)\n", () => {
    expect run_command("in.py out --label") == run_command("in.py plain")
    plain = read_file("plain/cuts.txt") else panic("nothing was written")
    expect read_file("out/cuts.txt") == plain.replace("py fails at line 1 ", "py fails at line 2 ")
  })
}

test "a result that its label would break is saved without it" with scenarios {
  code = "''.encode('foo')\n"
  with_script("import os\n{code}", () => {
    stderr =
      "smallest: the label was left out, since the result may not fail the same way with it\n"
    plain = run_command("in.py plain --exact")
    expect plain == success("LookupError from line 2: size 24 to 16 in 1 cut")
    expect run_command("in.py out --exact --label") == CommandResult { ..plain, stderr }
    expect read_file("out/smallest.py") == code
    expect read_file("out/cuts.txt") == read_file("plain/cuts.txt")
  })
}

// Trouble during the search

// What the user may do to her script while the search is running.
type Meddling = rename | link | edit_and_link
type Meddler { meddling: Meddling, output: Path }

const limits = Limits { steps: 100, time: 60s, megabytes: 500 }
const mine = "pass\n1 / 0\n"

Meddler is Cutter {
  fn next_cut(
    self,
    _script: Script,
    kind: Kind,
    _start: Position,
    _kept: [Place],
  ) -> Cutter.next_cut {
    // With no cuts to try, each kind is asked just once.
    if kind is :comments {
      meddle(@meddling, @output) catch e { panic("{e}") }
    }

    :ok(none)
  }
}

fn meddle(meddling: Meddling, output: Path) {
  // An editor saves by putting a new file in the old one's place.
  if meddling is :edit_and_link { io.save("in.py", mine) }
  if meddling is :rename {
    io.rename("in.py", output)
  } else {
    file_details.make_symlink("in.py", output)
  }
}

test "a script that becomes an output during the search isn't replaced"
    with Fs, Disk, FileInfo, FileControl = FakeDisk.new() {
  output: Path = "./{each("smallest.py", "cuts.txt")}"
  io.save("in.py", mine)
  with Cutter = Meddler { meddling: each(Meddling.all), output }, Signals = sockets.FakeSignals {} {
    expect run("in.py", ".", limits, Watch {}) fails WouldReplaceOriginal {}
  }

  expect io.read_text(output) == mine
}

type Death = panics | garbles | hangs

// Drops the `pass`, and then dies, as Python's process would.
shared type DyingCutter { death: Death }

DyingCutter is Cutter {
  fn next_cut(
    self,
    script: Script,
    _kind: Kind,
    _start: Position,
    _kept: [Place],
  ) -> Cutter.next_cut {
    if script is :cut(_) {
      return match @death {
        :panics => panic("the library's process ended")
        :garbles => :malformed
        :hangs => :timed_out
      }
    }

    origins = Map.of_pairs([(Place { line: 1, column: 0 }, Place { line: 2, column: 0 })])
    version = Version { source: copy "1 / 0\n".bytes, origins }
    :ok(Candidate { version, description: "dropped `pass`", position: [0] })
  }
}

test "what the search has found is saved if the cutter dies"
    with Fs, Disk, FileInfo, FileControl = FakeDisk.new() {
  death = each(Death.all)
  sim.allow_panics(1)
  io.save("in.py", mine)
  with Cutter = DyingCutter { death }, Signals = sockets.FakeSignals {} {
    expect run("in.py", ".", limits, Watch {}) fails NoAnswer {}
  }

  expect io.read_text("smallest.py") == "1 / 0\n"
  expect io.read_text("cuts.txt").contains("in 1 cut, until the cutter failed\n")
}

test "a result is labelled even if the cutter dies"
    with Fs, Disk, FileInfo, FileControl = FakeDisk.new() {
  io.save("in.py", mine)
  with Cutter = DyingCutter { death: :garbles }, Signals = sockets.FakeSignals {} {
    expect run("in.py", ".", limits, Watch {}, wants_label: true) fails NoAnswer {}
  }

  expect io.read_text("smallest.py") == "# Fails at line 2 with {by_zero}\n1 / 0\n"
}
