import ./cutter { Candidate, Kind, Position, just_after }
import ./helpers
import ./lines { LineList }
import ./runner { Crash, Megabytes, Runner, Steps, Watch }
import ./script { Place, Script, Version }

// Returns the smallest script, once it has made sure that no single cut works on that. That
// includes the cuts of kept statements, which the search passes over.
fn shrunk(source: Str, watch: Watch = Watch {}) -> Text {
  var progress = helpers.start(source, watch)
  _ = shrink(edit progress)

  for kind in Kind.all {
    var start: Position = []
    while Cutter.next_cut(progress.best, kind, start, []) is :ok(some(candidate)) {
      expect progress.offer(candidate.version, candidate.description) != :accepted
      start = just_after(candidate.position)
    }
  }

  progress.best.source().utf8_lossy()
}

test "what the failure doesn't need is dropped" {
  expect shrunk("import math\na = 1 - 1  # oops\nb = a + 1\nprint(b)\n1 / a\nprint(2)")
    == "a = 1 - 1\n1 / a\n"
}

test "a later statement with the same error doesn't take over, though it's shorter" {
  expect shrunk("divmod(1, 0)\n1 / 0") == "divmod(1, 0)\n"
}

test "a script that can't be cut comes back byte for byte" { expect shrunk("1/0") == "1/0" }

test "the blocks around the failing statement are unwrapped" {
  source = """
    import contextlib
    if __name__ == '__main__':
      with contextlib.nullcontext():
        try:
          while True:
            1 / 0
        finally:
          print('done')
    """
  expect shrunk(source) == "1 / 0\n"
}

test "a long list is cut down to the item that matters" {
  numbers = List.filled_by(300, n => if n == 211 { "None" } else { "{n}" }).join(", ")
  expect shrunk("sum([{numbers}])") == "sum([None])\n"
}

test "a version that runs out of steps doesn't count, though its handler raises the error" {
  source = """
    n = 100
    try:
      while n != 100:
        n += 0
    finally:
      1 / 0
    """
  var progress = helpers.start(source)
  :ok(some(endless)) = Cutter.next_cut(progress.best, :shorten, [], []) else panic("there's no cut")
  expect endless.description == "line 1: changed `100` to `0`"
  expect progress.offer(endless.version, "") == :over_limit
}

test "the failing statement is cut down to the part that fails" {
  expect shrunk("report = ['mean', round(int('x') / 2, 1)]") == "int('')\n"
}

test "helpers are inlined, down to the statement that failed in one" {
  source = """
    def mean(values):
      return sum(values) / len(values)
    def report(rows):
      print('mean', mean(rows))
    report([])
    """
  expect shrunk(source) == "sum([]) / len([])\n"
}

const top = Place { line: 1, column: 0 }

// Every script fails in the same way.
shared type AlwaysCrashes {}

AlwaysCrashes is Runner {
  fn decode(self, _source: [u8]) -> Runner.decode { panic("only a label needs this") }

  fn run(
    self,
    _source: [u8],
    _max_steps: Steps,
    _megabytes: Megabytes,
    _watch: Watch,
    _path: [u8],
  ) -> Runner.run {
    :ok(:crashed(Crash {
      kind: "KeyError",
      message: "",
      place: top,
      steps: 1,
      drew_unseeded: false,
    }))
  }
}

// Each kind has 100 cuts. Those of one kind save 50 bytes, and the others save nothing.
type OneKindWorks { working: Kind }

OneKindWorks is Cutter {
  fn next_cut(
    self,
    script: Script,
    kind: Kind,
    start: Position,
    _kept: [Place],
  ) -> Cutter.next_cut {
    positions: List<Position> = List.filled_by(100, n => [n])
    position = positions.first_where(cut => cut >= start) else return :ok(none)
    saved = if kind == @working { 50 } else { 0 }
    version = Version {
      source: copy script.source().last_items(max(script.size() - saved, 0)),
      origins: Map.of_pairs([(top, top)]),
    }

    :ok(Candidate { version, description: kind.name, position })
  }
}

test "the search gives most of its tries to the kind of cut that has been working" {
  working = each(Kind.all)
  with Runner = AlwaysCrashes {}, Cutter = OneKindWorks { working } {
    var progress = helpers.start("x".repeat(20_000))
    attempts = shrink(edit progress).attempts
    expect progress.best.size() == 0
    expect attempts.count(attempt => attempt.verdict is :accepted) == 400

    // The first guesses take some 200 refused tries to wear off, so look at the end of the work.
    last = attempts.find_last_where(attempt => attempt.verdict is :accepted) else panic("no cut")
    expect attempts[last - 100..last].count(attempt => attempt.kind == working) > 80
  }
}

test "a script is shrunk though ast writes its literals longer, or can't write them" {
  literal = each("1e15", "f\"\{'\u{202f}'.join('12')}\"")
  source = "a = {literal}\nb = {literal}\nprint(a)\n1 / (a != b)"
  expect not shrunk(source).contains("print")
}

test "what's inside and beside a kept statement is still cut" {
  source = """
    limit = 100
    wells = [12, 35]
    for well in wells:
      print(well)
      try:
        depth = well * 1000  # in millimetres
      except OSError:
        print('lost')
    1 / 0
    """
  expect shrunk(source, Watch { lines: LineList.of([6]).spans }) == """
    wells = [0]
    for well in wells:
        try:
            depth = well * 1000
        except OSError:
            pass
    1 / 0

    """
}
