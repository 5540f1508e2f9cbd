import ./cutter { Kind, Position, just_after }
import ./runner { Limits }

const limits = Limits { steps: 100_000, time: 60s, megabytes: 500 }

// Returns the smallest script, once it has made sure that no single cut works on that.
fn shrunk(source: Str) -> Text {
  var progress = Progress.start(source, limits)
  _ = shrink(edit progress)

  for kind in Kind.all {
    var start: Position = []
    while Cutter.next_cut(progress.best, kind, start) is :ok(some(candidate)) {
      expect progress.offer(candidate.version, candidate.description) != :accepted
      start = just_after(candidate.position)
    }
  }

  progress.best.source().utf8_lossy()
}

test "what the failure doesn't need is dropped" {
  expect shrunk("import math\na = 1 - 1  # oops\nb = a + 1\nprint(b)\n1 / a\nprint(2)")
    == "a = 1 - 1\n1 / a\n"
}

test "a later statement with the same error doesn't take over, though it's shorter" {
  expect shrunk("divmod(1, 0)\n1 / 0") == "divmod(1, 0)\n"
}

test "a script that can't be cut comes back byte for byte" { expect shrunk("1/0") == "1/0" }

test "the blocks around the failing statement are unwrapped" {
  source = """
    import contextlib
    if __name__ == '__main__':
      with contextlib.nullcontext():
        try:
          while True:
            1 / 0
        finally:
          print('done')
    """
  expect shrunk(source) == "1 / 0\n"
}

test "a long list is cut down to the item that matters" {
  numbers = List.filled_by(300, n => if n == 211 { "None" } else { "{n}" }).join(", ")
  expect shrunk("sum([{numbers}])") == "sum([None])\n"
}

test "a version that runs out of steps doesn't count, though its handler raises the error" {
  source = """
    n = 100
    try:
      while n != 100:
        n += 0
    finally:
      1 / 0
    """
  var progress = Progress.start(source, limits)
  :ok(some(endless)) = Cutter.next_cut(progress.best, :shorten, []) else panic("there's no cut")
  expect endless.description == "line 1: changed `100` to `0`"
  expect progress.offer(endless.version, "") == :over_limit
}

test "the failing statement is cut down to the part that fails" {
  expect shrunk("report = ['mean', round(int('x') / 2, 1)]") == "int('')\n"
}

test "helpers are inlined, down to the statement that failed in one" {
  source = """
    def mean(values):
      return sum(values) / len(values)
    def report(rows):
      print('mean', mean(rows))
    report([])
    """
  expect shrunk(source) == "sum([]) / len([])\n"
}
