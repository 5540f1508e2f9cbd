// The comment that --label puts above the result, to tell a partner which error to expect.
import ./lines { LineList }
import ./progress { Progress }
import ./record
import ./runner { Crash, Setup, Watch }
import ./script { Place }

const byte_order_mark: [u8; 3] = [0xef, 0xbb, 0xbf]

fn line_for(crash: Crash) -> Text {
  "# Fails at {record.describe_failure(crash, is_labelled: true)}\n"
}

spec fn has_label(file: [u8], failure: [u8], code: [u8]) -> Bool {
  label = "# Fails at ".bytes + failure + "\n".bytes
  if code.starts_with([0xef, 0xbb, 0xbf]) {
    file == code[..3] + label + code[3..]
  } else {
    file == label + code
  }
}

// Returns the contents of smallest.py.
pub fn result_file(progress: Progress, is_labelled: Bool) -> List<u8> {
  claim if not is_labelled { result == progress.best.source() }

  // The label has the record's words, and no code is lost, changed or left above it.
  claim if is_labelled {
    has_label(result, record.describe_failure(progress.best_crash, true), progress.best.source())
  }

  source = progress.best.source()
  if not is_labelled { return source }

  // Python only allows the mark at the very start of a file.
  start = if source.starts_with(byte_order_mark) { byte_order_mark.size } else { 0 }
  concat([source[..start], line_for(progress.best_crash), source[start..]])
}

// Whether the result can take its label, and still be the same script.
pub fn fits(progress: Progress) -> Bool {
  // A partner never gets a labelled file that wasn't seen to raise that error at that line.
  spec best = progress.best_crash
  claim if result {
    any runner.run(ran, _) returned outcome {
      ran == result_file(progress, true)
        and outcome is :crashed(crash)
        and (crash.kind, crash.group) == (best.kind, best.group)
        and crash.place.line == best.place.line + 1
        and if progress.setup.watch.exact {
          crash.message == best.message and crash.held == best.held
        }
    }
  }

  labelled = result_file(progress, is_labelled: true)
  reads_as_written(progress, labelled) and fails_as_written(progress, labelled)
}

// Python looks for `coding: NAME` in a file's first two lines. A message may read like that, and
// the label may push the script's own out of reach.
fn reads_as_written(progress: Progress, labelled: [u8]) -> Bool {
  code = runner.decode(progress.best.source()) else return false
  runner.decode(labelled) == line_for(progress.best_crash) + code
}

// A script can look at its own text and line numbers, so even a comment may change what it does.
fn fails_as_written(progress: Progress, labelled: [u8]) -> Bool {
  best = progress.best_crash
  kept = LineList.of(best.kept.map(statement => below_label(statement.place).line))
  exact = progress.setup.watch.exact
  setup = Setup { ..progress.setup, watch: Watch { lines: kept.spans, exact } }

  // The label shouldn't get the blame for bad luck.
  tries = if best.drew_unseeded or best.may_see_set_order { 20 } else { 3 }
  for _ in 0..tries {
    :crashed(crash) = runner.run(labelled, setup) else continue
    if not has_same_cause(best, crash) { continue }
    if crash.message == best.message or (not exact and message_varies(progress)) { return true }
  }

  false
}

fn below_label(place: Place) -> Place { Place { ..place, line: place.line + 1 } }

fn has_same_cause(best: Crash, labelled: Crash) -> Bool {
  reached = Set.of(labelled.kept.filter(found => found.ran).map(found => found.place))

  labelled.kind == best.kind
    and labelled.group == best.group
    and labelled.place == below_label(best.place)
    and labelled.held == best.held
    and (best.drew_unseeded or not labelled.drew_unseeded)
    and best.kept.all(mine => not mine.ran or reached.has(below_label(mine.place)))
}

// A message that quotes the time, say, differs in each run, with a label or without.
fn message_varies(progress: Progress) -> Bool {
  unwatched = Setup { ..progress.setup, watch: Watch {} }
  runner.run(progress.best.source(), unwatched) is :crashed(crash)
    and crash.message != progress.best_crash.message
}
