// The record of the cuts, for a person to read.
import printf
import unicode
import ./cutter { Kind }
import ./lines { LineList }
import ./progress { Cut, Progress, Verdict }
import ./runner { Crash, Watch }
import ./script { size_of }
import ./search { Attempt, History }

pub const no_seed_warning = "draws random numbers with no seed, so it may not fail every time"

// Says in one line what was achieved.
pub fn summary(progress: Progress, history: History) -> Text {
  crash = progress.original_crash
  sizes = "size {size_of(progress.original).with_commas()} to {progress.best.size().with_commas()}"
  error = "{printf.replace_control_chars(name_of(crash))} from line {crash.place.line}"
  ending = match history.ending {
    :no_cut_left => ""
    :interrupted => ", until it was interrupted"
    :cutter_failed => ", until the cutter failed"
  }

  "{error}: {sizes} in {progress.cuts.size.with_noun("cut")}{ending}"
}

pub fn write(progress: Progress, history: History, is_labelled: Bool = false) -> Text {
  claim result.contains(cuts_table(progress.cuts))
  claim result.contains(describe("smallest.py", progress.best_crash, is_labelled))

  """
    {summary(progress, history)}

    {describe("The original", progress.original_crash, is_labelled: false)}
    {describe("smallest.py", progress.best_crash, is_labelled)}
    {describe_cause(progress)}
    Sizes are in bytes, without white space. The lines below are the original's.

    {cuts_table(progress.cuts)}
    {attempts_table(history.attempts, progress.setup.watch)}
    """
}

fn name_of(crash: Crash) -> Text {
  if crash.group is some(group) { "{crash.kind} in {group}" } else { crash.kind }
}

// The label has these words too. It's a line of its own, so it moves the code down by one.
pub fn describe_failure(crash: Crash, is_labelled: Bool) -> Text {
  claim if is_labelled { result.starts_with("line {crash.place.line + 1} with ") }

  line = if is_labelled { crash.place.line + 1 } else { crash.place.line }
  name = name_of(crash)
  error = if crash.message.is_empty() { name } else { "{name}: {crash.message}" }

  "line {line} with {printf.replace_control_chars(error)}"
}

fn describe(name: Str, crash: Crash, is_labelled: Bool) -> Text {
  claim result.starts_with("{name} fails at {describe_failure(crash, is_labelled)}")

  warning = if crash.drew_unseeded { "\n  It {no_seed_warning}." } else { "" }
  "{name} fails at {describe_failure(crash, is_labelled)}{warning}"
}

// Returns whole lines, or nothing if no option asked for the cause.
fn describe_cause(progress: Progress) -> Text {
  if not progress.setup.watch.asks_for_cause() { return "" }

  kept = LineList.of(progress.original_crash.kept.flat_map(statement => statement.lines))
  var text = "Lines of the original that were kept: {kept}\n"
  if progress.setup.watch.exact {
    var names = progress.original_crash.held.map(variable => variable.name)
    names.dedup()
    text.add(
      "Variables that were held: {if names.is_empty() { "(none)" } else { names.join(", ") }}\n"
    )
  }

  text
}

fn cuts_table(cuts: [Cut]) -> Text {
  claim result == unicode.format_table(cut_rows(cuts), [:right, :right, :right])

  unicode.format_table(cut_rows(cuts), [:right, :right, :right])
}

fn cut_rows(cuts: [Cut]) -> List<List<Text>> {
  // Below the heading, each cut has a row, in order.
  claim result.size == cuts.size + 1
  claim every index, cut in cuts {
    result[index + 1] == ["{index + 1}", "{cut.size_before}", "{cut.size_after}", cut.description]
  }

  var rows: List<List<Text>> = [["cut", "before", "after", "change"]]
  for index, cut in cuts {
    rows.push(["{index + 1}", "{cut.size_before}", "{cut.size_after}", cut.description])
  }

  rows
}

fn attempts_table(attempts: [Attempt], watch: Watch) -> Text {
  verdicts = Verdict.all.filter(verdict => verdict is not :cause_lost or watch.asks_for_cause())
  var heading: List<Text> = ["tried"]
  for verdict in verdicts { heading.push(verdict.heading) }

  var rows: List<List<Text>> = [heading]
  for kind in Kind.all {
    var row: List<Text> = [kind.name]
    for verdict in verdicts {
      row.push("{attempts.count(attempt => attempt == Attempt { kind, verdict })}")
    }

    rows.push(row)
  }

  unicode.format_table(rows, heading.map(_ => unicode.Align.right))
}
