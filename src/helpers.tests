// How the tests run a script, and make and offer a candidate.
import ./progress { Progress, Verdict }
import ./runner { Crash, Limits, Outcome, Setup, Watch }
import ./script { Place, Version }

pub const usual_limits = Limits { steps: 100_000, time: 60s, megabytes: 500 }

fn setup_for(watch: Watch, limits: Limits) -> Setup {
  Setup { path: copy "calc.py".bytes, limits, watch }
}

pub fn outcome_of(source: [u8], watch: Watch = Watch {}, limits: Limits = usual_limits) -> Outcome {
  runner.run(source, setup_for(watch, limits))
}

pub fn crash_of(source: Str, watch: Watch = Watch {}) -> Crash {
  :crashed(crash) = outcome_of(source, watch) else panic("it didn't crash")
  crash
}

pub fn start(source: [u8], watch: Watch = Watch {}) -> Progress {
  // With this many steps, a candidate is stopped by the limit that comes from the original's run.
  Progress.start(source, setup_for(watch, Limits { ..usual_limits, steps: 1_000_000 }))
}

// Offers a candidate whose lines came from these lines of the original. The statements on a line
// pair up in order, and any that's left over counts as made up by the cut.
pub fn offer_cut(
  edit progress: Progress,
  source: Str,
  original_lines: [Int],
  description: Str = "a cut",
) -> Verdict {
  original = progress.original.utf8_lossy()
  var origins = Map<Place, Place>()
  for index, original_line in original_lines {
    original_places = places_on(original, original_line)
    for order, place in places_on(source, index + 1) {
      if original_places.get(order) is some(origin) { origins[place] = origin }
    }
  }

  progress.offer(Version { source: copy source.bytes, origins }, description)
}

// A statement starts after the indentation, or after `; ` or `: `.
fn places_on(source: Str, line: Int) -> List<Place> {
  text = source.lines().get(line - 1) else return []
  indent = text.size - text.trim_start().size
  List.filled_by(text.size, column => Place { line, column }).filter(place => {
    before = text.bytes[..place.column]
    place.column == indent or before.ends_with("; ") or before.ends_with(": ")
  })
}

// Offers the candidate as the first cut of the original.
pub fn verdict_on(
  original: Str,
  candidate: Str,
  original_lines: [Int],
  watch: Watch = Watch {},
) -> Verdict {
  var progress = start(original, watch)
  offer_cut(edit progress, candidate, original_lines)
}

// The same, for a candidate in which each statement is still on its line. The original gets a
// comment of 500 bytes, so that the candidate needn't be the shorter of the two.
pub fn verdict_between(original: Str, candidate: Str, watch: Watch = Watch {}) -> Verdict {
  same_lines = List.filled_by(candidate.lines().size, index => index + 1)
  verdict_on("{original}\n{"#".repeat(500)}", candidate, same_lines, watch)
}

// Each of these calls `task`, and lets its error end the script.
pub const deliveries: List<Text> = [
  "task()",
  "try: task()\nexcept Exception as e: raise e",
  "try: task()\nexcept* Exception: raise",
  "try: task()\nexcept Exception as e: kept = e\nraise ExceptionGroup('rows', [kept])",
  "try: task()\nexcept* Exception as e: kept = e\nraise ExceptionGroup('rows', [kept])",
]
