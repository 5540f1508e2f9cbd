// Runs a script in a Python process of its own. runner.py answers the port.
import ./script { Place }

// An error that the script didn't catch.
pub data Crash {
  kind: Text,  // the error's class, such as "KeyError" or "statistics.StatisticsError"
  message: Text,
  place: Place,  // the statement that raised it, in the source that was run
}

pub type Outcome =
  | crashed(Crash)
  | finished
  | invalid(reason: Text)  // Python can't compile it.

pub port Runner {
  run(source: [u8]) within forever -> Outcome
}

pub fn run(source: [u8]) -> Outcome {
  :ok(outcome) = Runner.run(source) else fail NoAnswer {}
  outcome
}
