// Runs a script in a Python process of its own. runner.py answers the port.
import tasks
import ./lines { Span }
import ./script { Place }

pub type Steps = Int where it >= 1

// Python needs some memory to start, and the limit has to fit in an Int as bytes.
pub type Megabytes = Int where 100 <= it <= 1 << 40

// What one run may use. A step is a line of the script, each time that it runs. Time and memory are
// limited too, since one step such as `10 ** 10 ** 10` can take any amount of them.
pub data Limits { steps: Steps, time: Duration, megabytes: Megabytes }

// A call that gave random generators a seed, or a state that came from one.
pub data Seeding {
  place: Place?,  // its statement, unless a thread made it without running any of the script
  seeds: Size,    // how many it gave in the whole run
}

// What a run has to report, besides its error.
pub data Watch {
  lines: List<Span> = [],  // each statement that covers one of these
  exact: Bool = false,     // the failing statement, those around it, and the held variables
}

// Whether --keep or --exact was given.
pub fn Watch.asks_for_cause(self) -> Bool { not @lines.is_empty() or @exact }

// All that a run needs besides its source.
pub data Setup {
  path: List<u8>,  // the original's, by which every version is run
  limits: Limits,
  watch: Watch,
}

// A statement that a run was asked about.
pub data Statement {
  place: Place,
  parent: Place?,    // the statement around it
  branch: Text,      // which of the parent's blocks it's in
  form: Text,        // its own parts, without their layout or spelling, or the statements inside it
  lines: List<Int>,  // where those parts are
  ran: Bool,
}

// A variable that the failure depends on, as it was once the script had stopped.
pub data Variable {
  name: Text,
  digest: Text?,  // of its value, if it had one
}

// An error that the script didn't catch. Of a group of errors, it's the first.
pub data Crash {
  kind: Text,           // its class's full name, such as "KeyError" or "__main__.Station.Missing"
  group: Text? = none,  // the class of the group that it came in, such as "ExceptionGroup"
  message: Text,
  is_own_raise: Bool = false,  // The script threw it on purpose, by a `raise` or an `assert`.
  place: Place,                // the statement that raised it, in the source that was run
  steps: Size,
  drew_unseeded: Bool,  // It drew random numbers with no seed, so another run may go differently.
  drew_past_seed: Bool = false,  // It did so even after it had given its first seed.
  seedings: List<Seeding> = [],
  may_see_set_order: Bool = false,  // That order changes from run to run.
  kept: List<Statement> = [],       // those that were watched, in the order of the source
  held: List<Variable> = [],        // by name, and an inner one before an outer one that it hides
}

pub type Outcome =
  | crashed(Crash)
  | finished
  | invalid(reason: Text)             // Python can't compile it.
  | not_self_contained(reason: Text)  // It needs a file, the network or an installed package.
  | no_statement(Span)                // These lines were to be watched, so it wasn't run.
  | out_of_steps
  | out_of_time
  | out_of_memory
  | broke_python

pub port Runner {
  // The sandbox lets a script change nothing.
  run(
    source: [u8],
    max_steps: Steps,
    megabytes: Megabytes,
    watch: Watch,
    path: [u8],
  ) readonly within forever -> Outcome

  // Reads the source in the encoding that it declares, unless that's unknown or doesn't fit it.
  decode(source: [u8]) readonly within forever -> Text?
}

pub fn decode(source: [u8]) -> Text? {
  answer = tasks.isolated(() => Runner.decode(source)) catch _ { return none }
  :ok(text) = answer else return none
  text
}

// Runs the source as `python PATH` would, if that file held it.
pub fn run(source: [u8], setup: Setup) -> Outcome {
  // A crash is only reported if Python saw it in this source, within the step limit.
  claim if result is :crashed(crash) {
    crash.steps <= setup.limits.steps and Runner.run(source: source) returned :ok(:crashed(crash))
  }

  // Nor is such a crash reported as anything else, unless the call broke.
  claim every Runner.run(_, _, _, _, _) returned reported {
    if reported is :ok(:crashed(crash)) and crash.steps <= setup.limits.steps {
      result == :crashed(crash) or result is :broke_python
    }
  }

  // Python is asked just once, so a run that was out of steps has no second chance to crash.
  claim Runner.run.calls.size <= 1
  claim before Runner.run(_, steps, megabytes, watched, named) {
    steps == setup.limits.steps
      and megabytes == setup.limits.megabytes
      and watched == setup.watch
      and named == setup.path
  }

  // If Python's process dies, the call panics.
  answer = tasks.isolated(() => {
    tasks.limit_waits(
      setup.limits.time,
      () => Runner.run(source, setup.limits.steps, setup.limits.megabytes, setup.watch, setup.path),
    )
  }) catch _ {
    return :broke_python
  }

  match answer {
    :ok(:crashed(crash)) if crash.steps > setup.limits.steps => :out_of_steps
    :ok(outcome) => outcome
    :timed_out | :canceled => :out_of_time
    :malformed => :broke_python
  }
}
