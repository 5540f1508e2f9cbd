// smallest SCRIPT
//
// Runs a Python script, and says how it fails.
import cli
import io
import system
import ./progress { Progress }
import ./runner { Limits, Outcome }

// Says how a Python script fails.
data Options {
  script: cli.File,
  steps: runner.Steps = 20_000_000,    // how many lines one run may execute
  time: Duration = 30s,                // how long one run may take
  megabytes: runner.Megabytes = 2000,  // how much memory one run may use
}

Options is cli.Cli { script as "SCRIPT" }

type Stop { exit_code: u8, message: Text }

// Says why a script that ended this way can't be shrunk.
fn explain(outcome: Outcome, limits: Limits) -> Text {
  match outcome {
    :crashed(_) => panic("a crash can be shrunk")
    :finished => "the script ends without an error"
    :invalid(reason) => "the script doesn't compile: {reason}"
    :not_self_contained(reason) => "the script isn't self-contained: {reason}"
    :out_of_steps => "the script takes more than {limits.steps} steps (see --steps)"
    :out_of_time => "the script takes more than {limits.time} (see --time)"
    :out_of_memory => "the script needs more than {limits.megabytes} MB (see --megabytes)"
    :broke_python => "the script brings down Python itself"
  }
}

fn run(options: Options) {
  source = io.read(options.script.path()) catch e { fail Stop { exit_code: 2, message: "{e}" } }
  limits = Limits { steps: options.steps, time: options.time, megabytes: options.megabytes }
  progress = Progress.start(source, limits) catch e {
    fail Stop { exit_code: 1, message: explain(e.outcome, limits) }
  }

  Console.print("{progress.original_crash.kind} at line {progress.original_crash.place.line}")
}

fn main() -> u8 {
  options = cli.read<Options>("smallest") catch e { return cli.report(e) }
  run(options) catch stop {
    return io.report(stop.exit_code, "smallest: {system.unquoted_line(stop.message)}")
  }

  0
}
