// smallest SCRIPT
//
// Runs a Python script, and says how it fails.
import cli
import io
import system
import ./runner

// Says how a Python script fails.
data Options { script: cli.File }

Options is cli.Cli { script as "SCRIPT" }

type Stop { exit_code: u8, message: Text }

fn run(options: Options) {
  source = io.read(options.script.path()) catch e { fail Stop { exit_code: 2, message: "{e}" } }
  outcome = runner.run(source) catch _ { fail Stop { exit_code: 1, message: "no answer" } }
  match outcome {
    :crashed(crash) => Console.print("{crash.kind} at line {crash.place.line}")
    :finished => fail Stop { exit_code: 1, message: "the script ends without an error" }
    :invalid(reason) => fail Stop { exit_code: 1, message: "the script doesn't compile: {reason}" }
  }
}

fn main() -> u8 {
  options = cli.read<Options>("smallest") catch e { return cli.report(e) }
  run(options) catch stop {
    return io.report(stop.exit_code, "smallest: {system.unquoted_line(stop.message)}")
  }

  0
}
