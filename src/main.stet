// smallest SCRIPT FOLDER
//
// Shrinks a failing Python script, and writes the result in FOLDER.
import cli
import io
import sockets
import system
import unix
import ./label
import ./lines { LineList }
import ./original { Original, WouldReplaceOriginal }
import ./progress { NoCrash, Progress, UnsteadyCrash }
import ./record
import ./runner { Limits, Outcome, Setup, Watch }
import ./search

// Nothing is removed, renamed or edited in place, and nothing is saved without a check.
claim never uses files except [files.read, io.make_folders, io.save]
claim never uses io.save except [Original.save_other]
claim never uses Original.save_other except [run]

// Shrinks a failing Python script, and writes smallest.py and cuts.txt in FOLDER.
data Options {
  script: cli.File,
  folder: cli.File,
  keep: List<LineList>,  // keep the statements on these lines, as in 3,5-6
  exact: Bool,  // keep the failing statement, its whole message and its values
  label: Bool,  // start smallest.py with a comment that says how it fails
  steps: runner.Steps = 20_000_000,  // how many lines one run may execute
  time: Duration = 30s,  // how long one run may take
  megabytes: runner.Megabytes = 2000,  // how much memory one run may use
}

Options is cli.Cli {
  script as "SCRIPT", folder as "FOLDER", keep as "--keep LINES"
}

// Says why a script that ended this way can't be shrunk.
fn explain(outcome: Outcome, limits: Limits) -> Text {
  match outcome {
    :crashed(_) => panic("a crash can be shrunk")
    :finished => "the script ends without an error"
    :invalid(reason) => "the script doesn't compile: {reason}"
    :not_self_contained(reason) => "the script isn't self-contained: {reason}"
    :no_statement(span) => "--keep {span} meets no statement of the script"
    :out_of_steps => "the script takes more than {limits.steps.with_noun("step")} (see --steps)"
    :out_of_time => "the script takes more than {limits.time} (see --time)"
    :out_of_memory => "the script needs more than {limits.megabytes} MB (see --megabytes)"
    :broke_python => "the script brings down Python itself"
  }
}

fn script_path(folder: Path) -> Path { "{folder}/smallest.py" }
fn record_path(folder: Path) -> Path { "{folder}/cuts.txt" }

const stop_signals: List<unix.SignalKind> = [:int, :term, :hup]

fn run(path: Path, folder: Path, limits: Limits, watch: Watch, wants_label: Bool = false) {
  // It's the user's script that each save spares.
  claim before Original.save_other(spared, _, _) { spared.path == path }

  // There's one search, and it starts from the user's script.
  claim search.shrink.calls.size <= 1
  claim before search.shrink(progress) {
    any Original.read(opened) returned source {
      opened.path == path and progress.original == source and progress.setup.watch == watch
    }
  }

  // No failure of the search can come between what it has found and the saves.
  claim not search.shrink called or Original.save_other called

  // A label is only tried if it's asked for, and once the cuts have been made.
  claim before label.fits(tried) {
    wants_label and any search.shrink(progress) returned _ { identical(progress, tried) }
  }

  // Both files are saved once, with what that search ended on.
  claim Original.save_other.calls.size <= 2
  claim before Original.save_other(_, output, contents) {
    any search.shrink(progress) returned history {
      (output == script_path(folder)
          and contents == label.result_file(progress, label.fits returned true))
        or (output == record_path(folder)
          and contents == record.write(progress, history, label.fits returned true).bytes)
    }
  }

  claim if succeeds {
    any search.shrink(progress) returned history {
      (any Original.save_other(_, output, contents) returned _ {
        output == script_path(folder)
          and contents == label.result_file(progress, label.fits returned true)
      })
        and (any Original.save_other(_, output, contents) returned _ {
          output == record_path(folder)
            and contents == record.write(progress, history, label.fits returned true).bytes
        })
    }
  }

  original = Original.open(path)
  source = original.read()

  // The saves check this again, but the user shouldn't have to wait for them.
  original.protect(script_path(folder))
  original.protect(record_path(folder))

  setup = Setup { path: system.raw_name_bytes(path.display()), limits, watch }
  var progress = Progress.start(source, setup)
  io.make_folders(folder)

  // A long search can be stopped without losing what it has found.
  (history, signal) = sockets.until_signal(stop_signals, 10s, () => search.shrink(edit progress))

  // A signal that comes while the label is being tried only costs the label.
  (is_labelled, late_signal) =
    sockets.until_signal(stop_signals, 10s, () => wants_label and label.fits(progress))
  original.save_other(script_path(folder), label.result_file(progress, is_labelled))
  original.save_other(record_path(folder), record.write(progress, history, is_labelled))
  Console.print(record.summary(progress, history))
  if progress.best_crash.drew_unseeded {
    io.print_error("smallest: the result {record.no_seed_warning}")
  }

  if wants_label and not is_labelled {
    io.print_error(
      "smallest: the label was left out, since the result may not fail the same way with it"
    )
  }

  if (signal else late_signal) is some(received) { Signals.exit_with_signal(received) }
  if history.ending is :cutter_failed { fail NoAnswer {} }
}

fn report(exit_code: u8, message: Str) -> u8 {
  io.report(exit_code, "smallest: {system.unquoted_line(message)}")
}

fn main() -> u8 {
  claim if result == 0 { run never failed }

  options = cli.read<Options>("smallest") catch e { return cli.report(e) }
  limits = Limits { steps: options.steps, time: options.time, megabytes: options.megabytes }
  watch = Watch { lines: options.keep.flat_map(list => list.spans), exact: options.exact }
  run(options.script.path(), options.folder.path(), limits, watch, options.label) catch e {
    return match e {
      NoCrash(refusal) => {
        exit_code: u8 = if refusal.outcome is :no_statement(_) { 2 } else { 1 }
        report(exit_code, explain(refusal.outcome, limits))
      }
      UnsteadyCrash(_) => report(1, "the failure changes from run to run, so --exact can't hold it")
      WouldReplaceOriginal(_) => report(2, "the output would replace the script itself")
      io.Error(error) => report(2, "{error}")
      NoAnswer(_) => report(2, "Python gave no answer, so the best version so far was saved")
    }
  }

  0
}
