"""Runs one script and says how it ended. Every call has a new process, so nothing is put back afterward."""
import ast
import queue
import threading

from chance import RandomWatch, may_see_set_order
from decoding import check_undeclared_lines, encoding_of
from error_text import describe, is_own_raise, kind_of, message_of, printable
from outline import Outline, place_of
from python_setup import ScriptPaths, execute, limit_memory, silence_output
from sandbox_watch import SandboxWatch
from script_frames import failing_point, frames_to_failure, unpack
from step_counter import count_steps
from stet import Crash, Outcome


def run(source, max_steps, megabytes, watch, path):
    paths = ScriptPaths(path)
    silence_output()
    try:
        code = compile(source, paths.file, "exec", dont_inherit=True)
        check_undeclared_lines(source)
        tree = ast.parse(source)  # This can't wait, since the script may change how Python parses.
    except (SyntaxError, ValueError, RecursionError, MemoryError) as error:
        error.filename = None
        return Outcome.invalid(describe(error))

    outline = Outline(tree, source)
    try:
        code, cause = watch_cause(code, outline, watch)
    except NoStatement as error:
        return Outcome.no_statement(*error.args)

    draws, sandbox = RandomWatch(paths.file), SandboxWatch(paths)
    draws.install()
    sandbox.install()

    # The first ending counts: the script's own, or the step counter's.
    endings = queue.SimpleQueue()

    def run_to_end():
        try:
            limit_memory(megabytes)
            end_count = count_steps(paths.file, max_steps, lambda: endings.put(Outcome.out_of_steps))
            raised = execute(code, source, paths)
            endings.put(outcome_of(raised, paths.file, outline, end_count, draws, sandbox, cause))
        except MemoryError:
            endings.put(Outcome.out_of_memory)
        except BaseException:
            # The script broke something that this file relies on.
            endings.put(Outcome.broke_python)

    threading.Thread(target=run_to_end, daemon=True).start()
    return endings.get()


def decode(source):
    try:
        return printable(source.decode(encoding_of(source)))
    except (SyntaxError, ValueError, LookupError):
        return None


class NoStatement(Exception):
    """Has the span of lines that meets none."""


def watch_cause(code, outline, watch):
    """Returns the code to run, and a function that gives a Crash's fields for what's watched."""
    if not (watch.lines or watch.exact):
        return code, lambda _raised, _failing: {}

    # Each run pays for its imports, so the others are spared these.
    from held_variables import held_variables, scopes_of
    from kept_statements import report_statements
    from statement_probes import Reached, with_probes

    kept = set()
    for span in watch.lines:
        if not (statements := outline.covering(span)):
            raise NoStatement(span)
        kept |= statements
    code, reached = with_probes(code, outline, kept) if kept else (code, Reached())

    def cause(raised, failing):
        if not watch.exact:
            return dict(kept=report_statements(outline, kept, reached.among(kept)))

        around = outline.around(failing)
        return dict(
            # These have no probes, but the failure shows that they ran.
            kept=report_statements(outline, {*kept, failing, *around}, {*reached.among(kept), failing, *around}),
            held=held_variables(failing, around, scopes_of(frames_to_failure(raised, code.co_filename), code)),
        )

    return code, cause


def outcome_of(raised, script_file, outline, end_count, draws, sandbox, cause):
    if raised is None:
        return Outcome.finished
    if (refusal := sandbox.refusal_for(raised)) is not None:
        return refusal

    error = unpack(raised)[-1]
    failing = outline.statement_at(failing_point(raised, script_file))
    return Outcome.crashed(Crash(
        kind=kind_of(error),
        group=None if error is raised else kind_of(raised),
        message=message_of(raised, script_file),
        is_own_raise=is_own_raise(raised, script_file),
        place=place_of(failing),
        steps=end_count(),
        may_see_set_order=may_see_set_order(outline.tree),
        drew_unseeded=draws.drew_unseeded(),
        drew_past_seed=draws.drew_past_seed(),
        seedings=draws.seedings(outline),
        **cause(raised, failing),
    ))
