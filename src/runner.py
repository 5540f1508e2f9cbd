"""Runs one script and says how it ended. Every call has a new process, so nothing is put back afterward."""
import ast
import threading
from _queue import SimpleQueue  # `queue` has the same class, but each run would pay for loading it and `heapq`.

from chance import RandomWatch, may_see_set_order
from decoding import check_undeclared_lines, encoding_of
from error_text import describe, is_own_raise, kind_of, message_of, printable
from outline import Outline, place_of
from python_setup import ScriptPaths, execute, limit_memory, silence_output
from sandbox_watch import SandboxWatch
from script_frames import failing_point, unpack
from step_counter import count_steps
from stet import Crash, Outcome


def run(source, max_steps, megabytes, watch, path):
    paths = ScriptPaths(path)
    silence_output()
    try:
        code = compile(source, paths.file, "exec", dont_inherit=True)
        check_undeclared_lines(source)
        tree = ast.parse(source)  # This can't wait, since the script may change how Python parses.
    except (SyntaxError, ValueError, RecursionError, MemoryError) as error:
        error.filename = None
        return Outcome.invalid(describe(error))

    outline = Outline(tree, source)
    if not (watch.lines or watch.exact):
        return Run(code, paths, outline).outcome(max_steps, megabytes)

    # Each run pays for its imports, so the others are spared this one.
    from cause_watch import CauseWatch, NoStatement

    try:
        cause = CauseWatch(code, outline, watch)
    except NoStatement as error:
        return Outcome.no_statement(*error.args)
    return Run(cause.code, paths, outline, cause).outcome(max_steps, megabytes)


def decode(source):
    try:
        return printable(source.decode(encoding_of(source)))
    except (SyntaxError, ValueError, LookupError):
        return None


class Run:
    """A compiled script, and all that watches it. It only has a CauseWatch with --keep or --exact."""

    def __init__(self, code, paths, outline, cause=None):
        self.code, self.paths, self.outline, self.cause = code, paths, outline, cause
        self.random = RandomWatch(paths.file)
        self.sandbox = SandboxWatch(paths)

    def outcome(self, max_steps, megabytes):
        """Runs the script in a thread of its own, which is left asleep if it runs out of steps."""
        self.random.install()
        self.sandbox.install()

        # The first ending counts: the script's own, or the step counter's.
        endings = SimpleQueue()

        def run_to_end():
            try:
                limit_memory(megabytes)
                end_count = count_steps(self.paths.file, max_steps, lambda: endings.put(Outcome.out_of_steps))
                raised = execute(self.code, self.outline.source, self.paths)
                if raised is None:
                    endings.put(Outcome.finished)
                elif (refusal := self.sandbox.refusal_for(raised)) is not None:
                    endings.put(refusal)
                else:
                    endings.put(Outcome.crashed(self.crash_of(raised, end_count)))
            except MemoryError:
                endings.put(Outcome.out_of_memory)
            except BaseException:
                # The script broke something that the runner relies on.
                endings.put(Outcome.broke_python)

        threading.Thread(target=run_to_end, daemon=True).start()
        return endings.get()

    def crash_of(self, raised, end_count):
        error = unpack(raised)[-1]
        failing = self.outline.statement_at(failing_point(raised, self.paths.file))
        return Crash(
            kind=kind_of(error),
            group=None if error is raised else kind_of(raised),
            message=message_of(raised, self.paths.file),
            is_own_raise=is_own_raise(raised, self.paths.file),
            steps=end_count(),  # This can't come sooner, since the error's `__str__` may be the script's code.
            place=place_of(failing),
            drew_unseeded=self.random.drew_unseeded(),
            drew_past_seed=self.random.drew_past_seed(),
            seedings=self.random.seedings(self.outline),
            may_see_set_order=may_see_set_order(self.outline.tree),
            kept=self.cause.kept(failing) if self.cause else [],
            held=self.cause.held(failing, raised) if self.cause else [],
        )
