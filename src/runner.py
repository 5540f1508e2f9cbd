"""Runs one script and says how it ended. Every call has a new process, so nothing is put back afterward."""
import ast
import errno
import functools
import os
import queue
import random
import sys
import threading
from collections import Counter

from decoding import check_undeclared_lines, encoding_of
from error_text import describe, is_own_raise, kind_of, message_of, printable
from outline import Outline, place_of
from python_setup import ScriptPaths, execute, limit_memory, silence_output
from script_frames import calling_frame, calling_point, failing_point, frames_to_failure, traceback_of, unpack, with_causes
from step_counter import NO_TRACING, count_steps
from stet import Crash, Outcome, Seeding

LIBRARY_DENIED = "cannot open shared object file: Permission denied"

# What's said because a script here has no files, users or trace function, and isn't on the main thread.
SANDBOX_MESSAGES = {
    "FileNotFoundError": ["No usable temporary directory"],
    "KeyError": ["getpwuid()"],
    "OSError": [LIBRARY_DENIED],
    "RuntimeError": ["only works in main thread", "There is no current event loop", NO_TRACING],
    "ValueError": ["only works in main thread"],
    "sqlite3.OperationalError": ["unable to open database file"],
}


def run(source, max_steps, megabytes, watch, path):
    paths = ScriptPaths(path)
    silence_output()
    try:
        code = compile(source, paths.file, "exec", dont_inherit=True)
        check_undeclared_lines(source)
        tree = ast.parse(source)  # This can't wait, since the script may change how Python parses.
    except (SyntaxError, ValueError, RecursionError, MemoryError) as error:
        error.filename = None
        return Outcome.invalid(describe(error))

    outline = Outline(tree, source)
    try:
        code, cause = watch_cause(code, outline, watch)
    except NoStatement as error:
        return Outcome.no_statement(*error.args)

    use_of_random, denial_behind = watch_random(paths.file), watch_files(paths.file, paths.folder)

    # The first ending counts: the script's own, or the step counter's.
    endings = queue.SimpleQueue()

    def run_to_end():
        try:
            limit_memory(megabytes)
            end_count = count_steps(paths.file, max_steps, lambda: endings.put(Outcome.out_of_steps))
            raised = execute(code, source, paths)
            endings.put(outcome_of(raised, paths.file, outline, end_count, use_of_random, denial_behind, cause))
        except MemoryError:
            endings.put(Outcome.out_of_memory)
        except BaseException:
            # The script broke something that this file relies on.
            endings.put(Outcome.broke_python)

    threading.Thread(target=run_to_end, daemon=True).start()
    return endings.get()


def decode(source):
    try:
        return printable(source.decode(encoding_of(source)))
    except (SyntaxError, ValueError, LookupError):
        return None


class NoStatement(Exception):
    """Has the span of lines that meets none."""


def watch_cause(code, outline, watch):
    """Returns the code to run, and a function that gives a Crash's fields for what's watched."""
    if not (watch.lines or watch.exact):
        return code, lambda _raised, _failing: {}

    # Each run pays for its imports, so the others are spared these.
    from held_variables import held_variables, scopes_of
    from kept_statements import report_statements
    from statement_probes import Reached, with_probes

    kept = set()
    for span in watch.lines:
        if not (statements := outline.covering(span)):
            raise NoStatement(span)
        kept |= statements
    code, reached = with_probes(code, outline, kept) if kept else (code, Reached())

    def cause(raised, failing):
        if not watch.exact:
            return dict(kept=report_statements(outline, kept, reached.among(kept)))

        around = outline.around(failing)
        return dict(
            # These have no probes, but the failure shows that they ran.
            kept=report_statements(outline, {*kept, failing, *around}, {*reached.among(kept), failing, *around}),
            held=held_variables(failing, around, scopes_of(frames_to_failure(raised, code.co_filename), code)),
        )

    return code, cause


def watch_files(script_file, folder):
    """Returns a function that gives the PermissionError behind another, if its call was denied a file in the folder.

    A library such as `shelve` catches that error, and then raises one that has no trace of it.
    """
    last_call, paths = None, set()

    def note_open(event, arguments):
        nonlocal last_call, paths
        if event == "open" and not isinstance(arguments[0], int) and (frame := calling_frame(script_file)):
            if (call := (id(frame.f_code), frame.f_lasti)) != last_call:
                last_call, paths = call, set()
            paths.add(os.fsdecode(arguments[0]))

    def denial_behind(error):
        if last_call not in ((id(entry.tb_frame.f_code), entry.tb_lasti) for entry in traceback_of(error)):
            return None
        for path in paths - {script_file}:  # Python opens that one to quote it in a warning.
            if os.path.isfile(path) and os.path.commonpath([folder, os.path.realpath(os.path.dirname(path))]) == folder:
                try:
                    open(path).close()
                except PermissionError as denial:
                    return denial
        return None

    sys.addaudithook(note_open)
    return denial_behind


class Seeds:
    """Counts the seeds that each of the script's calls has given, even through a library."""

    def __init__(self):
        self.counts = Counter()  # By the call's point, or None.

    def note(self, script_file):
        self.counts[calling_point(script_file)] += 1

    def seedings(self, outline):
        counts = list(self.counts.items())  # The script's other threads may still be running.
        return [Seeding(point and place_of(outline.statement_at(point)), count) for point, count in counts]


def watch_random(script_file):
    """Returns a function that gives a Crash's fields for the seeds so far, and the draws that had none."""
    seeds = Seeds()
    chance_states = set()  # The states that generators got for want of a seed.
    unseeded = {}  # By its id, each generator that was put in one of those, and which one.
    was_drawn_from = drew_before_seed = False
    resetting = threading.RLock()

    def state_of(generator):
        return hash(plain_getstate(generator))

    def has_moved(generator, state):
        return state_of(generator) != state

    def has_drawn():
        return was_drawn_from or any(has_moved(*entry) for entry in list(unseeded.values()))

    def note_seed():
        nonlocal was_drawn_from, drew_before_seed
        if not seeds.counts:  # The watch starts again at the first seed.
            drew_before_seed, was_drawn_from = has_drawn(), False
            for generator, _ in list(unseeded.values()):
                unseeded[id(generator)] = generator, state_of(generator)
        seeds.note(script_file)

    def before_reset(generator):
        nonlocal was_drawn_from
        if id(generator) in unseeded:
            was_drawn_from |= has_moved(*unseeded.pop(id(generator)))

    def after_reset(generator):
        if (state := state_of(generator)) in chance_states:
            unseeded[id(generator)] = generator, state

    plain_seed, plain_getstate, plain_setstate = random.Random.seed, random.Random.getstate, random.Random.setstate

    # These have the plain methods' names and parameters, which a TypeError quotes.
    @functools.wraps(plain_seed)
    def seed(self, a=None, version=2):
        with resetting:
            before_reset(self)
            plain_seed(self, a, version)
            if a is None:
                chance_states.add(state_of(self))
                after_reset(self)
            else:
                note_seed()

    @functools.wraps(plain_getstate)
    def getstate(self):
        state = plain_getstate(self)
        if id(self) in unseeded:
            chance_states.add(hash(state))
        return state

    # Copying or unpickling a generator makes one with no seed, and then calls this.
    @functools.wraps(plain_setstate)
    def setstate(self, state):
        with resetting:
            before_reset(self)
            plain_setstate(self, state)
            after_reset(self)
            if id(self) not in unseeded:
                note_seed()

    random.Random.seed, random.Random.getstate, random.Random.setstate = seed, getstate, setstate
    shared = random.random.__self__
    random.seed, random.getstate, random.setstate = shared.seed, shared.getstate, shared.setstate
    random.seed()
    return lambda outline: dict(
        drew_unseeded=drew_before_seed or has_drawn(),
        drew_past_seed=bool(seeds.counts) and has_drawn(),
        seedings=seeds.seedings(outline),
    )


def may_see_set_order(tree):
    """Whether the script makes a set, other than just to sort it, count it or look something up in it."""
    sets, harmless = set(), set()
    for node in nodes_of(tree):
        match node:
            case ast.Set() | ast.SetComp() | ast.Name("set" | "frozenset"):
                sets.add(node)
            case ast.BinOp(left, _, right) if is_dict_view(left) or is_dict_view(right):
                sets.add(node)
            case ast.Call(ast.Name("sorted" | "len"), [items], []) | ast.Compare(_, [ast.In() | ast.NotIn()], [items]):
                harmless.add(items.func if isinstance(items, ast.Call) else items)
    return bool(sets - harmless)


def nodes_of(tree):
    """`ast.walk` won't do, since it imports a module each time that it's called."""
    nodes = [tree]
    for node in nodes:
        nodes += ast.iter_child_nodes(node)
    return nodes


def is_dict_view(node):
    return isinstance(node, ast.Call) and isinstance(node.func, ast.Attribute) and node.func.attr in ("keys", "items")


def outcome_of(raised, script_file, outline, end_count, use_of_random, denial_behind, cause):
    if raised is None:
        return Outcome.finished
    for error in with_causes(raised):
        if is_out_of_memory(error):
            return Outcome.out_of_memory
        if is_from_sandbox(error):
            return Outcome.not_self_contained(describe(error))
        if is_missing_variable(error):
            return Outcome.not_self_contained(f"it reads the environment variable {describe(error)}")
        if denial := denial_behind(error):
            return Outcome.not_self_contained(describe(denial))

    error = unpack(raised)[-1]
    failing = outline.statement_at(failing_point(raised, script_file))
    return Outcome.crashed(Crash(
        kind=kind_of(error),
        group=None if error is raised else kind_of(raised),
        message=message_of(raised, script_file),
        is_own_raise=is_own_raise(raised, script_file),
        place=place_of(failing),
        steps=end_count(),
        may_see_set_order=may_see_set_order(outline.tree),
        **use_of_random(outline),
        **cause(raised, failing),
    ))


def is_out_of_memory(error):
    # Each thread's stack counts toward the limit.
    return isinstance(error, MemoryError) or (type(error) is RuntimeError and describe(error) == "can't start new thread")


def is_missing_variable(error):
    """Whether the error is from a lookup in `os.environ`, which has next to nothing here."""
    lookup = os.environ.__getitem__.__code__
    return isinstance(error, KeyError) and any(entry.tb_frame.f_code is lookup for entry in traceback_of(error))


def is_from_sandbox(error):
    """Whether the error is only there because files, signals, the network and installed packages are out of reach."""
    if any(message in describe(error) for message in SANDBOX_MESSAGES.get(kind_of(error), [])):
        return True
    if kind_of(error) == "socket.gaierror":  # No host's name can be looked up.
        return True
    if type(error) is UnicodeDecodeError:  # `ctypes` can't word its refusal if the path isn't in UTF-8.
        return error.object.endswith(LIBRARY_DENIED.encode())
    if isinstance(error, ModuleNotFoundError):
        return error.name is not None
    return isinstance(error, OSError) and error.errno in (errno.EACCES, errno.EPERM)
