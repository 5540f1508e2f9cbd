"""Runs one script and says how it ended. Every call has a new process, so nothing is put back afterward."""
import ast
import functools
import queue
import random
import threading
from collections import Counter

from decoding import check_undeclared_lines, encoding_of
from error_text import describe, is_own_raise, kind_of, message_of, printable
from outline import Outline, place_of
from python_setup import ScriptPaths, execute, limit_memory, silence_output
from sandbox_watch import SandboxWatch
from script_frames import calling_point, failing_point, frames_to_failure, unpack
from step_counter import count_steps
from stet import Crash, Outcome, Seeding


def run(source, max_steps, megabytes, watch, path):
    paths = ScriptPaths(path)
    silence_output()
    try:
        code = compile(source, paths.file, "exec", dont_inherit=True)
        check_undeclared_lines(source)
        tree = ast.parse(source)  # This can't wait, since the script may change how Python parses.
    except (SyntaxError, ValueError, RecursionError, MemoryError) as error:
        error.filename = None
        return Outcome.invalid(describe(error))

    outline = Outline(tree, source)
    try:
        code, cause = watch_cause(code, outline, watch)
    except NoStatement as error:
        return Outcome.no_statement(*error.args)

    use_of_random, sandbox = watch_random(paths.file), SandboxWatch(paths)
    sandbox.install()

    # The first ending counts: the script's own, or the step counter's.
    endings = queue.SimpleQueue()

    def run_to_end():
        try:
            limit_memory(megabytes)
            end_count = count_steps(paths.file, max_steps, lambda: endings.put(Outcome.out_of_steps))
            raised = execute(code, source, paths)
            endings.put(outcome_of(raised, paths.file, outline, end_count, use_of_random, sandbox, cause))
        except MemoryError:
            endings.put(Outcome.out_of_memory)
        except BaseException:
            # The script broke something that this file relies on.
            endings.put(Outcome.broke_python)

    threading.Thread(target=run_to_end, daemon=True).start()
    return endings.get()


def decode(source):
    try:
        return printable(source.decode(encoding_of(source)))
    except (SyntaxError, ValueError, LookupError):
        return None


class NoStatement(Exception):
    """Has the span of lines that meets none."""


def watch_cause(code, outline, watch):
    """Returns the code to run, and a function that gives a Crash's fields for what's watched."""
    if not (watch.lines or watch.exact):
        return code, lambda _raised, _failing: {}

    # Each run pays for its imports, so the others are spared these.
    from held_variables import held_variables, scopes_of
    from kept_statements import report_statements
    from statement_probes import Reached, with_probes

    kept = set()
    for span in watch.lines:
        if not (statements := outline.covering(span)):
            raise NoStatement(span)
        kept |= statements
    code, reached = with_probes(code, outline, kept) if kept else (code, Reached())

    def cause(raised, failing):
        if not watch.exact:
            return dict(kept=report_statements(outline, kept, reached.among(kept)))

        around = outline.around(failing)
        return dict(
            # These have no probes, but the failure shows that they ran.
            kept=report_statements(outline, {*kept, failing, *around}, {*reached.among(kept), failing, *around}),
            held=held_variables(failing, around, scopes_of(frames_to_failure(raised, code.co_filename), code)),
        )

    return code, cause


class Seeds:
    """Counts the seeds that each of the script's calls has given, even through a library."""

    def __init__(self):
        self.counts = Counter()  # By the call's point, or None.

    def note(self, script_file):
        self.counts[calling_point(script_file)] += 1

    def seedings(self, outline):
        counts = list(self.counts.items())  # The script's other threads may still be running.
        return [Seeding(point and place_of(outline.statement_at(point)), count) for point, count in counts]


def watch_random(script_file):
    """Returns a function that gives a Crash's fields for the seeds so far, and the draws that had none."""
    seeds = Seeds()
    chance_states = set()  # The states that generators got for want of a seed.
    unseeded = {}  # By its id, each generator that was put in one of those, and which one.
    was_drawn_from = drew_before_seed = False
    resetting = threading.RLock()

    def state_of(generator):
        return hash(plain_getstate(generator))

    def has_moved(generator, state):
        return state_of(generator) != state

    def has_drawn():
        return was_drawn_from or any(has_moved(*entry) for entry in list(unseeded.values()))

    def note_seed():
        nonlocal was_drawn_from, drew_before_seed
        if not seeds.counts:  # The watch starts again at the first seed.
            drew_before_seed, was_drawn_from = has_drawn(), False
            for generator, _ in list(unseeded.values()):
                unseeded[id(generator)] = generator, state_of(generator)
        seeds.note(script_file)

    def before_reset(generator):
        nonlocal was_drawn_from
        if id(generator) in unseeded:
            was_drawn_from |= has_moved(*unseeded.pop(id(generator)))

    def after_reset(generator):
        if (state := state_of(generator)) in chance_states:
            unseeded[id(generator)] = generator, state

    plain_seed, plain_getstate, plain_setstate = random.Random.seed, random.Random.getstate, random.Random.setstate

    # These have the plain methods' names and parameters, which a TypeError quotes.
    @functools.wraps(plain_seed)
    def seed(self, a=None, version=2):
        with resetting:
            before_reset(self)
            plain_seed(self, a, version)
            if a is None:
                chance_states.add(state_of(self))
                after_reset(self)
            else:
                note_seed()

    @functools.wraps(plain_getstate)
    def getstate(self):
        state = plain_getstate(self)
        if id(self) in unseeded:
            chance_states.add(hash(state))
        return state

    # Copying or unpickling a generator makes one with no seed, and then calls this.
    @functools.wraps(plain_setstate)
    def setstate(self, state):
        with resetting:
            before_reset(self)
            plain_setstate(self, state)
            after_reset(self)
            if id(self) not in unseeded:
                note_seed()

    random.Random.seed, random.Random.getstate, random.Random.setstate = seed, getstate, setstate
    shared = random.random.__self__
    random.seed, random.getstate, random.setstate = shared.seed, shared.getstate, shared.setstate
    random.seed()
    return lambda outline: dict(
        drew_unseeded=drew_before_seed or has_drawn(),
        drew_past_seed=bool(seeds.counts) and has_drawn(),
        seedings=seeds.seedings(outline),
    )


def may_see_set_order(tree):
    """Whether the script makes a set, other than just to sort it, count it or look something up in it."""
    sets, harmless = set(), set()
    for node in nodes_of(tree):
        match node:
            case ast.Set() | ast.SetComp() | ast.Name("set" | "frozenset"):
                sets.add(node)
            case ast.BinOp(left, _, right) if is_dict_view(left) or is_dict_view(right):
                sets.add(node)
            case ast.Call(ast.Name("sorted" | "len"), [items], []) | ast.Compare(_, [ast.In() | ast.NotIn()], [items]):
                harmless.add(items.func if isinstance(items, ast.Call) else items)
    return bool(sets - harmless)


def nodes_of(tree):
    """`ast.walk` won't do, since it imports a module each time that it's called."""
    nodes = [tree]
    for node in nodes:
        nodes += ast.iter_child_nodes(node)
    return nodes


def is_dict_view(node):
    return isinstance(node, ast.Call) and isinstance(node.func, ast.Attribute) and node.func.attr in ("keys", "items")


def outcome_of(raised, script_file, outline, end_count, use_of_random, sandbox, cause):
    if raised is None:
        return Outcome.finished
    if (refusal := sandbox.refusal_for(raised)) is not None:
        return refusal

    error = unpack(raised)[-1]
    failing = outline.statement_at(failing_point(raised, script_file))
    return Outcome.crashed(Crash(
        kind=kind_of(error),
        group=None if error is raised else kind_of(raised),
        message=message_of(raised, script_file),
        is_own_raise=is_own_raise(raised, script_file),
        place=place_of(failing),
        steps=end_count(),
        may_see_set_order=may_see_set_order(outline.tree),
        **use_of_random(outline),
        **cause(raised, failing),
    ))
