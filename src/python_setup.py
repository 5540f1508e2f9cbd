"""Sets up this Python so that a script runs as it would under `python SCRIPT`, but silently and in limited memory."""
import functools
import linecache
import operator
import os
import resource
import site
import sys
import types

from decoding import lines_of
from script_modules import hide_modules, search_first_in


class ScriptPaths:
    def __init__(self, path):
        self.as_given = os.fsdecode(path)
        self.file = os.fsdecode(os.path.join(os.getcwdb(), path))  # Python leaves any `..` and links in this.
        self.folder = os.path.dirname(os.path.realpath(self.file))


def silence_output():
    nowhere = os.open(os.devnull, os.O_WRONLY)
    os.dup2(nowhere, 1)
    os.dup2(nowhere, 2)


def limit_memory(megabytes):
    resource.setrlimit(resource.RLIMIT_DATA, (megabytes << 20, resource.getrlimit(resource.RLIMIT_DATA)[1]))


def execute(code, source, paths):
    """Runs the code as the main module, and returns the error that it raised, if any."""
    module = sys.modules["__main__"] = types.ModuleType("__main__")

    # With its real path, the script is denied a file that's beside it, and misses one that isn't.
    # It gets a copy, or code that it compiles under `__file__` would be taken for its own (see script_frames.py).
    module.__file__ = os.fsdecode(os.fsencode(paths.file))
    sys.argv = [paths.as_given]
    search_first_in(paths.folder)

    # This is where `inspect` and `doctest` look for the script's text.
    linecache.cache[paths.file] = len(source), None, lines_of(source), paths.file

    # This Python starts without `exit`, `quit`, `help` and `license`, but the user's has them.
    site.setquit()
    site.sethelper()
    site.setcopyright()
    hide_modules()
    make_room = discount_depth(own_depth())
    try:
        exec(code, module.__dict__)
    except SystemExit:
        return None
    except BaseException as error:
        return error
    finally:
        make_room()
    return None


def own_depth():
    """Returns the depth that isn't the script's: the frames below it, `exec`, and the step counter's two hooks."""
    frames, frame = 0, sys._getframe(1)
    while frame:
        frames, frame = frames + 1, frame.f_back
    return frames + 3


def discount_depth(depth):
    """Leaves this many calls out of the recursion limit, even one that the script sets.

    Returns a function that raises a low limit again, so that there's room to report the outcome.
    """
    plain_set, script_limit = sys.setrecursionlimit, sys.getrecursionlimit()

    def set_limit(limit):
        nonlocal script_limit
        limit = operator.index(limit)
        plain_set(limit + depth if 0 < limit < 2**31 - depth else limit)
        script_limit = limit

    set_limit(script_limit)
    replace_in_sys("setrecursionlimit", set_limit)
    replace_in_sys("getrecursionlimit", lambda: script_limit)
    return lambda: set_limit(max(script_limit, 1000))


def replace_in_sys(name, replacement):
    """Python's own function still gets a call with the wrong arguments, so that the error has its words."""
    plain = getattr(sys, name)

    @functools.wraps(plain)
    def call(*arguments, **keywords):
        fits = not keywords and len(arguments) == replacement.__code__.co_argcount
        return (replacement if fits else plain)(*arguments, **keywords)

    setattr(sys, name, call)
