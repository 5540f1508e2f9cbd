"""Recognizes the errors that a script only has because of the sandbox, or its limit on memory."""
import errno
import os
import sys

from error_text import describe, kind_of
from script_frames import calling_frame, traceback_of, with_causes
from step_counter import NO_TRACING
from stet import Outcome

LIBRARY_DENIED = "cannot open shared object file: Permission denied"

# What's said because a script here has no files, users or trace function, and isn't on the main thread.
SANDBOX_MESSAGES = {
    "FileNotFoundError": ["No usable temporary directory"],
    "KeyError": ["getpwuid()"],
    "OSError": [LIBRARY_DENIED],
    "RuntimeError": ["only works in main thread", "There is no current event loop", NO_TRACING],
    "ValueError": ["only works in main thread"],
    "sqlite3.OperationalError": ["unable to open database file"],
}


class SandboxWatch:
    """Notes the files that the script's latest call has tried to open.

    A library such as `shelve` catches a PermissionError, and then raises an error that has no trace of it.
    """

    def __init__(self, paths):
        self.paths = paths
        self.last_call = None  # The id of its code, and its offset there.
        self.opened = set()

    def install(self):
        # This runs for every audit event, and Python is slower to call a method as a hook.
        def on_audit(event, arguments):
            if event == "open" and not isinstance(arguments[0], int) and (frame := calling_frame(self.paths.file)):
                self.note_open(frame, os.fsdecode(arguments[0]))

        sys.addaudithook(on_audit)

    def note_open(self, frame, path):
        if (call := (id(frame.f_code), frame.f_lasti)) != self.last_call:
            self.last_call, self.opened = call, set()
        self.opened.add(path)

    def refusal_for(self, raised):
        """Returns the run's Outcome if the sandbox is behind this error, or None if it's the script's own."""
        for error in with_causes(raised):
            if is_out_of_memory(error):
                return Outcome.out_of_memory
            if is_from_sandbox(error):
                return Outcome.not_self_contained(describe(error))
            if is_missing_variable(error):
                return Outcome.not_self_contained(f"it reads the environment variable {describe(error)}")
            if denial := self.denial_behind(error):
                return Outcome.not_self_contained(describe(denial))
        return None

    def denial_behind(self, error):
        """Returns the PermissionError, if the call that raised this error was denied a file in the script's folder."""
        if self.last_call not in ((id(entry.tb_frame.f_code), entry.tb_lasti) for entry in traceback_of(error)):
            return None

        folder = self.paths.folder
        for path in self.opened - {self.paths.file}:  # Python opens that one to quote it in a warning.
            if os.path.isfile(path) and os.path.commonpath([folder, os.path.realpath(os.path.dirname(path))]) == folder:
                try:
                    open(path).close()
                except PermissionError as denial:
                    return denial
        return None


def is_out_of_memory(error):
    # Each thread's stack counts toward the limit.
    return isinstance(error, MemoryError) or (type(error) is RuntimeError and describe(error) == "can't start new thread")


def is_from_sandbox(error):
    """Whether the error is only there because files, signals, the network and installed packages are out of reach."""
    if any(message in describe(error) for message in SANDBOX_MESSAGES.get(kind_of(error), [])):
        return True
    if kind_of(error) == "socket.gaierror":  # No host's name can be looked up.
        return True
    if type(error) is UnicodeDecodeError:  # `ctypes` can't word its refusal if the path isn't in UTF-8.
        return error.object.endswith(LIBRARY_DENIED.encode())
    if isinstance(error, ModuleNotFoundError):
        return error.name is not None
    return isinstance(error, OSError) and error.errno in (errno.EACCES, errno.EPERM)


def is_missing_variable(error):
    """Whether the error is from a lookup in `os.environ`, which has next to nothing here."""
    lookup = os.environ.__getitem__.__code__
    return isinstance(error, KeyError) and any(entry.tb_frame.f_code is lookup for entry in traceback_of(error))
