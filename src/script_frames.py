"""Finds the script's own frames on the stack and in an error's traceback, and the points that they had reached.

`script_file` is the name that the script was compiled under. Its own code is known by having that very object
as its file's name, since the script may compile other code under an equal one.
"""
import opcode
import sys

# By the id of each piece of code, which is slow to hash or to list if it's long. An entry keeps its code alive.
listed_locations = {}


def point_of(code, offset):
    """Returns the line and the column of the instruction at this offset. The line is None if it has none."""
    if id(code) not in listed_locations:
        listed_locations[id(code)] = code, list(code.co_positions())
    _, locations = listed_locations[id(code)]
    line, _, column, _ = locations[offset // 2]
    return line, column or 0


def calling_frame(script_file):
    """Returns the script's innermost frame in this thread, if it has one."""
    frame = sys._getframe()
    while frame and frame.f_code.co_filename is not script_file:
        frame = frame.f_back
    return frame


def calling_point(script_file):
    """Returns the point that the script has reached in this thread, if any."""
    if not (frame := calling_frame(script_file)):
        return None
    line, column = point_of(frame.f_code, frame.f_lasti)
    return line and (line, column)


def failing_point(raised, script_file):
    """Returns the point that was running in the innermost of the script's own frames."""
    entry = failing_entry(raised, script_file)
    return point_of(entry.tb_frame.f_code, entry.tb_lasti)


def frames_to_failure(raised, script_file):
    entries = whole_traceback(raised)
    return [entry.tb_frame for entry in entries[:entries.index(failing_entry(raised, script_file)) + 1]]


def failing_entry(raised, script_file):
    return next(entry for entry in reversed(whole_traceback(raised)) if can_be_blamed(entry, script_file))


def can_be_blamed(entry, script_file):
    code = entry.tb_frame.f_code
    if code.co_filename is not script_file:
        return False

    # The step counter can meet the recursion limit in a call that hasn't begun. That's the caller's error.
    line, _ = point_of(code, entry.tb_lasti)
    return line and code.co_code[entry.tb_lasti] != opcode.opmap["RESUME"]


def whole_traceback(raised):
    """Returns the entries from the outermost inward. A group's are followed by those of its first error.

    An error can be put in a group without being raised, and then only the group has any.
    """
    return [entry for error in unpack(raised) for entry in traceback_of(error)]


def traceback_of(error):
    entry = error.__traceback__
    while entry is not None:
        yield entry
        entry = entry.tb_next


def unpack(error):
    """Returns the error, and if it's a group its first member, and so on down to one that isn't a group."""
    return [error, *unpack(error.exceptions[0])] if isinstance(error, BaseExceptionGroup) else [error]


def with_causes(error):
    """Yields the error, and every one that led to it or is grouped in it."""
    pending, seen = [error], set()
    while pending:
        error = pending.pop()
        if error is not None and id(error) not in seen:
            seen.add(id(error))
            yield error
            pending += [error.__cause__, error.__context__]
            if isinstance(error, BaseExceptionGroup):
                pending += error.exceptions
