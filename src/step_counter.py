"""Counts a script's steps, and stops it at the limit."""
import sys
import threading

from python_setup import replace_in_sys

NO_TRACING = "it sets a trace function, which would stop the step counter"


def count_steps(script_file, max_steps, report_overrun):
    """Counts each line of the script that runs from now on. Returns a function that ends the count, and gives it.

    A thread that goes past the limit is put to sleep for good. An exception wouldn't do, since the
    script could catch it, and then carry on or raise the very error that is being looked for.
    """
    steps, is_counting = 0, True

    def on_call(frame, _event, _argument):
        return on_event if frame.f_code.co_filename is script_file else None

    def on_event(_frame, event, _argument):
        nonlocal steps
        if event == "line":
            steps += 1
            if steps > max_steps:
                report_overrun()
                threading.Event().wait()
        return on_event

    # Python itself turns tracing off when a RecursionError strikes in a trace function. This stops
    # that too, so a script that catches the error is still counted.
    def keep_counting(event, _arguments):
        if event == "sys.settrace" and is_counting and sys.gettrace() is on_call:
            raise RuntimeError(NO_TRACING)

    sys.addaudithook(keep_counting)
    threading.settrace(on_call)
    sys.settrace(on_call)

    # `doctest` puts back the trace function that it found, which does no harm.
    plain_settrace = sys.settrace
    replace_in_sys("settrace", lambda function: None if function is sys.gettrace() else plain_settrace(function))

    # Reading large values takes several times as long while there's a trace function.
    def end_count():
        nonlocal is_counting
        is_counting = False
        plain_settrace(None)
        return steps

    return end_count
