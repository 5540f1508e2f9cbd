"""Words an error's class and message as a partner will see them, and says whether the script chose those words."""
import opcode
import re
import sys

from script_frames import unpack, whole_traceback, with_causes

# What a `raise` itself says if it can't make an error of what it's given, such as a class that needs arguments.
FAILED_RAISE = (
    r"exception(s| causes) must derive from BaseException$"
    r"|calling .* should have returned an instance of BaseException"
    r"|\S+\(\) (missing \d+ required (positional|keyword-only) argument|takes 0 positional|should return None)"
    r"|\S+ takes exactly \d+ arguments \(0 given\)$"
)

# Any other number is the script's data.
ADDRESS = r" at 0x([0-9a-f]{6,}(?=>)|[1-9a-f][0-9a-f]{11}\b)"

# Which modules are built in, and so have no location, also differs from one Python to another.
IMPORT_WITH_PATH = rf"(cannot import name '[^']*' from '(\w+)[^']*') \((unknown location|{re.escape(sys.prefix)}[^)]*)\)"
TOO_DEEP = "maximum recursion depth exceeded"


def kind_of(error):
    kind = type(error)
    if kind.__module__ == "builtins":
        return kind.__qualname__
    return printable(f"{kind.__module__}.{kind.__qualname__}")


def message_of(raised, script_file):
    """Python's own recursion error stops at "exceeded", even where another error quotes it.

    The rest depends on which call meets the limit, and here that's often the step counter's.
    """
    message = describe(unpack(raised)[-1])
    for error in with_causes(raised):
        if type(error) is RecursionError and error.__traceback__ and not is_own_raise(error, script_file):
            if (whole := describe(error)).startswith(TOO_DEEP):
                message = message.replace(whole, TOO_DEEP)
    return message


def describe(error):
    """Returns the error's message without objects' addresses or standard modules' paths, which differ for a partner."""
    try:
        message = str(error)
    except BaseException:
        return "(its message can't be printed)"

    # `decimal` gives its reasons as a list of classes, which would be taken for data that a cut may change.
    if type(error).__module__ == "decimal":
        message = ", ".join(re.findall(r"<class 'decimal\.(\w+)'>", message)) or message

    # Most runs are spared compiling these patterns.
    if "cannot import" in message:
        message = re.sub(IMPORT_WITH_PATH, lambda found: found[1 if found[2] in sys.stdlib_module_names else 0], message)
    if " at 0x" in message:
        message = re.sub(ADDRESS, "", message)
    return printable(message)


def printable(text):
    return text.encode("utf-8", "backslashreplace").decode()


def is_own_raise(raised, script_file):
    """Whether the error began at one of the script's `raise` statements, as what that meant to throw."""
    # Raising an error again leaves the far end of its traceback as it was.
    start = whole_traceback(raised)[-1]
    code = start.tb_frame.f_code
    return (
        code.co_filename is script_file
        and code.co_code[start.tb_lasti] == opcode.opmap["RAISE_VARARGS"]
        and not re.match(FAILED_RAISE, describe(unpack(raised)[-1]))
    )
