"""Lets a script reach only the modules that it would have in plain Python. test/imports.py checks both lists."""
import collections
import os
import sys
from importlib import _bootstrap
from types import SimpleNamespace

# What Python has loaded before a script starts, if no packages are installed.
AT_START = """
    __main__ _abc _codecs _collections_abc _frozen_importlib _frozen_importlib_external _imp _io _signal _sitebuiltins
    _stat _thread _warnings _weakref abc builtins codecs encodings genericpath io marshal os posix posixpath site stat
    sys time zipimport
""".split()

# The modules that a script shares with the runner once it imports them, and what each of them brings in. The runner
# has set up `linecache`, `random` and `threading`. Loading the others twice would add a third to the time of a run.
SHARED = {
    "_weakrefset": ["types"],
    "ast": ["_ast", "contextlib", "enum"],
    "bisect": ["_bisect"],
    "collections": ["_collections", "itertools", "keyword", "operator", "reprlib"],
    "contextlib": ["functools"],
    "enum": ["functools"],
    "functools": ["_functools", "collections", "types"],
    "linecache": ["tokenize"],
    "opcode": ["_opcode"],
    "operator": ["_operator"],
    "random": ["_random", "_sha512", "bisect", "itertools", "math", "operator", "warnings"],
    "re": ["_sre", "copyreg", "enum", "re._casefix", "re._compiler", "re._constants", "re._parser"],
    "reprlib": ["itertools"],
    "threading": ["_weakrefset", "functools"],
    "tokenize": ["re", "token"],
}


def hide_modules():
    """The runner can go on using its modules, but mustn't import any more: the script may have broken imports."""
    hidden = {name: sys.modules.pop(name) for name in list(sys.modules) if name.partition(".")[0] not in AT_START}
    shared = set(SHARED).union(*SHARED.values()) & hidden.keys()
    vars(collections).pop("abc", None)

    def load(spec):
        if spec.name not in shared:
            return plain_load(spec)

        shared.remove(spec.name)
        module = sys.modules[spec.name] = hidden[spec.name]
        for name in SHARED.get(spec.name, []):
            __import__(name)
        return module

    # Every import ends here, once its module has been found. A finder of our own would show in the module's spec.
    plain_load, _bootstrap._load_unlocked = _bootstrap._load_unlocked, load

    # Python passes over frames from that file when it says where a warning came from.
    load.__code__ = load.__code__.replace(co_filename=plain_load.__code__.co_filename)


def search_first_in(folder):
    """Leaves just the script's folder and the standard library on the path."""
    sys.path[:] = [folder, *(entry for entry in sys.path if entry.startswith(sys.prefix))]

    # None of the user's modules can be imported, and a standard one mustn't stand in for it.
    def find_spec(name, _target=None):
        if name in sys.stdlib_module_names:
            for file in [f"{folder}/{name}/__init__.py", f"{folder}/{name}.py"]:
                if os.path.isfile(file):
                    raise ModuleNotFoundError(f"it imports {file}", name=name)

    sys.path_importer_cache[folder] = SimpleNamespace(find_spec=find_spec)
