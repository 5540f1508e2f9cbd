"""Finds the variables that --exact holds, and their values once the script has stopped."""
import ast
import builtins
import types
from collections import ChainMap, namedtuple

from kept_statements import own_children, own_parts
from stet import Variable
from value_digest import digest

COMPREHENSIONS = ("<listcomp>", "<setcomp>", "<dictcomp>", "<genexpr>")

Scope = namedtuple("Scope", "code frame")


def held_variables(statement, around, scopes):
    """`around` has the statements around the failing one, and `scopes` is from `scopes_of`. Both go outward."""
    reads = set(names_read(statement))
    for outer in around:
        if isinstance(outer, (ast.FunctionDef, ast.AsyncFunctionDef)):
            break
        if isinstance(outer, ast.If):
            reads.update(names_read(outer.test))

    owner = next((outer.name for outer in around if isinstance(outer, ast.ClassDef)), "")
    reads = {(mangled(name, owner), where) for name, where in reads}

    # Each of these is a name, and how many scopes out the search for it starts.
    wanted, level = set(), 0
    while (code := scopes[level].code).co_name in (*COMPREHENSIONS, "<lambda>"):
        for name in code.co_varnames + code.co_cellvars:
            if (name, "own") in reads or (code.co_name in COMPREHENSIONS and name.isidentifier()):
                wanted.add((name, level))
        level += 1

    # A lambda or a comprehension can't see the variables of a class that it's in.
    is_class = not is_function(code) and level + 1 < len(scopes)
    for name, where in reads:
        if where != "own":
            wanted.add((name, level + 1 if is_class and where == "nested" else level))

    return [Variable(name, look_up(name, scopes, start)) for name, start in sorted(wanted)]


def names_read(root):
    """Yields each name, with "direct", with "nested" if it's in a lambda or a comprehension, or "own" if that binds it."""
    pending = [(root, None)]
    while pending:
        node, bound = pending.pop()
        outside, inside, new = own_children(node), [], []
        match node:
            case ast.Name(name, ast.Load()) | ast.AugAssign(ast.Name(name)):
                yield name, "direct" if bound is None else "own" if name in bound else "nested"
            case ast.Lambda(parameters, body):
                outside, inside = [parameters], [body]
                new = [part.arg for part in own_children(parameters) if isinstance(part, ast.arg)]
                new += [part.target.id for part in own_parts(body) if isinstance(part, ast.NamedExpr)]
            case ast.ListComp() | ast.SetComp() | ast.DictComp() | ast.GeneratorExp():
                first = node.generators[0]
                outside, inside = [first.iter], [first.target, *first.ifs, *(part for part in outside if part is not first)]
                targets = [part for loop in node.generators for part in own_parts(loop.target)]
                new = [part.id for part in targets if isinstance(part, ast.Name) and isinstance(part.ctx, ast.Store)]
        pending += [(part, bound) for part in outside] + [(part, {*(bound or ()), *new}) for part in inside]


def mangled(name, owner):
    """In a class `Well`, Python takes `__depth` to mean `_Well__depth`."""
    is_private = name.startswith("__") and not name.endswith("__") and owner.lstrip("_")
    return f"_{owner.lstrip('_')}{name}" if is_private else name


def scopes_of(frames, script):
    """Returns the last frame's code and each piece of code around it, with the latest of the frames that ran it, if any."""
    parent_of, pending = {}, [script]
    for code in pending:
        for inner in code.co_consts:
            if isinstance(inner, types.CodeType):
                parent_of[id(inner)] = code
                pending.append(inner)

    frame_of = {id(frame.f_code): frame for frame in frames}
    scopes, code = [], frames[-1].f_code
    while code:
        scopes.append(Scope(code, frame_of.get(id(code))))
        code = parent_of.get(id(code))
    return scopes


def is_function(code):
    return code.co_flags & 1  # This is CO_OPTIMIZED, but `inspect` is slow to import.


def look_up(name, scopes, level):
    """Returns a digest of the value that the scope at this level sees, or None if it sees none."""
    # A closure still has its variables after the function that made it has returned.
    start = level
    while start and is_function(scopes[level].code) and name in scopes[start - 1].code.co_freevars:
        start -= 1

    for at, (code, frame) in enumerate(scopes[start:], start):
        if is_function(code) and name not in code.co_varnames + code.co_cellvars + code.co_freevars:
            break
        if (is_function(code) or at == level) and frame and name in frame.f_locals:
            return digest(frame.f_locals[name])
        if is_function(code) and (frame or name not in code.co_freevars):
            return None

    outer = ChainMap(scopes[0].frame.f_globals, vars(builtins))
    return digest(outer[name]) if name in outer else None
