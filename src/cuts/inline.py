"""Puts a helper function's body, or a variable's literal value, where it's used."""
import ast
import copy
from collections import defaultdict
from functools import partial

from .tree import describe, sites, statements, with_origin


def cuts(tree):
    found = list(sites(tree))
    site_of = {site.node: site for site in found}
    uses = defaultdict(list)
    for site in found:
        if isinstance(site.node, ast.Name) and isinstance(site.node.ctx, ast.Load):
            uses[site.node.id].append(site)

    kept_names = {name for name, named in uses.items() if any(use.statement.is_kept for use in named)}

    # Names are matched with no regard to scope. If that changes what happens, the run will show it.
    for index, site in enumerate(found):
        match site.node:
            case ast.FunctionDef(name) | ast.Assign([ast.Name(name)]) if site.node.is_kept or name in kept_names:
                pass
            case ast.FunctionDef(name) if can_inline(site.node, uses[name]):
                calls = [site_of[use.parent] for use in uses[name]]
                yield (index,), partial(inline_helper, site, calls, site_of)
            case ast.Assign([ast.Name(name)], value) if uses[name] and is_inert(value):
                yield (index,), partial(inline_variable, site, uses[name])


def block_of(site):
    return getattr(site.parent, site.field)


def is_inert(value):
    """Whether the value is made of names and literals, and so has no error of its own to bring along."""
    match value:
        case ast.Name() | ast.Constant() | ast.UnaryOp(ast.USub(), ast.Constant(int() | float())):
            return True
        case ast.List(items) | ast.Tuple(items):
            return all(map(is_inert, items))
        case ast.Set(keys):
            return all(isinstance(key, ast.Constant) for key in keys)
        case ast.Dict(keys, items):
            return all(isinstance(key, ast.Constant) for key in keys) and all(map(is_inert, items))
    return False


def inline_variable(site, uses):
    block_of(site).remove(site.node)
    for use in uses:
        if use.statement is not site.node:  # In `x = [x]`, the value would come to hold itself.
            use.replace(site.node.value)
    return describe([site.node], f"inlined the variable `{site.node.targets[0].id}`")


def can_inline(helper, uses):
    inside = set(statements(helper))
    return uses and all(
        isinstance(use.parent, ast.Call)
        and use.field == "func"
        and use.statement not in inside
        and bind(helper.args, use.parent) is not None
        for use in uses
    )


def bind(parameters, call):
    """Returns the value of each parameter in this call, or None if they don't simply pair up."""
    positional = [parameter.arg for parameter in parameters.posonlyargs + parameters.args]
    keyword_only = [parameter.arg for parameter in parameters.kwonlyargs]
    if len(call.args) > len(positional) or any(isinstance(value, ast.Starred) for value in call.args):
        return None

    values = dict(zip(positional, call.args))
    values.update((keyword.arg, keyword.value) for keyword in call.keywords)
    for name, default in [*zip(positional[::-1], parameters.defaults[::-1]), *zip(keyword_only, parameters.kw_defaults)]:
        if default is not None:
            values.setdefault(name, default)
    return values if values.keys() == {*positional, *keyword_only} else None


def inline_helper(site, calls, site_of):
    """Runs the helper's statements just before each caller's, so that all of them keep their origins."""
    helper = site.node

    # An argument's own calls are replaced before it's moved, and have to end up ahead of it.
    for call in reversed(calls):
        caller = call.statement
        body = [copy.deepcopy(line) for line in helper.body if not isinstance(line, (ast.Global, ast.Nonlocal))]
        result = body.pop() if body and isinstance(body[-1], ast.Return) else None
        steps = bindings(helper, call.node, caller) + body
        block = block_of(site_of[caller])
        at = block.index(caller)

        if call.parent is caller and isinstance(caller, ast.Expr):
            block[at:at + 1] = steps + ([with_origin(ast.Expr(result.value), result.origin)] if has_value(result) else [])
        elif call.parent is caller and is_plain_assignment(caller):
            block[at:at + 1] = steps + [store_result(caller.targets[0].id, result)]
        else:
            # The helper's name is free now, so it holds the result.
            block[at:at] = steps + [store_result(helper.name, result)]
            call.replace(ast.Name(helper.name))

    block_of(site).remove(helper)
    return describe([helper, *statements(helper)], f"inlined the helper `{helper.name}`")


def bindings(helper, call, caller):
    passed = call.args + [keyword.value for keyword in call.keywords]
    return [
        assign(name, value, caller.origin if value in passed else helper.origin)
        for name, value in bind(helper.args, call).items()
        if not (isinstance(value, ast.Name) and value.id == name)
    ]


def has_value(result):
    return result is not None and result.value is not None


def is_plain_assignment(statement):
    return isinstance(statement, ast.Assign) and [type(target) for target in statement.targets] == [ast.Name]


def store_result(name, result):
    return assign(name, result.value, result.origin) if has_value(result) else assign(name, ast.Constant(None), None)


def assign(name, value, origin):
    return with_origin(ast.Assign([ast.Name(name)], value), origin)
