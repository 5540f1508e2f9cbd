"""Cuts inside a statement: replaces something with one of its own parts, or leaves a part out."""
import ast
from functools import partial

from .tree import describe, open_sites, quote, with_origin

# The lists that can lose an item, and the fewest items that each may be left with.
LISTS = {
    ast.Assign: {"targets": 1},
    ast.BoolOp: {"values": 2},
    ast.Call: {"args": 0, "keywords": 0},
    ast.ClassDef: {"decorator_list": 0, "bases": 0, "keywords": 0},
    ast.FunctionDef: {"decorator_list": 0},
    ast.Global: {"names": 1},
    ast.Import: {"names": 1},
    ast.ImportFrom: {"names": 1},
    ast.JoinedStr: {"values": 0},
    ast.Match: {"cases": 1},
    ast.Try: {"handlers": 0},
    ast.With: {"items": 1},
    ast.comprehension: {"ifs": 0},
}
OPTIONAL_PARTS = {
    ast.Assert: "msg",
    ast.FormattedValue: "format_spec",
    ast.FunctionDef: "returns",
    ast.Raise: "cause",
    ast.arg: "annotation",
}


def cuts(tree):
    for index, site in enumerate(open_sites(tree)):
        for stage, cuts_at in enumerate([replacements, omissions]):
            for choice, cut in enumerate(cuts_at(site)):
                yield (index, stage, choice), cut


def replacements(site):
    node = site.node
    if is_value(node) and site.field != "format_spec":
        # A part's parts are tried too, for when a whole call has to go, as in `f(x).total`.
        near = list(parts(node))
        for part in near + [inner for part in near for inner in parts(part)]:
            yield partial(replace, site, part)
    elif isinstance(node, ast.stmt) and not isinstance(node, ast.Expr):
        for part in parts(node):
            yield partial(replace, site, with_origin(ast.Expr(part), node.origin))
        if isinstance(node, ast.AnnAssign) and node.value:
            yield partial(replace, site, with_origin(ast.Assign([node.target], node.value), node.origin))


def is_value(node):
    """Whether the node is an expression that can stand by itself."""
    return (
        isinstance(node, ast.expr)
        and not isinstance(node, (ast.FormattedValue, ast.Slice, ast.Starred))
        and not isinstance(getattr(node, "ctx", None), (ast.Store, ast.Del))
    )


def parts(node):
    """Yields the outermost values inside the node, apart from those of the statements that it holds."""
    for child in ast.iter_child_nodes(node):
        if is_value(child):
            yield child
        elif not isinstance(child, ast.stmt):
            yield from parts(child)


def replace(site, new):
    site.replace(new)
    return describe([site.statement], f"replaced {quote(site.node)} with {quote(new)}")


def omissions(site):
    for field, fewest in LISTS.get(type(site.node), {}).items():
        items = getattr(site.node, field)
        if len(items) > fewest:
            for at in range(len(items)):
                yield partial(omit_item, site, items, at)

    field = OPTIONAL_PARTS.get(type(site.node))
    if field and getattr(site.node, field):
        yield partial(omit_part, site, field)


def omit_item(site, items, at):
    item = items.pop(at)
    return describe([site.statement], f"left out {quote(ast.Name(item) if isinstance(item, str) else item)}")


def omit_part(site, field):
    part = getattr(site.node, field)
    setattr(site.node, field, None)
    return describe([site.statement], f"left out {quote(part)}")
