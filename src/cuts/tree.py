"""What the kinds of cut share."""
import ast

from outline import branches, clauses, direct_blocks


class Site:
    """Where a node is in the tree. `statement` is the nearest one, which may be the node itself."""

    __slots__ = ("node", "parent", "field", "statement")

    def __init__(self, node, parent, field, statement):
        self.node, self.parent, self.field, self.statement = node, parent, field, statement

    def replace(self, new):
        holder = getattr(self.parent, self.field)
        if isinstance(holder, list):
            holder[holder.index(self.node)] = new
        else:
            setattr(self.parent, self.field, new)


def sites(root):
    """Yields the site of each node below the root, parents first."""
    pending = [Site(root, None, None, root)]
    while pending:
        site = pending.pop()
        if site.parent is not None:
            yield site
        for field, value in reversed(list(ast.iter_fields(site.node))):
            for child in reversed(value) if isinstance(value, list) else [value]:
                if isinstance(child, ast.AST):
                    pending.append(Site(child, site.node, field, child if isinstance(child, ast.stmt) else site.statement))


def open_sites(tree):
    """Yields the sites that aren't part of a kept statement."""
    return (site for site in sites(tree) if not site.statement.is_kept)


def blocks(node):
    """Yields each list of statements at or below the node, outer ones first."""
    yield from filter(None, direct_blocks(node).values())
    for child in ast.iter_child_nodes(node):
        if branches(child):
            yield from blocks(child)


def statements(node):
    return [statement for block in blocks(node) for statement in block]


def chunks(count):
    """Yields a position and a slice for all of the items, then each half, and so on down to each item.

    Later ones come first, so that a statement is tried after those that may need it.
    """
    size = 1 << max(count - 1, 0).bit_length()
    while size:
        for start in reversed(range(0, count, size)):
            if start + size // 2 < count:  # Otherwise the next size has the same slice.
                yield (-size, -start), slice(start, start + size)
        size //= 2


def with_origin(statement, origin):
    statement.origin = origin
    return statement


def fill_empty_bodies(tree):
    for block in blocks(tree):
        for statement in block:
            for part in [statement, *clauses(statement)]:
                if getattr(part, "body", None) == []:
                    part.body.append(with_origin(ast.Pass(), None))


def describe(affected, change):
    """Puts the original lines of the affected statements in front of a change's description."""
    lines = [statement.origin.line for statement in affected if statement.origin]
    if not lines:
        return change
    first, last = min(lines), max(lines)
    return f"line {first}: {change}" if first == last else f"lines {first}-{last}: {change}"


def quote(node, width=40):
    """Returns the start of the node's source."""
    text = ast.unparse(ast.fix_missing_locations(node)).strip().partition("\n")[0]
    return f"`{text}`" if len(text) <= width else f"`{text[:width - 3]}...`"
