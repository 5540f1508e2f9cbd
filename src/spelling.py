"""Chooses how literals are written, where ast would make them larger or can't write them at all."""
import ast
import io
import tokenize

from cuts.tree import sites
from decoding import lines_of


def spell_literals(tree, source):
    """`source` is what the tree was parsed from, before it was cut."""
    lines = [line.encode() for line in lines_of(source)]  # ast counts columns in UTF-8.
    in_f_string = set()
    for site in sites(tree):
        if isinstance(site.parent, ast.JoinedStr) or site.parent in in_f_string:
            in_f_string.add(site.node)
        elif isinstance(site.node, (ast.Constant, ast.JoinedStr)):
            if text := as_table(site.node) or as_it_was(site.node, lines):
                # ast has no node for source that's already written, but it copies a name as it is.
                site.replace(ast.Name(text))


def as_table(literal):
    """Writes a table in a string as lines. On one line it's unreadable, and its escapes make it larger."""
    text = getattr(literal, "value", None)
    is_plain_table = (
        isinstance(text, str)
        and text.count("\n") > 2  # With fewer, the escapes are no longer than the extra quotes.
        and text.replace("\n", "").replace("\t", "").isprintable()
        and "\\" not in text
        and "'''" not in text
        and not text.endswith("'")
    )
    return f"'''{text}'''" if is_plain_table else None


def as_it_was(literal, lines):
    """Returns the script's own spelling, such as `1e15`, if that beats ast's and no cut has changed its meaning."""
    text = text_at(literal, lines)
    if ast_does_as_well(literal, text):
        return None
    try:
        # A string may be in several pieces, with comments between them.
        tokens = tokenize.generate_tokens(io.StringIO(f"({text})").readline)
        text = " ".join(token.string for token in tokens if token.type in (tokenize.NUMBER, tokenize.STRING))
        return text if meaning_of(ast.parse(text, mode="eval").body) == meaning_of(literal) else None
    except (SyntaxError, tokenize.TokenError):
        return None  # It was made up by a cut or taken out of an f-string, so its line and column are wrong.


def text_at(node, lines):
    spanned = lines[node.lineno - 1:node.end_lineno]
    end = sum(map(len, spanned[:-1])) + node.end_col_offset
    return b"".join(spanned)[node.col_offset:end].decode(errors="replace")


def ast_does_as_well(literal, text):
    try:
        return len(repr(literal.value) if isinstance(literal, ast.Constant) else ast.unparse(literal)) <= len(text)
    except ValueError:
        return False


def meaning_of(literal):
    return (type(literal.value), literal.value) if isinstance(literal, ast.Constant) else ast.dump(literal)
