"""Reads a script's bytes as text, for the runner and the cutter."""
import codecs
import io
import tokenize


def encoding_of(source):
    # Python lets a comment have bytes that aren't in the script's encoding, though `tokenize` doesn't.
    encoding, _ = tokenize.detect_encoding(io.BytesIO(source.decode(errors="replace").encode()).readline)
    return encoding


def lines_of(source):
    return io.TextIOWrapper(io.BytesIO(source), encoding_of(source), errors="replace").readlines()


def check_undeclared_lines(source):
    """Python won't run a file unless it's in UTF-8 as far as any declared encoding. `compile` lets comments off."""
    if source.startswith(codecs.BOM_UTF8):
        return

    lines = source.splitlines()
    for number, line in enumerate(lines, 1):
        may_declare = number == 1 or (number == 2 and tokenize.blank_re.match(lines[0]))
        if may_declare and tokenize.cookie_re.match(line.decode(errors="replace")):
            return
        try:
            line.decode()
        except UnicodeDecodeError:
            raise SyntaxError(f"it isn't in UTF-8, and no encoding is declared (line {number})") from None
