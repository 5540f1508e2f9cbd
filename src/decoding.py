"""Reads a script's bytes as text, for the runner and the cutter."""
import io
import tokenize


def lines_of(source):
    # Python lets a comment have bytes that aren't in the script's encoding, though `tokenize` doesn't.
    encoding, _ = tokenize.detect_encoding(io.BytesIO(source.decode(errors="replace").encode()).readline)
    return io.TextIOWrapper(io.BytesIO(source), encoding, errors="replace").readlines()
