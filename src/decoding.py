"""Reads a script's bytes as text, for the runner and the cutter."""
import io
import tokenize


def encoding_of(source):
    # Python lets a comment have bytes that aren't in the script's encoding, though `tokenize` doesn't.
    encoding, _ = tokenize.detect_encoding(io.BytesIO(source.decode(errors="replace").encode()).readline)
    return encoding


def lines_of(source):
    return io.TextIOWrapper(io.BytesIO(source), encoding_of(source), errors="replace").readlines()
