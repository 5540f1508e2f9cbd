# files: src/cuts src/decoding.py src/spelling.py
# Only the standard library is used.
