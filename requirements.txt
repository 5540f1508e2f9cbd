# files: src/cuts src/decoding.py
# Only the standard library is used.
