# files: src/cuts
# Only the standard library is used.
