# files: src/cuts src/decoding.py src/script_modules.py src/spelling.py
# files: src/kept_statements.py src/statement_probes.py src/held_variables.py src/value_digest.py
# Only the standard library is used.
