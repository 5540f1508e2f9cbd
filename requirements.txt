# Only the standard library is used. The lines below list this project's own modules, which ship with the program.

# For both cutter.py and runner.py:
# files: src/decoding.py src/outline.py

# For cutter.py:
# files: src/cuts src/spelling.py

# For runner.py:
# files: src/python_setup.py src/script_modules.py src/step_counter.py
# files: src/chance.py src/error_text.py src/sandbox_watch.py src/script_frames.py

# For runner.py, with --keep or --exact:
# files: src/cause_watch.py src/kept_statements.py src/statement_probes.py
# files: src/held_variables.py src/value_digest.py
