#!/bin/sh
# Runs the built program, $PROGRAM, on real files. It starts in an empty folder.
set -eu

printf 'print("noise")\n1 / 0\n' > in.py
test "$("$PROGRAM" in.py 2>&1)" = 'ZeroDivisionError at line 2'

# Each of these is a single step. Python compiles the second to one jump, which never starts a new line.
for step in 'sum(range(10 ** 15))' 'while True: pass'; do
  echo "$step" > slow.py
  test "$("$PROGRAM" slow.py --time 1s 2>&1)" = 'smallest: the script takes more than 1s (see --time)'
done

# The death of Python's process fails any simulated test, so it's tried here.
printf 'import os\nos._exit(0)\n' > dies.py
test "$("$PROGRAM" dies.py 2>&1 | tail -n 1)" = 'smallest: the script brings down Python itself'
