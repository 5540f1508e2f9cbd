#!/bin/sh
# Runs the built program, $PROGRAM, on real files. It starts in an empty folder.
set -eu

printf 'print("noise")\n1 / 0\n' > in.py
test "$("$PROGRAM" in.py 2>&1)" = 'ZeroDivisionError at line 2'
