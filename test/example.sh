#!/bin/sh
# Shrinks the README's example, and runs the result outside the sandbox.
set -eu

"$PROGRAM" "$(dirname "$0")/../examples/rainfall.py" shared > printed
grep -q '^ZeroDivisionError from line 51: size 1,541 to ' printed
test "$(wc -l < shared/smallest.py)" -le 8
python3 shared/smallest.py 2> traceback && exit 1
grep -q 'ZeroDivisionError: float division by zero' traceback
grep -qF '(len(amounts) - 1)' traceback
