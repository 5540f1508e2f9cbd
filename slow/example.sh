#!/bin/sh
# Shrinks the README's example with --exact, and has Python's debugger show that the cause is still there.
# Run it as you would large.sh. It takes over a minute.
set -eu

"$PROGRAM" "$(dirname "$0")/../examples/rainfall.py" exact --exact | grep '^ZeroDivisionError from line 51:'
grep -qx 'Variables that were held: centre, len, math, sum, values' exact/cuts.txt
echo 'p values, centre' | python3 -m pdb -c continue exact/smallest.py > debugged 2>&1
grep -q 'ZeroDivisionError: float division by zero' debugged
grep -qF '([62.5], 62.5)' debugged
