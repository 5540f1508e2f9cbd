#!/bin/sh
# Shrinks a script that gives 3,600 seeds. A run takes a fraction of a second, unless counting them is slow.
set -eu

{
  printf 'import random\nrun_id = random.random()\n'
  seq -f 'random.Random(%g)' 3600
  echo '1 / 0'
} > in.py
"$PROGRAM" in.py out | grep -q '^ZeroDivisionError from line 3603:'
test "$(cat out/smallest.py)" = '1 / 0'
