#!/bin/sh
# Stops a long search with a signal, and checks that what it had found is written.
set -eu

# The checksum lets none of the numbers go, and it takes minutes to find that out.
numbers=$(seq -s ', ' 1000 3000)
checksum=$(python3 -c "print(hash(($numbers)))")
printf '# A comment.\nprint(1)\n1 / (hash((%s)) - %s)\n' "$numbers" "$checksum" > in.py

"$PROGRAM" in.py out > printed &
pid=$!
waited=0
until [ -d out ]; do  # The folder is made just before the search starts.
  waited=$((waited + 1))
  [ "$waited" -lt 600 ]
  sleep 0.1
done
sleep 4
kill -TERM "$pid"
code=0
wait "$pid" || code=$?

test "$code" = 143
grep -q 'ZeroDivisionError from line 3: .*, until it was interrupted' printed
test "$(head -n 1 out/cuts.txt)" = "$(cat printed)"
python3 out/smallest.py 2>&1 | grep -q '^ZeroDivisionError'
