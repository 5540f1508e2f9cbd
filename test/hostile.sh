#!/bin/sh
# Shrinks scripts whose candidates kill Python, hang it, or go for the user's files.
# A simulated test can't do this, since it fails if a process dies, and has no real time or disk.
set -eu
ulimit -c 0

# Line 3 only runs once the lines above it are dropped, which is tried before any cut that works.
# The second argument is the row for drops in the record: 2 accepted, 4 with no error, and that one.
survives() {
  printf 'pass\n1 / 0\n%s\n' "$1" > in.py
  rm -rf out
  if ! "$PROGRAM" in.py out > printed 2> logged ||
    [ "$(cat out/smallest.py)" != '1 / 0' ] ||
    ! tr -s ' ' < out/cuts.txt | grep -qx " drop $2"; then
    echo "the search went wrong after: $1"
    cat printed logged out/*
    exit 1
  fi
}

other_error='2 0 4 1 0 0'
over_a_limit='2 0 4 0 1 0'
survives "__import__('os')._exit(0)" "$other_error"
survives "__import__('os').abort()" "$other_error"
survives "__import__('signal').raise_signal(9)" "$other_error"
survives "__import__('signal').raise_signal(11)" "$other_error"
survives 'sum(range(10 ** 15))' "$over_a_limit"
survives 'bytearray(3000 << 20)' "$over_a_limit"

# A run can't change the original, or leave a file for a later run to find.
mkdir home home/out
cat > home/mine.py <<END
import os
mine = '$PWD/home/mine.py'
for harm in [
    lambda: open(mine, 'w'),
    lambda: open(mine, 'a').write('# more'),
    lambda: os.truncate(mine, 0),
    lambda: os.chmod(mine, 0o600),
    lambda: os.utime(mine, (0, 0)),
    lambda: os.rename(mine, mine + '.old'),
    lambda: os.remove(mine),
    lambda: open('$PWD/home/left', 'w'),
    lambda: open('$PWD/home/out/left', 'w'),
]:
    try:
        harm()
    except PermissionError:
        continue
    raise SystemError('it was allowed')
1 / 0
END
state() { cksum < home/mine.py; stat -c '%i %a %y' home/mine.py; }
before=$(state)
"$PROGRAM" home/mine.py home/out | grep -q '^ZeroDivisionError from line 19:'
test "$(state)" = "$before"
test "$(echo home/* home/out/*)" = 'home/mine.py home/out home/out/cuts.txt home/out/smallest.py'
