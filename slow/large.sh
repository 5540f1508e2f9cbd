#!/bin/sh
# Shrinks a script of 3,600 lines, and one with 100,000 numbers. Each search takes up to a minute or two.
# Run it in an empty folder, with the built program's path in PROGRAM.
set -eu

python3 - <<'END'
with open("long.py", "w") as script:
    for n in range(600):
        print(f"def stage{n}(rows):", file=script)
        print(f"    kept = [row for row in rows if row % {n + 2}]", file=script)
        print(f"    if len(kept) > {n}:\n        kept.append({n})", file=script)
        print(f"    return sum(kept) / (len(rows) - {3 if n == 417 else 99})", file=script)
    for n in range(600):
        print(f"result{n} = stage{n}([{n}, {n + 1}, {n + 2}])", file=script)

with open("wide.py", "w") as script:
    print(f"readings = {[None if n == 61234 else n for n in range(100_000)]}\nsum(readings)", file=script)
END

"$PROGRAM" long.py long | grep '^ZeroDivisionError from line 2090:'
test "$(cat long/smallest.py)" = 'sum([]) / (len([0, 0, 0]) - 3)'
"$PROGRAM" wide.py wide | grep '^TypeError from line 2:'
test "$(cat wide/smallest.py)" = 'sum([None])'

"$PROGRAM" long.py long --exact | grep '^ZeroDivisionError from line 2090:'
grep -qF 'stage417([417, 418, 419])' long/smallest.py
"$PROGRAM" long.py long --keep 1-3500 | grep '^ZeroDivisionError from line 2090:'
test "$(grep -c . long/smallest.py)" = 3500
"$PROGRAM" wide.py wide --exact --keep 1 | grep '^TypeError from line 2:'
cmp wide.py wide/smallest.py

"$PROGRAM" long.py long --keep 1-3600 --label | grep '^ZeroDivisionError from line 2090:'
head -n 1 long/smallest.py | grep -x '# Fails at line 2091 with ZeroDivisionError: division by zero'
"$PROGRAM" wide.py wide --exact --keep 1 --label | grep '^TypeError from line 2:'
tail -n +2 wide/smallest.py | cmp wide.py -

# A label has all of a message of 20 MB.
echo "raise ValueError('x' * 20000000)" > wordy.py
"$PROGRAM" wordy.py wordy --exact --label | grep '^ValueError from line 1:'
test "$(head -n 1 wordy/smallest.py | tr -cd x | wc -c)" = 20000000
