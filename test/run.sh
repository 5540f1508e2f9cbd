#!/bin/sh
# Runs the built program, $PROGRAM, on real files. It starts in an empty folder.
set -eu

# Runs the program, and checks its exit code and the last line that it prints.
expect() {
  expected="$1 $2"
  shift 2
  code=0
  "$PROGRAM" "$@" > printed 2>&1 || code=$?
  if [ "$code $(tail -n 1 printed)" != "$expected" ]; then
    echo "$*: expected '$expected', but got $code: $(cat printed)"
    exit 1
  fi
}

printf 'pass\n1 / 0\n' > in.py
cp in.py copy.py
expect 0 'ZeroDivisionError from line 2: size 7 to 3 in 1 cut' in.py out
test "$(cat out/smallest.py)" = '1 / 0'

# The script may come through a pipe.
cat in.py | expect 0 'ZeroDivisionError from line 2: size 7 to 3 in 1 cut' /dev/stdin out
expect 2 "smallest: \"out\": it's a folder" out out

# What the script prints isn't shown.
printf 'import sys\nprint("noise", flush=True)\nprint("noise", file=sys.stderr)\n' > noisy.py
expect 1 'smallest: the script ends without an error' noisy.py out
test "$(wc -l < printed)" = 1

# The original is known by any name, and a link can't lead out of the folder at all.
mkdir soft hard
ln -s in.py smallest.py
ln in.py hard/smallest.py
ln -s ../in.py soft/smallest.py
expect 2 'smallest: the output would replace the script itself' in.py .
expect 2 'smallest: the output would replace the script itself' in.py hard
expect 2 'smallest: "soft/smallest.py": access is denied' in.py soft
cmp in.py copy.py

# Each of these is a single step. Python compiles the second to one jump, which never starts a new line.
for step in 'sum(range(10 ** 15))' 'while True: pass'; do
  printf '%s\n1 / 0\n' "$step" > slow.py
  expect 1 'smallest: the script takes more than 1s (see --time)' slow.py refused --time 1s
  test ! -e refused
done

# The death of Python's process fails any simulated test, so it's tried here.
printf 'import os\nos._exit(0)\n' > dies.py
expect 1 'smallest: the script brings down Python itself' dies.py out

# A file beside the script is out of reach, but one that's missing is the script's own error.
mkdir analysis
data="os.path.join(os.path.dirname(__file__), 'data.csv')"
printf 'import os\nopen(%s)\n' "$data" > analysis/calc.py
expect 0 'FileNotFoundError from line 2: size 64 to 64 in 0 cuts' analysis/calc.py out --keep 2
printf 'import os\nwith open(%s) as f:\n    print(1 / int(f.read()))\n' "$data" > analysis/calc.py
echo 0 > analysis/data.csv
denied="[Errno 13] Permission denied: '$(pwd -P)/analysis/data.csv'"
expect 1 "smallest: the script isn't self-contained: $denied" analysis/calc.py refused
test ! -e refused
