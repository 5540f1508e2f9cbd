# Smallest Failing Example

Shrinks a failing Python script to a short one that fails in the same way, so that a partner can look
at your crash without reading your whole analysis.

It builds on Linux with Stet, Python 3.11 and a C compiler. The program needs the folder
`tmp/main.foreign` beside it.

    stet build
    tmp/main examples/rainfall.py tmp/shrunk

After about half a minute, that prints

    ZeroDivisionError from line 51: size 1,541 to 133 in 76 cuts

and the example's 74 lines have become `tmp/shrunk/smallest.py`. One of the groups has a single reading:

    from collections import defaultdict
    groups = defaultdict(list)
    groups[()].append(0)
    key, amounts = sorted(groups.items())[0]
    0.0 / (len(amounts) - 1)

`tmp/shrunk/cuts.txt` lists each cut with the lines that it touched, and counts what else was tried.
**It quotes bits of the code that was cut,** so read it before you pass it on.

The program drops statements, unwraps blocks and loops, inlines helpers and variables, shortens data
and simplifies expressions, and gives most turns to whichever has been saving most. It stops when no
single cut works, so a still smaller script may exist. Ctrl-C stops it sooner, and it writes the best
so far. A script's size is its bytes without white space.

The script has to be self-contained. Each run has a new, sandboxed Python with the standard library,
but not your files, your packages or the network.

| Option | Limits each run to | Default |
|-|-|-|
| `--steps N` | N executed lines of the script | 20000000 |
| `--time TIME` | this long | 30s |
| `--megabytes N` | this much memory | 2000 |

It exits with 0 once both files are written, with 1 if the script has no failure to shrink, and with
2 for a wrong argument or a file that can't be read or written.

## What's proved
These hold whatever cuts are proposed, given what the Python side reports.
- A version is only accepted after a run of exactly its text crashed with the original's kind of
  error, at a statement that is marked as the original's failing one. Finding the statement that
  raised, and carrying the marks through a cut, are only tested.
- Every accepted cut makes the script strictly smaller. The list of cuts leads from the original's
  size to the best version's, with no gap.
- A version is never accepted if one of its runs ran out of steps. Counting them is only tested.
- The program saves only to paths that it has checked, on that run, are not the original file, and it
  changes files in no other way. The check is made once, before the search.

## What's only tested
- All of the Python: the cuts, the limits, and that a run sees nothing of an earlier one.
  `test/generated.py` shrinks scripts full of look-alike errors, and checks the results with plain Python.
- That good cuts are accepted, that the search favors what works, and that it ends with no cut left.
- That the two files hold the best version and its cuts.
- `slow/large.sh` shrinks a script of 3,600 lines and one with 100,000 numbers, in about a minute each.
