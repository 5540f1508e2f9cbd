# Smallest Failing Example

Shrinks a failing Python script to a short one that fails in the same way, so that a partner can look
at your crash without reading your whole analysis.

It builds on Linux with Stet, Python 3.11 and a C compiler. The program needs the folder
`tmp/main.foreign` beside it.

    stet build
    tmp/main examples/rainfall.py tmp/shrunk

After about half a minute, that prints

    ZeroDivisionError from line 51: size 1,541 to 133 in 76 cuts

and the example's 74 lines have become `tmp/shrunk/smallest.py`. One of the groups has a single reading:

    from collections import defaultdict
    groups = defaultdict(list)
    groups[()].append(0)
    key, amounts = sorted(groups.items())[0]
    0.0 / (len(amounts) - 1)

`tmp/shrunk/cuts.txt` lists each cut with the lines that it touched, and counts what else was tried.
**It quotes bits of the code that was cut,** so read it before you pass it on.

The program drops statements, unwraps blocks and loops, inlines helpers and variables, shortens data
and simplifies expressions, and gives most turns to whichever has been saving most. It stops when no
single cut works, so a still smaller script may exist. Ctrl-C stops it sooner, and it writes the best
so far. A script's size is its bytes without white space.

The script has to be self-contained. Each run has a new, sandboxed Python with the standard library,
but not your files, your packages, your environment variables or the network. A script that stops for
want of those is refused, whichever folder you run the command from. A file that really is missing is your
script's own error. As for your partner, a version can only use the modules that it imports, directly or
through a library. If a candidate kills its Python, a report of a panic is printed, and the search goes on.

A version may draw from `random` without a seed only if the version that it was cut from did, and the
cut took no seed away. So your seeds can only go once no unseeded draw is left. If the result still has
one, the record and standard error say so, and the exit code is as usual:

    smallest: the result draws random numbers with no seed, so it may not fail every time

| Option | Limits each run to | Default |
|-|-|-|
| `--steps N` | N executed lines of the script | 20000000 |
| `--time TIME` | this long | 30s |
| `--megabytes N` | this much memory | 2000 |

It exits with 0 once both files are written, with 1 if the script has no failure to shrink or `--exact`
can't hold it, and with 2 for a wrong argument or a file that can't be read or written. If the Python
that makes the cuts dies, it writes the best so far and exits with 2.

## Keeping the cause
A result may keep your error and lose its cause, as when a bad cell, `'12,2'`, becomes `float('')`. Two
options prevent that, alone or together. The record says which lines were kept and which variables were held.

**Use `--keep LINES` when you suspect some code,** as in `--keep 3,5-6`. Several lists add up. Each statement
that covers one of those lines stays as you wrote it, and so do the loops, tests and definitions around it,
though the other statements in those may go. If it ran in your script, it still runs. Its data may shrink.
A line or range that meets no statement is a wrong argument.

**Use `--exact` when you have no suspect.** It keeps the failing statement in that way, and the whole message,
but for objects' addresses. It also holds the variables that the statement reads, and those in the test of
each `if` around it in the same function. They have to end up with the values that they had in your script.

    tmp/main examples/rainfall.py tmp/shrunk --exact

That takes a minute and a half, and prints

    ZeroDivisionError from line 51: size 1,541 to 565 in 101 cuts

The result is longer, but it has your formula, and the very reading that's alone in its group, 62.5:

    import csv
    import io
    import math
    from collections import defaultdict
    from dataclasses import dataclass

    @dataclass
    class Reading:
        station: str
        year: int
        season: str
        millimetres: float

    def deviation(values):
        centre = sum(values)
        return math.sqrt(sum(((value - centre) ** 2 for value in values)) / (len(values) - 1))
    readings = []
    for row in csv.DictReader(io.StringIO(''',,,millimetres
    ,,,4
    ,,,62.5
    ''')):
        amount = float(row['millimetres'])
        readings.append(Reading('', 0, '', amount))
    groups = defaultdict(list)
    reading = readings[1]
    groups[reading.station].append(reading.millimetres)
    for key, amounts in groups.items():
        deviation(amounts)

Add `--keep 40`, and it also shows a reading of -999 being skipped.

With `--exact`, your script is first run three times, or 20 if it can see a set's order. If its failure,
message or held values differ, nothing is written:

    smallest: the failure changes from run to run, so --exact can't hold it

## Telling your partner what to expect
**Use `--label` if you send `smallest.py` alone.** It then starts with a comment that has the result's own line,
error and message, as the record gives them:

    # Fails at line 2 with ZeroDivisionError: division by zero
    1 / 0

The label and the record leave out objects' addresses, and two more things that depend on your partner's machine:

- When a name can't be imported from a standard module, the module's path and its brackets are left off, as in
  `cannot import name 'Mapping' from 'collections'`.
- Python's own recursion error stops at "exceeded", as in `maximum recursion depth exceeded`.

The label is added after the search, so it changes no cut and counts toward no size. The labelled file is run
before it's saved, even after Ctrl-C. Another Ctrl-C skips that run, and the label with it.

Even a comment can change a script. Python takes a message such as `unknown encoding: foo` for the file's own
encoding, and a script may read its own line numbers. You then get the result without a label, the usual exit code,
and this:

    smallest: the label was left out, since the result may not fail the same way with it

## Limits that you may meet
- A script that carries on without what the sandbox lacks, as after a `glob` that finds nothing, isn't
  refused. It may fail in another way here, so **check that the error that's printed is yours.** A crash
  inside `except ImportError:` is refused.
- Every version is run with your script's `__file__`, and can see whether a file exists, and its size. It can also
  read files under `/usr`. A result that depends on those may go differently for your partner, and
  **a message that quotes `__file__` has your own path.**
- An error's class goes by its full name, with the classes and functions around it, as in `__main__.Station.Missing`.
  **Two classes with the same full name aren't told apart.**
- A script that fails at its own `raise` may shrink to that alone, without the test in front of it,
  unless you use `--keep` or `--exact`.
- `--exact` compares numbers, truth values, text, bytes, lists, tuples, sets and dictionaries by their type
  and contents. **Any other object goes by the short name of its class alone,** so what's in a dataclass, a `deque`
  or an iterator may still change. Use `--keep` on the lines that fill it.
- Reading the held values counts toward each run's `--time` and `--megabytes`. It takes about a second for
  a million items, and several times that if they're lists or dictionaries themselves, or more if they form a cycle.
- `--exact` still tries to shorten the data that's written in your script, item by item, which can take
  hours for thousands of items. If it all has to stay, `--keep` its lines, and it's passed over.
- The same kind of error means its class and its wording, which is the message as far as its first
  digit, quote, bracket, colon or dash. The rest counts as data, and may change. A message that starts
  with data goes by what follows the last of those. That may be nothing, as it usually is for a
  KeyError, and **such messages aren't told apart.**
- A NameError, UnboundLocalError, AttributeError or TypeError has to keep its whole message, unless your
  own `raise` throws it. If that message changes from run to run, the script comes back uncut.
- A short script with many bare tuples may come back uncut, since the first cut has to pay for the
  brackets that Python adds, as in `a, b = (1, 2)`.
- A version has to fail three times in a row, or 20 if it can see a set's order. That can't rule out
  luck, as when a failure happens nine times in ten, or a library made the set.
- If the script draws without a seed after giving its first one, a cut may hand a seeded draw to an
  unseeded generator. The result then gets the warning above. Draws from the system, as by `uuid` or
  `secrets`, aren't noticed.
- The two files are saved in turn, at the end. They may not match after a kill, a failed save or two
  runs into one folder, and a kill or a failed save loses the search.

## What's proved
These hold whatever cuts are proposed, but they're about what the sandboxed Python reports of each run. That isn't
always what plain Python does, so a result may fail with another error or message there, or not at all, whatever its
label says. **Run `smallest.py` once yourself before you send it.** REVIEWS.md has the known cases.

- **The same failure.** A version is accepted if it's strictly smaller and fails like your script in each of three
  runs, or 20 if it can see a set's order. That means a class with the same full name, and the same wording, from the same
  original statement, with no seed lost. Nothing else gets a version accepted, and only the next two rules can still refuse it.
  It's only tested that Python names the class, finds the statement, follows it through the cuts, notices sets and tells
  your own `raise` from its errors.
- **Kept statements.** In each run of an accepted version, a kept statement reads as you wrote it, is in the same
  branch of the same statement, and runs if it did in your script. Finding the statements for your lines, reading them
  and noticing that they run are only tested.
- **`--exact`.** Each run of an accepted version has your whole message and your held values. The search only starts
  if your script's own three or 20 runs agree on those, and on the error's class and statement. Finding the variables
  and comparing their values, which is done by a 128-bit digest, are only tested.
- **Seeds.** Once a version has no unseeded draw, no later version has one. While there is one, no cut makes a
  statement give fewer seeds. Both rules go by each version's first run. Noticing seeds and draws is only tested.
- **Limits.** A version is never accepted if one of its runs ran out of steps. The search starts by allowing each run
  the same memory as your script, and at least the steps that it took. It isn't proved that those limits stay the same
  after a cut. Counting steps, and allowing enough time, are only tested.
- **The cuts.** The list has one cut for each accepted version, and leads from your script's size to the result's with
  no gap. No accepted version is smaller than the result.
- **What's saved.** Only two things are ever saved: the result with any label, and a record with a row for each cut.
  A search that ends with exit code 0 has saved both.
- **The label.** It's added after the search, leaves the code below it as it was, and has the same line, error and
  message as the record. The labelled file is checked each time: it's only saved if a run of it raised that class of
  error at that line. With `--exact`, that run also had your message and held values. The checks on its encoding, kept
  statements and draws, and on its message without `--exact`, are only tested. So are the label's wording, and that it
  isn't left out needlessly.
- **Your file.** Just before each save, the program checks that it isn't about to replace your script, even if you've
  renamed it, or the file that now has its name. The Stet code changes files in no other way. Another program could
  still move the script in the instant between that check and the save.

## What's only tested
- That errors are blamed on the right statement, and that cuts keep the marks. `test/marks.py` tries
  both on generated scripts, with 22 forms of statement. `test/generated.py` shrinks a script that
  fails in each form, among look-alike errors, and checks the results with plain Python.
- That two values count as the same just when they should. `test/digests.py` compares that with a slow model,
  on values that hold themselves. `test/probes.py` checks which statements ran against Python's own trace.
- The rest of the Python: the cuts and their descriptions, the limits, and that a script fails here
  as it does in plain Python, which `test/plain.py` compares.
- That no needed import is cut (`test/imports.py`), that a script that stops at a file beside it is refused
  (`test/beside.py`), that messages read as your partner's will (`test/messages.py`), and that a script that Python
  won't read is refused (`test/odd_bytes.py`). These compare with a Python that has no packages installed.
- That a run sees nothing of an earlier one, and can't change your files. The sandbox enforces that.
- That the search goes on after a candidate kills or hangs Python, in `test/hostile.sh`, and that its
  result is saved if the Python that makes the cuts dies.
- That the search favors what works, that it ends with no cut left, and that Ctrl-C keeps its result.
- That `--label` changes no cut, size or exit code. `test/label.py` checks labels against plain Python, in several
  encodings and after Ctrl-C.
- Reading the arguments, the two files' names, the warning, and the record's layout and other lines.
- `slow/large.sh` shrinks a script of 3,600 lines and one with 100,000 numbers, in about a minute each,
  with and without the options. `slow/example.sh` tries `--exact` on the example.
