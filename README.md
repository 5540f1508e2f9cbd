# Smallest Failing Example

This command shrinks a failing Python script to a short one that fails in the same way, so that a partner can look
at your crash without reading your whole analysis. It never changes your own file.

## Shrinking a script
To build the command, you need Linux, Stet, Python 3.11 and a C compiler. Then give it your script, and a folder for
the result. Run these two lines from the top of this project:

    stet build
    tmp/main examples/rainfall.py tmp/shrunk

After about half a minute, that prints

    ZeroDivisionError from line 51: size 1,541 to 133 in 76 cuts

and the example's 74 lines have become `tmp/shrunk/smallest.py`. One of the groups has a single reading:

    from collections import defaultdict
    groups = defaultdict(list)
    groups[()].append(0)
    key, amounts = sorted(groups.items())[0]
    0.0 / (len(amounts) - 1)

The command also writes a record, `tmp/shrunk/cuts.txt`, which lists each cut with the lines that it touched, and counts
what else was tried. It makes the folder if that's missing, and replaces the two files if they're already there.
You can stop it with Ctrl-C, and it writes the best that it has found so far. If you move `tmp/main`, keep the folder
`tmp/main.foreign` beside it.

### Before you send the result
1. **Check that the error that's printed is yours.** The command runs your script in a sandbox, where it may fail in
   another way.
2. **Run the result once yourself,** as in `python3 tmp/shrunk/smallest.py`. Outside the sandbox, it may fail with another
   error or message, or not at all, whatever its label says.
3. **Read the record if you're sending that too,** since it quotes bits of the code that was cut.

### Which scripts it takes
The script has to be self-contained. Each run has a new, sandboxed Python with the standard library, but not your files,
your packages, your environment variables, other processes or the network. A script that stops for want of those is refused,
whichever folder you run the command from. A file that really is missing is your script's own error.

A script is also refused if it doesn't compile, ends without an error, kills Python, or goes over one of the three limits
below. Nothing is written for a script that's refused.

### Options and exit codes
| Option | What it does | Default |
|-|-|-|
| `--keep LINES` | It keeps the statements on these lines. | |
| `--exact` | It keeps the failing statement, its whole message and its values. | |
| `--label` | It starts the result with a comment that says how it fails. | |
| `--steps N` | It limits each run to N executed lines of the script. | 20000000 |
| `--time TIME` | It limits each run to this long. | 30s |
| `--megabytes N` | It limits each run to this much memory. | 2000 |

The command exits with 0 once both files are written, with 1 if the script has no failure to shrink or `--exact`
can't hold it, and with 2 for a wrong argument or a file that can't be read or written. If the Python
that makes the cuts dies, the command writes the best so far and exits with 2.

## Keeping the cause
A result may keep your error and lose its cause, as when a bad cell, `'12,2'`, becomes `float('')`. Two
options prevent that, alone or together. The record then says which lines were kept and which variables were held,
and counts the versions that only these options refused under "cause lost".

**Use `--keep LINES` when you suspect some code,** as in `--keep 3,5-6`. Several lists add up. Each statement
that covers one of those lines stays as you wrote it, and so do the loops, tests and definitions around it,
though the other statements in those may go. If it ran in your script, it still runs. Its data may shrink.
A line or range that meets no statement is a wrong argument.

**Use `--exact` when you have no suspect.** It keeps the failing statement in that way, and the whole message,
but for objects' addresses. It also holds the variables that the statement reads, and those in the test of
each `if` around it in the same function. They have to end up with the values that they had in your script.

    tmp/main examples/rainfall.py tmp/shrunk --exact

That takes a minute and a half, and prints

    ZeroDivisionError from line 51: size 1,541 to 565 in 101 cuts

The result is longer, but it has your formula, and the very reading that's alone in its group, 62.5:

    import csv
    import io
    import math
    from collections import defaultdict
    from dataclasses import dataclass

    @dataclass
    class Reading:
        station: str
        year: int
        season: str
        millimetres: float

    def deviation(values):
        centre = sum(values)
        return math.sqrt(sum(((value - centre) ** 2 for value in values)) / (len(values) - 1))
    readings = []
    for row in csv.DictReader(io.StringIO(''',,,millimetres
    ,,,4
    ,,,62.5
    ''')):
        amount = float(row['millimetres'])
        readings.append(Reading('', 0, '', amount))
    groups = defaultdict(list)
    reading = readings[1]
    groups[reading.station].append(reading.millimetres)
    for key, amounts in groups.items():
        deviation(amounts)

Add `--keep 40`, and it also shows a reading of -999 being skipped.

With `--exact`, your script is first run three times, or 20 if it can see a set's order. If its failure,
message or held values differ, nothing is written:

    smallest: the failure changes from run to run, so --exact can't hold it

## Telling your partner what to expect
**Use `--label` if you send `smallest.py` alone.** It then starts with a comment that has the result's own line,
error and message, as the record gives them:

    # Fails at line 2 with ZeroDivisionError: division by zero
    1 / 0

The label and the record leave out objects' addresses, and two more things that depend on your partner's machine:

- When a name can't be imported from a standard module, the module's path and its brackets are left off, as in
  `cannot import name 'Mapping' from 'collections'`.
- Python's own recursion error stops at "exceeded", as in `maximum recursion depth exceeded`.

The label is added after the search, so it changes no cut and counts toward no size. The labelled file is run
before it's saved, even after Ctrl-C. Another Ctrl-C skips that run, and the label with it.

Even a comment can change a script. Python takes a message such as `unknown encoding: foo` for the file's own
encoding, and a script may read its own line numbers. You then get the result without a label, the usual exit code,
and this:

    smallest: the label was left out, since the result may not fail the same way with it

## How it chooses its cuts
The command drops statements, unwraps blocks and loops, inlines helpers and variables, shortens data and simplifies
expressions, and gives most turns to whichever has been saving most. It stops when no single cut works, so a still
smaller script may exist. If a version kills its Python, a report of a panic is printed, and the search goes on.

A cut is accepted if it leaves a smaller version that raises the same kind of error, from the same statement of your script.
A script's size is its bytes without white space. The same kind of error means the same class and the same wording, which
is the message as far as its first digit, quote, bracket, colon or dash. The rest counts as data, and may change.
A version can only use the modules that it imports, directly or through a library, just as on your partner's machine.

A version may draw from `random` without a seed only if the version that it was cut from did, and the
cut took no seed away. So your seeds can only go once no unseeded draw is left. If the result still has
one, the record and standard error say so, and the exit code is as usual:

    smallest: the result draws random numbers with no seed, so it may not fail every time

## Limits that you may meet
### The sandbox
- A script may be shrunk for an error that only the sandbox gives, as with `__builtins__.sum`, `__annotations__`, `os.nice`
  or a check for the main thread.
- A script that carries on without what the sandbox lacks, as after a `glob` that finds nothing, isn't refused. It's
  shrunk for the error that it has here, which may not be yours.
- A script that waits for all its threads is refused as too slow, and one with a process pool as not self-contained.
- Every version is run with your script's `__file__`. It can't open your files or list your folders, but it can see
  whether a file exists, and its size. It can also read files under `/usr`. A result that depends on those may go
  differently for your partner, and **a message that quotes `__file__` has your own path.**

### Telling errors apart
- An error's class goes by its full name, with the classes and functions around it, as in `__main__.Station.Missing`.
  **Two classes with the same full name aren't told apart.**
- A message that starts with data goes by its last words, which follow its last digit, quote, bracket, colon or dash.
  There may be none, as is usual for a KeyError, and **such messages aren't told apart.**
- A NameError, UnboundLocalError, AttributeError or TypeError has to keep its whole message, unless your
  own `raise` throws it. If that message changes from run to run, the script comes back uncut.

### Losing the cause
- A script that fails at its own `raise` may shrink to that alone, without the test in front of it,
  unless you use `--keep` or `--exact`.
- The error behind `raise ... from e` may be cut.
- With `--keep`, `daemon=True` may be cut, so that the result never exits, and a kept statement in a thread may start to fail.
- `--exact` compares numbers, truth values, text, bytes, lists, tuples, sets and dictionaries by their type
  and contents. **Any other object goes by the short name of its class alone,** so what's in a dataclass, a `deque`
  or an iterator may still change. Use `--keep` on the lines that fill it.

### Chance
- A version has to fail three times in a row, or 20 if it can see a set's order. That can't rule out
  luck, as when a failure happens nine times in ten, or a library made the set.
- If the script draws without a seed after giving its first one, a cut may hand a seeded draw to an
  unseeded generator. The result then gets the warning above. Draws from the system, as by `uuid` or
  `secrets`, aren't noticed.

### Data in the script
- A table in one line of JSON is slow to shrink, and comes back mangled. A Python list does far better.
- `--exact` still tries to shorten the data that's written in your script, item by item, which can take
  hours for thousands of items. If it all has to stay, `--keep` its lines, and it's passed over.
- Reading the values that `--exact` holds counts toward each run's `--time` and `--megabytes`. It takes about a second for
  a million items, and several times that if they're lists or dictionaries themselves, or more if they form a cycle.
- A short script with many bare tuples may come back uncut, since the first cut has to pay for the
  brackets that Python adds, as in `a, b = (1, 2)`.

### Saving
- The two files are saved in turn, at the end. They may not match after a kill, a failed save or two
  runs into one folder, and a kill or a failed save loses the search.

## What's proved
The compiler proves the rules below for every script, whatever cuts are proposed. They're about what the sandboxed Python
reports of each run, which isn't always what plain Python does. Nothing is proved about the Python code itself.

- **The same failure.** A version is accepted if it's strictly smaller and fails like your script in each of three
  runs, or 20 if it can see a set's order. That means a class with the same full name, and the same wording, from the same
  original statement, with no seed lost. Nothing else gets a version accepted, and only the next two rules can still refuse it.
  It's only tested that Python names the class, finds the statement, follows it through the cuts, notices sets and tells
  your own `raise` from its errors.
- **Kept statements.** In each run of an accepted version, a kept statement reads as you wrote it, is in the same
  branch of the same statement, and runs if it did in your script. Finding the statements for your lines, reading them
  and noticing that they run are only tested.
- **`--exact`.** Each run of an accepted version has your whole message and your held values. The search only starts
  if your script's own three or 20 runs agree on those, and on the error's class and statement. Finding the variables
  and comparing their values, which is done by a 128-bit digest, are only tested.
- **Seeds.** Once a version has no unseeded draw, no later version has one. While there is one, no cut makes a
  statement give fewer seeds. Both rules go by each version's first run. Noticing seeds and draws is only tested.
- **Limits.** A version is never accepted if one of its runs ran out of steps. The search starts by allowing each run the same
  memory as your script, and at least the steps that it took, and no cut changes those limits.
  Counting steps, and allowing enough time, are only tested.
- **The cuts.** The list has one cut for each accepted version, and leads from your script's size to the result's with
  no gap. No accepted version is smaller than the result.
- **What's saved.** Only two things are ever saved: the result with any label, and a record with a row for each cut.
  A search that ends with exit code 0 has saved both.
- **The label.** It's added after the search, leaves the code below it as it was, and has the same line, error and
  message as the record. The labelled file is checked each time: it's only saved if a run of it raised that class of
  error at that line. With `--exact`, that run also had your message and held values. The checks on its encoding, kept
  statements and draws, and on its message without `--exact`, are only tested. So are the label's wording, and that it
  isn't left out needlessly.
- **Your file.** Just before each save, the program checks that it isn't about to replace your script, even if you've
  renamed it, or the file that now has its name. The Stet code changes files in no other way. Another program could
  still move the script in the instant between that check and the save.

## What's only tested
Plain Python here means one that has no packages installed, and runs outside the sandbox.

- **The failing statement.** `test/marks.py` checks that an error is blamed on the right statement, and that each cut keeps
  track of where its statements came from. It uses generated scripts, with 22 forms of statement. `test/generated.py`
  shrinks a script that fails in each form, among look-alike errors, and runs the results in plain Python.
- **Agreeing with plain Python.** `test/plain.py` checks that a script fails here as it does there. Other scripts check that
  no needed import is cut (`test/imports.py`), that a script that stops at a file beside it is refused (`test/beside.py`),
  that messages read as your partner's will (`test/messages.py`), and that a script that Python won't read is refused
  (`test/odd_bytes.py`).
- **The cause.** `test/digests.py` checks against a slow model that two values count as the same just when they should,
  even if they hold themselves. `test/probes.py` checks which statements ran against Python's own trace.
- **The sandbox.** Tests check that a run sees nothing of an earlier one, and can't change your files. `test/hostile.sh`
  checks that the search goes on after a version kills or hangs Python.
- **The search.** Tests check that it favors what works and ends with no cut left, and that its result is saved after
  Ctrl-C, or if the Python that makes the cuts dies.
- **The label.** Tests check that `--label` changes no cut, size or exit code. `test/label.py` checks labels against plain
  Python, in several encodings and after Ctrl-C.
- **Large scripts.** `slow/large.sh` shrinks a script of 3,600 lines and one with 100,000 numbers, in about a minute each,
  with and without the options. `slow/example.sh` tries `--exact` on the example.
- **The rest.** The cuts and their descriptions, the three limits, reading the arguments, the two files' names, the warning,
  and the record's layout and other lines are all only tested too.

## Working on the program
The Stet code makes every decision. Start with `src/progress.stet`, which accepts or refuses each version by the rules in
`messages.stet`, `seeds.stet` and `cause.stet`. The Python code has two jobs: `src/cutter.py` proposes cuts, and
`src/runner.py` runs one version and reports how it ended. requirements.txt lists the modules that each of them uses,
and a new one has to be added there. NOTES.md has the finer rules.

To check a change, run `stet prove --thorough` and then `stet test --thorough --scripts`. The scripts need `--thorough`,
since the quicker build prints a warning after Ctrl-C that `test/label.py` doesn't expect.
