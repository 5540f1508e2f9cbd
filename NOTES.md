# Notes

## Rules that must always hold
1. Every accepted version raises the same kind of error as my script, from the same statement of it. That means a class
   with the same full name, and the same wording. No cut takes away an import that the result needs for that.
2. Every accepted cut makes the script strictly smaller.
3. A version that runs out of steps is never taken for one that fails like mine.
4. My original file is never changed.
5. No run sees anything that an earlier run left behind.
6. The script that I get is the smallest that was found, and the record lists every cut that led to it.
7. A version may draw from `random` without a seed, even through a library, only if the version that it was cut from
   did, and the cut took no seed away.
8. Every accepted version has each kept statement as I wrote it, inside the same statements, and runs it if
   my script did.
9. With `--exact`, every accepted version fails with my whole message and my held values.
10. Neither `--keep` nor `--exact` lets a version through that the other rules would refuse.
11. The label and the record agree on the result's line, error and message.
12. `--label` never changes which cuts are made.
13. A script that stops at a file beside it, which plain Python can read, is refused from every folder.

## Other rules
These are the ones that neither SPEC.md nor README.md gives.

### Errors and their messages
- The failing statement is the innermost one of the script that was running. An error from inside a
  library, a lambda or a comprehension belongs to the statement that holds the call or the expression.
- A group of errors goes by its first one: its class, message and statement, even with `--exact`. It has to stay in the
  same class of group, and the others may go.
- In a message, the brackets are `()`, `[]`, `{}` and `<>`. Only an opening one ends the wording. If the message starts
  with data or is empty, a version's has to as well, and then closing brackets count too in finding its last words.
- The script's own `raise` only frees a NameError, UnboundLocalError, AttributeError or TypeError from keeping its whole
  message if it threw both the original's error and the version's. An error isn't the script's own if it arises while
  working out what to raise, as in `raise 3` or from a class that needs arguments, or if the script only raises it again.
  One that the script makes and raises in a group is.
- An object's address is ` at 0x` and either six or more hex digits before a `>`, or just twelve that don't start with 0.
- `(unknown location)` counts as a standard module's path. A path is also left off where another error quotes the
  message, and so is the end of a recursion error that led to it. The script's own RecursionError stays whole.

### Scripts that are refused
- `sys.exit`, `exit` and `quit` aren't failures, whatever their code. A candidate is refused for any reason that an
  original would be, and the search goes on.
- A script doesn't compile if it has bytes that aren't UTF-8, even in a comment, above any line that declares
  its encoding. A byte-order mark counts as a declaration.
- A call that's denied a file in or below the script's folder, and then fails, counts as stopped by the sandbox,
  whatever error it raises.
- A module beside the script counts as a package that isn't there, even if it has a standard module's name.
- A lack of memory, a missing package or a stop by the sandbox is still refused if another error is
  raised from it, while handling it or in a group with it.

### Runs
- The sandbox has no temporary folder, user name, signal handlers or `asyncio.get_event_loop`. The script reads an
  empty standard input, and what it prints is discarded. It can't set a trace function.
- Every version runs in the command's working folder, with the original's `sys.argv[0]` and `sys.path[0]`. So
  `open('data.csv')` from another folder is the script's own FileNotFoundError, as in plain Python.
- A script starts with the modules that Python 3.11 has loaded if no packages are installed. It can reach
  another, even through `sys.modules` or a package, only once it or a library has imported that.
- The script can recurse as deep as in plain Python, even if it sets its own limit. Endless recursion
  may be blamed on another of its statements than there.
- Within the options' limits, a candidate gets twice the original's steps plus 10,000, and four times
  its time plus 3 seconds.

### Chance
- A script can see a set's order if it makes a set and doesn't just sort, count or search it on the spot.
- A cut takes a seed away if any statement of the original gives fewer seeds after it than before, used or not, or if
  it leaves an unseeded draw after the run's first seed, where there was none. Restoring or copying a seeded generator's
  state counts as giving a seed. A seed's value may shrink, and draws aren't followed to their seeds.

### Kept statements
- An `else` or a `finally` isn't one of a statement's own parts, so it goes with the last statement in it.
- A comment or a blank line inside a statement counts as one of its lines. A range may go past the script's
  end. A list with a space in it is malformed. Lines are checked once the script compiles, before it's run.
- A statement has run once Python has reached it, even if it then fails or has nothing to do, like `global`
  or a docstring. Whether it ran in my script goes by the first run.

### `--exact`
- It doesn't keep a statement just for sharing a line with the failing one.
- A statement reads the variables in its own parts, and not those of the statements inside it. `x += 1` reads
  `x`. The names of functions, modules and builtins are variables too. A class's body counts as part of the
  function or the top level that it's in.
- All the variables of a running comprehension are held, and those that a running lambda reads. If one hides
  another that the statement reads, both are held. A variable of a function that has returned has no value,
  unless the failing lambda or generator still has it.
- `Decimal`, `Fraction`, `complex`, `bytearray` and `frozenset` go by type and contents too, and so do
  subclasses, such as a `Counter` or a named tuple. `0.0` isn't `-0.0`, nor `Decimal('1.0')` `Decimal('1')`.
  Whether two equal parts of a value are one object doesn't count.
- A script whose first run has no failure is refused for that. If a later run has none, its failure changes from run to run.

### The two files
- The first accepted cut loses the comments and the layout, and turns the text into UTF-8. If no cut
  works, `smallest.py` is a copy of the original, below any label.
- If either file is the script itself, under any name, the command is refused. If it only becomes the script
  during the search, the command stops when it comes to save that file. Both have exit code 2.
- The label is always the first line, even above a `#!` line or an old label, though it follows a byte-order
  mark. It's in UTF-8, ends with a line feed, and leaves out the record's warning about seeds. As in the record,
  a decorated definition starts at its `def` or `class`.
- The label is left out if Python would read it or the code as other text, as when an uncut script's own encoding
  would be pushed down to line 3. It's also left out unless a run of the labelled file fails as it says, runs the kept
  statements and has the held values. The record then gives the line in the file without it.
- That run gets up to three tries, or 20 if the result draws without a seed or can see a set's order. Without
  `--exact`, its message may differ if that also changes from run to run with no label. After Ctrl-C during those
  tries, the command saves the result and ends by that signal.
