# Notes

## Open questions about the spec
- Should `--exact` also know a held object by its class's full name? I took the rule on full names to be about
  errors, so a held object still goes by the short one.
- Does rule 15 cover a script that carries on past a file beside it and fails later, as after a `glob` or
  `ConfigParser.read`? I took it not to, so that's still shrunk, as README.md warns.

## Rules that must always hold
1. Every accepted version raises the same kind of error as my script, from the same statement of it.
2. Every accepted cut makes the script strictly smaller.
3. A version that runs out of steps is never taken for one that fails like mine.
4. My original file is never changed.
5. No run sees anything that an earlier run left behind.
6. The script that I get is the smallest that was found, and the record lists every cut that led to it.
7. No cut takes a seed away and leaves a version that draws without one.
8. Once a version has no unseeded draw, no later version has one.
9. Every accepted version has each kept statement as I wrote it, inside the same statements, and runs it if
   my script did.
10. With `--exact`, every accepted version fails with my whole message and my held values.
11. Neither `--keep` nor `--exact` lets a version through that the other rules would refuse.
12. The label and the record agree on the result's line, error and message.
13. `--label` never changes which cuts are made.
14. No cut takes away an import that the result needs in order to fail like my script.
15. A script that stops at a file beside it, which plain Python can read, is refused from every folder.
16. Every accepted version raises a class with the same full name as mine.

## Other rules
- The same kind of error means its class and its wording. The wording is the message as far as its first
  digit, quote, opening bracket, colon or dash.
- If the message starts with one of those or is empty, a version's has to as well, and their endings have to
  match. The ending is all that follows the last digit, quote, opening or closing bracket, colon or dash.
  The brackets are `()`, `[]`, `{}` and `<>`.
- Cutting code causes NameErrors, UnboundLocalErrors, AttributeErrors and TypeErrors of its own, so for
  those the whole message has to match, unless the script's own `raise` threw both the original's error
  and the version's.
- An error isn't the script's own if it arises while working out what to raise, as in `raise 3` or from a
  class that needs arguments, or if the script only raises it again. One that the script makes and raises
  in a group is.
- The failing statement is the innermost one of the script that was running. An error from inside a
  library, a lambda or a comprehension belongs to the statement that holds the call or the expression.
- A group of errors goes by its first one: its class, message and statement. It has to stay in the same
  class of group, and the others may go.
- `sys.exit`, `exit` and `quit` aren't failures, whatever their code. Nor is a script that doesn't
  compile, runs out of time or memory, kills Python, imports a package that isn't there or is stopped
  by the sandbox. Such an original is refused, and nothing is written. Such a candidate is refused,
  and the search goes on.
- A script doesn't compile if it has bytes that aren't UTF-8, even in a comment, above any line that declares
  its encoding. A byte-order mark counts as a declaration.
- The sandbox has no temporary folder, user name, signal handlers or `asyncio.get_event_loop`.
- Every version runs in the command's working folder, with the original's `__file__`, `sys.argv[0]` and `sys.path[0]`.
  It can see whether a file is there, but can't open it or list a folder. So `open('data.csv')` from another folder
  is the script's own FileNotFoundError, as in plain Python.
- A call that's denied a file in or below the script's folder, and then fails, counts as stopped by the sandbox,
  whatever error it raises.
- A module beside the script counts as a package that isn't there, even if it has a standard module's name.
- A script starts with the modules that Python 3.11 has loaded if no packages are installed. It can reach
  another, even through `sys.modules` or a package, only once it or a library has imported that.
- A lack of memory, a missing package or a stop by the sandbox is still refused if another error is
  raised from it, while handling it or in a group with it.
- The script can recurse as deep as in plain Python, even if it sets its own limit. Endless recursion
  may be blamed on another of its statements than there.
- Within the options' limits, a candidate gets twice the original's steps plus 10,000, and four times
  its time plus 3 seconds.
- A candidate has to fail three times in a row, or 20 if it makes a set and doesn't just sort, count or
  search it on the spot.
- A version may draw from `random` without a seed, even through a library, only if the version that it
  was cut from did, and the cut took no seed away.
- A cut takes a seed away if any statement of the original gives fewer seeds after it than before, used or
  not. Restoring or copying a seeded generator's state counts as giving one. A seed's value may shrink.
- A cut also takes a seed away if it leaves an unseeded draw after the run's first seed, where there was none.
  Draws aren't followed to their seeds.
- The script reads an empty standard input, and what it prints is discarded. It can't set a trace function.
- The first accepted cut loses the comments and the layout, and turns the text into UTF-8. If no cut
  works, `smallest.py` is a copy of the original, below any label.
- FOLDER is made if it's missing, and an earlier `smallest.py` and `cuts.txt` in it are replaced. If
  either is the script itself, under any name, the command is refused. If it only becomes the script
  during the search, the command stops when it comes to save that file, with exit code 2.
- A kept statement stays in the same branch of the statement around it. An `else` or a `finally` isn't one
  of a statement's own parts, so it goes with the last statement in it.
- A comment or a blank line inside a statement counts as one of its lines. A range may go past the script's
  end. A list with a space in it is malformed. Lines are checked once the script compiles, before it's run.
- A statement has run once Python has reached it, even if it then fails or has nothing to do, like `global`
  or a docstring. Whether it ran in my script goes by the first run. A version has to run it in every run.
- `--exact` doesn't keep a statement just for sharing a line with the failing one.
- A statement reads the variables in its own parts, and not those of the statements inside it. `x += 1` reads
  `x`. The names of functions, modules and builtins are variables too. A class's body counts as part of the
  function or the top level that it's in.
- All the variables of a running comprehension are held, and those that a running lambda reads. If one hides
  another that the statement reads, both are held. A variable of a function that has returned has no value,
  unless the failing lambda or generator still has it.
- `Decimal`, `Fraction`, `complex`, `bytearray` and `frozenset` go by type and contents too, and so do
  subclasses, such as a `Counter` or a named tuple. `0.0` isn't `-0.0`, nor `Decimal('1.0')` `Decimal('1')`.
  Whether two equal parts of a value are one object doesn't count.
- An object's address is left out of a message. That's ` at 0x` and either six or more hex digits before a `>`, or just
  twelve that don't start with 0. With `--exact`, a group's message is still its first error's.
- `(unknown location)` counts as a standard module's path. A path is also left off where another error quotes the
  message, and so is the end of a recursion error that led to it. The script's own RecursionError stays whole.
- With `--exact`, a script whose first run has no failure is refused as usual. If a later run has none, its
  failure changes from run to run.
- With either option, the record counts the versions that only the options refused under "cause lost".
- The label is always the first line, even above a `#!` line or an old label, though it follows a byte-order
  mark. It's in UTF-8, ends with a line feed, and leaves out the record's warning about seeds. As in the record,
  a decorated definition starts at its `def` or `class`.
- The label is left out if Python would read it or the code as other text, as when the message has
  `encoding: foo` in it, or an uncut script's own encoding would be pushed down to line 3.
- It's also left out unless a run of the labelled file fails as it says, runs the kept statements and has the held
  values. That gets up to three tries, or 20 if the result draws without a seed or can see a set's order. Without
  `--exact`, the message may differ if it also changes from run to run with no label.
- Ctrl-C during those runs leaves the label out, and the command saves the result and ends by that signal.
- If the label is left out, the record gives the line in the file without it.
