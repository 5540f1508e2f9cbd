# Notes

## Open questions about the spec
- **Should each draw be followed to its seed?** A cut can leave a seed in place and hand its draws to
  another generator, as from `rng or random` to `random`. That's refused, unless the version already draws
  without a seed after its first one. Then only the three runs stand in its way, and the result gets the
  warning. Following every draw would close that gap, but would slow down scripts that draw a lot.

## Rules that must always hold
1. Every accepted version raises the same kind of error as my script, from the same statement of it.
2. Every accepted cut makes the script strictly smaller.
3. A version that runs out of steps is never taken for one that fails like mine.
4. My original file is never changed.
5. No run sees anything that an earlier run left behind.
6. The script that I get is the smallest that was found, and the record lists every cut that led to it.
7. No cut takes a seed away and leaves a version that draws without one.
8. Once a version has no unseeded draw, no later version has one.

## Other rules
- The same kind of error means its class and its wording. The wording is the message as far as its first
  digit, quote, opening bracket, colon or dash.
- If the message starts with one of those or is empty, a version's has to as well, and their endings have to
  match. The ending is all that follows the last digit, quote, opening or closing bracket, colon or dash.
  The brackets are `()`, `[]`, `{}` and `<>`.
- Cutting code causes NameErrors, UnboundLocalErrors, AttributeErrors and TypeErrors of its own, so for
  those the whole message has to match, unless the script's own `raise` threw both the original's error
  and the version's.
- An error isn't the script's own if it arises while working out what to raise, as in `raise 3` or from a
  class that needs arguments, or if the script only raises it again. One that the script makes and raises
  in a group is.
- The failing statement is the innermost one of the script that was running. An error from inside a
  library, a lambda or a comprehension belongs to the statement that holds the call or the expression.
- A group of errors goes by its first one: its class, message and statement. It has to stay in the same
  class of group, and the others may go.
- `sys.exit`, `exit` and `quit` aren't failures, whatever their code. Nor is a script that doesn't
  compile, runs out of time or memory, kills Python, imports a package that isn't there or is stopped
  by the sandbox. Such an original is refused, and nothing is written. Such a candidate is refused,
  and the search goes on.
- The sandbox has no temporary folder, user name, signal handlers or `asyncio.get_event_loop`. The
  script's `__file__` is a name in the working folder, which can't be opened.
- A lack of memory, a missing package or a stop by the sandbox is still refused if another error is
  raised from it, while handling it or in a group with it.
- The script can recurse as deep as in plain Python, even if it sets its own limit. Endless recursion
  may be blamed on another of its statements than there.
- Within the options' limits, a candidate gets twice the original's steps plus 10,000, and four times
  its time plus 3 seconds.
- A candidate has to fail three times in a row, or 20 if it makes a set and doesn't just sort, count or
  search it on the spot.
- A version may draw from `random` without a seed, even through a library, only if the version that it
  was cut from did, and the cut took no seed away.
- A cut takes a seed away if any statement of the original gives fewer seeds after it than before, used or
  not. Restoring or copying a seeded generator's state counts as giving one. A seed's value may shrink.
- A cut also takes a seed away if it leaves an unseeded draw after the run's first seed, where there was none.
- The script reads an empty standard input, and what it prints is discarded. It can't set a trace function.
- The first accepted cut loses the comments and the layout, and turns the text into UTF-8. If no cut
  works, `smallest.py` is a copy of the original.
- FOLDER is made if it's missing, and an earlier `smallest.py` and `cuts.txt` in it are replaced. If
  either is the script itself, under any name, the command is refused. If it only becomes the script
  during the search, the command stops when it comes to save that file, with exit code 2.
