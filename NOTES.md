# Notes

## Open questions about the spec
- **Should the test in front of a `raise` be kept?** A script that fails at its own
  `if total < 0: raise ValueError(…)` shrinks to the `raise` alone. That is the smallest script with
  the same error from the same statement, as the spec asks, but it no longer shows why.
- **Is "the same kind of error" just its class?** Here it is a little more, since by class alone
  `math.log(0) + min([1])` shrinks to `min([])`, which is another bug. The message has to match as far
  as its first digit, quote, bracket, colon or dash. Cutting code causes NameErrors, AttributeErrors
  and TypeErrors of its own, so for those all of it has to match. Both have a cost. A message that
  starts with data, such as `[Errno 2] …`, isn't compared at all, and a script whose TypeError quotes
  the time or a set comes back uncut.
- **What is "smaller"?** Fewer bytes, not counting white space, so that layout is neither a gain nor
  a loss. But the first cut also has to pay for the brackets that Python's ast adds, as in
  `a, b = (1, 2)`, so a short script with many of those may come back uncut.
- **How sure must it be that the result fails every time?** The runs below can't rule out luck. A
  failure that depends on a set's order can get through if it happens nine times in ten, or if a library
  made the set. More runs would make each accepted cut slower.
- **Should one draw with no seed let every seed be cut?** It does now, even if the draw only makes a
  run's id. A script that always fails can then shrink to one that fails half the time, with a warning
  only in the record.
- **Should a script be refused if it carries on without what the sandbox lacks?** After an empty `glob`,
  `os.environ.get`, `except ImportError: pass` or a test for the main thread, it may fail otherwise than
  for its author, and that failure is shrunk. Refusing them all would turn away harmless scripts too.
- **Must the two files always match?** They're saved in turn, at the end. So a kill, a failed save or two
  runs into one folder can leave a mismatched pair, and a kill or a failed save loses the search. A new
  folder for each run would rule out the mismatch.

## Rules that must always hold
1. Every accepted version raises the same kind of error as my script, from the same statement of it.
2. Every accepted cut makes the script strictly smaller.
3. A version that runs out of steps is never taken for one that fails like mine.
4. My original file is never changed.
5. No run sees anything that an earlier run left behind.
6. The script that I get is the smallest that was found, and the record lists every cut that led to it.

## Other rules
- The failing statement is the innermost one of the script that was running. An error from inside a
  library, a lambda or a comprehension belongs to the statement that holds the call or the expression.
- A group of errors goes by its first one: its class, message and statement. It has to stay in the same
  class of group, and the others may go.
- `sys.exit`, `exit` and `quit` aren't failures, whatever their code. Nor is a script that doesn't
  compile, runs out of time or memory, kills Python, imports a package that isn't there or is stopped
  by the sandbox. Such an original is refused, and nothing is written. Such a candidate is refused,
  and the search goes on.
- The sandbox has no temporary folder, user name, signal handlers or `asyncio.get_event_loop`. The
  script's `__file__` is a name in the working folder, which can't be opened.
- A lack of memory, a missing package or a stop by the sandbox is still refused if another error is
  raised from it, while handling it or in a group with it.
- The script can recurse as deep as in plain Python, even if it sets its own limit. Endless recursion
  may be blamed on another of its statements than there.
- Within the options' limits, a candidate gets twice the original's steps plus 10,000, and four times
  its time plus 3 seconds.
- A candidate has to fail three times in a row, or 20 if it makes a set and doesn't just sort, count or
  search it on the spot. It may only draw from `random` without a seed, even through a library, if the
  original did, and the record then warns of that.
- The script reads an empty standard input, and what it prints is discarded. It can't set a trace function.
- The first accepted cut loses the comments and the layout, and turns the text into UTF-8. If no cut
  works, `smallest.py` is a copy of the original.
- FOLDER is made if it's missing, and an earlier `smallest.py` and `cuts.txt` in it are replaced. If
  either is the script itself, under any name, the command is refused. If it only becomes the script
  during the search, the command stops when it comes to save that file, with exit code 2.
