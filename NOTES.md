# Notes

## Open questions about the spec
- **Should the test in front of a `raise` be kept?** A script that fails at its own
  `if total < 0: raise ValueError(…)` shrinks to the `raise` alone. That is the smallest script with
  the same error from the same statement, as the spec asks, but it no longer shows why.
- **Is "the same kind of error" just its class?** Here it is a little more, since by class alone
  `math.log(0) + min([1])` shrinks to `min([])`, which is another bug. The message has to match as far
  as its first digit, quote, bracket, colon or dash. Cutting code causes NameErrors, AttributeErrors
  and TypeErrors of its own, so for those all of it has to match.
- **What is "smaller"?** Fewer bytes, not counting white space, so that layout is neither a gain nor
  a loss.

## Rules that must always hold
1. Every accepted version raises the same kind of error as my script, from the same statement of it.
2. Every accepted cut makes the script strictly smaller.
3. A version that runs out of steps is never taken for one that fails like mine.
4. My original file is never changed.
5. No run sees anything that an earlier run left behind.
6. The script that I get is the smallest that was found, and the record lists every cut that led to it.

## Other rules
- The failing statement is the innermost one of the script that was running. An error from inside a
  library, a lambda or a comprehension belongs to the statement that holds the call or the expression.
- A group of errors goes by its first one: its class, message and statement. It has to stay in the same
  class of group, and the others may go.
- `sys.exit`, `exit` and `quit` aren't failures, whatever their code. Nor is a script that doesn't
  compile, runs out of time or memory, kills Python, imports a package that isn't there or is stopped
  by the sandbox, which has no temporary folder, user name, environment variables of yours, signal
  handlers or `asyncio.get_event_loop`. Nor is an error that's raised from such a refusal, while handling
  it or in a group with it. Such an original is refused, and nothing is written. Such a candidate is
  refused, and the search goes on.
- The script can recurse as deep as in plain Python, even if it sets its own limit. Endless recursion
  may be blamed on another of its statements than there.
- Within the options' limits, a candidate gets twice the original's steps plus 10,000, and four times
  its time plus 3 seconds.
- A candidate has to fail three times in a row, or 20 if it makes a set and doesn't just sort, count or
  search it on the spot. It may only draw from `random` without a seed, even through a library, if the
  original did, and the record then warns of that.
- The script reads an empty standard input, and what it prints is discarded. It can't set a trace function.
- The first accepted cut loses the comments and the layout, and turns the text into UTF-8. If no cut
  works, `smallest.py` is a copy of the original.
- FOLDER is made if it's missing, and an earlier `smallest.py` and `cuts.txt` in it are replaced. If
  either is the script itself, under any name, the command is refused. If it only becomes the script
  during the search, the command stops when it comes to save that file, with exit code 2.
