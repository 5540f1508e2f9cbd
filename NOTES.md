# Notes

## Open questions about the spec
- **Should the test in front of a `raise` be kept?** A script that fails at its own
  `if total < 0: raise ValueError(…)` shrinks to the `raise` alone. That is the smallest script with
  the same error from the same statement, as the spec asks, but it no longer shows why.
- **Is "the same kind of error" just its class?** Here it is a little more, since by class alone
  `math.log(0) + min([1])` shrinks to `min([])`, which is another bug. The message has to match as far
  as its first digit, quote, bracket, colon or dash. Cutting code causes NameErrors, AttributeErrors
  and TypeErrors of its own, so for those all of it has to match.
- **What is "smaller"?** Fewer bytes, not counting white space, so that layout is neither a gain nor
  a loss.

## Rules that must always hold
1. Every accepted version raises the same kind of error as my script, from the same statement of it.
2. Every accepted cut makes the script strictly smaller.
3. A version that runs out of steps is never taken for one that fails like mine.
4. My original file is never changed.
5. No run sees anything that an earlier run left behind.
6. The script that I get is the smallest that was found, and the record lists every cut that led to it.
