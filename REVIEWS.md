# Reviews

## 2027-01-08, at b9f563c
I shrank about 80 small scripts, most with `--label`, and ran the originals and the results in plain Python 3.11.7.
They had recursion, threads, asyncio, decorators, seeds, odd messages, a 10 MB message and several encodings.
I also tried labelled files shrunk again, the script as its own output, links, pipes, the smallest limits, four signals,
a script that attacks its own file, and 200,000 random cuts of the standard library's code. No original was changed, the
cutter never died, and the label always agreed with the record. The example gets the same cuts with `--label` as without.

To repeat these, use `python3 -S` or a new virtual environment. Installed packages may import modules at start-up,
which hides bug 1.

### Bugs, worst first
**1. A needed import is cut, so the result fails with another error at another statement.** With no option:

    import collections
    import collections.abc
    class Table(collections.abc.Mapping):
        pass
    Table()

- Right: a result that raises `TypeError: Can't instantiate abstract class Table…` at `Table()`, as this does (SPEC.md, rule 1).
- Seen: line 2 is dropped, with exit code 0 and no warning. Python stops the result at the `class` line, with
  `AttributeError: module 'collections' has no attribute 'abc'`. It's the same with `--exact --label`, and the label
  promises the TypeError.
- It also happens when line 2 is `import statistics`, and with `import importlib` and `import importlib.util`.
- The reverse is refused: `import collections`, then `isinstance([], collections.abc.Sequence)`, crashes in Python, but
  gets "the script ends without an error".

**2. The label and the record give a message that the result doesn't have.** The ticket asks for the result's own, so that
a partner can tell if they have another error.

| Script, with `--label` | Python's message for the result | The label's and the record's |
|-|-|-|
| `def f(n):` / `    f(n)` / `f(1)` | `maximum recursion depth exceeded` | `maximum recursion depth exceeded while calling a Python object` |
| `def fact(n):` / `    return 1 if n == 0 else n * fact(n - 1)` / `fact(2.5)`, with `--exact` | `maximum recursion depth exceeded in comparison` | the same as above |
| `import random` / `random.seed(seed=42)` | `Random.seed() got an unexpected keyword argument 'seed'` | `watch_random.<locals>.seed() got an unexpected keyword argument 'seed'` |
| `x=1` / `raise ValueError('bad byte at 0x1f in header')`, with `--keep 2` | `bad byte at 0x1f in header` | `bad byte in header` |

**3. A script that waits for all its threads is refused as too slow.**

    import threading, time
    results = []
    threading.Thread(target=lambda: results.append(0)).start()
    for t in threading.enumerate():
        if t is not threading.main_thread():
            t.join()
    print(1 / results[0])

- Right: it's shrunk as a ZeroDivisionError from line 7, which Python raises at once. It's self-contained.
- Seen: after 30 seconds, "the script takes more than 30s (see --time)", and exit code 1. It's the same with
  `while threading.active_count() > 1: time.sleep(0.01)` for the loop.

**4. A script that calls a builtin through `__builtins__` is shrunk for an error that it doesn't have.**
- Input: `__builtins__.sum([]) / 0`. A script may write that once it has named a variable `sum`.
- Right: a ZeroDivisionError, as in Python.
- Seen: "AttributeError from line 1", exit code 0, and the result `__builtins__.sum`, which doesn't fail at all.

**5. A script that imports the user's own `decoding.py` isn't refused.** This needs a clash of names, so it's rare.
- Input: `import decoding`, then `x=1`, then `decoding.parse(3)`.
- Right: "the script isn't self-contained", as for any module that isn't there (README.md, NOTES.md).
- Seen: "AttributeError from line 3", and exit code 0. Python stops the result at the import, with a ModuleNotFoundError.

### Known gaps, for the owner to decide
README.md or NOTES.md names each of these. I saw each one, and none gets a warning unless it says so.
- **The wrong error can be shrunk.** `files = glob.glob('data/*.csv')`, `files[0]`, `1 / 0` is shrunk as an IndexError,
  though the files are there.
- **A sure failure can become a chance one.** With `n = 0 if os.urandom(1)[0] < 230 else 1`, `k = n * 0`,
  `print(1 / k, 1 / n)` and `--keep` on the first and last, `k = n` was accepted. That didn't fail in 20 runs of 100.
- **A script can come back whole, with code that she'd rather not share.** Only "in 0 cuts" shows it. I saw that with
  five kept lines like `a, b = 1, 2`, and with an AttributeError whose message has the time in it.
- **The cause can go.** Without an option, a missing key `'bodo'` becomes `{}['']`, and a failed check becomes its bare
  `raise`. With `--exact`, a dataclass's 250.125 became 250.1, though the failing statement reads it.
- **A kill loses the whole search,** since nothing is saved before the end.
- **A label's message can differ from the partner's** if it has the time, a set or `__file__` in it. For `__file__`,
  the label gives the partner the path of her working folder.
- **An error class named like `BadEncoding` gets no label** once it has a message such as `row 3`. That's said on standard error.
