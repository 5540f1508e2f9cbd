# Reviews
Still open are bugs 3 and 4 of the first review, bugs 3 and 7 of the second, and the rows for `os.nice`, `__annotations__` and
the main thread in its bug 5. The other bugs have been fixed.

## 2027-01-08, at b9f563c
I shrank about 80 small scripts, most with `--label`, and ran the originals and the results in plain Python 3.11.7.
They had recursion, threads, asyncio, decorators, seeds, odd messages, a 10 MB message and several encodings.
I also tried labelled files shrunk again, the script as its own output, links, pipes, the smallest limits, four signals,
a script that attacks its own file, and 200,000 random cuts of the standard library's code. No original was changed, the
cutter never died, and the label always agreed with the record. The example gets the same cuts with `--label` as without.

To repeat these, use `python3 -S` or a new virtual environment. Installed packages may import modules at start-up,
which hides bug 1.

### Bugs, worst first
**1. A needed import is cut, so the result fails with another error at another statement.** With no option:

    import collections
    import collections.abc
    class Table(collections.abc.Mapping):
        pass
    Table()

- Right: a result that raises `TypeError: Can't instantiate abstract class Table…` at `Table()`, as this does (SPEC.md, rule 1).
- Seen: line 2 is dropped, with exit code 0 and no warning. Python stops the result at the `class` line, with
  `AttributeError: module 'collections' has no attribute 'abc'`. It's the same with `--exact --label`, and the label
  promises the TypeError.
- It also happens when line 2 is `import statistics`, and with `import importlib` and `import importlib.util`.
- The reverse is refused: `import collections`, then `isinstance([], collections.abc.Sequence)`, crashes in Python, but
  gets "the script ends without an error".

**2. The label and the record give a message that the result doesn't have.** The ticket asks for the result's own, so that
a partner can tell if they have another error.

| Script, with `--label` | Python's message for the result | The label's and the record's |
|-|-|-|
| `def f(n):` / `    f(n)` / `f(1)` | `maximum recursion depth exceeded` | `maximum recursion depth exceeded while calling a Python object` |
| `def fact(n):` / `    return 1 if n == 0 else n * fact(n - 1)` / `fact(2.5)`, with `--exact` | `maximum recursion depth exceeded in comparison` | the same as above |
| `import random` / `random.seed(seed=42)` | `Random.seed() got an unexpected keyword argument 'seed'` | `watch_random.<locals>.seed() got an unexpected keyword argument 'seed'` |
| `x=1` / `raise ValueError('bad byte at 0x1f in header')`, with `--keep 2` | `bad byte at 0x1f in header` | `bad byte in header` |

**3. A script that waits for all its threads is refused as too slow.**

    import threading, time
    results = []
    threading.Thread(target=lambda: results.append(0)).start()
    for t in threading.enumerate():
        if t is not threading.main_thread():
            t.join()
    print(1 / results[0])

- Right: it's shrunk as a ZeroDivisionError from line 7, which Python raises at once. It's self-contained.
- Seen: after 30 seconds, "the script takes more than 30s (see --time)", and exit code 1. It's the same with
  `while threading.active_count() > 1: time.sleep(0.01)` for the loop.

**4. A script that calls a builtin through `__builtins__` is shrunk for an error that it doesn't have.**
- Input: `__builtins__.sum([]) / 0`. A script may write that once it has named a variable `sum`.
- Right: a ZeroDivisionError, as in Python.
- Seen: "AttributeError from line 1", exit code 0, and the result `__builtins__.sum`, which doesn't fail at all.

**5. A script that imports the user's own `decoding.py` isn't refused.** This needs a clash of names, so it's rare.
- Input: `import decoding`, then `x=1`, then `decoding.parse(3)`.
- Right: "the script isn't self-contained", as for any module that isn't there (README.md, NOTES.md).
- Seen: "AttributeError from line 3", and exit code 0. Python stops the result at the import, with a ModuleNotFoundError.

### Known gaps, for the owner to decide
README.md or NOTES.md names each of these. I saw each one, and none gets a warning unless it says so.
- **The wrong error can be shrunk.** `files = glob.glob('data/*.csv')`, `files[0]`, `1 / 0` is shrunk as an IndexError,
  though the files are there.
- **A sure failure can become a chance one.** With `n = 0 if os.urandom(1)[0] < 230 else 1`, `k = n * 0`,
  `print(1 / k, 1 / n)` and `--keep` on the first and last, `k = n` was accepted. That didn't fail in 20 runs of 100.
- **A script can come back whole, with code that she'd rather not share.** Only "in 0 cuts" shows it. I saw that with
  five kept lines like `a, b = 1, 2`, and with an AttributeError whose message has the time in it.
- **The cause can go.** Without an option, a missing key `'bodo'` becomes `{}['']`, and a failed check becomes its bare
  `raise`. With `--exact`, a dataclass's 250.125 became 250.1, though the failing statement reads it.
- **A kill loses the whole search,** since nothing is saved before the end.
- **A label's message can differ from the partner's** if it has the time, a set or `__file__` in it. For `__file__`,
  the label gives the partner the path of her working folder.
- **An error class named like `BadEncoding` gets no label** once it has a message such as `row 3`. That's said on standard error.

## 2027-01-08, a second review, at 6e3ee7f
The code is the same as above, so those five bugs still stand. I looked elsewhere, with about 90 scripts, and ran the originals
and the results in plain Python 3.11.7, in a new virtual environment. They had files and modules beside the script, warning
filters, system calls, process and thread pools, `locals()`, recursion 300,000 deep, nested classes, data as JSON or a blob,
and a formula of 600 terms. I also tried the largest limits, odd arguments, file names and line endings, and put `--keep`'s
probes on every statement of 215 files of the standard library. That found only two oddities. A `cuts.txt` that's a link to
`smallest.py` leaves the record in both, with exit code 0. And a script with a Latin-1 byte in a comment and no declared encoding
is shrunk, though Python refuses to run it. The times below are from a machine of four cores with up to five jobs running.

### Bugs, worst first
**1. A script that reads a file beside itself is shrunk for an error that it doesn't have.** `analysis/data.csv` holds `0`, and
`analysis/s.py` is:

    import os
    with open(os.path.join(os.path.dirname(__file__), 'data.csv')) as f:
        print(1 / int(f.read()))

- Input: `smallest analysis/s.py out`, from the folder above.
- Right: "the script isn't self-contained". README.md says that a script that stops for want of your files is refused, and it
  is when the command is run inside `analysis`. Python raises a ZeroDivisionError at line 3, from either folder.
- Seen: "FileNotFoundError from line 2", exit code 0, no warning, and the result `open('')`. It's the same error with
  `--exact --label`, and with `Path(__file__).parent / 'data.csv'`. NOTES.md says where `__file__` is, but not that this follows.

**2. A script that turns warnings into errors is refused, if it has an escape such as `\d` or `\s` in a plain string.**

    import re, warnings
    warnings.simplefilter('error')
    found = re.findall('\d+', 'no digits')
    print(found[0])

- Right: it's shrunk as an IndexError from line 4, which Python raises. It's self-contained and only computes.
- Seen: "the script brings down Python itself", and exit code 1. Nothing points to the string. It's the same with
  `filterwarnings('error')` and a caption such as `'$\sigma$'`. With `r'$\sigma$'` it's shrunk.

**3. A table in one line of JSON takes 20 minutes, and comes back mangled.** This writes the script, of 17 KB:

    import json
    rows = [dict(station=f'S{i:03}', year=1990 + i % 30, mm=i * 7 % 300 + 0.5, n=int(i != 170)) for i in range(300)]
    print(f"import json\nrows = json.loads({json.dumps(rows)!r})\nfor r in rows:\n    print(r['mm'] / r['n'])")

- Right: the one bad row, in seconds. The same rows take 15 seconds as a Python list, and 22 as indented JSON, which gives size 74.
- Seen: 1,230 seconds, 1,756 cuts and size 230, with no option. Six rows are left, such as
  `{"": "", "":4,"":1, "": 1,"": "", "mm": 0.5, "n": 0}`. README.md only warns of slow data with `--exact`.
- Data that can't be cut is slow too. With 300 rows in a 3 KB `zlib` and `base64` string, it took 389 seconds to save 7 bytes.

**4. The result can raise another class of error, if two classes have the same short name.**

    class Station:
        class Missing(Exception): pass
    class Sensor:
        class Missing(Exception): pass
    kind = Sensor
    if True:
        kind = Station
    raise kind.Missing('not found')

- Right: a result that raises `Station.Missing`, as this does (SPEC.md, rule 1, where NOTES.md says that a kind is a class).
- Seen: `Station` is cut, and the result raises `Sensor.Missing`, with exit code 0, even with `--exact`. The record and the
  label call both `__main__.Missing`.

**5. More scripts are shrunk for an error that only the sandbox gives.** Each of these is followed by `1 / 0`, which is where
Python fails. Each should be shrunk for that, or refused, and each gets exit code 0 with no warning.

| The script starts with | Seen | The result, in Python |
|-|-|-|
| `import os` / `os.nice(10)` | OSError from line 2, "Function not implemented" | doesn't fail |
| `print(__annotations__)` | NameError from line 1 | doesn't fail |
| `from pathlib import Path` / `run = Path(__file__).name.split('.')[1]` | IndexError from line 2 | `''.split()[1]` |
| `import threading` / `assert threading.current_thread() is threading.main_thread()` | AssertionError from line 2 | another assertion |

So is a script whose own `statistics.py` or `code.py` is beside it: `from code import spread` is shrunk as an ImportError, though
Python finds the function. That's like bug 5 above, but for a name in the standard library.

**6. The label can give a partner the path where she installed this program.** This is one more case of bug 2 above.
- Input: `from collections import Mapping`, a common crash in old scripts, with `--label`. `from math import clamp` does it too.
- Right: the result's own message, which ends with the path of Python's own `collections/__init__.py`.
- Seen: the label ends with the whole path of a file inside `main.foreign`, which no run of the result in Python gives.

**7. A result may never exit.** With `--keep 4-6`:

    import queue, threading
    jobs = queue.Queue()
    def worker():
        while True:
            print(jobs.get() * 2)
            jobs.task_done()
    threading.Thread(target=worker, daemon=True).start()
    jobs.put(1)
    jobs.join()
    print(1 / 0)

- Right: a result that ends with its error, as this does at once.
- Seen: `daemon=True` is cut. Python prints the right traceback, and then hangs until it's killed.

### Known gaps, for the owner to decide
- **A script that uses `multiprocessing.Pool` or `ProcessPoolExecutor` is refused,** though it only computes. It's told
  "the script isn't self-contained: [Errno 13] Permission denied", which doesn't say what to change. README.md doesn't list
  processes among the things that the sandbox lacks.
- **A crash in an error handler can lose the error behind it.** `raise RuntimeError('lookup failed') from e`, after a KeyError,
  becomes `raise RuntimeError('lookup failed')` alone.
- **A kept statement can stop working.** With `--keep` on `print(jobs.get() * 2)` in a thread, `jobs` was cut. The statement
  counts as run, but now raises a NameError, and the partner sees that traceback as well as the right one.
