import ./helpers { start }
import ./runner { Runner }

fn labelled(source: [u8]) -> List<u8> { result_file(start(source), is_labelled: true) }

test "the label is one line, in the record's words" {
  (source, error) = each(
    (`raise ValueError('a\nb\rc\0é')`, "ValueError: a�b�c�é"),
    ("raise ExceptionGroup('rows', [KeyError(1)])", "KeyError in ExceptionGroup: 1"),
    ("import random; assert random.random() > 1", "AssertionError"),
  )
  expect labelled(source) == "# Fails at line 2 with {error}\n{source}".bytes
}

test "the label gives the line where the failing statement starts" {
  expect labelled("\nx = (1,\n  1 / 0)").starts_with("# Fails at line 3 with ")
}

test "a byte-order mark stays first" {
  expect labelled(concat([byte_order_mark, "assert 0"]))
    == concat([byte_order_mark, "# Fails at line 2 with AssertionError\nassert 0"])
}

fn fits_on(source: [u8], watch: Watch = Watch {}) -> Bool { fits(start(source, watch)) }

test "a message mustn't change the file's encoding" {
  name = each("foo", "latin-1", "ascii", "utf-16", "hex", "rot13")
  expect not fits_on("site = 'Bodø'\nassert 0, 'bad encoding{each(": ", "=")}{name}'")
}

test "a message may speak of an encoding if that does no harm" {
  expect fits_on("site = 'Bodø'\nassert 0, 'bad encoding{each(": utf-8", ": ", " foo")}'")
}

test "a script's own encoding has to stay in reach, and suit the label" {
  latin = "# coding: latin-1\n"
  accent: List<u8> = [0xe9]
  expect fits_on(concat([latin, "'", accent, "' / 0"]))
  expect not fits_on(concat([latin, "float('", accent, "')"]))
  expect not fits_on(concat(["#!python\n", latin, "1 / 0  # ", accent]))
  expect fits_on("#!python\n{latin}1 / 0")
  expect fits_on("#!python\n# coding: utf-8\nfloat('é')")
  expect fits_on(concat([byte_order_mark, "float('é')"]))
}

test "there's no label if Python gives no answer" {
  Runner.decode.answer_next(each(:malformed, :timed_out))
  expect not fits_on("1 / 0")
}

// This is 0, until a label goes above it.
const set_shift = "import random, sys; shift = sys._getframe().f_lineno - 1\n"

test "a label mustn't change how the script fails" {
  code = each(
    "1 / shift",
    "1 / shift\n1 / 0",
    "1 / shift; 1 / 0",
    "raise [KeyError, IndexError][shift]",
    "raise ExceptionGroup('', [KeyError()]) if shift else KeyError",
    "raise KeyError(shift)",
    "while shift:\n  pass\n1 / 0",
    "if shift: random.random()\n1 / 0",
  )
  expect not fits_on(set_shift + code)
}

test "a label mustn't lose a cause that the user asked to keep" {
  (code, watch) = each(
    ("shift / 0", Watch { exact: true }),
    ("if not shift:\n  depth = 250\n1 / 0", Watch { lines: LineList.of([3]).spans }),
  )
  expect fits_on(set_shift + code) and not fits_on(set_shift + code, watch)
}

test "a label suits a kept statement that shares its line, or never ran" {
  watch = Watch { lines: LineList.of([2]).spans, exact: each(false, true) }
  expect fits_on("n = 0; 1 / n\nprint(n)", watch)
}

test "a message that changes in every run is still labelled" {
  expect fits_on("import time\ngetattr(0, str(time.time_ns()))")
}

test "a result that doesn't fail every time gets several tries" {
  (source, tries) = each(("1 / 0", 3), ("import random\nrandom.random() / 0", 20), ("\{1} / 0", 20))
  misses = each(tries - 1, tries)
  progress = start(source)
  for _ in 0..misses { Runner.run.answer_next(:ok(:finished)) }
  expect fits(progress) == (misses < tries)
}
