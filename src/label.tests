import ./runner { Limits, Runner, Watch }

const limits = Limits { steps: 1000, time: 60s, megabytes: 500 }

fn labelled(source: [u8]) -> List<u8> {
  result_file(Progress.start(source, limits), is_labelled: true)
}

test "the label is one line, in the record's words" {
  (source, error) = each(
    (`raise ValueError('a\nb\rc\0é')`, "ValueError: a�b�c�é"),
    ("raise ExceptionGroup('rows', [KeyError(1)])", "KeyError in ExceptionGroup: 1"),
    ("import random; assert random.random() > 1", "AssertionError"),
  )
  expect labelled(source) == "# Fails at line 2 with {error}\n{source}".bytes
}

test "a byte-order mark stays first" {
  expect labelled(concat([byte_order_mark, "assert 0"]))
    == concat([byte_order_mark, "# Fails at line 2 with AssertionError\nassert 0"])
}

fn fits_on(source: [u8], watch: Watch = Watch {}) -> Bool {
  fits(Progress.start(source, limits, watch))
}

test "a message mustn't change the file's encoding" {
  name = each("foo", "latin-1", "ascii", "utf-16", "hex", "rot13")
  expect not fits_on("site = 'Bodø'\nassert 0, 'bad encoding{each(": ", "=")}{name}'")
}

test "a message may speak of an encoding if that does no harm" {
  expect fits_on("site = 'Bodø'\nassert 0, 'bad encoding{each(": utf-8", ": ", " foo")}'")
}

test "a script's own encoding has to stay in reach, and suit the label" {
  latin = "# coding: latin-1\n"
  accent: List<u8> = [0xe9]
  expect fits_on(concat([latin, "'", accent, "' / 0"]))
  expect not fits_on(concat([latin, "float('", accent, "')"]))
  expect not fits_on(concat(["#!python\n", latin, "1 / 0  # ", accent]))
  expect fits_on("#!python\n{latin}1 / 0")
  expect fits_on("#!python\n# coding: utf-8\nfloat('é')")
  expect fits_on(concat([byte_order_mark, "float('é')"]))
}

test "there's no label if Python gives no answer" {
  Runner.decode.answer_next(each(:malformed, :timed_out))
  expect not fits_on("1 / 0")
}
