import ./runner { Limits }

const limits = Limits { steps: 1000, time: 60s, megabytes: 500 }

fn labelled(source: [u8]) -> List<u8> {
  result_file(Progress.start(source, limits), is_labelled: true)
}

test "the label is one line, in the record's words" {
  (source, error) = each(
    (`raise ValueError('a\nb\rc\0é')`, "ValueError: a�b�c�é"),
    ("raise ExceptionGroup('rows', [KeyError(1)])", "KeyError in ExceptionGroup: 1"),
    ("import random; assert random.random() > 1", "AssertionError"),
  )
  expect labelled(source) == "# Fails at line 2 with {error}\n{source}".bytes
}

test "a byte-order mark stays first" {
  expect labelled(concat([byte_order_mark, "assert 0"]))
    == concat([byte_order_mark, "# Fails at line 2 with AssertionError\nassert 0"])
}
