import ./helpers { offer_cut, start }

test "the record lists each cut, and counts what was tried" {
  var progress = start("# My analysis\nn = 0\nprint(n)\n1 / n\n")
  expect offer_cut(edit progress, "n = 0\nprint(n)\n1 / n", [2, 3, 4], "dropped the comments")
    == :accepted
  expect offer_cut(edit progress, "n = 0\n1 / n", [2, 4], "line 3: dropped `print(n)`") == :accepted
  attempts = [
    Attempt { kind: :comments, verdict: :accepted },
    Attempt { kind: :drop, verdict: :no_error },
    Attempt { kind: :drop, verdict: :accepted },
    Attempt { kind: :drop, verdict: :no_error },
    Attempt { kind: :shorten, verdict: :over_limit },
  ]

  expect write(progress, History { attempts }) == """
    ZeroDivisionError from line 4: size 25 to 6 in 2 cuts

    The original fails at line 4 with ZeroDivisionError: division by zero
    smallest.py fails at line 2 with ZeroDivisionError: division by zero

    Sizes are in bytes, without white space. The lines below are the original's.

    cut  before  after  change
      1      25     14  dropped the comments
      2      14      6  line 3: dropped `print(n)`

       tried  accepted  not smaller  no error  other error  over a limit  by chance
    comments         1            0         0            0             0          0
        drop         1            0         2            0             0          0
      unwrap         0            0         0            0             0          0
     shorten         0            0         0            0             1          0
    simplify         0            0         0            0             0          0
      inline         0            0         0            0             0          0

    """
}

test "an error in a group is named with it" {
  progress = start("raise ExceptionGroup('rows', [KeyError(1)])")
  expect write(progress, History { attempts: [] }).contains("with KeyError in ExceptionGroup: 1\n")
}

test "a message can't put control characters in the record" {
  progress = start(`raise ValueError('a\n\x1bb')`)
  expect write(progress, History { attempts: [] }).contains("with ValueError: a��b\n")
}

test "the record warns of a failure that may be down to chance" {
  progress = start("import random\n1 / int(random.random())")
  expect write(progress, History { attempts: [] }).contains("no seed")
}

test "the record lists the lines of the kept statements' own parts" {
  source = "@id\ndef f(\n  a):\n  b\n  try:\n    c\n    d(\n    )\n  except E:\n    e\n1 / 0"
  progress = start(source, Watch { lines: LineList.of([7]).spans })
  record = write(progress, History { attempts: [Attempt { kind: :inline, verdict: :cause_lost }] })
  expect record.contains("zero\nLines of the original that were kept: 1-3,5,7-9\n\nSizes")
  expect record.contains("by chance  cause lost\n") and record.ends_with(" 1\n")
}

test "the record names the held variables" {
  (source, held) = each(("1 / 0", "(none)"), ("[abs(1 / x) for x in x]", "abs, x"))
  progress = start("x = [0]\n{source}", Watch { exact: true })
  expect write(progress, History { attempts: [] })
    .contains("kept: 2\nVariables that were held: {held}\n\n")
}
