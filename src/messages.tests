import ./helpers { crash_of, deliveries, verdict_between, verdict_on }
import ./progress { Verdict }

test "any message can be reported" {
  expect crash_of("raise ValueError(object())").message == "<object object>"
  expect crash_of(`raise ValueError('\ud800')`).message == `\ud800`
  expect crash_of("class E(Exception): __str__ = None\nraise E").place.line == 2
}

// Wording and data

test "the same class of error for another reason is refused" {
  original = "import math\nmath.log(0) + min([1])"
  expect verdict_on(original, "min([])", [2]) == :other_error
}

test "one of decimal's invalid operations isn't taken for another" {
  top = "from decimal import Decimal\n"
  expect verdict_between("{top}Decimal('0') / 0", "{top}Decimal('')") == :other_error
}

test "errors of one class with different reasons are told apart, throughout Python's arithmetic" {
  (mine, other) = each(
    ("D(0) / 0", "D('inf') * 0"),
    ("D('1e99') // 1", "D('n/a')"),
    ("2.0 ** 9999", "math.exp(9999)"),
    ("int(math.inf)", "float(9 ** 999)"),
    ("int(math.nan)", "math.sqrt(-1)"),
    ("fractions.Fraction(1, 0)", "1 / 0"),
    ("statistics.stdev([1])", "statistics.mean([])"),
    ("datetime.date(1, 2, 30)", "datetime.date(1, 0, 1)"),
    ("[].index(1)", "[].remove(1)"),
  )
  top = "import datetime, fractions, math, statistics\nfrom decimal import Decimal as D\n"
  expect verdict_between("{top}{mine}", "{top}{mine}") == :accepted
  expect verdict_between("{top}{mine}", "{top}{other}") == :other_error
}

// Messages that start with data

fn verdict_between_messages(mine: Str, other: Str) -> Verdict {
  verdict_between("raise ValueError('''{mine}''')", "raise ValueError('''{other}''')")
}

test "after leading data, the last words have to match, whatever mark they follow" {
  mark = each(`09'"()[]{}<>:-`.char_list())
  expect verdict_between_messages("12 wells{mark} tørre", "3{mark} tørre") == :accepted
  expect verdict_between_messages("12 wells{mark} tørre", "3{mark} større") == :other_error
}

test "a message that starts with data only passes for one that does too, or is empty" {
  (mine, other, verdict) = each(
    ("3 dry", "wells: dry", Verdict.other_error),
    ("3 dry", " dry", :other_error),
    ("3 dry", "", :other_error),
    ("3 dry", "3", :other_error),
    ("3 are dry", "3 dry", :other_error),
    ("3 dry in [1]", "4 wet in 2", :accepted),
    ("3 dry in [1]", "", :accepted),
    ("wells: 3 dry", "wells: 3 wet", :accepted),
    (") 3 dry", ") 3 wet", :accepted),
  )
  expect verdict_between_messages(mine, other) == verdict
  expect verdict_between_messages(other, mine) == verdict
}

test "Python's own messages that start with data are told apart, but their data may change" {
  (mine, alike, other) = each(
    ("[].index('bodo')", "[].index(())", "http.HTTPStatus('bodo')"),
    ("[].index(len)", "[].index(1)", "collections.deque().index(len)"),
    ("os.close(999)", "os.close(99)", "os.lseek(1, 0, 99)"),
  )
  top = "import collections, http, os\n"
  expect verdict_between("{top}{mine}", "{top}{alike}") == :accepted
  expect verdict_between("{top}{mine}", "{top}{other}") == :other_error
}

// Errors that a cut could cause

test "a message's data may change, unless a cut could have caused the error" {
  expect verdict_on("int('abc')", "int('')", [1]) == :accepted
  expect verdict_on("a = 1\na + typo", "a + typo", [2]) == :other_error
  expect verdict_on("len('a') + 'b'", "len()", [1]) == :other_error
  expect verdict_on("'a'.upper().typo", "''.typo", [1]) == :accepted
}

test "an error from the script's own raise goes by its wording, whatever its class" {
  kind = each("NameError", "UnboundLocalError", "AttributeError", "TypeError", "ValueError")
  (mine, alike, other) = each(
    ("'bad grid 12'", "'bad grid 1'", "'bad well 12'"),
    ("'12 bad grids'", "'1 bad grids'", "'12 bad wells'"),
  )
  expect verdict_between("raise {kind}({mine})", "raise {kind}({alike})") == :accepted
  expect verdict_between("raise {kind}({mine})", "raise {kind}({other})") == :other_error
}

test "an error is the script's own however it's raised or delivered" {
  top = "error = TypeError('bad grid 12')\ndef task(): raise error\n"
  throw = each(deliveries + ["raise error from None", "raise ExceptionGroup('rows', [error])"])
  original = "{top}{throw}"
  expect verdict_between(original, original.replace("12", "1")) == :accepted
}

test "any other error of a class that cuts cause needs its whole message, even at a raise" {
  (script, mine, other) = each(
    ("raise TypeError('bad grid: ' + DATA)", "3", "[]"),
    ("raise NameError(DATA)", "typo", "dropped"),
    ("raise AttributeError(DATA.typo)", "''", "[]"),
    ("raise TypeError from len(DATA)", "3", "None"),
    ("def f(): raise UnboundLocalError(DATA); DATA = 1\nf()", "a", "b"),
    ("class E(Exception):\n def __init__(self, DATA): pass\nraise E", "a", "b"),
    ("class E(Exception):\n def __new__(cls, *, DATA): pass\nraise KeyError from E", "a", "b"),
    ("class E(Exception):\n def __init__(self): return DATA\nraise E", "3", "[]"),
    ("class E(Exception):\n def __new__(cls): return DATA\nraise E", "3", "[]"),
    ("raise DATA", "UnicodeDecodeError", "UnicodeTranslateError"),
    ("try: len(DATA)\nexcept TypeError: raise", "3", "None"),
    ("try: len(DATA)\nexcept TypeError as e: raise e", "3", "None"),
    ("try: len(DATA)\nexcept TypeError as e: raise ExceptionGroup('', [e])", "3", "None"),
    ("import statistics\nraise TypeError(statistics.mean([DATA]))", "''", "None"),
    ("exec('raise TypeError(DATA)')", "12", "1"),
  )
  original = script.replace("DATA", mine)
  expect verdict_between(original, original) == :accepted
  expect verdict_between(original, script.replace("DATA", other)) == :other_error
}

test "one of Python's errors doesn't pass for the script's own by its wording, nor the reverse" {
  (own, pythons) = each(
    ("raise TypeError('object of type ' + str(3))", "raise TypeError(len(3))"),
    ("raise AttributeError", "raise AttributeError(''.typo)"),
    ("raise TypeError('exceptions must derive from BaseException: 3')", "raise 3"),
    (
      "raise TypeError('exception causes must derive from BaseException: 3')",
      "raise OSError from 3",
    ),
  )
  expect verdict_between(own, pythons) == :other_error
  expect verdict_between(pythons, own) == :other_error
}
