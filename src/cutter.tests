import ./helpers { outcome_of }
import ./script { Place, size_of }

fn candidates(kind: Kind, script: Script, kept: [Place] = []) -> List<Candidate> {
  var found = List<Candidate>(), start: Position = []
  loop {
    :ok(next) = Cutter.next_cut(script, kind, start, kept) else panic("no answer")
    candidate = next else return found
    start = just_after(candidate.position)
    found.push(candidate)
  }
}

fn original(source: Str) -> Script { :original(copy source.bytes) }

// Returns the source that each cut leaves, with its lines joined by " | ".
fn results(kind: Kind, source: Str) -> List<Text> {
  candidates(kind, original(source)).map(candidate => {
    text = candidate.version.source.utf8_lossy()
    text.lines().filter(line => not line.is_blank()).join(" | ").replace("    ", " ")
  })
}

// Returns the original line of each statement that has one.
fn original_lines(version: Version) -> List<Int> {
  origins = version.origins
  origins.keys().sorted_by(place => place.line).filter_map(place => origins.get(place)?.line)
}

test "comments go" {
  expect results(:comments, "# secret\nx=1  # more\n") == ["x = 1"]
}

test "a script in another encoding comes out as UTF-8" {
  latin = Script.original(concat(["# coding: latin-1\nx = '", [0xe9], "'"]))
  expect candidates(:comments, latin)[0].version.source == "x = 'é'\n".bytes
}

test "a table in a string keeps its lines, where that leaves its value alone" {
  expect results(:comments, `x = 'a\nb\nc\n'`) == ["x = '''a | b | c | '''"]

  unchanged = each(
    `x = 'a\nb'`,
    `x = 'a\r\nb\nc\n'`,
    `x = 'a\\\nb\nc\n'`,
    `x = "a\nb\nc\n'"`,
    `x = f'a\nb\nc\n{d}'`,
  )
  expect results(:comments, unchanged) == [unchanged]
}

test "long runs are dropped before short ones, and late ones before early ones" {
  expect results(:drop, "a\nb\nc") == ["", "c", "a | b", "a | c", "b | c"]
}

test "an emptied body gets a pass, and an emptied else goes" {
  expect results(:drop, "if a: b\nelse: c") == ["", "if a: |  pass | else: |  c", "if a: |  b"]
}

test "a cut that has no source is skipped" {
  expect results(:drop, "try: a\nfinally: b") == ["", "try: |  pass | finally: |  b"]
}

test "statements keep their origins through several cuts" {
  first = candidates(:drop, original("a\n\nb; c\nif d:\n  e"))[6]
  expect first.description == "line 1: dropped `a`"
  expect first.version.origins.get(Place { line: 2, column: 0 }) == Place { line: 3, column: 3 }

  second = candidates(:drop, :cut(first.version)).last() else panic("there are no cuts")
  expect second.description == "line 5: dropped `e`"
  expect original_lines(second.version) == [3, 3, 4]
}

test "a version whose statements were all made up isn't taken for the original" {
  made_up = Version { source: copy "a\nb".bytes, origins: Map() }
  expect candidates(:drop, :cut(made_up)).map(cut => cut.version.origins.size) == [0, 0, 0]
}

test "an expression as deep as Python allows can be written out" {
  expect results(:comments, "1{" + 1".repeat(2500)}").size == 1
}

test "a cut that nests deeper than Python can parse is skipped" {
  nested = "{"[".repeat(150)}{"]".repeat(150)}"
  expect results(:inline, "a = {nested}\n{"not ".repeat(2500)}a").is_empty()
}

test "a block is replaced by each of its branches" {
  expect results(:unwrap, "if a: b\nelse: c") == ["b", "c"]
  expect results(:unwrap, "try: a\nexcept E: b\nfinally: c") == ["a", "c", "b", "a | c"]
  expect results(:unwrap, "match a:\n case 1: b\n case 2: c") == ["b", "c"]
  expect results(:unwrap, "with a as b: c") == ["c", "b = a | c"]
  expect results(:unwrap, "class A: b") == ["b"]
}

test "a loop is replaced by one pass, whose made-up assignment has no origin" {
  source = "for x in xs:\n  f(x)"
  expect results(:unwrap, source) == ["f(x)", "x = xs[0] | f(x)", "x = xs[-1] | f(x)"]
  expect original_lines(candidates(:unwrap, original(source))[1].version) == [2]
}

test "a comprehension is replaced by one pass" {
  expect results(:unwrap, "[f(x) for x in xs if x]")
    == ["x = xs[0] | [f(x)]", "x = xs[-1] | [f(x)]"]
  expect results(:unwrap, `{x: y for x in xs for y in x}`)[0] == `x = xs[0] | y = x[0] | {x: y}`
}

test "an argument or an item becomes a blank, but an operand doesn't" {
  expect results(:shorten, "f(a.b) / n") == ["f(0) / n", "f('') / n", "f(0.0) / n"]
  expect results(:shorten, "f(k=c)") == ["f(k=0)", "f(k='')", "f(k=0.0)"]
  expect results(:shorten, "[g()]") == ["[]", "[0]", "['']", "[0.0]"]
}

test "collections lose runs of items" {
  expect results(:shorten, "[1, 2]") == ["[]", "[1]", "[2]"]
  expect results(:shorten, `{a: 1, **{}}`) == [`{}`, `{a: 1}`, `{**{}}`]
  expect results(:shorten, "[]").is_empty()
}

test "a string loses lines, and then characters" {
  expect results(:shorten, "x = b'ab'") == ["x = b''", "x = b'a'", "x = b'b'"]
  expect results(:shorten, `x = 'a,b\nc,d'`)[..3] == ["x = ''", `x = 'a,b\n'`, "x = 'c,d'"]
}

test "numbers lose digits" {
  expect results(:shorten, "4321") == ["0", "1", "432", "999"]
  expect results(:shorten, "3.14159") == ["0", "1", "3", "3.1", "3.142"]
  expect results(:shorten, "7; True; 1e999; None").is_empty()
}

test "an expression is replaced by its parts, and by theirs" {
  expect results(:simplify, "a + -b") == ["a", "-b", "b", "a + b"]
  expect results(:simplify, "x[a:b]") == ["x", "a", "b"]
}

test "a statement is replaced by one of its own values, which keeps its origin" {
  expect results(:simplify, "x: int = a") == ["int", "a", "x = a"]

  // If `b` took the place of the `if`, its errors would be blamed on line 1.
  expect results(:simplify, "if a:\n  b") == ["a"]
  expect original_lines(candidates(:simplify, original("if a:\n  b"))[0].version) == [1]
}

test "arguments, imported names and other parts are left out" {
  expect results(:simplify, "f(a, k=b)") == ["f", "a", "b", "f(k=b)", "f(a)"]
  expect results(:simplify, "import a, b") == ["import b", "import a"]
  expect results(:simplify, "assert a, b") == ["a", "b", "assert a"]
}

test "a helper's statements take the place of its call" {
  helper = "def f(a, b=2):\n  c = a + b\n  return 1 / c\n"
  expect results(:inline, "{helper}f(1)") == ["a = 1 | b = 2 | c = a + b | 1 / c"]
  expect results(:inline, "{helper}y = f(b=x, a=a)") == ["b = x | c = a + b | y = 1 / c"]
  expect results(:inline, "def f(): g()\ny = f()") == ["g() | y = None"]
}

test "a call inside an expression leaves a variable, so that no two statements are merged" {
  source = "def f(a, b=g()):\n  return 1 / a\n2 / f(h())"
  expect results(:inline, source) == ["a = h() | b = g() | f = 1 / a | 2 / f"]
  expect original_lines(candidates(:inline, original(source))[0].version) == [3, 1, 2, 3]
  expect results(:inline, "def f(a): return -a\nf(f(1))") == ["a = 1 | f = -a | a = f | -a"]
}

test "a helper stays if it calls itself, is passed around or is called oddly" {
  use = each(
    "def f(a): f(a)\nf(1)",
    "def f(a): a\nmap(f, x)",
    "def f(a): a\nf(*x)",
    "def f(a): a\nf()",
    "def f(a): a\nf(**x)",
  )
  expect results(:inline, use).is_empty()
}

test "a variable is inlined only if its value can't raise an error" {
  expect results(:inline, "a = [1, -2, b]\nf(a, a)") == ["f([1, -2, b], [1, -2, b])"]
  value = each("1 / 0", "g()", "[-'x']", `{[]}`, `{[]: 1}`, "[*b]", `{**b}`)
  expect results(:inline, "a = {value}\nf(a)").is_empty()
}

test "a variable that's in its own value is inlined just once" {
  expect results(:inline, "x = [x]\nf(x)") == ["f([x])"]
}

test "a literal that no cut has touched keeps its value, and gets no larger" {
  literal = each(
    "1e15",
    "1e-3",
    ".5",
    "1.",
    "1e9j",
    "1_000",
    "0x{"f".repeat(4000)}",
    `r'\d\.\d'`,
    `b'\0'`,
    "'\u{a0}'",
    `f'{1=}'`,
    "f\"\{'\u{a0}'}\"",
    "(f\"\{'\u{a0}'}\"  # secret\r\n  r'\\d')",
    "'''a\r\nb'''",
  )
  source = "é = [{literal}, {literal} .__class__]"
  written = candidates(:comments, original(source))[0].version.source
  expect size_of(written) <= size_of(source) and not written.contains("secret")

  both = concat([written, "first = é\n", source, "\nassert first == é"])
  expect outcome_of(both) == :finished
}

test "no cut is proposed that would change a kept statement" {
  source = "n = 1\ndef f(): pass\nif n: f([m for m in (10, 'ab')], f())"
  kept = [Place { line: 3, column: 0 }, Place { line: 3, column: 6 }]
  for cut in candidates(each(Kind.all), original(source), kept) {
    expect cut.version.source.ends_with("if n:\n    f([m for m in (10, 'ab')], f())\n")
  }
}
