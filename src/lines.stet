// Lines of a script, as the user lists them.

pub data Span { first: Int, last: Int } where 1 <= first <= last

pub Span is Shown {
  fn text(self) -> Text {
    if @first == @last { "{@first}" } else { "{@first}-{@last}" }
  }
}

// A list such as `3,5-6`.
pub data LineList { spans: List<Span> }

pub LineList is Shown {
  fn text(self) -> Text { @spans.map(span => "{span}").join(",") }
}

pub LineList is FromText {
  misfit = "must list lines from 1 and forward ranges, as in 3,5-6"

  fn read(text: Str) -> LineList? {
    var spans = List<Span>()
    for item in text.split(',') { spans.push(try read_span(item)) }
    LineList { spans }
  }
}

fn read_span(text: Str) -> Span? {
  (start, end) = text.cut('-')
  first = try Int.of(try start.parse_digits(10))
  last = if end is some(digits) { try read_end(digits) } else { first }
  if 1 <= first <= last { Span { first, last } } else { none }
}

// A range may go past the script's end, however far.
fn read_end(digits: Str) -> Int? {
  if digits.is_empty() or not digits.bytes.all(byte => byte.is_digit()) { return none }
  digits.to_int() else Int.max_value()
}

// Lists the lines in order, with a range for each run of them.
pub fn LineList.of(lines: [Int]) -> LineList {
  var spans = List<Span>()
  for line in lines.sorted() {
    if edit spans.last() is some(span) and line - 1 <= span.last {
      span = Span { first: span.first, last: line }
    } else {
      spans.push(Span { first: line, last: line })
    }
  }

  LineList { spans }
}

expect "{LineList.of([8, 3, 5, 6, 5, 9, 10])}" == "3,5-6,8-10"
expect LineList.read("3,5-6,08-8") == LineList.of([3, 5, 6, 8])
expect read_span("2-99999999999999999999") == Span { first: 2, last: Int.max_value() }
