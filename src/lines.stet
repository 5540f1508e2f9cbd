// Lines of a script, as the user lists them.

pub data Span { first: Int, last: Int } where 1 <= first <= last

pub Span is Shown {
  fn text(self) -> Text {
    if @first == @last { "{@first}" } else { "{@first}-{@last}" }
  }
}
