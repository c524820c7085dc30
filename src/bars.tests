// Lets a test write a text of several lines on one, with | for each line feed.

import ../linefold { Format, fold, rejoin }

pub fn with_line_feeds(source: Str) -> Text { source.replace("|", "\n") }

pub fn with_bars(text: Str) -> Text { text.replace("\n", "|") }

pub fn folded(format: Format, source: Str) -> Text {
  with_bars(fold(with_line_feeds(source), format))
}

pub fn rejoined(format: Format, source: Str) -> Text {
  with_bars(rejoin(with_line_feeds(source), format).text)
}

// Folds a text, and expects the result to rejoin to it.
pub fn folded_reversibly(format: Format, source: Str) -> Text {
  result = folded(format, source)
  expect rejoined(format, result) == source
  result
}
