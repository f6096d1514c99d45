// Short ways to write values in tests.
import time { Date }
import ./calendar { Span }

pub fn date(text: Str) -> Date { Date.parse(text) else panic("a test's date is valid") }

pub fn span(first: Str, last: Str) -> Span { Span { first: date(first), last: date(last) } }

pub fn after(start: Date, days: Int) -> Date {
  start.plus_days(days) else panic("a test's date is in range")
}
