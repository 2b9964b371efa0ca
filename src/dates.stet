// Dates, which the rules count in days and the protocol writes as YYYY-MM-DD.
import time

// A night has the date of its evening.
pub type Day = time.DayNumber

pub const first_day: Day = -719_528
pub const last_day: Day = 2_932_896

pub fn parse(date: Str) -> Day? { time.Date.parse(date)?.day_number() }

pub fn in_utc(moment: Moment) -> Day { time.date(moment).day_number() }

pub fn text(day: Day) -> Text { "{time.Date.from_day_number(day)}" }

// Both ends are included.
pub data Span { first: Day, last: Day } where first <= last

pub spec fn is_during(spans: [Span], day: Int) -> Bool {
  any span in spans { span.first <= day <= span.last }
}

// They're in order, with at least a day between one and the next.
pub spec fn are_apart(spans: [Span]) -> Bool {
  every j in 0..spans.size {
    every i in 0..j { spans[i].last + 1 < spans[j].first }
  }
}

pub fn Span.overlaps(self, other: Span) -> Bool { @first <= other.last and other.first <= @last }

pub fn Span.text(self) -> Text { "{text(@first)}..{text(@last)}" }

// Reads "2027-03-01..2027-03-08".
pub fn parse_span(span: Str) -> Span? {
  (first_text, last_text) = span.cut_text("..")
  first = try parse(first_text)
  last = try parse(try last_text)
  if first <= last { Span { first, last } } else { none }
}
