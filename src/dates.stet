// Dates, which the rules count in days and the protocol writes as YYYY-MM-DD.
import time

// A night has the date of its evening.
pub type Day = time.DayNumber

pub fn parse(text: Str) -> Day? { time.Date.parse(text)?.day_number() }

pub fn text(day: Day) -> Text { "{time.Date.from_day_number(day)}" }
