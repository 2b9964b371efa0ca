import ./dates { Span }
import ./model { Sample, SmallCleaning }
import ./roster { Contract, DaysOff, DaysOn, Roster }

fn cycle(on: DaysOn, off: DaysOff, start: Day, end: Day = 3_000) -> Roster {
  Roster(Contract { on, off, start, end })
}

fn clash_of(mine: Roster, theirs: Roster, cleaning: CleaningDays) -> Day? {
  first_clash(Nights { roster: mine }, Nights { roster: theirs }, cleaning)
}

test "back-to-back rosters share a room only if it needs no cleaning day" {
  expect clash_of(cycle(8, 6, start: 0), cycle(6, 8, start: 8), cleaning: 0) is none
  expect clash_of(cycle(8, 6, start: 0), cycle(6, 8, start: 8), cleaning: 1) == 8
  expect clash_of(cycle(8, 6, start: 0), cycle(4, 10, start: 9), cleaning: 1) is none
  expect clash_of(cycle(8, 6, start: 0), cycle(5, 9, start: 9), cleaning: 1) == 14
}

test "cycles of different lengths drift into each other" {
  expect clash_of(cycle(1, 49, start: 0), cycle(1, 50, start: 1), cleaning: 0) == 2_500
  expect clash_of(cycle(1, 49, start: 0, end: 2_499), cycle(1, 50, start: 1), 0) is none
}

test "the cleaning after a contract's last night counts" {
  expect clash_of(cycle(8, 6, start: 0, end: 3), cycle(8, 6, start: 5), cleaning: 2) == 5
  expect clash_of(cycle(8, 6, start: 0, end: 3), cycle(8, 6, start: 6), cleaning: 2) is none
}

test "only the nights that are slept in the room count, with the cleaning after them" {
  roster = cycle(7, 7, start: 0)
  periods = [Span { first: 0, last: 13 }, Span { first: 28, last: 3_000 }]
  theirs = Nights { roster, periods: periods[..] }
  for (first, last, expected) in [(7, 20, some(7)), (8, 26, none), (8, 27, some(28))] {
    guest = cycle(1, 0, start: first, end: last)
    expect first_clash(Nights { roster: guest }, theirs, cleaning: 1) == expected
  }
}

test "the first and last dates of the calendar can be booked" {
  for date in ["0000-01-01", "9999-12-31"] {
    day = dates.parse(date) else panic("it's a date")
    one_night = cycle(366, 366, start: day, end: day)
    expect clash_of(one_night, one_night, cleaning: 30) == day
  }
}

test "the first clash is the model's" (mine: Sample, theirs: Sample, cleaning: SmallCleaning) {
  expect clash_of(mine.roster(), theirs.roster(), cleaning)
    == model.first_shared_day(mine.nights(), theirs.nights(), cleaning)
}
