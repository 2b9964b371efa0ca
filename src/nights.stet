// The nights that a worker sleeps in one room.
import ./dates { is_during, Day, Span }
import ./roster { Roster }

// A worker who changes rooms sleeps in each one only during its periods. With no list of periods,
// all of the roster's nights count.
pub data Nights { roster: read Roster, periods: [Span]? = none }

pub spec fn Nights.has_night(self, day: Int) -> Bool {
  @roster.has_night(day) and if @periods is some(periods) { is_during(periods, day) }
}

// Returns the first of these nights on or after `from`.
pub fn Nights.next_night(self, from: Int) -> Day? {
  claim if result is some(found) { from <= found and @has_night(found) }
  claim every other: Day {
    if from <= other and @has_night(other) { result is some(found) and found <= other }
  }

  var night = try @roster.next_night(from)
  periods = @periods else return night
  loop {
    decreases 3_000_000 - night  // Every Day is below three million.
    invariant every other: Day {
      if from <= other and @has_night(other) { night <= other }
    }

    day = try next_day_during(periods, night)
    if day == night { return night }
    night = try @roster.next_night(day)
  }
}

pub fn Nights.first_night(self) -> Day? { @next_night(Int.min_value()) }

fn next_day_during(periods: [Span], from: Day) -> Day? {
  claim if result is some(found) { from <= found and is_during(periods, found) }
  claim every other: Day {
    if from <= other and is_during(periods, other) { result is some(found) and found <= other }
  }

  var earliest: Day? = none
  for period in periods {
    if from > period.last { continue }
    day = max(from, period.first)
    earliest = min(day, earliest else day)
  }

  earliest
}
