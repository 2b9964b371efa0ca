// The nights that one worker sleeps at the camp: a repeating cycle, and the exceptions to it.
import server/store
import ./dates { are_apart, is_during, Day, Span }
import ./refusal { Refusal }

pub type DaysOn = Int where 1 <= it <= 366
pub type DaysOff = Int where 0 <= it <= 366

// These bound the work of comparing two rosters.
const max_contract_days = 3_660
const max_exceptions = 100

// The cycle begins with its days on at `start`, and repeats through the night of `end`. Each run of
// days on is a trip.
pub data Contract { on: DaysOn, off: DaysOff, start: Day, end: Day }
  where start <= end < start + max_contract_days

// An exception names dates, and never a count of days, so it can't shift the cycle.
pub type Exception =
  | leave(nights: Span)
  | extra(nights: Span)
  // The trip that would begin on that day has these nights instead.
  | move(trip: Day, nights: Span)

pub type Roster { pub readonly contract: Contract, pub readonly exceptions: List<Exception> }

pub Roster is store.Row

// Changes that are made together, so that a trip can be moved again without first going back.
pub data Amendment { end: Day?, undone: List<Exception>, added: List<Exception> }

// ## What a roster means

pub spec fn Contract.has_night(self, day: Int) -> Bool {
  @start <= day <= @end and (day - @start) % (@on + @off) < @on
}

pub spec fn Exception.adds(self, day: Int) -> Bool {
  self is :extra(nights) | :move(_, nights) and nights.first <= day <= nights.last
}

pub spec fn Exception.removes(self, day: Int, on: Int) -> Bool {
  match self {
    :leave(nights) => nights.first <= day <= nights.last
    :move(trip, _) => trip <= day < trip + on
    :extra(_) => false
  }
}

pub spec fn Roster.adds(self, day: Int) -> Bool {
  any exception in @exceptions { exception.adds(day) }
}

pub spec fn Roster.removes(self, day: Int) -> Bool {
  any exception in @exceptions { exception.removes(day, @contract.on) }
}

// Whether the worker sleeps at the camp that night.
pub spec fn Roster.has_night(self, day: Int) -> Bool {
  @adds(day) or (@contract.has_night(day) and not @removes(day))
}

// A stay is an unbroken run of nights.
pub spec fn Roster.is_mid_stay(self, day: Int) -> Bool { @has_night(day) and @has_night(day - 1) }

// They're exactly its stays, in order.
pub spec fn Roster.has_stays(self, stays: [Span]) -> Bool {
  are_apart(stays) and every day: Day { @has_night(day) == is_during(stays, day) }
}

pub spec fn Exception.touches(self, day: Int, on: Int) -> Bool { @adds(day) or @removes(day, on) }

// Whatever happened to other trips, each day of this one is a whole number of cycles from the
// start.
pub proof fn trips_keep_their_dates(
  roster: Roster,
  trip_number: Size,
  day_of_cycle: Size,
  day: Day,
) {
  require day_of_cycle < roster.contract.on + roster.contract.off
  require day
    == roster.contract.start
      + trip_number * (roster.contract.on + roster.contract.off)
      + day_of_cycle
  require every exception in roster.exceptions { not exception.touches(day, roster.contract.on) }

  claim roster.has_night(day) == (day_of_cycle < roster.contract.on and day <= roster.contract.end)
}

// ## Which rosters and amendments are accepted

spec fn Exception.is_leave_during(self, other: Exception) -> Bool {
  self is :leave(away)
    and other is :extra(here) | :move(_, here)
    and max(away.first, here.first) <= min(away.last, here.last)
}

spec fn can_both_be_meant(a: Exception, b: Exception) -> Bool {
  not a.is_leave_during(b)
    and not b.is_leave_during(a)
    and not (a is :move(trip, _) and b is :move(other_trip, _) and trip == other_trip)
}

// A trip begins on a night of the contract that's a whole number of cycles from its start.
spec fn Exception.suits(self, on: Int, off: Int, start: Int, end: Int) -> Bool {
  if self is :move(trip, _) {
    start <= trip <= end and on + off > 0 and (trip - start) % (on + off) == 0
  }
}

// The limits are README.md's, and are written out so that a change to a constant is noticed.
spec fn is_allowed(on: Int, off: Int, start: Int, end: Int, exceptions: [Exception]) -> Bool {
  start <= end < start + 3_660
    and exceptions.size <= 100
    and (every exception in exceptions { exception.suits(on, off, start, end) })
    and every i in 0..exceptions.size {
      every j in 0..i { can_both_be_meant(exceptions[i], exceptions[j]) }
    }
}

pub spec fn Roster.allows(self, amendment: Amendment) -> Bool {
  staying = @exceptions.filter(exception => not amendment.undone.has(exception))
  arriving = amendment.added.filter(exception => not staying.has(exception))
  end = amendment.end else @contract.end
  (every exception in amendment.undone { @exceptions.has(exception) })
    and is_allowed(@contract.on, @contract.off, @contract.start, end, staying + arriving)
}

// ## Contracts

// Returns none if it would end before it starts, or be too long.
pub fn Contract.of(on: DaysOn, off: DaysOff, start: Day, end: Day) -> Contract? {
  if start <= end < start + max_contract_days { Contract { on, off, start, end } } else { none }
}

fn Contract.begins_trip_on(self, day: Day) -> Bool {
  @start <= day <= @end and (day - @start) % (@on + @off) == 0
}

// Returns the cycle's first night on or after `from`.
fn Contract.next_night(self, from: Int) -> Day? {
  claim if result is some(found) { from <= found and @has_night(found) }
  claim every other: Day {
    if from <= other and @has_night(other) { result is some(found) and found <= other }
  }

  if from > @end { return none }
  day = max(from, @start)
  days_into_cycle = (day - @start) % (@on + @off)
  night = if days_into_cycle < @on { day } else { day - days_into_cycle + @on + @off }
  if night <= @end { night } else { none }
}

// ## Exceptions

fn Exception.added_nights(self) -> Span? {
  match self {
    :leave(_) => none
    :extra(nights) | :move(_, nights) => nights
  }
}

// If this takes `night` out of the cycle, returns the first day after those that it takes out.
fn Exception.absence_ends(self, night: Day, on: DaysOn) -> Int? {
  match self {
    :leave(nights) if nights.first <= night <= nights.last => nights.last + 1
    :move(trip, _) if trip <= night < trip + on => trip + on
    :leave(_) | :move(_, _) | :extra(_) => none
  }
}

// Either exception could be the mistake, so neither is allowed to override the other.
fn Exception.contradicts(self, other: Exception) -> Bool {
  match (self, other) {
    (:leave(away), :extra(here) | :move(_, here)) | (:extra(here) | :move(_, here), :leave(away)) =>
      away.overlaps(here)
    (:move(trip, _), :move(other_trip, _)) => trip == other_trip
    else => false
  }
}

// ## Rosters

pub fn Roster.new(contract: Contract, take exceptions: List<Exception> = []) -> Roster {
  claim succeeds
    == is_allowed(contract.on, contract.off, contract.start, contract.end, old exceptions)
  claim if succeeds {
    result.contract == contract and result.exceptions == old exceptions
  }

  if exceptions.size > max_exceptions { fail Refusal.full("roster") }
  for at, exception in exceptions {
    if exception is :move(trip, _) and not contract.begins_trip_on(trip) {
      fail Refusal.not_a_trip(trip)
    }

    if exceptions[..at].any(other => exception.contradicts(other)) { fail Refusal.contradiction }
  }

  Roster { contract, exceptions }
}

pub fn Roster.amended(self, amendment: Amendment) -> Roster {
  spec new_end = amendment.end else @contract.end

  // **No shifting.** An amendment changes only the nights that it names.
  claim if succeeds {
    every day: Day {
      if (day <= @contract.end) == (day <= new_end)
          and not any exception in amendment.added { exception.touches(day, @contract.on) }
          and not any exception in amendment.undone { exception.touches(day, @contract.on) } {
        result.has_night(day) == @has_night(day)
      }
    }
  }

  // All of it takes effect: the new end, what it undoes and what it adds.
  claim succeeds == @allows(amendment)
  claim if succeeds {
    result.contract.end == new_end
      and result.contract.start == @contract.start
      and result.contract.on == @contract.on
      and result.contract.off == @contract.off
  }

  claim if succeeds {
    every exception: Exception {
      result.exceptions.has(exception)
        == (amendment.added.has(exception)
          or (@exceptions.has(exception) and not amendment.undone.has(exception)))
    }
  }

  if not amendment.undone.all(exception => @exceptions.has(exception)) {
    fail Refusal.no_such_exception
  }

  Contract { on, off, start, end } = @contract
  contract = Contract.of(on, off, start, amendment.end else end) else fail Refusal.bad("end")
  kept = @exceptions.filter(exception => not amendment.undone.has(exception))
  Roster(contract, kept + amendment.added.filter(exception => not kept.has(exception)))
}

// Returns the worker's first night on or after `from`.
pub fn Roster.next_night(self, from: Int) -> Day? {
  claim if result is some(found) { from <= found and @has_night(found) }
  claim every other: Day {
    if from <= other and @has_night(other) { result is some(found) and found <= other }
  }

  added = @next_added_night(from)
  var day = from
  loop {
    decreases @contract.end - day

    // Every night of the cycle that was skipped is one that an exception takes out.
    invariant every other: Day {
      if from <= other < day and @contract.has_night(other) { @removes(other) }
    }

    night = @contract.next_night(day) else return added
    if added is some(sooner) and sooner <= night { return added }
    day = @absence_ends(night) else return night
  }
}

pub fn Roster.first_night(self) -> Day? { @next_night(Int.min_value()) }

pub fn Roster.sleeps_on(self, day: Int) -> Bool {
  claim result == @has_night(day)

  @next_night(day) is some(night) and night == day
}

// Returns each unbroken run of nights, in order.
pub fn Roster.stays(self) -> List<Span> {
  claim @has_stays(result)

  var stays = List<Span>(), from = Int.min_value()
  while @next_night(from) is some(first) {
    invariant are_apart(stays) and every stay in stays { stay.last + 1 < from }
    invariant every day: Day { is_during(stays, day) == (day < from and @has_night(day)) }

    last = @last_night_of_stay(first)
    stays.push(Span { first, last })
    from = last + 2
  }

  stays
}

// Nights that were added are passed over all at once, since there can be millions of them.
fn Roster.last_night_of_stay(self, night: Day) -> Day {
  claim night <= result and not @has_night(result + 1)
  claim every day: Day {
    if night < day <= result { @has_night(day) }
  }

  var last = night
  while @next_night(last + 1) is some(next) and next == last + 1 {
    last = next
    for exception in @exceptions {
      if exception.added_nights() is some(nights) and nights.first <= last < nights.last {
        last = nights.last
      }
    }
  }

  last
}

fn Roster.next_added_night(self, from: Int) -> Day? {
  claim if result is some(found) { from <= found and @adds(found) }
  claim every other: Day {
    if from <= other and @adds(other) { result is some(found) and found <= other }
  }

  var earliest: Day? = none
  for exception in @exceptions {
    nights = exception.added_nights() else continue
    if from > nights.last { continue }
    night = max(from, nights.first)
    earliest = min(night, earliest else night)
  }

  earliest
}

fn Roster.absence_ends(self, night: Day) -> Int? {
  claim (result is none) == not @removes(night)
  claim if result is some(back) {
    night < back and every other: Day {
      if night <= other < back { @removes(other) }
    }
  }

  for exception in @exceptions {
    if exception.absence_ends(night, @contract.on) is some(day) { return day }
  }

  none
}
