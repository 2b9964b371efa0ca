// A slow model of the rules, written from SPEC.md. It marks days on a small calendar one at a time,
// and calls none of the code that it checks.
import ./dates { Span }
import ./roster { Contract, Exception, Roster }

// Generated rosters are small, so that they often meet. They all lie within this calendar.
pub const calendar_days = 120

pub type SmallDay = Int where 0 <= it <= 40
pub type SmallCleaning = Int where 0 <= it <= 3
type SmallOn = Int where 1 <= it <= 5
type SmallOff = Int where 0 <= it <= 12
type SmallLength = Int where 0 <= it <= 6

// A move picks one of the contract's trips by its number, counting round again past the last.
pub type Kind = leave | extra | move(trip_number: SmallLength) | nothing

pub data SampleException { kind: Kind, first: SmallDay, length: SmallLength }

pub data Sample {
  on: SmallOn,
  off: SmallOff,
  start: SmallDay,
  length: SmallDay,
  wishes: [SampleException; 4],
}

pub fn Sample.contract(self) -> Contract {
  Contract { on: @on, off: @off, start: @start, end: @start + @length }
}

// The wishes that don't contradict an earlier one.
pub fn Sample.exceptions(self) -> List<Exception> {
  var exceptions = List<Exception>(), away = Set<Int>(), here = Set<Int>(), moved = Set<Int>()
  arrivals = @arrivals()
  for wish in @wishes {
    nights = Span { first: wish.first, last: wish.first + wish.length }
    days = List.filled_by(wish.length + 1, i => wish.first + i)
    match wish.kind {
      :leave if not days.any(day => here.has(day)) => {
        away.extend(days)
        exceptions.push(:leave(nights))
      }
      :extra if not days.any(day => away.has(day)) => {
        here.extend(days)
        exceptions.push(:extra(nights))
      }
      :move(number) if not days.any(day => away.has(day)) => {
        trip = arrivals[number % arrivals.size]
        if not moved.add(trip) { continue }
        here.extend(days)
        exceptions.push(:move(trip, nights))
      }
      else => {}
    }
  }

  exceptions
}

pub fn Sample.roster(self) -> Roster { Roster(@contract(), @exceptions()) }

fn Sample.arrivals(self) -> List<Int> {
  var arrivals = List<Int>()
  for day in @start..=@start + @length by @on + @off { arrivals.push(day) }

  arrivals
}

// For each day, whether the worker sleeps at the camp.
pub fn Sample.nights(self) -> List<Bool> {
  var nights = List.filled(calendar_days, false)
  exceptions = @exceptions()
  for arrival in @arrivals() {
    if exceptions.any(exception => exception is :move(trip, _) and trip == arrival) { continue }
    for night in arrival..arrival + @on { nights[night] = night <= @start + @length }
  }

  for exception in exceptions {
    (span, is_here) = match exception {
      :leave(span) => (span, false)
      :extra(span) | :move(_, span) => (span, true)
    }

    for night in span.first..=span.last { nights[night] = is_here }
  }

  nights
}

// The first and last night of each unbroken run.
pub fn stays(nights: [Bool]) -> List<(Int, Int)> {
  var runs = List<(Int, Int)>()
  for day, is_slept in nights {
    if not is_slept { continue }
    if day > 0 and nights[day - 1] { runs[runs.size - 1].1 = day } else { runs.push((day, day)) }
  }

  runs
}

// For each day, whether the room is slept in or being cleaned.
pub fn held_days(nights: [Bool], cleaning: Int) -> List<Bool> {
  var held = List<Bool>(), cleaning_left = 0
  for is_slept in nights {
    held.push(is_slept or cleaning_left > 0)
    cleaning_left = if is_slept { cleaning } else { cleaning_left - 1 }
  }

  held
}

pub fn first_shared_day(mine: [Bool], theirs: [Bool], cleaning: Int) -> Int? {
  my_days = held_days(mine, cleaning)
  their_days = held_days(theirs, cleaning)
  for day in 0..calendar_days {
    if my_days[day] and their_days[day] { return day }
  }

  none
}
