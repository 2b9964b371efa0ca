// A slow model of the rules, written from SPEC.md. It marks days on a small calendar one at a time,
// and calls none of the code that it checks.
import ./roster { Contract, Roster }

// Generated rosters are small, so that they often meet. They all lie within this calendar.
pub const calendar_days = 120

pub type SmallDay = Int where 0 <= it <= 40
pub type SmallCleaning = Int where 0 <= it <= 3
type SmallOn = Int where 1 <= it <= 5
type SmallOff = Int where 0 <= it <= 12

pub data Sample { on: SmallOn, off: SmallOff, start: SmallDay, length: SmallDay }

pub fn Sample.roster(self) -> Roster {
  Roster { contract: Contract { on: @on, off: @off, start: @start, end: @start + @length } }
}

// For each day, whether the worker sleeps at the camp.
pub fn Sample.nights(self) -> List<Bool> {
  var nights = List.filled(calendar_days, false)
  for arrival in @start..=@start + @length by @on + @off {
    for night in arrival..arrival + @on { nights[night] = night <= @start + @length }
  }

  nights
}

// For each day, whether the room is slept in or being cleaned.
pub fn held_days(nights: [Bool], cleaning: Int) -> List<Bool> {
  var held = List<Bool>(), cleaning_left = 0
  for is_slept in nights {
    held.push(is_slept or cleaning_left > 0)
    cleaning_left = if is_slept { cleaning } else { cleaning_left - 1 }
  }

  held
}

pub fn first_shared_day(mine: [Bool], theirs: [Bool], cleaning: Int) -> Int? {
  my_days = held_days(mine, cleaning)
  their_days = held_days(theirs, cleaning)
  for day in 0..calendar_days {
    if my_days[day] and their_days[day] { return day }
  }

  none
}
