// The nights that one worker sleeps at the camp.
import ./dates { Day }

pub type DaysOn = Int where 1 <= it <= 366
pub type DaysOff = Int where 0 <= it <= 366

// Ten years, which bounds the work of comparing two rosters.
const max_contract_days = 3_660

// The cycle begins with its days on at `start`, and repeats through the night of `end`.
pub data Contract { on: DaysOn, off: DaysOff, start: Day, end: Day }
  where start <= end < start + max_contract_days

// Returns none if it would end before it starts, or be too long.
pub fn Contract.of(on: DaysOn, off: DaysOff, start: Day, end: Day) -> Contract? {
  if start <= end < start + max_contract_days { Contract { on, off, start, end } } else { none }
}

pub data Roster { contract: Contract }

// Returns the cycle's first night on or after `from`.
fn Contract.next_night(self, from: Int) -> Day? {
  if from > @end { return none }
  day = max(from, @start)
  days_into_cycle = (day - @start) % (@on + @off)
  night = if days_into_cycle < @on { day } else { day - days_into_cycle + @on + @off }
  if night <= @end { night } else { none }
}

// Returns the worker's first night on or after `from`.
pub fn Roster.next_night(self, from: Int) -> Day? { @contract.next_night(from) }

pub fn Roster.first_night(self) -> Day? { @next_night(Int.min_value()) }
