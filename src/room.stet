// One room, and the rules for changing it. Other modules can't write its fields.
import server/store
import ./clash { CleaningDays }
import ./dates { Day }
import ./names { Name }
import ./refusal { Refusal }
import ./roster { Amendment, Roster }

const max_occupants = 100

pub type Wing = ordinary | quiet
pub type Shift = day | night

pub table Wing.suits(self, shift: Shift) -> Bool {
  :ordinary | :day   => true
  :quiet    | :night => true
  _         | _      => false
}

pub data Occupant { worker: Name, shift: Shift, roster: Roster }

// A day on which this worker already needs the room.
pub data Clash { day: Day, worker: Name }

pub type Room {
  pub readonly wing: Wing,
  pub readonly cleaning: CleaningDays,
  pub readonly occupants: List<Occupant> = [],
}

pub Room is store.Row

pub fn Room.new(wing: Wing, cleaning: CleaningDays) -> Room { Room { wing, cleaning } }

// Returns the roster's earliest clash with any occupant, or none if the room is free for it.
pub fn Room.first_clash(self, roster: Roster) -> Clash? {
  var earliest: Clash? = none
  for occupant in @occupants {
    day = clash.first_clash(roster, occupant.roster, @cleaning) else continue
    earliest = earlier(earliest, Clash { day, worker: occupant.worker })
  }

  earliest
}

pub fn Room.book(edit self, take occupant: Occupant) {
  if @occupants.any(other => other.worker == occupant.worker) { fail Refusal.already_booked }
  if not @wing.suits(occupant.shift) { fail Refusal.wrong_wing }
  if @first_clash(occupant.roster) is some(found) { fail Refusal.clash(found.day, found.worker) }
  if @occupants.size >= max_occupants { fail Refusal.full("room") }
  @occupants.push(occupant)
}

pub fn Room.cancel(edit self, worker: Name) -> Occupant {
  at = @occupants.find_where(occupant => occupant.worker == worker) else fail Refusal.not_booked
  @occupants.remove(at)
}

// The amended roster has to fit as a new booking would, since someone else may have taken the
// nights that it had given up.
pub fn Room.amend(edit self, worker: Name, amendment: Amendment) {
  var changed = copy self
  occupant = changed.cancel(worker)
  changed.book(Occupant { ..occupant, roster: occupant.roster.amended(amendment) })
  self = changed
}

// Changes the room's wing and cleaning time, if everyone in it could still have booked it.
pub fn Room.set_up(edit self, wing: Wing, cleaning: CleaningDays) {
  var changed = Room(wing, cleaning)
  var earliest: Clash? = none
  for occupant in @occupants {
    if not wing.suits(occupant.shift) { fail Refusal.wrong_wing }

    // A later occupant may clash sooner, so all of them are compared before one is reported.
    earliest = earlier(earliest, changed.first_clash(occupant.roster))
    changed.occupants.push(occupant)
  }

  if earliest is some(found) { fail Refusal.clash(found.day, found.worker) }
  self = changed
}

fn earlier(take first: Clash?, take second: Clash?) -> Clash? {
  if first is some(a) and second is some(b) and b.day < a.day { second } else { first else second }
}
