// Compares a worker's roster with every room in the camp.
import server/store
import ./dates { Day }
import ./names { Name }
import ./nights { Nights }
import ./room { Clash, Room, Shift }
import ./roster { Roster }

// A room that fits until `first_lost_night`. That's the clash's own day, unless it's only the
// cleaning after an earlier night that clashes.
pub data PartialFit { room: Name, clash: Clash, first_lost_night: Day }

// `longest` is of the rooms that aren't free. Both leave out rooms whose wing doesn't suit.
pub data Found { free: List<Name>, longest: PartialFit? }

// Whether sleeping there that night would leave too little time to clean before or after someone.
pub spec fn is_blocked(room: Room, night: Int) -> Bool {
  any occupant in room.occupants {
    any other: Day {
      occupant.nights().has_night(other) and night - room.cleaning <= other <= night + room.cleaning
    }
  }
}

pub spec fn is_lost_by(room: Room, roster: Roster, day: Int) -> Bool {
  any night: Day {
    night <= day and roster.has_night(night) and is_blocked(room, night)
  }
}

pub spec fn PartialFit.is_true_of(self, room: Room, roster: Roster) -> Bool {
  room.has_first_clash(Nights { roster }, @clash)
    and is_lost_by(room, roster, @first_lost_night)
    and not is_lost_by(room, roster, @first_lost_night - 1)
}

pub spec fn is_for(room: Room, shift: Shift) -> Bool { (shift is :night) == (room.wing is :quiet) }

// Rooms are tried in the order of their names, and the first wins a tie.
pub fn find(rooms: store.Table<Name, Room>, shift: Shift, roster: Roster) -> Found {
  // **Free rooms.** They're exactly those in the right wing with no clash on any day.
  claim every name: Name {
    result.free.has(name)
      == (rooms.row(name) is some(room)
        and is_for(room, shift)
        and room.is_free_for(Nights { roster }))
  }

  // **The longest fit.** Its clash is that room's earliest, and every other room is lost as soon.
  claim if result.longest is some(fit) {
    rooms.row(fit.room) is some(room) and is_for(room, shift) and fit.is_true_of(room, roster)
  }

  claim every name: Name {
    if rooms.row(name) is some(room)
        and is_for(room, shift)
        and not room.is_free_for(Nights { roster }) {
      result.longest is some(fit) and is_lost_by(room, roster, fit.first_lost_night)
    }
  }

  var free = List<Name>(), longest: PartialFit? = none
  for row in rooms.all() {
    room = row.value()
    if not room.wing.suits(shift) { continue }
    match partial_fit(row.key(), room, roster) {
      none => free.push(row.key())
      some(fit) => if longest.map(best => fit.outlasts(best)) else true { longest = fit }
    }
  }

  Found { free, longest }
}

// Returns none if the room fits throughout.
fn partial_fit(name: Name, room: Room, roster: Roster) -> PartialFit? {
  claim never panics
  claim terminates
  claim (result is none) == room.is_free_for(Nights { roster })
  claim if result is some(fit) { fit.room == name and fit.is_true_of(room, roster) }

  clash = try room.first_clash(Nights { roster })
  first_lost_night = roster.next_night(clash.day - room.cleaning)
    else panic("a clash is on one of the worker's nights, or in the cleaning after one")
  PartialFit { room: name, clash, first_lost_night }
}

fn PartialFit.outlasts(self, other: PartialFit) -> Bool {
  (@first_lost_night, @clash.day) > (other.first_lost_night, other.clash.day)
}
