// Compares a worker's roster with every room in the camp.
import server/store
import ./dates { Day }
import ./names { Name }
import ./room { Clash, Room, Shift }
import ./roster { Roster }

// A room that fits until `first_lost_night`. That's the clash's own day, unless it's only the
// cleaning after an earlier night that clashes.
pub data PartialFit { room: Name, clash: Clash, first_lost_night: Day }

// `longest` is of the rooms that aren't free. Both leave out rooms whose wing doesn't suit.
pub data Found { free: List<Name>, longest: PartialFit? }

// Rooms are tried in the order of their names, and the first wins a tie.
pub fn find(rooms: store.Table<Name, Room>, shift: Shift, roster: Roster) -> Found {
  var free = List<Name>(), longest: PartialFit? = none
  for row in rooms.all() {
    room = row.value()
    if not room.wing.suits(shift) { continue }
    match partial_fit(row.key(), room, roster) {
      none => free.push(row.key())
      some(fit) => if longest.map(best => fit.outlasts(best)) else true { longest = fit }
    }
  }

  Found { free, longest }
}

// Returns none if the room fits throughout.
fn partial_fit(name: Name, room: Room, roster: Roster) -> PartialFit? {
  clash = try room.first_clash(roster)
  first_lost_night = roster.next_night(clash.day - room.cleaning)
    else panic("a clash is on one of the worker's nights, or in the cleaning after one")
  PartialFit { room: name, clash, first_lost_night }
}

fn PartialFit.outlasts(self, other: PartialFit) -> Bool {
  (@first_lost_night, @clash.day) > (other.first_lost_night, other.clash.day)
}
