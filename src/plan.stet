// Finds a room for each stay of a roster.
import server/store
import ./booking { max_changes, Booking, Change }
import ./dates { Span }
import ./names { Name }
import ./refusal { Refusal }
import ./room { Room, Shift }
import ./roster { Amendment, Roster }
import ./state { State }

pub type Plan =
  | found(Booking)
  | no_room             // No room could hold the booking.
  | no_fit(stay: Span)  // This is the earliest stay that fits no such room.

// The room fits every stay from some starting one up to, but not including, `end`.
data Run { room: Name, end: Size }

// Fails if the plan would have too many changes.
pub fn plan(state: State, worker: Name, shift: Shift, roster: Roster) -> Plan {
  spare = first_that_could_hold(state.rooms, worker, shift) else return :no_room
  stays = roster.stays()
  kept: List<Name?> = List.filled(stays.size, none)
  chosen = choose(kept, longest_runs(state.rooms, worker, shift, stays, kept))
  plan_of(worker, shift, roster, chosen.first() else spare, stays, chosen)
}

// Fails as well if the roster can't be amended. Like AMEND, it works on the camp without the
// booking, so that the booking is never in its own way.
pub fn replan(state: State, was: Booking, amendment: Amendment) -> Plan {
  roster = was.roster.amended(amendment)
  rest = state.without(was)
  stays = roster.stays()
  kept = kept_rooms(rest, was, stays)
  chosen = choose(kept, longest_runs(rest.rooms, was.worker, was.shift, stays, kept))
  plan_of(was.worker, was.shift, roster, was.first_room, stays, chosen)
}

// For each stay, the room that the booking gives for its first night, if the whole stay fits there.
fn kept_rooms(state: State, was: Booking, stays: [Span]) -> List<Name?> {
  var kept: List<Name?> = List.filled(stays.size, none)
  for name in was.rooms() {
    for at, fits in state.room(name).fits_each(stays) {
      if fits and was.room_on(stays[at].first) == name { kept[at] = name }
    }
  }

  kept
}

fn first_that_could_hold(rooms: store.Table<Name, Room>, worker: Name, shift: Shift) -> Name? {
  for row in rooms.all() {
    if row.value().could_hold(worker, shift) { return row.key() }
  }

  none
}

// For each stay, finds the room that fits the most stays in a row from that one, up to the next
// that has kept its room. Working them all out together means that each room is read once, however
// many changes there are. Rooms are tried in the order of their names, and the first wins a tie.
fn longest_runs(
  rooms: store.Table<Name, Room>,
  worker: Name,
  shift: Shift,
  stays: [Span],
  kept: [Name?],
) -> List<Run?> {
  var longest: List<Run?> = List.filled(stays.size, none)
  for row in rooms.all() {
    room = row.value()
    if room.could_hold(worker, shift) {
      offer(edit longest, row.key(), room.fits_each(stays), kept)
    }
  }

  longest
}

// Gives the room each place in `longest` where its own run is longer.
fn offer(edit longest: List<Run?>, room: Name, fits: [Bool], kept: [Name?]) {
  require fits.size == longest.size == kept.size

  var end: Size = fits.size
  for at in reverse 0..fits.size {
    if not fits[at] or kept[at] is not none {
      end = at
    } else if longest[at].map(best => best.end < end) else true {
      longest[at] = Run { room, end }
    }
  }
}

// Returns each stay's room. It stops short at the first stay that has none.
fn choose(kept: [Name?], longest: [Run?]) -> List<Name> {
  var chosen = List<Name>()
  while chosen.size < longest.size {
    if kept[chosen.size] is some(room) {
      chosen.push(room)
    } else {
      run = longest[chosen.size] else break
      chosen.grow_to(run.end, run.room)
    }
  }

  chosen
}

fn plan_of(
  worker: Name,
  shift: Shift,
  roster: Roster,
  first_room: Name,
  stays: [Span],
  chosen: [Name],
) -> Plan {
  if stays.get(chosen.size) is some(stay) { return :no_fit(stay) }

  var changes = List<Change>()
  for at, room in chosen {
    previous = if at == 0 { first_room } else { chosen[at - 1] }
    if room != previous { changes.push(Change { from: stays[at].first, room }) }
  }

  if changes.size > max_changes { fail Refusal.full("changes") }
  :found(Booking(worker, shift, roster, first_room, changes))
}
