// Finds a room for each stay of a roster.
import server/store
import ./booking { max_changes, Booking, Change }
import ./dates { Span }
import ./names { Name }
import ./refusal { Refusal }
import ./room { Room, Shift }
import ./roster { Amendment, Roster }
import ./state { State }

pub type Plan =
  | found(Booking)
  | no_room             // No room could hold the booking.
  | no_fit(stay: Span)  // This is the earliest stay that fits no such room.

data Planner {
  rooms: read store.Table<Name, Room>,
  worker: Name,
  shift: Shift,
  roster: read Roster,
  stays: List<Span>,
}

// The room takes every stay from some starting one up to, but not including, `end`.
data Run { room: Name, end: Size }

// Fails if the plan would have too many changes.
pub fn plan(state: State, worker: Name, shift: Shift, roster: Roster) -> Plan {
  planner = Planner { rooms: state.rooms, worker, shift, roster, stays: roster.stays() }
  spare = planner.first_possible_room() else return :no_room
  runs = planner.runs(kept: List.filled(planner.stays.size, none))
  planner.follow(runs, first_room: if runs.first() is some(some(run)) { run.room } else { spare })
}

// Fails as well if the roster can't be amended. Like AMEND, it works on the camp without the
// booking, so that the booking is never in its own way.
pub fn replan(state: State, was: Booking, amendment: Amendment) -> Plan {
  roster = was.roster.amended(amendment)
  rest = state.without(was)
  planner = Planner {
    rooms: rest.rooms,
    worker: was.worker,
    shift: was.shift,
    roster,
    stays: roster.stays(),
  }

  planner.follow(planner.runs(planner.kept_rooms(was)), was.first_room)
}

fn Planner.first_possible_room(self) -> Name? {
  for row in @rooms.all() {
    if row.value().could_hold(@worker, @shift) { return row.key() }
  }

  none
}

// For each stay, the room that the booking gives for its first night, if the whole stay fits there.
fn Planner.kept_rooms(self, was: Booking) -> List<Name?> {
  var kept: List<Name?> = List.filled(@stays.size, none)
  for name in was.rooms() {
    room = @rooms.get(name) else panic("a booking's rooms can't be removed")
    for at, fits in room.fits_each(@stays) {
      if fits and was.room_on(@stays[at].first) == name { kept[at] = name }
    }
  }

  kept
}

// Finds the run that would start at each stay. A stay that has kept its room is a run by itself.
// Any other gets the room that fits the most stays in a row, up to the next that has kept its own.
//
// Working them all out together means that each room is read once, however many changes there are.
// Rooms are tried in the order of their names, and the first wins a tie.
fn Planner.runs(self, kept: [Name?]) -> List<Run?> {
  require kept.size == @stays.size

  var runs: List<Run?> =
    List.filled_by(kept.size, at => kept[at].map(room => Run { room, end: at + 1 }))
  for row in @rooms.all() {
    room = row.value()
    if room.could_hold(@worker, @shift) {
      offer(edit runs, row.key(), room.fits_each(@stays), kept)
    }
  }

  runs
}

// Gives the room each place in `runs` where its own is longer.
fn offer(edit runs: List<Run?>, room: Name, fits: [Bool], kept: [Name?]) {
  require fits.size == runs.size == kept.size

  var end: Size = fits.size
  for at in reverse 0..fits.size {
    if not fits[at] or kept[at] is not none {
      end = at
    } else if runs[at].map(best => best.end < end) else true {
      runs[at] = Run { room, end }
    }
  }
}

// Takes the first stay's run, then the one that starts where that ends, and so on.
fn Planner.follow(self, runs: [Run?], first_room: Name) -> Plan {
  var changes = List<Change>(), at: Size = 0
  while at < @stays.size {
    run = runs[at] else return :no_fit(@stays[at])
    if run.room != (changes.last()?.room else first_room) {
      changes.push(Change { from: @stays[at].first, room: run.room })
    }

    at = run.end
  }

  if changes.size > max_changes { fail Refusal.full("changes") }
  :found(Booking(@worker, @shift, @roster, first_room, changes))
}
