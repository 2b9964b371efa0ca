// Finds a room for each stay of a roster.
part plan_proofs

import ./booking { is_room_on, max_changes, Booking, Change }
import ./clash { both_need_room }
import ./dates { are_apart, Day, Span }
import ./names { Name }
import ./nights { Nights }
import ./refusal { Refusal }
import ./room { Room, Shift }
import ./roster { Amendment, Roster }
import ./state { State }

pub type Plan =
  | found(Booking)
  | no_room             // No room could hold the booking.
  | no_fit(stay: Span)  // This is the earliest stay that fits no such room.

data Planner {
  state: read State,
  worker: Name,
  shift: Shift,
  roster: read Roster,
  stays: List<Span>,
}

// The room takes every stay from some starting one up to, but not including, `end`.
data Run { room: Name, end: Size }

// ## What a plan means

pub spec fn is_for(booking: Booking, worker: Name, shift: Shift, roster: Roster) -> Bool {
  booking.worker == worker and booking.shift == shift and booking.roster == roster
}

pub spec fn is_open(state: State, name: Name, worker: Name, shift: Shift) -> Bool {
  state.rooms.row(name) is some(room) and room.is_open_to(worker, shift)
}

pub spec fn fits_somewhere(state: State, worker: Name, shift: Shift, stay: Span) -> Bool {
  any name: Name {
    state.rooms.row(name) is some(room) and room.is_open_to(worker, shift) and room.fits(stay)
  }
}

pub spec fn is_first_misfit(
  state: State,
  worker: Name,
  shift: Shift,
  roster: Roster,
  stay: Span,
) -> Bool {
  roster.stays().has(stay)
    and not fits_somewhere(state, worker, shift, stay)
    and every earlier in roster.stays() {
      if earlier.first < stay.first { fits_somewhere(state, worker, shift, earlier) }
    }
}

// ## Finding one

// Fails if the plan would have too many changes.
pub fn plan(state: State, worker: Name, shift: Shift, roster: Roster) -> Plan {
  // **A plan is accepted,** if it's sent back to this camp.
  claim if succeeds and result is :found(booking) {
    is_for(booking, worker, shift, roster) and state.can_book(booking)
  }

  // **The fewest changes.** If there's any way to book it, there's a plan that has no more changes.
  claim every other: Booking {
    if is_for(other, worker, shift, roster) and state.can_book(other) {
      succeeds and result is :found(booking) and booking.changes.size <= other.changes.size
    }
  }

  claim (succeeds and result is :no_room)
    == not any name: Name { is_open(state, name, worker, shift) }
  claim if succeeds and result is :no_fit(stay) {
    is_first_misfit(state, worker, shift, roster, stay)
  }

  planner = Planner { state, worker, shift, roster, stays: roster.stays() }
  spare = planner.first_possible_room() else return :no_room
  runs = planner.runs(kept: List.filled(planner.stays.size, none))
  prove every booking: Booking {
    if is_for(booking, worker, shift, roster) { planner.is_way(booking) == state.can_book(booking) }
  } by {
    ways_are_accepted(planner, booking)
  }

  planner.follow(runs, first_room: if runs.first() is some(some(run)) { run.room } else { spare })
}

// Fails as well if the roster can't be amended, or the plan would lose a slept night. Like AMEND,
// it works on the camp without the booking, so that the booking is never in its own way.
pub fn replan(state: State, was: Booking, amendment: Amendment, today: Day?) -> Plan {
  // **A plan is accepted,** if it's sent back to this camp with the same amendment and date.
  claim if succeeds and state.is_valid() and state.has_booking(was) and result is :found(booking) {
    was.amended(amendment, booking.changes) returns now
      and state.without(was).can_book(now)
      and was.keeps_slept_nights(now, today)
      and booking.first_room == was.first_room
  }

  claim if succeeds and state.is_valid() and state.has_booking(was) and result is :no_fit(stay) {
    is_first_misfit(state.without(was), was.worker, was.shift, was.roster.amended(amendment), stay)
  }

  roster = was.roster.amended(amendment)
  rest = state.without(was)
  planner = Planner {
    state: rest,
    worker: was.worker,
    shift: was.shift,
    roster,
    stays: roster.stays(),
  }

  prove every booking: Booking {
    if is_for(booking, was.worker, was.shift, roster) {
      planner.is_way(booking) == rest.can_book(booking)
    }
  } by {
    ways_are_accepted(planner, booking)
  }

  prove if state.is_valid() and state.has_booking(was) {
    every name: Name {
      if was.names(name) { planner.can_use(name) }
    }
  }

  planned = planner.follow(planner.runs(planner.kept_rooms(was)), was.first_room)
  if planned is :found(now) { was.check_slept_nights(now, today) }
  planned
}

fn Planner.first_possible_room(self) -> Name? {
  claim if result is some(name) {
    @can_use(name)
  } else {
    every name: Name { not @can_use(name) }
  }

  for row in @state.rooms.all() {
    if row.value().could_hold(@worker, @shift) { return row.key() }
  }

  none
}

// For each stay, the room that the booking gives for its first night, if the whole stay fits there.
// Once a stay that ends after the booking's last night doesn't, no later one keeps its room, or an
// extension would move the worker back whenever that room was free.
fn Planner.kept_rooms(self, was: Booking) -> List<Name?> {
  claim result.size == @stays.size
  claim if are_apart(@stays)
      and (every name: Name {
        if was.names(name) { @can_use(name) }
      }) {
    @can_keep(result)
  }

  var kept: List<Name?> = List.filled(@stays.size, none)
  for name in was.rooms() {
    room = @state.rooms.get(name) else panic("a booking's rooms can't be removed")
    for at, fits in room.fits_each(@stays) {
      if fits and was.room_on(@stays[at].first) == name { kept[at] = name }
    }
  }

  for at, stay in @stays {
    if kept[at] is none and was.roster.next_night(stay.last) is none {
      for edit room in kept[at..] { room = none }

      break
    }
  }

  kept
}

// Finds the run that would start at each stay. A stay that has kept its room is a run by itself.
// Any other gets the room that fits the most stays in a row, up to the next that has kept its own.
//
// Working them all out together means that each room is read once, however many changes there are.
// Rooms are tried in the order of their names, and the first wins a tie.
fn Planner.runs(self, kept: [Name?]) -> List<Run?> {
  require kept.size == @stays.size
  claim if are_apart(@stays) and @can_keep(kept) { @are_sound(result) }
  claim if are_apart(@stays) and (every room in kept { room is none }) { @are_longest(result) }

  var runs: List<Run?> =
    List.filled_by(kept.size, at => kept[at].map(room => Run { room, end: at + 1 }))
  for row in @state.rooms.all() {
    invariant every at in 0..runs.size {
      if kept[at] is not none { runs[at] is not none }
    }

    invariant if are_apart(@stays) and @can_keep(kept) {
      every at in 0..runs.size {
        if runs[at] is some(run) { @can_take(run, at) }
      }
    }

    invariant if are_apart(@stays) {
      every name: Name {
        if not _rest.rows_left().has(name) and @can_use(name) {
          every at in 0..runs.size { @stops_by(name, kept, at, reach(runs[at], at)) }
        }
      }
    }

    room = row.value()
    if room.could_hold(@worker, @shift) {
      offer(edit runs, row.key(), room.fits_each(@stays), kept)
    }
  }

  runs
}

// Gives the room each place in `runs` where its own is longer.
fn offer(edit runs: List<Run?>, room: Name, fits: [Bool], kept: [Name?]) {
  require fits.size == runs.size == kept.size
  claim runs.size == old runs.size
  claim every at in 0..runs.size { is_offered((old runs)[at], runs[at], room, fits, kept, at) }

  var end: Size = fits.size
  for at in reverse 0..fits.size {
    invariant runs.size == fits.size and is_run_end(fits, kept, at, end)

    if not fits[at] or kept[at] is not none {
      end = at
    } else if runs[at].map(best => best.end < end) else true {
      runs[at] = Run { room, end }
    }
  }
}

// Takes the first stay's run, then the one that starts where that ends, and so on.
fn Planner.follow(self, runs: [Run?], first_room: Name) -> Plan {
  spec is_ready = @roster.has_stays(@stays) and @are_sound(runs) and @can_use(first_room)
  spec is_greedy = @are_longest(runs)
    and if runs.first() is some(some(run)) { run.room == first_room }
  claim if succeeds { result is not :no_room }
  claim if is_ready and succeeds and result is :found(booking) {
    booking.first_room == first_room and @is_way(booking)
  }

  claim if is_ready and succeeds and result is :no_fit(stay) {
    @stays.has(stay)
      and not fits_somewhere(@state, @worker, @shift, stay)
      and every earlier in @stays {
        if earlier.first < stay.first { fits_somewhere(@state, @worker, @shift, earlier) }
      }
  }

  claim if is_ready and is_greedy {
    every other: Booking {
      if @is_way(other) {
        succeeds and result is :found(booking) and booking.changes.size <= other.changes.size
      }
    }
  }

  var changes = List<Change>(), at: Size = 0
  while at < @stays.size {
    invariant if is_ready { @has_housed(first_room, changes, at) }
    invariant if is_ready and is_greedy {
      @are_all_needed(changes)
        and (at == 0
          or at == @stays.size
          or @needs_change(since(changes, changes.size), @stays[at].first))
    }

    run = runs[at] else return :no_fit(@stays[at])
    if run.room != (changes.last()?.room else first_room) {
      changes.push(Change { from: @stays[at].first, room: run.room })
    }

    at = run.end
  }

  prove every other: Booking {
    if @are_all_needed(changes) and @is_way(other) { changes.size <= other.changes.size }
  } by {
    no_way_changes_later(self, changes, other, changes.size)
  }

  if changes.size > max_changes { fail Refusal.full("changes") }
  :found(Booking(@worker, @shift, @roster, first_room, changes))
}
