// Clears a room's finished bookings.
part of state

// A purge rewrites each of its rooms in one change, and the store limits the size of a change.
const max_purged_rooms = 200

// ## What a purge means

// Its contract ended before that day, and it has no more need of any room. A late trip, extra
// nights and cleaning can all outlast the contract.
spec fn State.has_finished(self, booking: Booking, today: Int) -> Bool {
  booking.roster.contract.end < today and every name: Name, night: Day {
    if booking.has_night_in(name, night) and @rooms.row(name) is some(room) {
      night + room.cleaning < today
    }
  }
}

// A purge of that room is meant to remove the booking.
pub spec fn State.purges(self, name: Name, today: Int, booking: Booking) -> Bool {
  @has_booking(booking) and booking.names(name) and @has_finished(booking, today)
}

// The room exists, and the bookings that would go name at most 200 rooms.
pub spec fn State.can_purge(self, name: Name, today: Day) -> Bool {
  @finished_bookings(name, today) returns finished and rooms_of(finished).size <= 200
}

// Each room has let go of the bookings that the purge was meant to remove, and of nothing else.
pub spec fn State.is_purged(self, was: State, name: Name, today: Int) -> Bool {
  any gone: List<Booking> {
    was.lists_purged(gone, name, today) and @are_canceled(was, gone)
  }
}

spec fn State.lists_purged(self, gone: [Booking], name: Name, today: Int) -> Bool {
  if @is_valid() {
    every booking: Booking { gone.has(booking) == @purges(name, today, booking) }
  }
}

// How many fewer bookings the room holds.
spec fn State.bookings_lost(self, was: State, name: Name) -> Int {
  (was.rooms.row(name)?.occupants.size else 0) - (@rooms.row(name)?.occupants.size else 0)
}

spec fn State.are_canceled(self, was: State, bookings: [Booking]) -> Bool {
  (every name: Name {
    match was.rooms.row(name) {
      none => @rooms.row(name) is none
      some(before) => @rooms.row(name) is some(after) and has_let_go(after, before, name, bookings)
    }
  })
    and every first_room: Name, worker: Name {
      if is_listed(bookings, first_room, worker) {
        @with_changes.row((first_room, worker)) is none
      } else {
        identical(
          @with_changes.row((first_room, worker)),
          was.with_changes.row((first_room, worker)),
        )
      }
    }
}

spec fn has_let_go(after: Room, before: Room, name: Name, bookings: [Booking]) -> Bool {
  after.wing == before.wing
    and after.cleaning == before.cleaning
    and after.occupants
      == before.occupants.filter(occupant => not is_in(bookings, name, occupant.worker))
}

// One of the bookings is that worker's, and names that room.
spec fn is_in(bookings: [Booking], name: Name, worker: Name) -> Bool {
  any booking in bookings { booking.worker == worker and booking.names(name) }
}

// One of the bookings has that key in `with_changes`.
spec fn is_listed(bookings: [Booking], first_room: Name, worker: Name) -> Bool {
  any booking in bookings {
    booking.first_room == first_room and booking.worker == worker and not booking.changes.is_empty()
  }
}

// ## Running one

fn State.is_finished(self, booking: Booking, today: Day) -> Bool {
  claim result == @has_finished(booking, today)

  booking.roster.contract.end < today and booking.rooms().all(name => {
    cleaning = @rooms.read(name, room => room.cleaning) else panic("a booking's rooms exist")
    booking.occupant_of(name).nights().next_night(today - cleaning) is none
  })
}

fn State.finished_bookings(self, name: Name, today: Day) -> List<Booking> {
  claim succeeds == (@rooms.row(name) is not none)
  claim not fails Refusal.clash(_, _) and not fails Refusal.clash_in(_, _, _)
  claim if succeeds { @lists_purged(result, name, today) }
  claim if succeeds and @is_valid() {
    @rooms.row(name) is some(room)
      and result.size == room.occupants.count(occupant => is_in(result, name, occupant.worker))
  }

  var finished = List<Booking>()
  occupants = @room(name).occupants
  for at, occupant in occupants {
    invariant if @is_valid() {
      every booking: Booking {
        finished.has(booking)
          == (@purges(name, today, booking)
            and any done in occupants[..at] { done.worker == booking.worker })
      }
    }

    invariant if @is_valid() {
      finished.size == occupants[..at].count(done => is_in(finished, name, done.worker))
    }

    booking = @booking(name, occupant.worker)
    proof worker_and_room_pick_one_booking(self, name, booking)
    if @is_finished(booking, today) { finished.push(booking) }
  }

  finished
}

// Each comes once, in order of name.
fn rooms_of(bookings: [Booking]) -> List<Name> {
  claim every name: Name {
    result.has(name) == any booking in bookings { booking.names(name) }
  }

  claim every j in 0..result.size {
    every i in 0..j { result[i] < result[j] }
  }

  var names = bookings.flat_map(booking => booking.rooms())
  names.sort()
  names.dedup()
  names
}

// Removes the room's finished bookings from all of their rooms, and returns how many there were.
pub fn State.purge(edit self, name: Name, today: Day) -> Int {
  spec was = old self
  claim succeeds == was.can_purge(name, today)
  claim if succeeds { @is_purged(was, name, today) }
  claim if fails { identical(self, was) }
  claim identical(@receipts, was.receipts)
  claim if was.is_valid() { @is_valid() }
  claim not fails Refusal.clash(_, _) and not fails Refusal.clash_in(_, _, _)
  claim if succeeds and was.is_valid() { result == @bookings_lost(was, name) }
  claim every other: Name, occupant: Occupant, day: Int {
    if succeeds and was.is_valid() and day >= today and was.is_needed_by(other, occupant, day) {
      @is_needed_by(other, occupant, day)
    }
  } by {
    purging_gives_no_room_away(was, self, name, today, other, occupant, day)
  }

  finished = @finished_bookings(name, today)
  if rooms_of(finished).size > max_purged_rooms { fail Refusal.full("purge") }
  @cancel_all(finished)
  proof canceling_all_keeps_the_rest_whole(was, self, finished)
  finished.size
}

// The bookings may all share the same rooms, so each room is rewritten once, and not for each.
fn State.cancel_all(edit self, bookings: [Booking]) {
  spec was = old self
  claim @are_canceled(was, bookings) and identical(@receipts, was.receipts)
  claim if was.has_valid_rooms() { @has_valid_rooms() }

  names = rooms_of(bookings)
  for at, name in names {
    invariant every other: Name {
      if not names[..at].has(other) { identical(@rooms.row(other), was.rooms.row(other)) }
    }

    invariant every done in names[..at] {
      was.rooms.row(done) is some(before)
        and @rooms.row(done) is some(after)
        and has_let_go(after, before, done, bookings)
        and if before.is_valid() { after.is_valid() }
    }

    var room = @rooms.get(name) else panic("a booking's rooms exist")
    room.cancel_all(workers_in(name, bookings))
    @rooms.put(name, room)
  }

  for at, booking in bookings {
    invariant every first_room: Name, worker: Name {
      if is_listed(bookings[..at], first_room, worker) {
        @with_changes.row((first_room, worker)) is none
      } else {
        identical(
          @with_changes.row((first_room, worker)),
          was.with_changes.row((first_room, worker)),
        )
      }
    }

    if not booking.changes.is_empty() { @with_changes.remove((booking.first_room, booking.worker)) }
  }
}

// A worker may have some other booking in a room that theirs doesn't name.
fn workers_in(name: Name, bookings: [Booking]) -> List<Name> {
  claim every worker: Name { result.has(worker) == is_in(bookings, name, worker) }

  bookings
    .filter(
      booking => booking.first_room == name or booking.changes.any(change => change.room == name)
    )
    .map(booking => booking.worker)
}

// ## What it leaves

proof fn worker_and_room_pick_one_booking(state: State, name: Name, booking: Booking) {
  claim if state.is_valid() and state.has_booking(booking) and booking.names(name) {
    every other: Booking {
      if state.has_booking(other) and other.names(name) and other.worker == booking.worker {
        identical(other, booking)
      }
    }
  }
}

spec fn State.has_bookings(self, bookings: [Booking]) -> Bool {
  every booking in bookings { @has_booking(booking) }
}

proof fn only_those_are_canceled(was: State, now: State, canceled: [Booking], booking: Booking) {
  require was.is_valid() and was.has_bookings(canceled) and now.are_canceled(was, canceled)
  require was.has_booking(booking)

  claim now.has_booking(booking) == not canceled.has(booking)
  claim every name: Name {
    if booking.names(name) {
      is_in(canceled, name, booking.worker) == canceled.has(booking)
    }
  }

  prove every name: Name {
    if booking.names(name) {
      is_in(canceled, name, booking.worker) == canceled.has(booking)
    }
  }
}

proof fn canceling_all_keeps_the_rest_whole(was: State, now: State, canceled: [Booking]) {
  claim if was.is_valid() and was.has_bookings(canceled) and now.are_canceled(was, canceled) {
    now.keeps_bookings_whole()
  }

  if was.is_valid() and was.has_bookings(canceled) and now.are_canceled(was, canceled) {
    prove every first_room: Name, worker: Name {
      if now.with_changes.row((first_room, worker)) is some(booking) { now.holds(booking) }
    } by {
      if now.with_changes.row((first_room, worker)) is some(booking) {
        only_those_are_canceled(was, now, canceled, booking)
      }
    }
  }
}

// A purge removes exactly the bookings that it's meant to, and leaves each of the others whole.
pub proof fn purging_spares_other_bookings(
  was: State,
  now: State,
  name: Name,
  today: Day,
  booking: Booking,
) {
  require was.is_valid() and now.is_purged(was, name, today) and was.has_booking(booking)

  claim now.has_booking(booking) == not was.purges(name, today, booking)
  claim if booking.roster.contract.end >= today or not booking.names(name) {
    now.has_booking(booking)
  }

  prove every gone: List<Booking> {
    if was.lists_purged(gone, name, today) and now.are_canceled(was, gone) {
      now.has_booking(booking) == not was.purges(name, today, booking)
    }
  } by {
    only_those_are_canceled(was, now, gone, booking)
  }
}

// Whoever needs a room from that day on, to sleep in it or to have it cleaned, still holds it.
proof fn purging_gives_no_room_away(
  was: State,
  now: State,
  name: Name,
  today: Day,
  other: Name,
  occupant: Occupant,
  day: Int,
) {
  require was.is_valid() and now.is_purged(was, name, today) and day >= today
  require was.is_needed_by(other, occupant, day)

  claim now.is_needed_by(other, occupant, day)

  prove every booking: Booking {
    if was.purges(name, today, booking) and booking.names(other) {
      booking.worker != occupant.worker
    }
  }
}
