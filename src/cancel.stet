// Removes bookings from all of their rooms. CANCEL, AMEND, REPLAN and PURGE all do that here.
part of state

// ## What canceling means

// Each room has let go of those bookings and of nothing else, and their changes are forgotten.
pub spec fn State.are_canceled(self, was: State, bookings: [Booking]) -> Bool {
  (every name: Name {
    match was.rooms.row(name) {
      none => @rooms.row(name) is none
      some(before) => @rooms.row(name) is some(after) and has_let_go(after, before, name, bookings)
    }
  })
    and every first_room: Name, worker: Name {
      if is_listed(bookings, first_room, worker) {
        @with_changes.row((first_room, worker)) is none
      } else {
        identical(
          @with_changes.row((first_room, worker)),
          was.with_changes.row((first_room, worker)),
        )
      }
    }
}

spec fn has_let_go(after: Room, before: Room, name: Name, bookings: [Booking]) -> Bool {
  after.wing == before.wing
    and after.cleaning == before.cleaning
    and after.occupants
      == before.occupants.filter(occupant => not is_in(bookings, name, occupant.worker))
}

// One of the bookings is that worker's, and names that room.
spec fn is_in(bookings: [Booking], name: Name, worker: Name) -> Bool {
  any booking in bookings { booking.worker == worker and booking.names(name) }
}

// One of the bookings has that key in `with_changes`.
spec fn is_listed(bookings: [Booking], first_room: Name, worker: Name) -> Bool {
  any booking in bookings {
    booking.first_room == first_room and booking.worker == worker and not booking.changes.is_empty()
  }
}

// ## Doing it

// The camp as it would be if this booking of its own were canceled.
pub fn State.without(self, booking: Booking) -> State {
  claim result.are_canceled(self, [booking]) and identical(result.receipts, @receipts)
  claim if @is_valid() and @has_booking(booking) { result.is_valid() }

  var rest = copy self
  rest.cancel([booking])
  rest
}

// The bookings may all share the same rooms, so each room is rewritten once, and not for each.
fn State.cancel(edit self, bookings: [Booking]) {
  spec was = old self
  claim @are_canceled(was, bookings) and identical(@receipts, was.receipts)
  claim if was.has_valid_rooms() { @has_valid_rooms() }
  claim if was.is_valid() and was.has_bookings(bookings) { @is_valid() } by {
    canceling_keeps_the_rest_whole(was, self, bookings)
  }

  names = rooms_of(bookings)
  for at, name in names {
    invariant every other: Name {
      if not names[..at].has(other) { identical(@rooms.row(other), was.rooms.row(other)) }
    }

    invariant every done in names[..at] {
      was.rooms.row(done) is some(before)
        and @rooms.row(done) is some(after)
        and has_let_go(after, before, done, bookings)
        and if before.is_valid() { after.is_valid() }
    }

    var room = @rooms.get(name) else panic("a booking's rooms exist")
    room.cancel(workers_in(name, bookings))
    @rooms.put(name, room)
  }

  for at, booking in bookings {
    invariant every first_room: Name, worker: Name {
      if is_listed(bookings[..at], first_room, worker) {
        @with_changes.row((first_room, worker)) is none
      } else {
        identical(
          @with_changes.row((first_room, worker)),
          was.with_changes.row((first_room, worker)),
        )
      }
    }

    if not booking.changes.is_empty() { @with_changes.remove((booking.first_room, booking.worker)) }
  }
}

// A worker may have some other booking in a room that theirs doesn't name.
fn workers_in(name: Name, bookings: [Booking]) -> List<Name> {
  claim every worker: Name { result.has(worker) == is_in(bookings, name, worker) }

  var workers = List<Name>()
  for booking in bookings {
    if booking.first_room == name or booking.changes.any(change => change.room == name) {
      workers.push(booking.worker)
    }
  }

  workers
}

// Each comes once, in order of name.
fn rooms_of(bookings: [Booking]) -> List<Name> {
  claim every name: Name {
    result.has(name) == any booking in bookings { booking.names(name) }
  }

  claim every j in 0..result.size {
    every i in 0..j { result[i] < result[j] }
  }

  var names = bookings.flat_map(booking => booking.rooms())
  names.sort()
  names.dedup()
  names
}

// ## What it leaves

spec fn State.has_bookings(self, bookings: [Booking]) -> Bool {
  every booking in bookings { @has_booking(booking) }
}

proof fn only_those_are_canceled(was: State, now: State, canceled: [Booking], booking: Booking) {
  require was.is_valid() and was.has_bookings(canceled) and now.are_canceled(was, canceled)
  require was.has_booking(booking)

  claim now.has_booking(booking) == not canceled.has(booking)
  claim every name: Name {
    if booking.names(name) {
      is_in(canceled, name, booking.worker) == canceled.has(booking)
    }
  }

  prove every name: Name {
    if booking.names(name) {
      is_in(canceled, name, booking.worker) == canceled.has(booking)
    }
  }
}

proof fn canceling_keeps_the_rest_whole(was: State, now: State, canceled: [Booking]) {
  claim if was.is_valid() and was.has_bookings(canceled) and now.are_canceled(was, canceled) {
    now.keeps_bookings_whole()
  }

  if was.is_valid() and was.has_bookings(canceled) and now.are_canceled(was, canceled) {
    prove every first_room: Name, worker: Name {
      if now.with_changes.row((first_room, worker)) is some(booking) { now.holds(booking) }
    } by {
      if now.with_changes.row((first_room, worker)) is some(booking) {
        only_those_are_canceled(was, now, canceled, booking)
      }
    }
  }
}
