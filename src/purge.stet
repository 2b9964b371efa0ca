// Clears a room's finished bookings. The cutoff is the date that PURGE gives as `before`.
part of state

// A purge rewrites each of its rooms in one change, and the store limits the size of a change.
const max_purged_rooms = 200

// The desk's time zone may be a day ahead of UTC, which the server's date is in.
const spare_days = 1

// ## What a purge means

// Its contract ended before that day, and it has no more need of any room. A late trip, extra
// nights and cleaning can all outlast the contract.
spec fn State.has_finished(self, booking: Booking, cutoff: Int) -> Bool {
  booking.roster.contract.end < cutoff and every name: Name, night: Day {
    if booking.has_night_in(name, night) and @rooms.row(name) is some(room) {
      night + room.cleaning < cutoff
    }
  }
}

// A purge of that room is meant to remove the booking.
pub spec fn State.purges(self, name: Name, cutoff: Int, booking: Booking) -> Bool {
  @has_booking(booking) and booking.names(name) and @has_finished(booking, cutoff)
}

// The room exists, the cutoff is at most a day after the server's date, and the bookings that would
// go name at most 200 rooms.
pub spec fn State.can_purge(self, name: Name, cutoff: Day, server_date: Day) -> Bool {
  @rooms.row(name) is not none
    and cutoff <= server_date + 1
    and @finished_bookings(name, cutoff) returns finished
    and rooms_of(finished).size <= 200
}

// Each room has let go of the bookings that the purge was meant to remove, and of nothing else.
pub spec fn State.is_purged(self, was: State, name: Name, cutoff: Int) -> Bool {
  any gone: List<Booking> {
    was.lists_purged(gone, name, cutoff) and @are_canceled(was, gone)
  }
}

spec fn State.lists_purged(self, gone: [Booking], name: Name, cutoff: Int) -> Bool {
  if @is_valid() {
    every booking: Booking { gone.has(booking) == @purges(name, cutoff, booking) }
  }
}

// How many fewer bookings the room holds.
spec fn State.bookings_lost(self, was: State, name: Name) -> Int {
  (was.rooms.row(name)?.occupants.size else 0) - (@rooms.row(name)?.occupants.size else 0)
}

// ## Running one

fn State.is_finished(self, booking: Booking, cutoff: Day) -> Bool {
  claim result == @has_finished(booking, cutoff)

  booking.roster.contract.end < cutoff and booking.rooms().all(name => {
    cleaning = @rooms.read(name, room => room.cleaning) else panic("a booking's rooms exist")
    booking.occupant_of(name).nights().next_night(cutoff - cleaning) is none
  })
}

fn State.finished_bookings(self, name: Name, cutoff: Day) -> List<Booking> {
  claim succeeds == (@rooms.row(name) is not none)
  claim if fails { fails Refusal.no_such_room }
  claim if succeeds { @lists_purged(result, name, cutoff) }
  claim if succeeds and @is_valid() {
    @rooms.row(name) is some(room)
      and result.size == room.occupants.count(occupant => is_in(result, name, occupant.worker))
  }

  var finished = List<Booking>()
  occupants = @room(name).occupants
  for at, occupant in occupants {
    invariant if @is_valid() {
      every booking: Booking {
        finished.has(booking)
          == (@purges(name, cutoff, booking)
            and any done in occupants[..at] { done.worker == booking.worker })
      }
    }

    invariant if @is_valid() {
      finished.size == occupants[..at].count(done => is_in(finished, name, done.worker))
    }

    booking = @booking(name, occupant.worker)
    proof worker_and_room_pick_one_booking(self, name, booking)
    if @is_finished(booking, cutoff) { finished.push(booking) }
  }

  finished
}

// Removes the room's finished bookings from all of their rooms, and returns how many there were.
pub fn State.purge(edit self, name: Name, cutoff: Day, server_date: Day) -> Int {
  spec was = old self
  claim succeeds == was.can_purge(name, cutoff, server_date)
  claim if succeeds { @is_purged(was, name, cutoff) }
  claim if fails { identical(self, was) }
  claim if fails {
    fails Refusal.no_such_room or fails Refusal.future(_) or fails Refusal.full(_)
  }

  claim identical(@receipts, was.receipts)
  claim if was.is_valid() { @is_valid() }
  claim if succeeds and was.is_valid() { result == @bookings_lost(was, name) }
  claim every other: Name, occupant: Occupant, day: Int {
    if succeeds and was.is_valid() and day >= cutoff and was.is_needed_by(other, occupant, day) {
      @is_needed_by(other, occupant, day)
    }
  } by {
    purging_gives_no_room_away(was, self, name, cutoff, other, occupant, day)
  }

  if not @rooms.has(name) { fail Refusal.no_such_room }
  if cutoff > server_date + spare_days { fail Refusal.future(server_date) }
  finished = @finished_bookings(name, cutoff)
  if rooms_of(finished).size > max_purged_rooms { fail Refusal.full("purge") }
  @cancel(finished)
  finished.size
}

// ## What it leaves

proof fn worker_and_room_pick_one_booking(state: State, name: Name, booking: Booking) {
  claim if state.is_valid() and state.has_booking(booking) and booking.names(name) {
    every other: Booking {
      if state.has_booking(other) and other.names(name) and other.worker == booking.worker {
        identical(other, booking)
      }
    }
  }
}

// A purge removes exactly the bookings that it's meant to, and leaves each of the others whole.
pub proof fn purging_spares_other_bookings(
  was: State,
  now: State,
  name: Name,
  cutoff: Day,
  booking: Booking,
) {
  require was.is_valid() and now.is_purged(was, name, cutoff) and was.has_booking(booking)

  claim now.has_booking(booking) == not was.purges(name, cutoff, booking)
  claim if booking.roster.contract.end >= cutoff or not booking.names(name) {
    now.has_booking(booking)
  }

  prove every gone: List<Booking> {
    if was.lists_purged(gone, name, cutoff) and now.are_canceled(was, gone) {
      now.has_booking(booking) == not was.purges(name, cutoff, booking)
    }
  } by {
    only_those_are_canceled(was, now, gone, booking)
  }
}

// Whoever needs a room from that day on, to sleep in it or to have it cleaned, still holds it.
proof fn purging_gives_no_room_away(
  was: State,
  now: State,
  name: Name,
  cutoff: Day,
  other: Name,
  occupant: Occupant,
  day: Int,
) {
  require was.is_valid() and now.is_purged(was, name, cutoff) and day >= cutoff
  require was.is_needed_by(other, occupant, day)

  claim now.is_needed_by(other, occupant, day)

  prove every booking: Booking {
    if was.purges(name, cutoff, booking) and booking.names(other) {
      booking.worker != occupant.worker
    }
  }
}
