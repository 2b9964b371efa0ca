// Puts a booking in all of its rooms, or else in none. BOOK and AMEND both do that here.
part of state

// ## What booking means

pub spec fn State.can_book(self, booking: Booking) -> Bool {
  every name: Name {
    if booking.names(name) {
      @rooms.row(name) is some(room) and room.can_book(booking.occupant_of(name))
    }
  }
}

// Each room that the booking names has taken its part, and no other room has changed.
pub spec fn State.is_booked(self, was: State, booking: Booking) -> Bool {
  @has_saved_changes(was, booking) and every name: Name {
    if booking.names(name) {
      was.rooms.row(name) is some(before)
        and @rooms.row(name) is some(after)
        and after.is_booked(before, booking.occupant_of(name))
    } else {
      identical(@rooms.row(name), was.rooms.row(name))
    }
  }
}

// If the booking has changes, it now has a row in `with_changes`. No other row has changed.
spec fn State.has_saved_changes(self, was: State, booking: Booking) -> Bool {
  every first_room: Name, worker: Name {
    if first_room == booking.first_room
        and worker == booking.worker
        and not booking.changes.is_empty() {
      identical(@with_changes.row((first_room, worker)), some(booking))
    } else {
      identical(@with_changes.row((first_room, worker)), was.with_changes.row((first_room, worker)))
    }
  }
}

// Whether that's the booking's earliest clash in any of its rooms. A refusal names the room exactly
// if the booking has changes.
pub spec fn State.has_first_clash(self, booking: Booking, named: Name?, first: Clash) -> Bool {
  place = named else booking.first_room
  (named is none) == booking.changes.is_empty()
    and booking.names(place)
    and (@rooms.row(place) is some(room)
      and room.has_first_clash(booking.occupant_of(place).nights(), first))
    and every name: Name, day: Int {
      if booking.names(name)
          and @rooms.row(name) is some(other)
          and other.clashes_on(booking.occupant_of(name).nights(), day) {
        first.day <= day
      }
    }
}

// ## Doing it

// One of a booking's rooms, and what the booking would put there.
data Place { name: Name, room: Room, occupant: Occupant }

// Every room is checked before any is changed.
pub fn State.book(edit self, booking: Booking) {
  spec was = old self
  claim succeeds == was.can_book(booking)
  claim if succeeds { @is_booked(was, booking) }
  claim if fails { identical(self, was) }
  claim identical(@receipts, was.receipts)
  claim if was.is_valid() { @is_valid() } by { booking_keeps_the_rest_whole(was, self, booking) }
  claim if fails Refusal.clash(day, worker, room) {
    was.has_first_clash(booking, room, Clash { day, worker })
  }

  places = @places_for(booking)
  check_fit(booking, places)
  @move_in(places)
  if not booking.changes.is_empty() {
    @with_changes.put((booking.first_room, booking.worker), booking)
  }
}

// The new booking has to fit as any other would, since someone else may have taken the nights that
// the old one had given up. Any other refusal comes before that of a slept night.
pub fn State.replace(edit self, was: Booking, now: Booking, today: Day?) {
  var changed = @without(was)
  changed.book(now)
  was.check_slept_nights(now, today)
  self = changed
}

// They're the booking's rooms, each once, as they are now.
spec fn State.has_places(self, booking: Booking, places: [Place]) -> Bool {
  (every name: Name {
    booking.names(name) == any place in places { place.name == name }
  })
    and (every j in 0..places.size {
      every i in 0..j { places[i].name < places[j].name }
    })
    and every place in places {
      identical(@rooms.row(place.name), some(place.room))
        and place.occupant == booking.occupant_of(place.name)
    }
}

fn State.places_for(self, booking: Booking) -> List<Place> {
  claim succeeds == every name: Name {
    if booking.names(name) { @rooms.row(name) is not none }
  }

  claim if succeeds { @has_places(booking, result) } else { fails Refusal.no_such_room }

  booking.rooms()
    .map(name => Place { name, room: @room(name), occupant: booking.occupant_of(name) })
}

// The gravest fault in any of the rooms is the one that's told.
fn check_fit(booking: Booking, places: [Place]) {
  if places.any(place => place.room.has_worker(booking.worker)) { fail Refusal.already_booked }
  if places.any(place => not place.room.wing.suits(booking.shift)) { fail Refusal.wrong_wing }
  if first_clash_in(places) is some((name, found)) {
    room: Name? = if booking.changes.is_empty() { none } else { name }
    fail Refusal.clash(found.day, found.worker, room)
  }

  if places.any(place => place.room.is_full()) { fail Refusal.full("room") }
}

// Returns the earliest clash and its room. The first name wins a tie.
fn first_clash_in(places: [Place]) -> (Name, Clash)? {
  claim if result is some((name, found)) {
    any place in places {
      place.name == name and place.room.has_first_clash(place.occupant.nights(), found)
    }
  }

  claim every place in places {
    every day: Int {
      if place.room.clashes_on(place.occupant.nights(), day) {
        result is some((_, found)) and found.day <= day
      }
    }
  }

  var earliest: (Name, Clash)? = none
  for place in places {
    found = place.room.first_clash(place.occupant.nights()) else continue
    if earliest is some((_, sooner)) and sooner.day <= found.day { continue }
    earliest = (place.name, found)
  }

  earliest
}

// The places are taken, so that no room is copied a second time.
fn State.move_in(edit self, take places: List<Place>) {
  spec was = old self
  spec all = old places
  proved require every place in places { place.room.can_book(place.occupant) }
  proved require every j in 0..places.size {
    every i in 0..j { places[i].name < places[j].name }
  }

  claim every other: Name {
    if not any place in all { place.name == other } {
      identical(@rooms.row(other), was.rooms.row(other))
    }
  }

  claim every place in all {
    @rooms.row(place.name) is some(after)
      and after.is_booked(place.room, place.occupant)
      and if place.room.is_valid() { after.is_valid() }
  }

  for place in take places {
    var room = take place.room
    room.book(take place.occupant)
    @rooms.put(place.name, room)
  }
}

proof fn booking_keeps_the_rest_whole(was: State, now: State, booking: Booking) {
  claim if was.is_valid() and was.can_book(booking) and now.is_booked(was, booking) {
    now.keeps_bookings_whole()
  }
}
