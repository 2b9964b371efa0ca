// The saved data.
part cancel, purge

import server/saved_state
import server/store
import ./booking { Booking }
import ./clash { needs_room, CleaningDays }
import ./dates { Day }
import ./names { Name }
import ./receipts { Receipts }
import ./refusal { Refusal }
import ./room { Clash, Occupant, Room, Wing }

const max_rooms = 10_000

pub type State {
  pub readonly rooms: store.Table<Name, Room> = store.Table(max_rows: max_rooms),
  // The bookings that have changes, by first room and worker. Each of their rooms keeps only its
  // own share, so a list of changes isn't saved again whenever one of those rooms is.
  pub readonly with_changes: store.Table<(Name, Name), Booking> = store.Table(),
  pub receipts: Receipts = Receipts.new(),
}

pub State is store.Tables

pub const database = saved_state.Database<State>.new()

pub State is saved_state.Stored {
  // This is proved of every change that's saved, including those that are added later. It isn't
  // also tested as the server runs, since that would compare every pair of a room's occupants.
  fn rules(before: State, after: State, edit tx: saved_state.Tx) {
    if not tx.skips_proof {
      proved require if before.is_valid() { after.is_valid() }

      // Every change leaves a receipt, and the last 100,000 are kept, as README.md promises.
      proved require if before.is_valid() {
        after.receipts.keeps_last(100_000, before.receipts)
          or (after.has_same_camp(before) and identical(after.receipts, before.receipts))
      }
    }
  }
}

pub spec fn State.is_valid(self) -> Bool {
  @receipts.is_valid() and @has_valid_rooms() and @keeps_bookings_whole()
}

pub spec fn State.has_valid_rooms(self) -> Bool {
  every name: Name {
    if @rooms.row(name) is some(room) { room.is_valid() }
  }
}

// A booking that has changes is in every room that it names, and no room has a share of any other.
pub spec fn State.keeps_bookings_whole(self) -> Bool {
  (every first_room: Name, worker: Name {
    if @with_changes.row((first_room, worker)) is some(booking) {
      booking.first_room == first_room
        and booking.worker == worker
        and not booking.changes.is_empty()
        and @holds(booking)
    }
  })
    and every name: Name {
      if @rooms.row(name) is some(room) {
        every occupant in room.occupants {
          if occupant.share is some(share) {
            @with_changes.row((share.first_room, occupant.worker)) is some(booking)
              and booking.names(name)
          }
        }
      }
    }
}

pub spec fn State.holds(self, booking: Booking) -> Bool {
  every name: Name {
    if booking.names(name) {
      @rooms.row(name) is some(room) and room.occupants.has(booking.occupant_of(name))
    }
  }
}

// It's one of the camp's bookings.
pub spec fn State.has_booking(self, booking: Booking) -> Bool {
  @holds(booking)
    and (booking.changes.is_empty()
      or identical(@with_changes.row((booking.first_room, booking.worker)), some(booking)))
}

// That room keeps that night for the worker.
pub spec fn State.has_night(self, name: Name, worker: Name, night: Day) -> Bool {
  @rooms.row(name) is some(room) and any occupant in room.occupants {
    occupant.worker == worker and occupant.nights().has_night(night)
  }
}

// That room holds the occupant, who sleeps there that night or has it cleaned after them.
pub spec fn State.is_needed_by(self, name: Name, occupant: Occupant, day: Int) -> Bool {
  @rooms.row(name) is some(room)
    and room.occupants.has(occupant)
    and needs_room(occupant.nights(), room.cleaning, day)
}

pub spec fn State.has_same_camp(self, other: State) -> Bool {
  identical(@rooms, other.rooms) and identical(@with_changes, other.with_changes)
}

pub spec fn State.can_book(self, booking: Booking) -> Bool {
  every name: Name {
    if booking.names(name) {
      @rooms.row(name) is some(room) and room.can_book(booking.occupant_of(name))
    }
  }
}

// Each room that the booking names has taken its part, and no other room has changed.
pub spec fn State.is_booked(self, was: State, booking: Booking) -> Bool {
  @has_saved_changes(was, booking) and every name: Name {
    if booking.names(name) {
      was.rooms.row(name) is some(before)
        and @rooms.row(name) is some(after)
        and after.is_booked(before, booking.occupant_of(name))
    } else {
      identical(@rooms.row(name), was.rooms.row(name))
    }
  }
}

// If the booking has changes, it now has a row in `with_changes`. No other row has changed.
spec fn State.has_saved_changes(self, was: State, booking: Booking) -> Bool {
  every first_room: Name, worker: Name {
    if first_room == booking.first_room
        and worker == booking.worker
        and not booking.changes.is_empty() {
      identical(@with_changes.row((first_room, worker)), some(booking))
    } else {
      identical(@with_changes.row((first_room, worker)), was.with_changes.row((first_room, worker)))
    }
  }
}

// Whether that's the booking's earliest clash in any of its rooms. A refusal names the room exactly
// if the booking has changes.
pub spec fn State.has_first_clash(self, booking: Booking, named: Name?, first: Clash) -> Bool {
  place = named else booking.first_room
  (named is none) == booking.changes.is_empty()
    and booking.names(place)
    and (@rooms.row(place) is some(room)
      and room.has_first_clash(booking.occupant_of(place).nights(), first))
    and every name: Name, day: Int {
      if booking.names(name)
          and @rooms.row(name) is some(other)
          and other.clashes_on(booking.occupant_of(name).nights(), day) {
        first.day <= day
      }
    }
}

// The store begins with the fields' defaults.
pub proof fn new_camp_is_valid() { claim State {}.is_valid() }

pub fn State.new() -> State { State {} }

pub fn State.room(self, name: Name) -> Room { @rooms.get(name) else fail Refusal.no_such_room }

// Edits a copy, so that a refusal leaves the room as it was.
pub fn State.change_room(edit self, name: Name, change: fn(edit Room) fails Refusal) {
  var room = @room(name)
  change(edit room)
  @rooms.put(name, room)
}

pub fn State.set_up_room(edit self, name: Name, wing: Wing, cleaning: CleaningDays) {
  if @rooms.has(name) {
    return @change_room(name, room => room.set_up(wing, cleaning))
  }

  if @rooms.size() >= max_rooms { fail Refusal.full("camp") }
  @rooms.insert(name, Room(wing, cleaning))
}

pub fn State.remove_room(edit self, name: Name) {
  if not @room(name).occupants.is_empty() { fail Refusal.occupied }
  @rooms.remove(name)
}

// Finds the whole booking, through any of its rooms.
pub fn State.booking(self, name: Name, worker: Name) -> Booking {
  claim succeeds
    == (@rooms.row(name) is some(room)
      and any occupant in room.occupants { occupant.worker == worker })
  claim if succeeds and @is_valid() {
    result.worker == worker and result.names(name) and @has_booking(result)
  }

  claim not fails Refusal.clash(_, _) and not fails Refusal.clash_in(_, _, _)

  occupants = @room(name).occupants
  occupant = occupants.first_where(other => other.worker == worker) else fail Refusal.not_booked
  share = occupant.share else return Booking(worker, occupant.shift, occupant.roster, name)
  @with_changes.get((share.first_room, worker)) else panic("a share is saved with its booking")
}

// Every room is tried, since a later one may clash sooner. If any refuses, none is changed.
pub fn State.book(edit self, booking: Booking) {
  spec was = old self
  claim succeeds == was.can_book(booking)
  claim if succeeds { @is_booked(was, booking) }
  claim if fails { identical(self, was) }
  claim identical(@receipts, was.receipts)
  claim if was.is_valid() { @is_valid() }
  claim if fails Refusal.clash(day, worker) {
    was.has_first_clash(booking, none, Clash { day, worker })
  }

  claim if fails Refusal.clash_in(room, day, worker) {
    was.has_first_clash(booking, room, Clash { day, worker })
  }

  var rooms = copy @rooms, first_refusal: (Refusal, Name)? = none
  names = booking.rooms()
  for at, name in names {
    invariant every other: Name {
      if not names[..at].has(other) { identical(rooms.row(other), @rooms.row(other)) }
    }

    invariant if first_refusal is none {
      every done in names[..at] {
        @rooms.row(done) is some(before)
          and before.can_book(booking.occupant_of(done))
          and rooms.row(done) is some(after)
          and after.is_booked(before, booking.occupant_of(done))
          and if before.is_valid() { after.is_valid() }
      }
    }

    invariant if first_refusal is some((first, place)) {
      booking.names(place)
        and first is not :clash_in(_, _, _)
        and not (@rooms.row(place) is some(before) and before.can_book(booking.occupant_of(place)))
    }

    invariant if first_refusal is some((:clash(day, worker), place)) {
      @rooms.row(place) is some(before)
        and before.has_first_clash(booking.occupant_of(place).nights(), Clash { day, worker })
    }

    // No clash so far is earlier than the one that's kept, unless a graver fault has been found.
    invariant every done in names[..at] {
      every day: Int {
        if @rooms.row(done) is some(before)
            and before.clashes_on(booking.occupant_of(done).nights(), day) {
          first_refusal is some((first, _))
            and (rank(first).0 < 3 or (rank(first).0 == 3 and rank(first).1 <= day))
        }
      }
    }

    {
      var room = @room(name)
      room.book(booking.occupant_of(name))
      rooms.put(name, room)
    } catch refusal {
      if first_refusal is some((first, _)) and rank(first) <= rank(refusal) { continue }
      first_refusal = (refusal, name)
    }
  }

  if first_refusal is some((refusal, name)) {
    if refusal is :clash(day, worker) and not booking.changes.is_empty() {
      fail Refusal.clash_in(name, day, worker)
    }

    fail refusal
  }

  @rooms = rooms
  if not booking.changes.is_empty() {
    @with_changes.put((booking.first_room, booking.worker), booking)
  }
}

// The order in which one room gives its refusals also decides among several rooms.
fn rank(refusal: Refusal) -> (Int, Int) {
  match refusal {
    :no_such_room => (0, 0)
    :already_booked => (1, 0)
    :wrong_wing => (2, 0)
    :clash(day, _) => (3, day)
    else => (4, 0)
  }
}

// The new booking has to fit as any other would, since someone else may have taken the nights that
// the old one had given up. Any other refusal comes before that of a slept night.
pub fn State.replace(edit self, was: Booking, now: Booking, today: Day?) {
  var changed = @without(was)
  changed.book(now)
  was.check_slept_nights(now, today)
  self = changed
}
