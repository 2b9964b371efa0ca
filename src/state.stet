// The saved data, and the rules that it always keeps.
part book, cancel, purge

import server/saved_state
import server/store
import ./booking { Booking }
import ./clash { needs_room, CleaningDays }
import ./dates { Day }
import ./names { Name }
import ./receipts { Receipts }
import ./refusal { Refusal }
import ./room { Clash, Occupant, Room, Wing }

const max_rooms = 10_000

pub type State {
  pub readonly rooms: store.Table<Name, Room> = store.Table(max_rows: max_rooms),
  // The bookings that have changes, by first room and worker. Each of their rooms keeps only its
  // own share, so a list of changes isn't saved again whenever one of those rooms is.
  pub readonly with_changes: store.Table<(Name, Name), Booking> = store.Table(),
  pub receipts: Receipts = Receipts.new(),
}

pub State is store.Tables

pub const database = saved_state.Database<State>.new()

pub State is saved_state.Stored {
  // This is proved of every change that's saved, including those that are added later. It isn't
  // also tested as the server runs, since that would compare every pair of a room's occupants.
  fn rules(before: State, after: State, edit tx: saved_state.Tx) {
    if not tx.skips_proof {
      proved require if before.is_valid() { after.is_valid() }

      // Every change leaves a receipt, and the last 100,000 are kept, as README.md promises.
      proved require if before.is_valid() {
        after.receipts.keeps_last(100_000, before.receipts)
          or (after.has_same_camp(before) and identical(after.receipts, before.receipts))
      }
    }
  }
}

pub spec fn State.is_valid(self) -> Bool {
  @receipts.is_valid() and @has_valid_rooms() and @keeps_bookings_whole()
}

pub spec fn State.has_valid_rooms(self) -> Bool {
  every name: Name {
    if @rooms.row(name) is some(room) { room.is_valid() }
  }
}

// A booking that has changes is in every room that it names, and no room has a share of any other.
pub spec fn State.keeps_bookings_whole(self) -> Bool {
  (every first_room: Name, worker: Name {
    if @with_changes.row((first_room, worker)) is some(booking) {
      booking.first_room == first_room
        and booking.worker == worker
        and not booking.changes.is_empty()
        and @holds(booking)
    }
  })
    and every name: Name {
      if @rooms.row(name) is some(room) {
        every occupant in room.occupants {
          if occupant.share is some(share) {
            @with_changes.row((share.first_room, occupant.worker)) is some(booking)
              and booking.names(name)
          }
        }
      }
    }
}

pub spec fn State.holds(self, booking: Booking) -> Bool {
  every name: Name {
    if booking.names(name) {
      @rooms.row(name) is some(room) and room.occupants.has(booking.occupant_of(name))
    }
  }
}

// It's one of the camp's bookings.
pub spec fn State.has_booking(self, booking: Booking) -> Bool {
  @holds(booking)
    and (booking.changes.is_empty()
      or identical(@with_changes.row((booking.first_room, booking.worker)), some(booking)))
}

// That room keeps that night for the worker.
pub spec fn State.has_night(self, name: Name, worker: Name, night: Day) -> Bool {
  @rooms.row(name) is some(room) and any occupant in room.occupants {
    occupant.worker == worker and occupant.nights().has_night(night)
  }
}

// That room holds the occupant, who sleeps there that night or has it cleaned after them.
pub spec fn State.is_needed_by(self, name: Name, occupant: Occupant, day: Int) -> Bool {
  @rooms.row(name) is some(room)
    and room.occupants.has(occupant)
    and needs_room(occupant.nights(), room.cleaning, day)
}

pub spec fn State.has_same_camp(self, other: State) -> Bool {
  identical(@rooms, other.rooms) and identical(@with_changes, other.with_changes)
}

// The store begins with the fields' defaults.
pub proof fn new_camp_is_valid() { claim State {}.is_valid() }

pub fn State.new() -> State { State {} }

pub fn State.room(self, name: Name) -> Room { @rooms.get(name) else fail Refusal.no_such_room }

pub fn State.set_up_room(edit self, name: Name, wing: Wing, cleaning: CleaningDays) {
  if @rooms.update(name, room => room.set_up(wing, cleaning)) { return }
  if @rooms.size() >= max_rooms { fail Refusal.full("camp") }
  @rooms.insert(name, Room(wing, cleaning))
}

pub fn State.remove_room(edit self, name: Name) {
  if not @room(name).occupants.is_empty() { fail Refusal.occupied }
  @rooms.remove(name)
}

// Finds the whole booking, through any of its rooms.
pub fn State.booking(self, name: Name, worker: Name) -> Booking {
  claim succeeds
    == (@rooms.row(name) is some(room)
      and any occupant in room.occupants { occupant.worker == worker })
  claim if succeeds and @is_valid() {
    result.worker == worker and result.names(name) and @has_booking(result)
  }

  claim if fails { fails Refusal.no_such_room or fails Refusal.not_booked }

  occupants = @room(name).occupants
  occupant = occupants.first_where(other => other.worker == worker) else fail Refusal.not_booked
  share = occupant.share else return Booking(worker, occupant.shift, occupant.roster, name)
  @with_changes.get((share.first_room, worker)) else panic("a share is saved with its booking")
}
