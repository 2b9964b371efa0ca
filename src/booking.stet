// A whole booking, and which of its nights are slept in each of its rooms.
import server/store
import ./dates { is_during, Day, Span }
import ./names { Name }
import ./refusal { Refusal }
import ./room { Occupant, Share, Shift }
import ./roster { Amendment, Roster }

pub const max_changes = 100

// From that night until the next change, the worker sleeps in that room.
pub data Change { from: Day, room: Name }

pub type Changes = List<Change>
  where it.size <= max_changes and every j in 0..it.size {
    every i in 0..j { it[i].from < it[j].from }
  }

pub type Booking {
  pub readonly worker: Name,
  pub readonly shift: Shift,
  pub readonly roster: Roster,
  pub readonly first_room: Name,
  pub readonly changes: Changes,
}
  claim every change in @changes { not @roster.is_mid_stay(change.from) }

pub Booking is store.Row

// ## What a booking means

// The room holds the booking, whether or not the worker has any nights there.
pub spec fn Booking.names(self, room: Name) -> Bool {
  room == @first_room or any change in @changes { change.room == room }
}

pub spec fn Booking.gives(self, room: Name, day: Int) -> Bool {
  is_room_on(@first_room, @changes, room, day)
}

// The worker's room on a day is the latest change's, or else the first room.
pub spec fn is_room_on(first_room: Name, changes: [Change], room: Name, day: Int) -> Bool {
  (room == first_room and every change in changes { day < change.from }) or any latest in changes {
    latest.room == room and latest.from <= day and every change in changes {
      if change.from <= day { change.from <= latest.from }
    }
  }
}

// Whether that room keeps that night for the worker.
pub spec fn Booking.has_night_in(self, room: Name, day: Day) -> Bool {
  @names(room) and @occupant_of(room).nights().has_night(day)
}

// The worker is never left without a bed, and never takes up two.
pub proof fn each_night_is_in_one_room(booking: Booking, day: Day) {
  claim booking.roster.has_night(day) == booking.has_night_in(booking.room_on(day), day)
  claim every room: Name {
    if booking.has_night_in(room, day) { room == booking.room_on(day) }
  }
}

// The worker never has to move out in the middle of a stay.
pub proof fn no_stay_is_split(booking: Booking, room: Name, night: Day, next: Day) {
  require next == night + 1 and booking.roster.is_mid_stay(next)

  claim booking.has_night_in(room, night) == booking.has_night_in(room, next)
}

// ## Making one

pub fn Booking.new(
  worker: Name,
  shift: Shift,
  roster: Roster,
  first_room: Name,
  changes: Changes = [],
) -> Booking {
  claim succeeds == every change in changes { not roster.is_mid_stay(change.from) }
  claim if succeeds {
    result.worker == worker
      and result.shift == shift
      and result.roster == roster
      and result.first_room == first_room
      and result.changes == changes
  }

  claim if fails {
    fails Refusal.mid_stay(day)
      and roster.is_mid_stay(day)
      and (any change in changes { change.from == day })
      and every change in changes {
        if roster.is_mid_stay(change.from) { day <= change.from }
      }
  }

  for change in changes {
    if roster.sleeps_on(change.from) and roster.sleeps_on(change.from - 1) {
      fail Refusal.mid_stay(change.from)
    }
  }

  Booking { worker, shift, roster, first_room, changes }
}

// Without new changes, it keeps those that it has.
pub fn Booking.amended(self, amendment: Amendment, changes: Changes?) -> Booking {
  spec wanted = changes else @changes
  claim succeeds
    == (@roster.amended(amendment) returns roster
      and every change in wanted { not roster.is_mid_stay(change.from) })
  claim if succeeds {
    result.worker == @worker
      and result.shift == @shift
      and result.roster == @roster.amended(amendment)
      and result.first_room == @first_room
      and result.changes == wanted
  }

  // It looks at no room, so a clash that refuses an AMEND comes from State.book, and is real.
  claim never fails Refusal.clash(_, _, _)

  Booking(@worker, @shift, @roster.amended(amendment), @first_room, changes else @changes)
}

// ## Slept nights

// Putting `now` in its place would drop that night, or move it to another room. A booking that's
// canceled has nothing in its place.
pub spec fn Booking.loses(self, night: Day, now: Booking?) -> Bool {
  @roster.has_night(night) and not (now is some(kept) and kept.has_night_in(@room_on(night), night))
}

// Without a date, no night counts as slept.
pub spec fn Booking.keeps_slept_nights(self, now: Booking?, today: Day?) -> Bool {
  every night: Day {
    if today is some(day) and night < day { not @loses(night, now) }
  }
}

pub fn Booking.check_slept_nights(self, now: Booking?, today: Day?) {
  claim succeeds == @keeps_slept_nights(now, today)
  claim if fails {
    fails Refusal.slept(night) and @loses(night, now) and @keeps_slept_nights(now, night)
  }

  day = today else return
  if @first_lost_night(now) is some(night) and night < day { fail Refusal.slept(night) }
}

// No stay is split between rooms, so only the ends of each need to be compared.
fn Booking.first_lost_night(self, now: Booking?) -> Day? {
  claim if result is some(found) { @loses(found, now) }
  claim every night: Day {
    if @loses(night, now) { result is some(found) and found <= night }
  }

  kept = now else return @roster.first_night()
  new_stays = kept.roster.stays()
  for stay in @roster.stays() {
    same = new_stays.first_where(new => new.first <= stay.first <= new.last) else return stay.first
    if kept.room_on(stay.first) != @room_on(stay.first) { return stay.first }
    if same.last < stay.last { return same.last + 1 }
  }

  none
}

// ## Its rooms

// Each comes once, in order of name.
pub fn Booking.rooms(self) -> List<Name> {
  claim every room: Name { result.has(room) == @names(room) }
  claim every j in 0..result.size {
    every i in 0..j { result[i] < result[j] }
  }

  var rooms = @changes.map(change => change.room)
  rooms.push(@first_room)
  rooms.sort()
  rooms.dedup()
  rooms
}

pub fn Booking.room_on(self, day: Day) -> Name {
  claim @gives(result, day) and @names(result)

  @changes.last_where(change => change.from <= day)?.room else @first_room
}

// What that room holds of the booking.
pub fn Booking.occupant_of(self, room: Name) -> Occupant {
  claim never panics
  claim terminates
  claim result.worker == @worker and result.shift == @shift and result.roster == @roster
  claim match result.share {
    none => @changes.is_empty()
    some(share) => not @changes.is_empty() and share.first_room == @first_room
  }

  claim if @names(room) {
    every day: Day {
      result.nights().has_night(day) == (@roster.has_night(day) and @gives(room, day))
    }
  }

  share: Share? = if @changes.is_empty() {
    none
  } else {
    Share { first_room: @first_room, periods: @periods_in(room) }
  }

  Occupant { worker: @worker, shift: @shift, roster: @roster, share }
}

fn Booking.periods_in(self, room: Name) -> List<Span> {
  claim every day: Day { is_during(result, day) == @gives(room, day) }

  var periods = List<Span>(), first = dates.first_day, is_here = room == @first_room
  for at, change in @changes {
    invariant first == if at == 0 { dates.first_day } else { @changes[at - 1].from }
    invariant is_here == (room == if at == 0 { @first_room } else { @changes[at - 1].room })
    invariant every day: Day {
      is_during(periods, day) == (day < first and @gives(room, day))
    }

    if is_here and first < change.from { periods.push(Span { first, last: change.from - 1 }) }
    (first, is_here) = (change.from, change.room == room)
  }

  if is_here { periods.push(Span { first, last: dates.last_day }) }
  periods
}
