// One room, and the rules for changing it. Other modules can't write its fields.
import server/store
import ./clash { both_need_room, keep_apart, CleaningDays }
import ./dates { are_apart, Day, Span }
import ./names { Name }
import ./nights { Nights }
import ./refusal { Refusal }
import ./roster { Roster }

const max_occupants = 100

pub type Wing = ordinary | quiet
pub type Shift = day | night

pub table Wing.suits(self, shift: Shift) -> Bool {
  :ordinary | :day   => true
  :quiet    | :night => true
  _         | _      => false
}

// One room's part of a booking that has changes. The first room tells whose part it is.
pub data Share { first_room: Name, periods: List<Span> }

// Without a share, the whole booking is in this room.
pub data Occupant { worker: Name, shift: Shift, roster: Roster, share: Share? = none }

pub fn Occupant.nights(self) -> Nights {
  match @share {
    none => Nights { roster: @roster }
    some(share) => Nights { roster: @roster, periods: share.periods[..] }
  }
}

// A day on which this worker already needs the room.
pub data Clash { day: Day, worker: Name }

pub type Room {
  pub readonly wing: Wing,
  pub readonly cleaning: CleaningDays,
  pub readonly occupants: List<Occupant> = [],
}
  // A new room has all of these properties, and no change loses any.
  claim every method {
    if (old self).is_never_shared() { @is_never_shared() }
  }
  claim every method {
    if (old self).keeps_shifts_apart() { @keeps_shifts_apart() }
  }
  claim every method {
    if (old self).books_each_worker_once() { @books_each_worker_once() }
  }
  claim every method {
    if (old self).is_within_quota() { @is_within_quota() }
  }

pub Room is store.Row

pub spec fn Room.is_valid(self) -> Bool {
  @is_never_shared() and @keeps_shifts_apart() and @books_each_worker_once() and @is_within_quota()
}

// Nobody arrives to find someone else in the room, or before it has been cleaned after them.
pub spec fn Room.is_never_shared(self) -> Bool {
  every i in 0..@occupants.size {
    every j in 0..i {
      keep_apart(@occupants[i].nights(), @occupants[j].nights(), @cleaning)
    }
  }
}

pub spec fn Room.keeps_shifts_apart(self) -> Bool {
  every occupant in @occupants { (occupant.shift is :night) == (@wing is :quiet) }
}

// So a worker's name picks out one booking, and canceling it leaves them none in the room.
pub spec fn Room.books_each_worker_once(self) -> Bool {
  every i in 0..@occupants.size {
    every j in 0..i { @occupants[i].worker != @occupants[j].worker }
  }
}

pub spec fn Room.is_within_quota(self) -> Bool { @occupants.size <= 100 }

pub spec fn Room.clashes_on(self, nights: Nights, day: Int) -> Bool {
  any occupant in @occupants { both_need_room(nights, occupant.nights(), @cleaning, day) }
}

pub spec fn Room.is_free_for(self, nights: Nights) -> Bool {
  every day: Int { not @clashes_on(nights, day) }
}

pub spec fn Room.has_first_clash(self, nights: Nights, first: Clash) -> Bool {
  (any occupant in @occupants {
    occupant.worker == first.worker
      and both_need_room(nights, occupant.nights(), @cleaning, first.day)
  })
    and every day: Int {
      if @clashes_on(nights, day) { first.day <= day }
    }
}

pub spec fn Room.can_book(self, occupant: Occupant) -> Bool {
  @is_free_for(occupant.nights())
    and (occupant.shift is :night) == (@wing is :quiet)
    and (every other in @occupants { other.worker != occupant.worker })
    and @occupants.size < 100
}

// Nothing but the nights could keep this worker from booking it.
pub spec fn Room.is_open_to(self, worker: Name, shift: Shift) -> Bool {
  (shift is :night) == (@wing is :quiet)
    and (every other in @occupants { other.worker != worker })
    and @occupants.size < 100
}

// Nobody sleeps there during the stay, or so near it that there's no time to clean.
pub spec fn Room.fits(self, stay: Span) -> Bool {
  every occupant in @occupants { keeps_clear(occupant.nights(), stay, @cleaning) }
}

spec fn keeps_clear(nights: Nights, stay: Span, cleaning: Int) -> Bool {
  every night: Day {
    if nights.has_night(night) {
      night + cleaning < stay.first or stay.last + cleaning < night
    }
  }
}

// Everyone in the room would still be in the right wing, with time to clean between their stays.
pub spec fn Room.can_set_up(self, wing: Wing, cleaning: Int) -> Bool {
  (every occupant in @occupants { (occupant.shift is :night) == (wing is :quiet) })
    and every i in 0..@occupants.size {
      every j in 0..i {
        keep_apart(@occupants[i].nights(), @occupants[j].nights(), cleaning)
      }
    }
}

pub spec fn Room.is_booked(self, was: Room, occupant: Occupant) -> Bool {
  @wing == was.wing and @cleaning == was.cleaning and @occupants == was.occupants + [occupant]
}

// Whether that's the earliest day on which two occupants would clash, with this cleaning time.
pub spec fn Room.would_first_overlap(self, cleaning: Int, first: Int) -> Bool {
  overlap_on(@occupants, cleaning, first) and every day: Int {
    if overlap_on(@occupants, cleaning, day) { first <= day }
  }
}

spec fn overlap_on(occupants: [Occupant], cleaning: Int, day: Int) -> Bool {
  any i in 0..occupants.size {
    any j in 0..i {
      both_need_room(occupants[i].nights(), occupants[j].nights(), cleaning, day)
    }
  }
}

pub fn Room.new(wing: Wing, cleaning: CleaningDays) -> Room {
  claim result.is_valid()

  Room { wing, cleaning }
}

// Returns the earliest clash with any occupant, or none if the room is free for these nights.
pub fn Room.first_clash(self, nights: Nights) -> Clash? {
  claim (result is none) == @is_free_for(nights)
  claim if result is some(found) { @has_first_clash(nights, found) }
  claim if result is none {
    every occupant in @occupants { keep_apart(nights, occupant.nights(), @cleaning) }
  }

  var earliest: Clash? = none
  for at, occupant in @occupants {
    invariant if earliest is some(found) {
      any other in @occupants {
        other.worker == found.worker
          and both_need_room(nights, other.nights(), @cleaning, found.day)
      }
    }

    invariant every other in @occupants[..at] {
      every shared: Int {
        if both_need_room(nights, other.nights(), @cleaning, shared) {
          earliest is some(found) and found.day <= shared
        }
      }
    }

    day = clash.first_clash(nights, occupant.nights(), @cleaning) else continue
    earliest = earlier(earliest, Clash { day, worker: occupant.worker })
  }

  earliest
}

pub fn Room.could_hold(self, worker: Name, shift: Shift) -> Bool {
  claim result == @is_open_to(worker, shift)

  @wing.suits(shift) and not @is_full() and not @has_worker(worker)
}

pub fn Room.is_full(self) -> Bool { @occupants.size >= max_occupants }

pub fn Room.has_worker(self, worker: Name) -> Bool {
  @occupants.any(occupant => occupant.worker == worker)
}

// For each stay, whether the room is free for it, with time to clean before and after. The stays
// are in order, so an occupant's next night is only looked up once they've passed the last one.
pub fn Room.fits_each(self, stays: [Span]) -> List<Bool> {
  claim result.size == stays.size
  claim if are_apart(stays) {
    every at, stay in stays { result[at] == @fits(stay) }
  }

  var fits = List.filled(stays.size, true)
  for occupant in @occupants {
    spec before = fits
    nights = occupant.nights()
    var night = nights.first_night() else continue
    for at, stay in stays {
      invariant fits.size == stays.size and nights.has_night(night)
      invariant if are_apart(stays) {
        every i in 0..stays.size {
          fits[i] == (before[i] and (i >= at or keeps_clear(nights, stays[i], @cleaning)))
        }
      }

      // The nights that were skipped are too early to matter to any stay that's left.
      invariant if are_apart(stays) {
        every other: Day {
          every i in at..stays.size {
            if nights.has_night(other) and other < night { other + @cleaning < stays[i].first }
          }
        }
      }

      if night + @cleaning < stay.first {
        night = nights.next_night(stay.first - @cleaning) else break
      }

      if night <= stay.last + @cleaning { fits[at] = false }
    }
  }

  fits
}

pub fn Room.book(edit self, take occupant: Occupant) {
  // State.book checks all of a booking's rooms first, and comparing the nights again would be slow.
  proved require @can_book(occupant)
  claim @is_booked(old self, old occupant)

  @occupants.push(occupant)
}

pub fn Room.cancel(edit self, workers: [Name]) {
  claim @occupants == (old @occupants).filter(occupant => not workers.has(occupant.worker))

  @occupants.retain(occupant => not workers.has(occupant.worker))
}

// Changes the room's wing and cleaning time, if everyone in it could still have booked it.
pub fn Room.set_up(edit self, wing: Wing, cleaning: CleaningDays) {
  claim succeeds == (old self).can_set_up(wing, cleaning)
  claim @occupants == old @occupants
  claim if fails { identical(self, old self) }
  claim if succeeds { @wing == wing and @cleaning == cleaning }
  claim if fails Refusal.clash(day, _, room) {
    room is none and @would_first_overlap(cleaning, day)
  }

  var changed = Room(wing, cleaning)
  var earliest: Clash? = none
  for at, occupant in @occupants {
    invariant changed.occupants == @occupants[..at] and changed.keeps_shifts_apart()
    invariant if earliest is none { changed.is_never_shared() }
    invariant if earliest is some(found) { overlap_on(@occupants, cleaning, found.day) }
    invariant every day: Int {
      if overlap_on(@occupants[..at], cleaning, day) {
        earliest is some(found) and found.day <= day
      }
    }

    if not wing.suits(occupant.shift) { fail Refusal.wrong_wing }

    // A later occupant may clash sooner, so all of them are compared before one is reported.
    earliest = earlier(earliest, changed.first_clash(occupant.nights()))
    changed.occupants.push(occupant)
  }

  if earliest is some(found) { fail Refusal.clash(found.day, found.worker, none) }
  self = changed
}

fn earlier(take first: Clash?, take second: Clash?) -> Clash? {
  if first is some(a) and second is some(b) and b.day < a.day { second } else { first else second }
}
