// When two workers would need the same room at once.
import ./dates { Day }
import ./nights { Nights }

// How many days a room stays empty after the last night of a stay.
pub type CleaningDays = Int where 0 <= it <= 30

// Whether the worker sleeps in the room that night, or it's being cleaned after them.
pub spec fn needs_room(nights: Nights, cleaning: Int, day: Int) -> Bool {
  any night: Day { nights.has_night(night) and night <= day <= night + cleaning }
}

pub spec fn both_need_room(mine: Nights, theirs: Nights, cleaning: Int, day: Int) -> Bool {
  needs_room(mine, cleaning, day) and needs_room(theirs, cleaning, day)
}

// Between any night of one worker and any night of the other, there's time to clean the room.
pub spec fn keep_apart(mine: Nights, theirs: Nights, cleaning: Int) -> Bool {
  every a: Day, b: Day {
    if mine.has_night(a) and theirs.has_night(b) { a + cleaning < b or b + cleaning < a }
  }
}

// Returns the first day on which both need the room, to sleep in it or to have it cleaned.
//
// Two nights clash if they're no more than `cleaning` days apart. Whichever worker is further
// behind than that skips ahead, so there's about one step for each trip.
pub fn first_clash(mine: Nights, theirs: Nights, cleaning: CleaningDays) -> Day? {
  claim (result is none) == keep_apart(mine, theirs, cleaning)
  claim if result is some(found) { both_need_room(mine, theirs, cleaning, found) }
  claim every day: Int {
    if both_need_room(mine, theirs, cleaning, day) { result is some(found) and found <= day }
  }

  var my_night = try mine.first_night(), their_night = try theirs.first_night()
  loop {
    decreases -my_night - their_night + 2 * 3_000_000  // Every Day is below three million.
    invariant mine.has_night(my_night) and theirs.has_night(their_night)

    // No night that was skipped is part of a clash.
    invariant every a: Day, b: Day {
      if mine.has_night(a) and theirs.has_night(b) and a <= b + cleaning and b <= a + cleaning {
        my_night <= a and their_night <= b
      }
    }

    if my_night + cleaning < their_night {
      my_night = try mine.next_night(their_night - cleaning)
    } else if their_night + cleaning < my_night {
      their_night = try theirs.next_night(my_night - cleaning)
    } else {
      return max(my_night, their_night)
    }
  }
}
