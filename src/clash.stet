// When two workers would need the same room at once.
import ./dates { Day }
import ./roster { Roster }

// How many days a room stays empty after the last night of a stay.
pub type CleaningDays = Int where 0 <= it <= 30

// Returns the first day on which both need the room, to sleep in it or to have it cleaned.
//
// Two nights clash if they're no more than `cleaning` days apart. Whichever worker is further
// behind than that skips ahead, so there's about one step for each trip.
pub fn first_clash(mine: Roster, theirs: Roster, cleaning: CleaningDays) -> Day? {
  var my_night = try mine.first_night(), their_night = try theirs.first_night()
  loop {
    if my_night + cleaning < their_night {
      my_night = try mine.next_night(their_night - cleaning)
    } else if their_night + cleaning < my_night {
      their_night = try theirs.next_night(my_night - cleaning)
    } else {
      return max(my_night, their_night)
    }
  }
}
