// The requests that only read, and their replies.
import ./dates { Day }
import ./names { Name }
import ./protocol { Query }
import ./roster { Roster }
import ./search { Found }
import ./state { State }

// With the longest names, a page still fits in one Ethernet frame.
const rooms_per_page = 25

pub fn run(state: State, query: Query) -> Text {
  match query {
    :find(shift, roster, after) =>
      found_reply(search.find(state.rooms, shift, roster), roster, after)
  }
}

fn found_reply(found: Found, roster: Roster, after: Name?) -> Text {
  if not found.free.is_empty() { return "FREE {page_of(found.free, after)}" }
  fit = found.longest else return "NONE"
  through = last_day_before(roster, fit.first_lost_night).map(day => dates.text(day)) else "none"
  "PARTIAL room={fit.room} through={through} clash={dates.text(fit.clash.day)} with={fit.clash.worker}"
}

// Returns none if the roster has no earlier night.
fn last_day_before(roster: Roster, night: Day) -> Day? {
  if try roster.first_night() < night { night - 1 } else { none }
}

// `rooms` are in order. If more follow this page, `next` is the `after` that asks for them.
fn page_of(rooms: [Name], after: Name?) -> Text {
  rest = rooms[rooms.partition_point(room => after is some(last) and room <= last)..]
  page = rest.first_items(rooms_per_page)
  next = if page.size < rest.size { " next={page[page.size - 1]}" } else { "" }
  "count={rooms.size} rooms={page.join(",")}{next}"
}
