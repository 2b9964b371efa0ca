// The requests that only read, and their replies.
import ./booking { Booking }
import ./dates { Day }
import ./names { Name }
import ./nights { Nights }
import ./plan { Plan }
import ./protocol { Query }
import ./room { Room }
import ./roster { Contract, Roster }
import ./search { is_for, Found }
import ./state { State }

// With the longest names, a page still fits in one Ethernet frame.
const rooms_per_page = 25

pub fn run(state: State, query: Query) -> Text {
  // A search says FREE exactly if a room is free, and NONE exactly if none is for that shift.
  claim if query is :find(shift, roster, _) {
    succeeds
      and result.starts_with("FREE ") == any name: Name {
        state.rooms.row(name) is some(room)
          and is_for(room, shift)
          and room.is_free_for(Nights { roster })
      }
  }

  claim if query is :find(shift, _, _) {
    succeeds
      and (result == "NONE")
        == not any name: Name { state.rooms.row(name) is some(room) and is_for(room, shift) }
  }

  // The pages of a FREE are cut from exactly the rooms that are free.
  claim if succeeds and query is :find(shift, roster, after) and result.starts_with("FREE ") {
    any page_of(rooms, start) returned page {
      result == "FREE {page}" and start == after and every name: Name {
        rooms.has(name)
          == (state.rooms.row(name) is some(room)
            and is_for(room, shift)
            and room.is_free_for(Nights { roster }))
      }
    }
  }

  // Any other reply but NONE gives the longest fit that a search of this camp found for this
  // worker.
  claim if succeeds
      and query is :find(shift, roster, _)
      and not result.starts_with("FREE ")
      and result != "NONE" {
    any search.find(rooms, asked_shift, asked_roster) returned found {
      identical(rooms, state.rooms)
        and asked_shift == shift
        and asked_roster == roster
        and found.longest is some(fit)
        and result.starts_with("PARTIAL room={fit.room} ")
        and result.ends_with(" clash={dates.text(fit.clash.day)} with={fit.clash.worker}")
    }
  }

  // A plan's reply gives what the planner found in this camp, for this request.
  claim if query is :plan(worker, shift, roster) {
    if plan.plan(state, worker, shift, roster) returns planned {
      succeeds and result == plan_reply(planned)
    } else {
      fails
    }
  }

  claim if succeeds and query is :replan(name, worker, amendment, today) {
    result == plan_reply(plan.replan(state, state.booking(name, worker), amendment, today))
  }

  match query {
    :find(shift, roster, after) =>
      found_reply(search.find(state.rooms, shift, roster), roster, after)
    :plan(worker, shift, roster) => plan_reply(plan.plan(state, worker, shift, roster))
    :replan(name, worker, amendment, today) =>
      plan_reply(plan.replan(state, state.booking(name, worker), amendment, today))
    :list_rooms(after) => "OK {page_of(state.rooms.all().keys(), after)}"
    :show_room(name) => "OK {room_fields(state.room(name))}"
    :show_booking(name, worker) => {
      booking = state.booking(name, worker)
      rooms = if booking.changes.is_empty() { "" } else { " {itinerary_fields(booking)}" }
      "OK shift={booking.shift.name} {roster_fields(booking.roster)}{rooms}"
    }
  }
}

fn room_fields(room: Room) -> Text {
  workers = room.occupants.map(occupant => occupant.worker).sorted()
  "wing={room.wing.name} cleaning={room.cleaning} workers={workers.join(",")}"
}

// Writes a roster as FIND and BOOK read it.
fn roster_fields(roster: Roster) -> Text {
  Contract { on, off, start, end } = roster.contract
  var fields = "cycle={on}/{off} start={dates.text(start)} end={dates.text(end)}"
  for exception in roster.exceptions {
    fields.add(match exception {
      :leave(nights) => " leave={nights.text()}"
      :extra(nights) => " extra={nights.text()}"
      :move(trip, nights) => " move={dates.text(trip)}:{nights.text()}"
    })
  }

  fields
}

// Writes a booking's rooms as BOOK and AMEND read them.
fn itinerary_fields(booking: Booking) -> Text {
  changes = booking.changes.map(change => "{dates.text(change.from)}:{change.room}")
  "room={booking.first_room} changes={if changes.is_empty() { "none" } else { changes.join(",") }}"
}

fn plan_reply(planned: Plan) -> Text {
  claim result.starts_with("PLAN ") == (planned is :found(_))
  claim (result == "NONE") == (planned is :no_room)

  match planned {
    :found(booking) => "PLAN {itinerary_fields(booking)}"
    :no_room => "NONE"
    :no_fit(stay) => "NOFIT nights={stay.text()}"
  }
}

fn found_reply(found: Found, roster: Roster, after: Name?) -> Text {
  claim result.starts_with("FREE ") == not found.free.is_empty()
  claim (result == "NONE") == (found.free.is_empty() and found.longest is none)

  if not found.free.is_empty() { return "FREE {page_of(found.free, after)}" }
  fit = found.longest else return "NONE"
  through = last_day_before(roster, fit.first_lost_night).map(day => dates.text(day)) else "none"
  "PARTIAL room={fit.room} through={through} clash={dates.text(fit.clash.day)} with={fit.clash.worker}"
}

// Returns none if the roster has no earlier night.
fn last_day_before(roster: Roster, night: Day) -> Day? {
  claim (result is not none) == any earlier: Day { earlier < night and roster.has_night(earlier) }
  claim if result is some(day) { day == night - 1 }

  if try roster.first_night() < night { night - 1 } else { none }
}

// `rooms` are in order. If more follow this page, `next` is the `after` that asks for them.
fn page_of(rooms: [Name], after: Name?) -> Text {
  rest = rooms[rooms.partition_point(room => after is some(last) and room <= last)..]
  page = rest.first_items(rooms_per_page)
  next = if page.size < rest.size { " next={page[page.size - 1]}" } else { "" }
  "count={rooms.size} rooms={page.join(",")}{next}"
}
