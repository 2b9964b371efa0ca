import ./roster { Contract }

// Draws the room of each of the first 24 nights of a 3/3 roster that runs from day 2 through 21.
fn chart(changes: Changes) -> Text {
  booking =
    Booking("ann", :day, Roster(Contract { on: 3, off: 3, start: 2, end: 21 }), "A", changes)
  var drawn = ""
  for day in 0..24 {
    rooms =
      booking.rooms().filter(room => booking.occupant_of(room).nights().next_night(day) == day)
    drawn.add(if rooms.is_empty() { "." } else { rooms.join("") })
  }

  drawn
}

fn to(room: Name, from: Day) -> Change { Change { from, room } }

test "each night is in the room of the latest change, or else in the first room" {
  expect chart([]) == "..AAA...AAA...AAA...AA.."
  expect chart([to("B", 8)]) == "..AAA...BBB...BBB...BB.."
  expect chart([to("B", 5), to("A", 11), to("C", 20)]) == "..AAA...BBB...AAA...CC.."
  expect chart([to("B", 6), to("C", 7), to("C", 12)]) == "..AAA...CCC...CCC...CC.."
}

test "a change may be on the first or the last date of the calendar" {
  expect dates.parse("0000-01-01") == dates.first_day
    and dates.parse("9999-12-31") == dates.last_day
  expect chart([to("B", dates.first_day), to("C", dates.last_day)]) == "..BBB...BBB...BBB...BB.."
}

test "the earliest change in the middle of a stay is refused, even if it's to the same room" {
  expect chart([to("B", 8), to("B", 10), to("C", 15)]) fails :mid_stay(10)
}

test "a booking names each room once, even if it has no nights there" {
  roster = Roster(Contract { on: 1, off: 0, start: 0, end: 0 })
  booking = Booking("ann", :day, roster, "B", [to("C", 5), to("A", 6), to("C", 7), to("B", 8)])
  expect booking.rooms() == ["A", "B", "C"]
}
