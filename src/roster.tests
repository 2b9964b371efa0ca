import ./model { Sample }

// Draws the first 24 nights of a 3/3 roster that runs from day 2 through day 21.
fn chart(take exceptions: List<Exception>) -> Text {
  roster = Roster(Contract { on: 3, off: 3, start: 2, end: 21 }, exceptions)
  List.filled_by(24, day => if roster.next_night(day) == day { "#" } else { "." }).join("")
}

fn span(first: Day, last: Day) -> Span { Span { first, last } }

test "an exception changes its own nights, and later trips keep their dates" {
  expect chart([]) == "..###...###...###...##.."
  expect chart([:leave(span(9, 14))]) == "..###...#......##...##.."
  expect chart([:extra(span(5, 6))]) == "..#####.###...###...##.."
  expect chart([:move(8, span(10, 12))]) == "..###.....###.###...##.."
}

test "a trip can be moved outside the contract, or onto the dates of another that was moved" {
  expect chart([:move(2, span(0, 2)), :move(20, span(22, 23))]) == "###.....###...###.....##"
  expect chart([:move(2, span(8, 9)), :move(8, span(11, 12))]) == "........##.##.###...##.."
}

test "leave can take every night" { expect chart([:leave(span(0, 30))]) == ".".repeat(24) }

test "exceptions that can't both be meant are refused, in either order" {
  for (a, b) in [
    (Exception.leave(span(5, 9)), Exception.extra(span(9, 12))),
    (Exception.leave(span(5, 9)), Exception.move(2, span(3, 5))),
    (Exception.move(2, span(0, 1)), Exception.move(2, span(5, 6))),
  ] {
    expect chart([a, b]) fails :contradiction
    expect chart([b, a]) fails :contradiction
  }
}

test "only a trip of the contract can be moved" {
  expect chart([:move(each(-4, 3, 5, 26), span(0, 1))]) fails :not_a_trip(_)
}

test "a roster has a quota of exceptions" {
  _ = chart(List.filled_by(100, day => Exception.leave(span(day, day))))
  expect chart(List.filled_by(101, day => Exception.leave(span(day, day)))) fails :full("roster")
}

test "the next night is the model's" (sample: Sample) {
  nights = sample.nights()
  roster = sample.roster()
  for day in 0..nights.size {
    expect roster.next_night(day) == nights[day..].find(true).map(offset => day + offset)
  }
}

test "the stays are the model's" (sample: Sample) {
  expect sample.roster().stays().map(stay => (Int(stay.first), Int(stay.last)))
    == model.stays(sample.nights())
}
