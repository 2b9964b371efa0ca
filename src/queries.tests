import ./advice
import ./camp { camp_after, one_night, send }
import ./dates { Span }
import ./model { Sample, SmallCleaning }

const march = "shift=day cycle=8/6 start=2027-03-01 end=2027-03-31"

fn ordinary(room: Str, cleaning: Int = 1) -> Text {
  "ROOM room={room} wing=ordinary cleaning={cleaning}"
}

test "every room that fits throughout is offered" {
  var state = camp_after([
    ordinary("A3"),
    ordinary("A2"),
    ordinary("A1"),
    "BOOK room=A1 worker=visitor {one_night("2027-03-10")}",
    "BOOK room=A2 worker=visitor {one_night("2027-03-09")}",
  ])
  expect send(edit state, "FIND {march}") == "FREE count=2 rooms=A1,A3"
}

test "night workers are offered only quiet wings, and day workers only the others" {
  var state = camp_after([ordinary("A1")])
  nights = march.replace("day", "night")
  expect send(edit state, "FIND {nights}") == "NONE"
  expect send(edit state, "ROOM room=Q1 wing=quiet cleaning=1") == "OK"
  expect send(edit state, "FIND {nights}") == "FREE count=1 rooms=Q1"
  expect send(edit state, "FIND {march}") == "FREE count=1 rooms=A1"
}

test "if no room is free, the longest fit is offered, and the first name wins a tie" {
  var state = camp_after([
    ordinary("A1"),
    ordinary("A2"),
    ordinary("A3"),
    "BOOK room=A1 worker=visitor {one_night("2027-03-03")}",
    "BOOK room=A2 worker=visitor {one_night("2027-03-14")}",
    "BOOK room=A3 worker=visitor {one_night("2027-03-14")}",
  ])
  expect send(edit state, "FIND {march}")
    == "PARTIAL room=A2 through=2027-03-14 clash=2027-03-15 with=visitor"
}

test "a fit ends early enough to clean the room, so the latest clash isn't always the longest fit" {
  var state = camp_after([
    ordinary("A1", cleaning: 3),
    "BOOK room=A1 worker=visitor {one_night("2027-03-20")}",
  ])
  expect send(edit state, "FIND {march}")
    == "PARTIAL room=A1 through=2027-03-16 clash=2027-03-20 with=visitor"
  for request in [
    ordinary("A2", cleaning: 0),
    "BOOK room=A2 worker=visitor {one_night("2027-03-19")}",
  ] {
    expect send(edit state, request) == "OK"
  }

  expect send(edit state, "FIND {march}")
    == "PARTIAL room=A2 through=2027-03-18 clash=2027-03-19 with=visitor"
}

test "a room that clashes from the first night fits through no date" {
  var state = camp_after([ordinary("A1"), "BOOK room=A1 worker=visitor {one_night("2027-03-02")}"])
  expect send(edit state, "FIND {march}")
    == "PARTIAL room=A1 through=none clash=2027-03-02 with=visitor"
}

test "a search allows for the worker's exceptions and the occupants'" {
  var state =
    camp_after([ordinary("A1"), "BOOK room=A1 worker=ann {march} leave=2027-03-15..2027-03-22"])
  guest = "FIND shift=day cycle=7/7 start=2027-03-16 end=2027-04-05"
  expect send(edit state, guest) == "PARTIAL room=A1 through=2027-03-29 clash=2027-03-30 with=ann"
  expect send(edit state, "{guest} move=2027-03-30:2027-04-02..2027-04-08")
    == "FREE count=1 rooms=A1"
  expect send(edit state, "{guest} extra=2027-03-09..2027-03-09")
    == "PARTIAL room=A1 through=none clash=2027-03-09 with=ann"
}

test "a long list of free rooms comes in pages" {
  names = List.filled_by(50, i => "A{i.zero_pad(2)}")
  requests: List<Text> = names.map(name => ordinary(name))
  var state = camp_after(requests)
  expect send(edit state, "FIND {march}") == "FREE count=50 rooms={names[..25].join(",")} next=A24"
  expect send(edit state, "FIND {march} after=A24") == "FREE count=50 rooms={names[25..].join(",")}"
  expect send(edit state, "FIND {march} after=B") == "FREE count=50 rooms="
}

test "following `next` gives every room once, however the names sort" {
  parts = ["", "-", ".", "1", "10", "2", "A", "_", "a"]
  names = Set.of(parts.flat_map(first => parts.map(second => "R{first}{second}"))).keys()
  requests: List<Text> = names.map(name => ordinary(name))
  var state = camp_after(requests), seen = List<Text>(), after = ""
  request = each("ROOMS", "FIND {march}")
  loop {
    reply = send(edit state, "{request} {after}")
    (page, next) = (reply.cut_text("rooms=").1 else panic("it's a page")).cut_text(" next=")
    for name in page.split(',') { seen.push(name) }

    expect seen.size <= names.size
    after = "after={next else break}"
  }

  expect seen == names.sorted()
}

test "rooms and bookings can be looked up" {
  booking = "{march} leave=2027-03-02..2027-03-03 move=2027-03-15:2027-03-16..2027-03-23"
  var state = camp_after([
    ordinary("A2", cleaning: 2),
    ordinary("A1"),
    "BOOK room=A2 worker=visitor {one_night("2027-01-01")}",
    "BOOK room=A2 worker=ann {booking}",
  ])
  for (request, reply) in [
    ("ROOMS", "OK count=2 rooms=A1,A2"),
    ("ROOMS after=A1", "OK count=2 rooms=A2"),
    ("SHOW room=A1", "OK wing=ordinary cleaning=1 workers="),
    ("SHOW room=A2", "OK wing=ordinary cleaning=2 workers=ann,visitor"),
    ("SHOW room=A2 worker=ann", "OK {booking}"),
    ("SHOW room=A1 worker=ann", "ERR not_booked"),
    ("SHOW room=A3", "ERR no_such_room"),
  ] {
    expect send(edit state, request) == reply
  }
}

test "a roster that's shown reads back with the same nights" (sample: Sample) {
  request = "FIND shift=day {roster_fields(sample.roster())}"
  :query(:find(_, roster, _)) = protocol.parse(request) else panic("it's a FIND")
  for day, is_slept in sample.nights() { expect (roster.next_night(day) == day) == is_slept }
}

// ## Booking a partial fit

// Books the worker in A for as long as a PARTIAL says, and returns the stays that A then holds.
fn book_partial_fit(edit state: State, find: Str, reply: Str) -> List<Span> {
  :query(:find(_, whole, _)) = protocol.parse(find) else panic("it's a FIND")
  through = dates.parse(reply.trim_prefix("PARTIAL room=A through=").cut(' ').0)
    else panic("some of it fits")
  cut = roster_fields(advice.for_partial_fit(whole, through))
  expect send(edit state, "BOOK room=A worker=bob shift=day {cut}") == "OK"
  state.booking("A", "bob").roster.stays()
}

test "the advice for a partial fit books just the nights that fit, if a trip is late or early" {
  (taken_from, moved_to, fit, stays) = each(
    (
      "2027-03-15",
      "2027-03-22..2027-03-28",
      "through=2027-03-21 clash=2027-03-22",
      "2027-03-01..2027-03-07",
    ),
    (
      "2027-03-14",
      "2027-03-11..2027-03-17",
      "through=2027-03-13 clash=2027-03-14",
      "2027-03-01..2027-03-07 2027-03-11..2027-03-13",
    ),
  )
  var state = camp_after([
    ordinary("A", cleaning: 0),
    "BOOK room=A worker=ann shift=day cycle=1/0 start={taken_from} end=2027-03-31",
  ])
  find = "FIND shift=day cycle=7/7 start=2027-03-01 end=2027-06-30 move=2027-03-15:{moved_to}"
  reply = send(edit state, find)
  expect reply == "PARTIAL room=A {fit} with=ann"
  expect book_partial_fit(edit state, find, reply).map(stay => stay.text()).join(" ") == stays
}

test "the advice books exactly the nights up to `through`, wherever any roster clashes" (
  sample: Sample,
  cleaning: SmallCleaning,
) {
  find = "FIND shift=day {roster_fields(sample.roster())}"
  nights = sample.nights()
  for taken, is_slept in nights {
    if not is_slept { continue }
    var state = camp_after([
      ordinary("A", cleaning),
      "BOOK room=A worker=visitor {one_night(dates.text(taken))}",
    ])
    reply = send(edit state, find)
    fitting = nights[..max(taken - cleaning, 0)]
    if not fitting.has(true) {
      expect reply.contains(" through=none ")
      continue
    }

    held: List<(Int, Int)> =
      book_partial_fit(edit state, find, reply).map(stay => (stay.first, stay.last))
    expect held == model.stays(fitting)
  }
}
