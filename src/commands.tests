import ./camp { camp_after, eight_six, one_night, send }

// These are the four nights of Ann's break that leave a day to clean on each side.
const between_trips = "shift=day cycle=4/10 start=2027-03-10 end=2027-12-31"

fn camp_with_ann() -> State {
  camp_after(["ROOM room=A1 wing=ordinary cleaning=1", "BOOK room=A1 worker=ann {eight_six}"])
}

test "a booking is refused while it clashes, and accepted once the other is canceled" {
  var state = camp_with_ann()
  expect send(edit state, "BOOK room=A1 worker=bob {between_trips}") == "OK"
  expect send(edit state, "BOOK room=A1 worker=cy {between_trips}")
    == "ERR clash date=2027-03-10 with=bob"
  expect send(edit state, "CANCEL room=A1 worker=bob") == "OK"
  expect send(edit state, "BOOK room=A1 worker=cy {between_trips}") == "OK"
}

test "a command that doesn't suit the camp is told why" {
  var state = camp_with_ann()
  for (request, reply) in [
    ("BOOK room=A2 worker=bob {between_trips}", "ERR no_such_room"),
    ("BOOK room=A1 worker=ann {between_trips}", "ERR already_booked"),
    ("BOOK room=A1 worker=bob {between_trips.replace("day", "night")}", "ERR wrong_wing"),
    ("CANCEL room=A1 worker=bob", "ERR not_booked"),
    ("ROOM room=A1 wing=quiet cleaning=1", "ERR wrong_wing"),
  ] {
    expect send(edit state, request) == reply
  }
}

test "leave frees the room, and can't be undone once someone else has the nights" {
  var state = camp_with_ann()
  guest = "BOOK room=A1 worker=guest shift=day cycle=1/0 start=2027-03-16 end=2027-03-18"
  undo = "AMEND room=A1 worker=ann undo-leave=2027-03-15..2027-03-22"
  expect send(edit state, guest) == "ERR clash date=2027-03-16 with=ann"
  expect send(edit state, "AMEND room=A1 worker=ann leave=2027-03-15..2027-03-22") == "OK"
  expect send(edit state, guest) == "OK"

  before = state.room("A1")
  expect send(edit state, undo) == "ERR clash date=2027-03-16 with=guest"
  expect state.room("A1").occupants == before.occupants

  expect send(edit state, "CANCEL room=A1 worker=guest") == "OK"
  expect send(edit state, undo) == "OK"
  expect send(edit state, undo) == "ERR no_such_exception"
}

test "a moved trip can be moved again while someone else has its usual nights" {
  var state = camp_with_ann()
  move = "move=2027-03-01:2027-03-05..2027-03-12"
  again = "move=2027-03-01:2027-03-06..2027-03-12"
  guest = "BOOK room=A1 worker=guest shift=day cycle=1/0 start=2027-03-01 end=2027-03-03"
  expect send(edit state, "AMEND room=A1 worker=ann {move}") == "OK"
  expect send(edit state, guest) == "OK"
  expect send(edit state, "AMEND room=A1 worker=ann {again}") == "ERR contradiction"
  expect send(edit state, "AMEND room=A1 worker=ann undo-{move} {again}") == "OK"
}

test "a contract is extended only while the room is free" {
  var state = camp_with_ann()
  successor = "BOOK room=A1 worker=cy shift=day cycle=1/0 start=2028-02-01 end=2028-12-31"
  expect send(edit state, successor) == "OK"
  expect send(edit state, "AMEND room=A1 worker=ann end=2028-01-31")
    == "ERR clash date=2028-02-01 with=cy"
  expect send(edit state, "AMEND room=A1 worker=ann end=2028-01-30") == "OK"
  expect send(edit state, "AMEND room=A1 worker=ann end=2027-02-28") == "ERR bad end"
}

test "a later end takes its nights, and an earlier one gives them up" {
  var state = camp_with_ann()
  guest = "BOOK room=A1 worker=guest shift=day cycle=1/0 start=2028-01-03 end=2028-01-04"
  expect send(edit state, "AMEND room=A1 worker=ann end=2028-01-30") == "OK"
  expect send(edit state, "SHOW room=A1 worker=ann")
    == "OK shift=day cycle=8/6 start=2027-03-01 end=2028-01-30"
  expect send(edit state, guest) == "ERR clash date=2028-01-03 with=ann"
  expect send(edit state, "AMEND room=A1 worker=ann end=2028-01-02") == "OK"
  expect send(edit state, guest) == "OK"
}

test "a contract can't end before a trip that's still moved" {
  var state = camp_with_ann()
  move = "move=2027-03-15:2027-03-16..2027-03-23"
  shorten = "AMEND room=A1 worker=ann end=2027-03-14"
  expect send(edit state, "AMEND room=A1 worker=ann {move}") == "OK"
  expect send(edit state, shorten) == "ERR not_a_trip date=2027-03-15"
  expect send(edit state, "{shorten} undo-{move}") == "OK"
}

test "cleaning can't be made longer than the gaps between stays, and the earliest clash is told" {
  var state = camp_after([
    "ROOM room=A1 wing=ordinary cleaning=0",
    "BOOK room=A1 worker=ann shift=day cycle=1/0 start=2027-03-10 end=2027-03-12",
    "BOOK room=A1 worker=bob shift=day cycle=1/0 start=2027-03-14 end=2027-03-20",
    "BOOK room=A1 worker=cy shift=day cycle=1/0 start=2027-03-01 end=2027-03-08",
  ])
  expect send(edit state, "ROOM room=A1 wing=ordinary cleaning=2")
    == "ERR clash date=2027-03-10 with=ann"
  expect send(edit state, "ROOM room=A1 wing=ordinary cleaning=1") == "OK"
  expect state.room("A1").cleaning == 1 and state.room("A1").occupants.size == 3
}

test "only an empty room can be removed" {
  var state = camp_with_ann()
  expect send(edit state, "REMOVE room=A1") == "ERR occupied"
  expect send(edit state, "CANCEL room=A1 worker=ann") == "OK"
  expect send(edit state, "REMOVE room=A1") == "OK"
  expect send(edit state, "REMOVE room=A1") == "ERR no_such_room"
}

test "a room and the camp each have a quota" {
  var state = camp_after(camp.full_room())
  expect send(edit state, "BOOK room=D1 worker=w100 {one_night("2200-01-01")}") == "ERR full room"

  for i in 2..=10_000 { state.set_up_room("A{i}", :ordinary, 0) }

  expect send(edit state, "ROOM room=B1 wing=quiet cleaning=0") == "ERR full camp"
  expect send(edit state, "ROOM room=A2 wing=quiet cleaning=0") == "OK"
}

fn send_once(edit state: State, id: Name, request: Str) -> Text {
  :command(command) = protocol.parse(request) else panic("it's a command")
  run_once(edit state, camp.from("desk"), id, request, command, 0)
}

test "a late copy isn't run while it's among the last 100,000 commands" {
  var state = camp_after(["ROOM room=A1 wing=ordinary cleaning=1"])
  booking = "BOOK room=A1 worker=ann {eight_six}"
  expect send_once(edit state, "first", booking) == "OK"
  expect send_once(edit state, "second", "CANCEL room=A1 worker=ann") == "OK"
  for i in 3..=100_000 {
    _ = run_once(edit state, camp.from("gate"), "r{i}", "", :remove_room("B1"), 0)
  }

  expect send_once(edit state, "first", booking) == "OK"
  expect state.room("A1").occupants.is_empty()

  // The next command pushes out the first receipt, so the receipts don't grow without limit.
  expect send_once(edit state, "last", "REMOVE room=A1") == "OK"
  expect send_once(edit state, "first", booking) == "ERR no_such_room"
}
