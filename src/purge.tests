// Which bookings a purge removes. scenes/purges.tests has those that need a running server.
import ./camp { camp_after, expect_replies, send, seven_seven }
import ./comparison { expect_run_agrees, Bookings }
import ./desk { AnyDate, Door, Step }
import ./model { SmallCleaning }

test "a contract that ends on a purge's date hasn't finished, even if its last nights are leave" {
  var state = camp_after([
    "ROOM room=B1 wing=ordinary cleaning=0",
    "BOOK room=B1 worker=dee shift=day cycle=1/0 start=2027-05-01 end=2027-05-10",
    "BOOK room=B1 worker=eve shift=day cycle=1/0 start=2027-05-11 end=2027-05-31 leave=2027-05-15..2027-05-31",
  ])
  expect_replies(edit state, [
    ("PURGE room=B1 before=0000-01-01", "OK removed=0"),
    ("PURGE room=B1 before=2027-05-10", "OK removed=0"),
    ("PURGE room=B1 before=2027-05-11", "OK removed=1"),
    ("PURGE room=B1 before=2027-05-31", "OK removed=0"),
    ("PURGE room=B1 before=2027-06-01", "OK removed=1"),
    ("SHOW room=B1", "OK wing=ordinary cleaning=0 workers="),
    ("PURGE room=B1 before=9999-12-31", "OK removed=0"),
  ])
}

const second_trip_in_c2 = "{seven_seven} changes=2027-03-15:C2,2027-03-29:C1"

test "a booking with changes is purged through any of its rooms, and goes from all of them" {
  var state = camp_after([
    "ROOM room=C1 wing=ordinary cleaning=1",
    "ROOM room=C2 wing=ordinary cleaning=1",
    "BOOK room=C1 worker=fay {second_trip_in_c2}",
    "BOOK room=C1 worker=gus shift=day cycle=1/0 start=2027-04-10 end=2027-04-12",
  ])
  expect_replies(edit state, [
    ("PURGE room=C2 before=2027-05-01", "OK removed=1"),
    ("SHOW room=C1", "OK wing=ordinary cleaning=1 workers=gus"),
    ("REMOVE room=C2", "OK"),
  ])
  expect state.with_changes.size() == 0
}

test "a purge leaves a worker's other booking, even in a room that it clears of someone else" {
  var state = camp_after([
    "ROOM room=C1 wing=ordinary cleaning=1",
    "ROOM room=C2 wing=ordinary cleaning=1",
    "BOOK room=C1 worker=fay {second_trip_in_c2}",
    "BOOK room=C1 worker=gus shift=day cycle=1/0 start=2027-04-10 end=2027-04-12",
    "BOOK room=C2 worker=gus shift=day cycle=1/0 start=2027-04-20 end=2027-04-22",
  ])
  expect_replies(edit state, [
    ("PURGE room=C1 before=2027-05-01", "OK removed=2"),
    ("SHOW room=C2", "OK wing=ordinary cleaning=1 workers=gus"),
  ])
}

test "a purge makes space in a full room" {
  var state = camp_after(camp.full_room())
  expect_replies(edit state, [
    ("BOOK room=D1 worker=hal {seven_seven}", "ERR full room"),
    ("PURGE room=D1 before=2027-01-09", "OK removed=100"),
    ("BOOK room=D1 worker=hal {seven_seven}", "OK"),
  ])
}

fn days_into_2026(days: Int) -> Text {
  dates.text((dates.parse("2026-01-01") else panic("it's a date")) + days)
}

test "a bad purge is told what's wrong" {
  var state = camp_after(["ROOM room=F1 wing=ordinary cleaning=0"])
  expect_replies(edit state, [
    ("PURGE room=F1", "ERR missing before"),
    ("PURGE before=2027-02-01", "ERR missing room"),
    ("PURGE room=F1 before=2027-02-30", "ERR bad before"),
    ("PURGE room=F1 before=2027-02-01 worker=ann", "ERR unknown_field"),
    ("PURGE room=Z9 before=2027-02-01", "ERR no_such_room"),
  ])
}

// One change for every other night after the first, each to the next room.
fn nightly_changes(first_night: Int, first_room: Int, count: Int) -> Text {
  changes = List.filled_by(
    count,
    i => "{days_into_2026(first_night + 2 + 2 * i)}:G{(first_room + i).zero_pad(3)}",
  )
  "changes={changes.join(",")}"
}

// Between them, Kim and Lee name 201 rooms.
fn camp_with_kim_and_lee() -> State {
  var state = State.new()
  for i in 0..=200 { state.set_up_room("G{i.zero_pad(3)}", :ordinary, 0) }

  expect_replies(edit state, [
    (
      "BOOK room=G000 worker=kim shift=day cycle=1/1 start=2026-01-01 end=2026-07-20 {nightly_changes(0, 1, 100)}",
      "OK",
    ),
    (
      "BOOK room=G000 worker=lee shift=day cycle=1/1 start=2026-01-02 end=2026-07-21 {nightly_changes(1, 101, 100)}",
      "OK",
    ),
  ])
  state
}

test "a purge clears at most 200 rooms" {
  var state = camp_with_kim_and_lee()
  expect_replies(edit state, [
    ("PURGE room=G000 before=2027-01-09", "ERR full purge"),
    ("SHOW room=G000", "OK wing=ordinary cleaning=0 workers=kim,lee"),
    ("AMEND room=G000 worker=lee {nightly_changes(1, 101, 99)}", "OK"),
    ("PURGE room=G000 before=2027-01-09", "OK removed=2"),
    ("SHOW room=G199", "OK wing=ordinary cleaning=0 workers="),
  ])
}

test "a purge in the future is told so, even if it would clear too many rooms" {
  var state = camp_with_kim_and_lee()
  expect send(edit state, "PURGE room=G000 before=2027-01-09", server_date: 0)
    == "ERR future today=1970-01-01"
}

test "a booking that a purge leaves doesn't count toward its 200 rooms" {
  var state = camp_with_kim_and_lee()
  expect_replies(edit state, [
    ("AMEND room=G000 worker=lee extra=2027-01-09..2027-01-09", "OK"),
    ("PURGE room=G000 before={each("2026-07-21", "2027-01-09")}", "OK removed=1"),
    ("SHOW room=G000", "OK wing=ordinary cleaning=0 workers=lee"),
  ])
}

test "a purge doesn't give away nights that come after the contract's end" {
  late = each("extra=2027-04-20..2027-04-26", "move=2027-03-29:2027-04-20..2027-04-26")
  var state = camp_after([
    "ROOM room=A1 wing=ordinary cleaning=0",
    "BOOK room=A1 worker=ann {seven_seven} {late}",
  ])
  expect_replies(edit state, [
    ("PURGE room=A1 before=2027-04-05", "OK removed=0"),
    ("PURGE room=A1 before=2027-04-26", "OK removed=0"),
    (
      "BOOK room=A1 worker=bob shift=day cycle=1/0 start=2027-04-26 end=2027-04-30",
      "ERR clash date=2027-04-26 with=ann",
    ),
    ("PURGE room=A1 before=2027-04-27", "OK removed=1"),
  ])
}

test "a purge doesn't give away a room that's still being cleaned" {
  var state =
    camp_after(["ROOM room=A1 wing=ordinary cleaning=2", "BOOK room=A1 worker=ann {seven_seven}"])
  expect_replies(edit state, [
    ("PURGE room=A1 before=2027-04-05", "OK removed=0"),
    ("PURGE room=A1 before=2027-04-06", "OK removed=0"),
    (
      "BOOK room=A1 worker=bob shift=day cycle=1/0 start=2027-04-06 end=2027-04-30",
      "ERR clash date=2027-04-06 with=ann",
    ),
    ("PURGE room=A1 before=2027-04-07", "OK removed=1"),
  ])
}

test "a purge waits for each room's own cleaning, after the last night in that room" {
  var state = camp_after([
    "ROOM room=C1 wing=ordinary cleaning=0",
    "ROOM room=C2 wing=ordinary cleaning=30",
    "BOOK room=C1 worker=fay {second_trip_in_c2}",
  ])

  // Her last night in C2 is 2027-03-21.
  room = each("C1", "C2")
  expect_replies(edit state, [
    ("PURGE room={room} before=2027-04-20", "OK removed=0"),
    ("PURGE room={room} before=2027-04-21", "OK removed=1"),
  ])
}

test "purging a room day after day agrees with the plain model" (
  cleanings: [SmallCleaning; 3],
  bookings: Bookings,
  door: Door,
  last: AnyDate,
) {
  expect_run_agrees(
    cleanings,
    bookings,
    List.filled_by(last + 1, cutoff => Step.purge(door, cutoff)),
  )
}

test "a purge with any date agrees with the plain model, on any day" (
  bookings: Bookings,
  purges: List<(Door, AnyDate)>,
  server_date: AnyDate,
) {
  steps = purges.map(((door, cutoff)) => Step.purge(door, cutoff))
  expect_run_agrees([0, 1, 2], bookings, steps, server_date)
}

test "the desk's date and a purge's aren't interchangeable" {
  var state = camp_after([
    "ROOM room=A wing=ordinary cleaning=0",
    "BOOK room=A worker=ann shift=day cycle=1/0 start=2026-03-02 end=2026-03-08",
  ])
  expect_replies(edit state, [
    ("PURGE room=A today=2026-03-09", "ERR missing before"),
    ("PURGE room=A before=2026-03-09 today=2026-03-09", "ERR unknown_field"),
    ("CANCEL room=A worker=ann before=2026-03-09", "ERR unknown_field"),
    ("AMEND room=A worker=ann extra=2026-02-20..2026-02-21 today=9999-12-31", "OK"),
    ("CANCEL room=A worker=ann today=2026-02-21", "ERR slept date=2026-02-20"),
    ("CANCEL room=A worker=ann today=2026-02-20", "OK"),
  ])
}
