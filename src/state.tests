// Bookings that use several rooms.
import ./camp { camp_after, expect_replies, four_trips_in_may, late_trip, rehoused, seven_seven }
import ./comparison { expect_run_agrees, Bookings }
import ./desk { Step }
import ./model { SmallCleaning }

fn camp_with_ann_rehoused() -> State {
  var state = camp_after(camp.ann_and_bob)
  expect_replies(edit state, [
    ("AMEND room=A1 worker=ann {late_trip}", "ERR clash date=2027-03-23 with=bob"),
    ("AMEND room=A1 worker=ann {late_trip} {rehoused}", "OK"),
  ])
  state
}

test "each room counts only its own nights, and holds the booking" {
  var state = camp_with_ann_rehoused()
  expect_replies(edit state, [
    ("FIND shift=day cycle=1/0 start=2027-03-15 end=2027-03-21", "FREE count=2 rooms=A1,A3"),
    ("FIND shift=day cycle=1/0 start=2027-03-01 end=2027-03-07", "FREE count=2 rooms=A2,A3"),
    ("REMOVE room=A2", "ERR occupied"),
    (
      "BOOK room=A3 worker=ann shift=day cycle=1/1 start=2027-06-01 end=2027-06-03 changes=2027-06-03:A2",
      "ERR already_booked",
    ),
    ("SHOW room=A3", "OK wing=ordinary cleaning=1 workers="),
  ])
}

test "a refused amendment leaves the booking as it was, in both of its rooms" {
  var state = camp_with_ann_rehoused()
  for (fields, reply) in [
    ("extra=2027-03-16..2027-03-16", "ERR mid_stay date=2027-03-17"),
    ("changes=none", "ERR clash date=2027-03-23 with=bob"),
    ("changes=2027-03-29:A1,2027-03-17:A2", "ERR bad changes"),
    ("changes=2027-03-17:Q1", "ERR wrong_wing"),
    ("changes=2027-03-17:Z9", "ERR no_such_room"),
    ("changes=2027-03-29:A3", "ERR clash date=2027-03-23 with=bob room=A1"),
    ("changes=2027-03-30:A3", "ERR mid_stay date=2027-03-30"),
  ] {
    expect_replies(edit state, [
      ("AMEND room=A1 worker=ann {fields}", reply),
      ("SHOW room=A1 worker=ann", "OK {seven_seven} {late_trip} room=A1 {rehoused}"),
      ("SHOW room=A2 worker=ann", "OK {seven_seven} {late_trip} room=A1 {rehoused}"),
      ("SHOW room=A3 worker=ann", "ERR not_booked"),
    ])
  }
}

test "rooms are let go when the changes are replaced, and when the booking is canceled" {
  var state = camp_with_ann_rehoused()
  expect_replies(edit state, [
    ("AMEND room=A2 worker=ann changes=2027-03-10:A3", "OK"),
    ("REMOVE room=A2", "OK"),
    ("CANCEL room=A3 worker=ann", "OK"),
    ("SHOW room=A1", "OK wing=ordinary cleaning=1 workers=bob"),
  ])
  expect state.with_changes.size() == 0
}

test "an amendment keeps the changes unless it gives others, and none leaves just the first room" {
  var state = camp_with_ann_rehoused()
  expect_replies(edit state, [
    ("AMEND room=A2 worker=ann leave=2027-03-01..2027-03-02", "OK"),
    (
      "SHOW room=A2 worker=ann",
      "OK {seven_seven} {late_trip} leave=2027-03-01..2027-03-02 room=A1 {rehoused}",
    ),
    ("AMEND room=A2 worker=ann undo-{late_trip} changes=none", "OK"),
    ("SHOW room=A1 worker=ann", "OK {seven_seven} leave=2027-03-01..2027-03-02"),
    ("SHOW room=A2 worker=ann", "ERR not_booked"),
  ])
}

test "a room holds a booking that has no nights there" {
  var state = camp_after(camp.ann_and_bob)
  expect_replies(edit state, [
    ("BOOK room=A1 worker=cy {seven_seven} changes=2020-01-01:A2,2030-01-01:A3", "OK"),
    ("SHOW room=A1", "OK wing=ordinary cleaning=1 workers=ann,bob,cy"),
    ("SHOW room=A3", "OK wing=ordinary cleaning=1 workers=cy"),
    ("FIND {seven_seven}", "FREE count=1 rooms=A3"),
    ("REMOVE room=A3", "ERR occupied"),
    ("ROOM room=A3 wing=quiet cleaning=1", "ERR wrong_wing"),
  ])
}

test "one worker's two bookings are told apart by their rooms" {
  var state = camp_with_ann_rehoused()
  expect_replies(edit state, [
    ("ROOM room=A4 wing=ordinary cleaning=1", "OK"),
    ("BOOK room=A3 worker=ann {seven_seven} changes=2027-03-15:A4", "OK"),
    ("AMEND room=A4 worker=ann changes=2027-03-29:A2", "ERR already_booked"),
    ("CANCEL room=A2 worker=ann", "OK"),
    ("SHOW room=A4 worker=ann", "OK {seven_seven} room=A3 changes=2027-03-15:A4"),
  ])
}

test "a clash names its room, and cleaning follows the last night in that room" {
  var state = camp_after(camp.three_visitors)
  expect_replies(edit state, [
    (
      "BOOK room=B1 worker=dee {four_trips_in_may} changes=2027-05-10:B2",
      "ERR clash date=2027-05-17 with=y room=B2",
    ),
    ("BOOK room=B2 worker=dee {four_trips_in_may} changes=2027-05-17:B1", "OK"),
    ("ROOM room=B2 wing=ordinary cleaning=6", "ERR clash date=2027-05-17 with=y"),
    ("ROOM room=B2 wing=ordinary cleaning=5", "OK"),
  ])
}

test "the earliest clash in any room is told, and the first name wins a tie" {
  var state = camp_after(camp.three_visitors)
  expect_replies(edit state, [
    (
      "BOOK room=B3 worker=dee {four_trips_in_may} changes=2027-05-10:B1",
      "ERR clash date=2027-05-03 with=z room=B3",
    ),
    ("ROOM room=B1 wing=ordinary cleaning=6", "OK"),
    ("ROOM room=B2 wing=ordinary cleaning=6", "OK"),

    // The cleaning after a stay in one room clashes on the day that the next stay does.
    (
      "BOOK room=B2 worker=dee {four_trips_in_may} leave=2027-05-03..2027-05-04 changes=2027-05-17:B1",
      "ERR clash date=2027-05-17 with=y room=B2",
    ),
    ("AMEND room=B1 worker=x extra=2027-05-17..2027-05-17", "OK"),
    (
      "BOOK room=B2 worker=dee {four_trips_in_may} leave=2027-05-03..2027-05-04 changes=2027-05-17:B1",
      "ERR clash date=2027-05-17 with=x room=B1",
    ),
  ])
}

test "of several faults in a booking's rooms, the gravest is told" {
  var state = camp_after([
    "ROOM room=A wing=ordinary cleaning=0",
    "ROOM room=B wing=ordinary cleaning=0",
    "ROOM room=Q wing=quiet cleaning=0",
    "BOOK room=A worker=bob shift=day cycle=1/0 start=2027-03-01 end=2027-03-02",
    "BOOK room=B worker=ann shift=day cycle=1/0 start=2027-08-01 end=2027-08-02",
  ])
  book = "BOOK room=A worker=ann shift=day cycle=7/7 start=2027-03-01 end=2027-06-30"
  expect_replies(edit state, [
    ("{book} changes=2027-03-15:Q,2027-03-29:B,2027-04-13:Z", "ERR mid_stay date=2027-04-13"),
    ("{book} changes=2027-03-15:Q,2027-03-29:B,2027-04-12:Z", "ERR no_such_room"),
    ("{book} changes=2027-03-15:Q,2027-03-29:B", "ERR already_booked"),
    ("{book} changes=2027-03-15:Q", "ERR wrong_wing"),
    ("{book} changes=2027-03-15:A", "ERR clash date=2027-03-01 with=bob room=A"),
    ("{book} changes=none", "ERR clash date=2027-03-01 with=bob"),
  ])
}

test "a booking that's canceled or purged leaves nothing behind" {
  roster = "shift=day cycle=7/7 start=2026-03-02 end=2026-04-05"
  var state = camp_after([
    "ROOM room=A wing=ordinary cleaning=0",
    "ROOM room=B wing=ordinary cleaning=0",
    "BOOK room=A worker=ann {roster} changes=2026-03-16:B",
  ])
  expect_replies(edit state, [
    ("CANCEL room=B worker=ann", "OK"),
    ("BOOK room=A worker=ann {roster}", "OK"),
    ("SHOW room=A worker=ann", "OK {roster}"),
    ("AMEND room=A worker=ann changes=2026-03-30:B", "OK"),
    ("PURGE room=B before=2026-04-06", "OK removed=1"),
    ("BOOK room=B worker=ann {roster} changes=2026-03-16:A", "OK"),
    ("SHOW room=A worker=ann", "OK {roster} room=B changes=2026-03-16:A"),
  ])
}

test "a booking counts once toward each room's quota" {
  var state = camp.camp_with_full_room()
  twice = "changes=2027-03-01:D1,2027-03-15:D2,2027-03-29:D1"
  expect_replies(edit state, [
    ("BOOK room=D2 worker=fay {seven_seven} changes=2027-03-15:D1", "ERR full room"),
    ("CANCEL room=D1 worker=w0", "OK"),
    ("BOOK room=D2 worker=fay {seven_seven} {twice}", "OK"),
    ("AMEND room=D2 worker=fay end=2027-05-01", "OK"),
    (
      "BOOK room=D1 worker=gus {seven_seven} changes=2027-03-01:D2",
      "ERR clash date=2027-03-15 with=fay room=D2",
    ),
    ("BOOK room=D1 worker=gus {seven_seven.replace("2027", "2028")}", "ERR full room"),
  ])
}

test "bookings with changes agree with the plain model" (
  cleanings: [SmallCleaning; 3],
  bookings: Bookings,
  later: List<Step>,
) {
  expect_run_agrees(cleanings, bookings, later)
}
