// AMEND, REPLAN and CANCEL with `today=`.
import ./advice
import ./booking { Booking }
import ./camp { camp_after, eight_six, expect_replies, send }
import ./comparison { expect_run_agrees, Bookings }
import ./dates
import ./desk { Step, Switches }
import ./model { Sample, SampleException, SmallDay }

test "a stay that has begun keeps its room and its cleaning, if the desk gives today's date" {
  var state = camp_after([
    "ROOM room=A wing=ordinary cleaning=2",
    "ROOM room=B wing=ordinary cleaning=2",
    "BOOK room=A worker=ann shift=day cycle=8/6 start=2027-01-04 end=2027-01-11",
    "BOOK room=A worker=bob shift=day cycle=1/0 start=2027-01-14 end=2027-01-16",
  ])
  longer = "room=A worker=ann extra=2027-01-12..2027-01-12"
  expect_replies(edit state, [
    ("REPLAN {longer} today=2027-01-09", "ERR slept date=2027-01-04"),
    ("REPLAN {longer} today=2027-01-04", "PLAN room=A changes=2027-01-04:B"),
    ("AMEND {longer} changes=2027-01-04:B today=2027-01-09", "ERR slept date=2027-01-04"),
    ("AMEND {longer} changes=2027-01-09:B today=2027-01-09", "ERR mid_stay date=2027-01-09"),
    ("CANCEL room=A worker=ann today=2027-01-09", "ERR slept date=2027-01-04"),
    ("AMEND room=A worker=ann end=2027-01-06 today=2027-01-09", "ERR slept date=2027-01-07"),
    ("AMEND room=A worker=ann end=2027-01-08 today=2027-01-09", "OK"),
    ("FIND shift=day cycle=1/0 start=2027-01-09 end=2027-01-09", "FREE count=1 rooms=B"),
    ("CANCEL room=A worker=bob today=2027-01-14", "OK"),
    ("CANCEL room=A worker=ann today=2027-02-30", "ERR bad today"),
    ("CANCEL room=A worker=ann", "OK"),
  ])
}

test "later stays can still move, and slept nights are kept through any of a booking's rooms" {
  var state = camp_after([
    "ROOM room=A wing=ordinary cleaning=0",
    "ROOM room=B wing=ordinary cleaning=0",
    "BOOK room=A worker=ann shift=day cycle=7/7 start=2027-03-01 end=2027-06-30",
    "BOOK room=A worker=bob shift=day cycle=7/7 start=2027-03-08 end=2027-06-30",
  ])
  late = "room=A worker=ann move=2027-03-15:2027-03-17..2027-03-23"
  changes = "changes=2027-03-17:B,2027-03-29:A"
  expect_replies(edit state, [
    ("REPLAN {late} today=2027-03-15", "PLAN room=A {changes}"),
    ("AMEND {late} {changes} today=2027-03-16", "ERR slept date=2027-03-15"),
    ("AMEND {late} {changes} today=2027-03-15", "OK"),
    ("AMEND room=B worker=ann leave=2027-03-20..2027-03-20 today=2027-03-21", "ERR contradiction"),
    (
      "AMEND room=B worker=ann leave=2027-03-30..2027-04-04 today=2027-03-31",
      "ERR slept date=2027-03-30",
    ),
    ("CANCEL room=B worker=ann today=2027-03-10", "ERR slept date=2027-03-01"),
  ])
}

test "a slept night is found however long the stay, and any other refusal comes first" {
  var state = camp_after([
    "ROOM room=A wing=ordinary cleaning=0",
    "BOOK room=A worker=ann {eight_six} extra=0000-01-01..9999-12-29",
    "BOOK room=A worker=bob shift=day cycle=1/0 start=9999-12-31 end=9999-12-31",
  ])
  undo = "room=A worker=ann undo-extra=0000-01-01..9999-12-29"
  expect_replies(edit state, [
    ("CANCEL room=A worker=ann today=0000-01-02", "ERR slept date=0000-01-01"),
    ("CANCEL room=A worker=cy today=9999-12-31", "ERR not_booked"),
    ("AMEND {undo} extra=0000-01-01..9999-12-28 today=9999-12-31", "ERR slept date=9999-12-29"),
    (
      "AMEND {undo} extra=9999-12-31..9999-12-31 today=9999-12-31",
      "ERR clash date=9999-12-31 with=bob",
    ),
    (
      "REPLAN {undo} extra=9999-12-31..9999-12-31 today=9999-12-31",
      "NOFIT nights=9999-12-31..9999-12-31",
    ),
    ("AMEND {undo} extra=0000-01-01..9999-12-30 today=9999-12-31", "OK"),
    ("CANCEL room=A worker=ann today=0000-01-01", "OK"),
  ])
}

// Steps that are drawn freely seldom change a booking that exists, so each of these does.
test "the earliest slept night that a change would lose is the plain model's" (
  bookings: Bookings,
  length: SmallDay,
  wishes: [SampleException; 4],
  switches: Switches?,
  today: SmallDay,
) {
  var steps = List<Step>()
  for (door, worker, sample, _) in bookings {
    steps.push(:replan(door, worker, length, wishes, today))
    steps.push(:amend(door, worker, sample.length, sample.wishes, switches, today))
    steps.push(:amend(door, worker, length, wishes, none, today))
    steps.push(:cancel(door, worker, today))
  }

  expect_run_agrees([0, 1, 2], bookings, steps)
}

// ## A worker who's leaving

test "giving an extra night as the end lengthens the contract, and cutting the extra doesn't" {
  var state = camp_after([
    "ROOM room=A wing=ordinary cleaning=0",
    "BOOK room=A worker=ann shift=day cycle=7/7 start=2027-03-01 end=2027-03-07 extra=2027-03-20..2027-03-26",
  ])
  amend = "AMEND room=A worker=ann today=2027-03-23"
  find = "FIND shift=day cycle=1/0 start=2027-03-08 end=2027-03-19"
  expect_replies(edit state, [
    ("{amend} undo-extra=2027-03-20..2027-03-26 extra=2027-03-20..2027-03-22", "OK"),
    (find, "FREE count=1 rooms=A"),
    ("{amend} end=2027-03-22", "OK"),
    (find, "PARTIAL room=A through=2027-03-14 clash=2027-03-15 with=ann"),
  ])
}

test "the advice keeps exactly the nights up to the last, whichever of any roster's that is" (
  sample: Sample,
) {
  nights = sample.nights()
  for last, is_slept in nights {
    if not is_slept { continue }
    var state = camp_after(["ROOM room=A wing=ordinary cleaning=0"])
    state.book(Booking("ann", :day, sample.roster(), "A"))
    fields = advice.for_leaving(sample.roster(), last)
    expect send(edit state, "AMEND room=A worker=ann {fields} today={dates.text(last + 1)}") == "OK"

    held: List<(Int, Int)> =
      state.booking("A", "ann").roster.stays().map(stay => (stay.first, stay.last))
    expect held == model.stays(nights[..last + 1])
  }
}

test "a worker who leaves before the contract starts is given its one remaining night as leave" {
  var state = camp_after([
    "ROOM room=A wing=ordinary cleaning=0",
    "BOOK room=A worker=ann {eight_six} extra=2027-02-20..2027-02-26",
  ])
  amend = "AMEND room=A worker=ann undo-extra=2027-02-20..2027-02-26 extra=2027-02-20..2027-02-22"
  expect_replies(edit state, [
    ("{amend} end=2027-02-22 today=2027-02-23", "ERR bad end"),
    ("{amend} end=2027-03-01 leave=2027-03-01..2027-03-01 today=2027-02-23", "OK"),
    ("FIND shift=day cycle=1/0 start=2027-02-23 end=2027-12-31", "FREE count=1 rooms=A"),
  ])
}
