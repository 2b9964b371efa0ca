import ./camp {
  camp_after, expect_replies, four_trips_in_may, late_trip, rehoused, send, seven_seven,
}
import ./comparison { Comparison }
import ./desk { Door, Step, Worker }
import ./model { Sample, SampleException, SmallDay }

test "a new worker gets the room that fits the most stays in a row, or is told why there's none" {
  var state = camp_after(camp.three_visitors)
  expect_replies(edit state, [
    ("PLAN worker=dee {four_trips_in_may}", "PLAN room=B2 changes=2027-05-17:B1"),
    ("PLAN worker=x {four_trips_in_may}", "PLAN room=B2 changes=2027-05-17:B3"),
    (
      "PLAN worker=dee shift=day cycle=2/5 start=2027-05-10 end=2027-05-25",
      "PLAN room=B3 changes=none",
    ),
    (
      "PLAN worker=dee shift=day cycle=1/0 start=2027-05-03 end=2027-05-18",
      "NOFIT nights=2027-05-03..2027-05-18",
    ),
    ("PLAN worker=dee {four_trips_in_may.replace("day", "night")}", "NONE"),
  ])
}

test "a roster with no nights gets the first room that could hold it" {
  var state = camp_after(camp.three_visitors)
  away = "{four_trips_in_may} leave=2027-01-01..2027-12-31"
  expect_replies(edit state, [
    ("PLAN worker=dee {away}", "PLAN room=B1 changes=none"),
    ("PLAN worker=x {away}", "PLAN room=B2 changes=none"),
    ("PLAN worker=x {away.replace("day", "night")}", "NONE"),
  ])
}

test "a stay may run from the first date of the calendar to the last" {
  var state = camp_after(camp.three_visitors)
  expect send(edit state, "PLAN worker=dee {four_trips_in_may} extra=0000-01-01..9999-12-31")
    == "NOFIT nights=0000-01-01..9999-12-31"
}

test "a plan may have 100 changes, and a stay that fits nowhere is told ahead of more" {
  var state = camp_after([
    "ROOM room=C1 wing=ordinary cleaning=0",
    "ROOM room=C2 wing=ordinary cleaning=0",
    "BOOK room=C1 worker=p shift=day cycle=1/3 start=2027-01-01 end=2027-12-31",
    "BOOK room=C2 worker=q shift=day cycle=1/3 start=2027-01-03 end=2027-12-31",
  ])
  eve = "worker=eve shift=day cycle=1/1 start=2027-01-01"
  first = dates.parse("2027-01-03") else panic("it's a date")
  changes = List.filled_by(100, i => "{dates.text(first + 2 * i)}:C{1 + i % 2}").join(",")
  expect changes.starts_with("2027-01-03:C1,") and changes.ends_with(",2027-07-20:C2")
  expect_replies(edit state, [
    ("PLAN {eve} end=2027-07-22", "ERR full changes"),
    (
      "PLAN {eve} end=2027-07-22 extra=2027-12-01..2027-12-04",
      "NOFIT nights=2027-12-01..2027-12-04",
    ),
    ("PLAN {eve} end=2027-07-20", "PLAN room=C2 changes={changes}"),
    ("BOOK {eve} end=2027-07-20 room=C2 changes={changes}", "OK"),
  ])
}

test "a full room is left out of a plan, though FIND offers it" {
  var state = camp.camp_with_full_room()
  expect_replies(edit state, [
    ("FIND {seven_seven}", "FREE count=2 rooms=D1,D2"),
    ("PLAN worker=fay {seven_seven}", "PLAN room=D2 changes=none"),
    ("REMOVE room=D2", "OK"),
    ("PLAN worker=fay {seven_seven}", "NONE"),
  ])
}

test "only the stay that no longer fits is rehoused, and nothing is reserved" {
  var state = camp_after(camp.ann_and_bob)
  expect_replies(edit state, [
    ("REPLAN room=A1 worker=ann", "PLAN room=A1 changes=none"),
    ("REPLAN room=A1 worker=ann {late_trip}", "PLAN room=A1 {rehoused}"),
    ("SHOW room=A1", "OK wing=ordinary cleaning=1 workers=ann,bob"),
    ("SHOW room=A2", "OK wing=ordinary cleaning=1 workers="),
    ("AMEND room=A1 worker=ann {late_trip} {rehoused}", "OK"),
    (
      "REPLAN room=A2 worker=ann extra=2027-03-16..2027-03-16",
      "PLAN room=A1 changes=2027-03-16:A2,2027-03-29:A1",
    ),
    (
      "REPLAN room=A2 worker=ann extra=2027-03-08..2027-03-08",
      "PLAN room=A1 changes=2027-03-01:A2,2027-03-29:A1",
    ),
    (
      "REPLAN room=A2 worker=ann undo-{late_trip} leave=2027-01-01..2027-12-31",
      "PLAN room=A1 changes=none",
    ),
  ])
}

test "REPLAN refuses a bad amendment as AMEND does, and takes no changes" {
  var state = camp_after(camp.ann_and_bob)
  verb = each("AMEND", "REPLAN")
  for (fields, reply) in [
    ("room=A1", "ERR missing worker"),
    ("room=Z9 worker=ann", "ERR no_such_room"),
    ("room=A2 worker=ann", "ERR not_booked"),
    ("room=A1 worker=ann end=2027-02-28", "ERR bad end"),
    ("room=A1 worker=ann undo-{late_trip}", "ERR no_such_exception"),
    ("room=A1 worker=ann {late_trip} end=2027-03-14", "ERR not_a_trip date=2027-03-15"),
    ("room=A1 worker=ann {late_trip} leave=2027-03-20..2027-03-20", "ERR contradiction"),
  ] {
    expect send(edit state, "{verb} {fields}") == reply
  }

  expect send(edit state, "REPLAN room=A1 worker=ann changes=none") == "ERR unknown_field"
}

test "a full room can still be used by a booking that it holds" {
  var state = camp.camp_with_full_room()
  expect_replies(edit state, [
    ("REPLAN room=D1 worker=w0 extra=2027-01-01..2027-01-01", "PLAN room=D1 changes=none"),
    ("REPLAN room=D1 worker=w0 extra=2026-01-15..2026-01-15", "PLAN room=D1 changes=2026-01-15:D2"),
    ("AMEND room=D1 worker=w0 changes=2026-12-01:D2", "OK"),
    ("BOOK room=D2 worker=fay {four_trips_in_may}", "OK"),
    ("REPLAN room=D2 worker=w0 extra=2027-05-03..2027-05-03", "PLAN room=D1 changes=none"),
    ("REPLAN room=D2 worker=fay extra=2026-01-10..2026-01-10", "PLAN room=D2 changes=none"),
  ])
}

test "an extension that an empty room would take gets one change" {
  var state = camp_after([
    "ROOM room=A wing=ordinary cleaning=0",
    "ROOM room=B wing=ordinary cleaning=0",
    "BOOK room=A worker=ann shift=day cycle=5/2 start=2027-01-04 end=2027-02-28",
    "BOOK room=A worker=bob shift=day cycle=7/7 start=2027-03-01 end=2029-06-30",
  ])
  expect_replies(edit state, [
    ("REPLAN room=A worker=ann end=2029-06-30", "PLAN room=A changes=2027-03-01:B"),
    ("REPLAN room=A worker=ann end=2028-02-28", "PLAN room=A changes=2027-03-01:B"),
    ("AMEND room=A worker=ann end=2029-06-30 changes=2027-03-01:B", "OK"),
  ])
}

test "an extension moves from its first stay that doesn't fit, and earlier stays keep their rooms" {
  var state = camp_after([
    "ROOM room=A wing=ordinary cleaning=0",
    "ROOM room=B wing=ordinary cleaning=0",
    "BOOK room=A worker=ann shift=day cycle=7/7 start=2027-03-01 end=2027-03-31",
    "BOOK room=A worker=bob shift=day cycle=1/0 start=2027-03-22 end=2027-03-23",
    "BOOK room=A worker=cy shift=day cycle=1/0 start=2027-04-27 end=2027-04-28",
  ])
  longer = "REPLAN room=A worker=ann end=2027-06-30"
  expect_replies(edit state, [
    (longer, "PLAN room=A changes=2027-04-26:B"),
    ("{longer} {late_trip}", "PLAN room=A changes=2027-03-17:B,2027-03-29:A,2027-04-26:B"),
    ("BOOK room=A worker=dee shift=day cycle=1/0 start=2027-04-02 end=2027-04-03", "OK"),
    (longer, "PLAN room=A changes=2027-03-29:B"),
  ])
}

test "a booking's last night may come before or after its contract's end, or there may be none" {
  (exception, changes) = each(
    ("leave=2027-05-10..2027-05-25", "2027-05-10:B3"),
    ("leave=2027-05-01..2027-05-25", "2027-05-10:B3"),
    ("leave=2027-05-10..2027-05-25 extra=2027-06-01..2027-06-01", "2027-05-10:B2,2027-05-17:B1"),
  )
  var state = camp_after(camp.three_visitors)
  leave = exception.cut(' ').0
  expect_replies(edit state, [
    ("BOOK room=B1 worker=dee {four_trips_in_may} {exception}", "OK"),
    ("REPLAN room=B1 worker=dee undo-{leave}", "PLAN room=B1 changes={changes}"),
  ])
}

type Tiny = Int where 1 <= it <= 2
type ShortCleaning = Int where 0 <= it <= 1

const no_wishes = [SampleException { kind: :nothing, first: 0, length: 0 }; 4]

// Ann and Bob come now and then, to the first so many rooms.
fn camp_with_visits(
  cleanings: [ShortCleaning; 3],
  visits: [(SmallDay, SmallDay)],
  rooms: Int,
) -> Comparison {
  var both = Comparison([cleanings[0], cleanings[1], cleanings[2]])
  for i, (start, length) in visits {
    visitor = Sample { on: 1, off: 10, start, length, wishes: no_wishes }
    _ = both.take_step(:book(Door.all[i % rooms], Worker.all[i / rooms], false, visitor, []))
  }

  both
}

// Cy's short trips run into the others' now and then, so that most plans have changes.
test "a plan is the model's, has the fewest changes, and is accepted when it's sent back" (
  cleanings: [ShortCleaning; 3],
  visits: [(SmallDay, SmallDay); 6],
  cycle: (Tiny, Tiny),
  wishes: [[SampleException; 4]; 3],
  today: SmallDay,
) {
  var both = camp_with_visits(cleanings, visits, rooms: 3)
  sample = Sample { on: cycle.0, off: cycle.1, start: 0, length: 40, wishes: wishes[0] }
  request = both.expected.request(:plan(:cy, false, sample))
  reply = both.take_step(:plan(:cy, false, sample))
  fields = reply.strip_prefix("PLAN ")
  expect fields.map(text => Int(text.count(":"))) == both.expected.fewest_changes(sample)
  rooms = fields else return
  expect send(edit both.state, "{request.replace("PLAN", "BOOK")} {rooms}") == "OK"
  first_door = both.expected.book_plan(:cy, sample, rooms)

  for later in wishes[1..] {
    expect_replan_agrees(copy both, :replan(first_door, :cy, 40, later, none))
    expect_replan_agrees(copy both, :replan(first_door, :cy, 40, later, today))
  }
}

// If there's a plan, AMEND has to accept it.
fn expect_replan_agrees(take both: Comparison, step: Step) {
  amendment = both.expected.request(step).replace("REPLAN", "AMEND")
  reply = both.take_step(step)
  changes = reply.cut_text(" changes=").1 else return
  expect send(edit both.state, "{amendment} changes={changes}") == "OK"
}

test "while a room stands empty, no extension moves a worker more than once" (
  cleanings: [ShortCleaning; 3],
  visits: [(SmallDay, SmallDay); 4],
  cycle: (Tiny, Tiny),
  length: SmallDay,
) {
  var both = camp_with_visits(cleanings, visits, rooms: 2)

  // Cy has the longest contract up to that length that the first room can take.
  for shorter in reverse 0..=length {
    sample = Sample { on: cycle.0, off: cycle.1, start: 0, length: shorter, wishes: no_wishes }
    if both.take_step(:book(:a, :cy, false, sample, [])) != "OK" { continue }

    extension = Step.replan(:a, :cy, 40, no_wishes, none)
    reply = send(edit both.state, both.expected.request(extension))
    expect reply.starts_with("PLAN ") and reply.count(":") <= 1
    return expect_replan_agrees(both, extension)
  }
}
