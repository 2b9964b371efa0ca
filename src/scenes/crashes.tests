// Shutdowns, crashes, power failures and bad disks.
import tasks
import server/scenarios { checkpoint, power_loss, send_sigterm, set_disk_fault, start, wait }
import ../camp { late_trip, rehoused, seven_seven }
import ../comparison { expect_camp_agrees, expect_step_agrees }
import ../desk { Desk, Step }
import ../main {
  ask, book_ann, rehouse_ann, send, token_of, with_ann_in_two_rooms, with_room, with_server,
  workers_in_room,
}
import ../model { Sample }

with scenarios

test "a shutdown answers a write that has begun" {
  with_server(() => {
    expect ask("desk", "r1 ROOM room=A1 wing=quiet cleaning=1") == "r1 OK"
    since = checkpoint()
    set_disk_fault(:slow(1s))
    (reply, _) = tasks.all(
      () => ask("desk", "r2 ROOM room=A2 wing=quiet cleaning=1"),
      () => {
        wait(100ms)
        send_sigterm()
      },
    )
    expect reply == "r2 OK" and since.exit_codes() == [0]
  })
}

test "a booking that can't be saved isn't seen, and can be sent again" {
  with_room(() => {
    set_disk_fault(:full)
    expect ask("desk", "r1 {book_ann}") == "r1 ERR down"
    expect workers_in_room() == ""
    set_disk_fault(:ok)
    expect ask("desk", "r1 {book_ann}") == "r1 OK"
  })
}

fn expect_booking_settles(first_reply: Str) {
  if first_reply == "r1 OK" { expect workers_in_room() == "ann" }

  // A second copy of the first reply may still be waiting on the socket that got it.
  expect send("new-socket", "{token_of("desk")} r1 {book_ann}") == "r1 OK"

  power_loss()
  start([])
  expect workers_in_room() == "ann"
}

// This runs many times, with a crash, a power failure or a bad disk at each write in turn.
test "whatever fails, a confirmed booking is kept, and sending it again settles an unconfirmed one" {
  with_room(() => expect_booking_settles(simulate(() => ask("desk", "r1 {book_ann}"))))
}

test "a booking can be sent again after the network has doubled its ERR down" {
  with_room(() => {
    reply = simulate(
      replay: "disk_full(write, 1), repeated(datagram, 2)",
      () => ask("desk", "r1 {book_ann}"),
    )
    expect reply == "r1 ERR down"
    expect_booking_settles(reply)
  })
}

test "a late trip is rehoused, and stays so after a restart" {
  with_server(() => {
    for i, request in camp.ann_and_bob { expect ask("desk", "s{i} {request}") == "s{i} OK" }

    late = "room=A1 worker=ann {late_trip}"
    expect ask("desk", "r1 AMEND {late}") == "r1 ERR clash date=2027-03-23 with=bob"
    expect ask("desk", "r2 REPLAN {late}") == "r2 PLAN room=A1 {rehoused}"
    expect ask("desk", "r3 REPLAN {late} end=2027-02-01") == "r3 ERR bad end"
    expect ask("desk", "r4 AMEND {late} {rehoused}") == "r4 OK"

    power_loss()
    start([])
    expect ask("desk", "r5 SHOW room=A2 worker=ann")
      == "r5 OK {seven_seven} {late_trip} room=A1 {rehoused}"
  })
}

// What each of the four rooms says of Ann's changes.
fn changes_in_each_room() -> List<Text> {
  List.filled_by(4, i => {
    reply = ask("gate", "q SHOW room=A{i + 1} worker=ann")
    Text(reply.cut_text(" room=A1 changes=").1 else reply.trim_prefix("q ERR "))
  })
}

test "whatever fails, a command takes effect in all of a booking's rooms or in none" {
  (was, now, out) = ("2027-03-15:A2", "2027-03-15:A3,2027-03-29:A4", "not_booked")
  (request, done) = each(
    (rehouse_ann, "r9 OK"),
    ("r9 CANCEL room=A2 worker=ann", "r9 OK"),
    ("r9 PURGE room=A2 before=2028-02-01", "r9 OK removed=1"),
  )
  before: List<Text> = [was, was, out, out]
  after: List<Text> = if request == rehouse_ann {
    [now, out, now, now]
  } else {
    [out, out, out, out]
  }

  with_ann_in_two_rooms(() => {
    reply = simulate(() => ask("desk", request))
    power_loss()
    start([])
    shown = changes_in_each_room()
    expect shown == after or (shown == before and not reply.starts_with("r9 OK"))

    expect send("new-socket", "{token_of("desk")} {request}") == done
    expect changes_in_each_room() == after
  })
}

type Event = step(Step) | late_copy(which: u8) | power_failure
type Events = List<Event> where it.size <= 24

// Returns the reply without its id.
fn ask_with_id(terminal: Str, id: Str, request: Str) -> Text {
  ask(terminal, "{id} {request}").strip_prefix("{id} ") else panic("a reply begins with its id")
}

test "the server agrees with a plain model, through late copies and power failures" (
  first_stays: [Sample; 6],
  events: Events,
) {
  // Later steps would seldom meet a booking if the camp began empty.
  var opening: List<Event> = [
    :step(:set_up(:a, false, 1)),
    :step(:set_up(:b, false, 0)),
    :step(:set_up(:c, false, 2)),
  ]
  for i, sample in first_stays {
    opening.push(:step(:book(desk.Door.all[i % 2], desk.Worker.all[i / 2], false, sample, [])))
  }

  with_server(() => {
    var expected = Desk.new(), commands = List<(Text, Text)>()
    for i, event in opening + events {
      match event {
        :step(step) => {
          request = expected.request(step)
          reply = expect_step_agrees(edit expected, step, sent => ask_with_id("desk", "r{i}", sent))
          if not step.is_search() { commands.push(("r{i} {request}", "r{i} {reply}")) }
        }
        :late_copy(which) => {
          (request, reply) = commands[Int(which) % commands.size]
          expect ask("desk", request) == reply
        }
        :power_failure => {
          power_loss()
          start([])
        }
      }
    }

    power_loss()
    start([])
    expect_camp_agrees(expected, request => ask_with_id("gate", "q", request))
  })
}
