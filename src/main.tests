// These tests run the real main on a simulated network, disk and clock.
import json
import shlex
import tasks
import time
import server/scenarios {
  checkpoint, count_files_containing, count_writes_containing, move_clock, power_loss, send_sigterm,
  set_disk_fault, start, start_command, udp_connect_to, wait, write_bytes,
}
import ./camp { eight_six, late_trip, rehoused, seven_seven }
import ./comparison { expect_camp_agrees, expect_step_agrees }
import ./desk { Desk, Step }
import ./model { Sample }

with scenarios

fn token_of(terminal: Str) -> Text { "{terminal}-0123456789abcdef" }

// Sets the server's clock, to a time in UTC.
fn set_clock(to: Str) {
  move_clock((time.parse(to) else panic("it's a time")) - Clock.now())
}

// The server's date is late enough for every purge, unless a test sets it back.
fn with_server(scenario: fn()) {
  tokens = "TOKENS=desk:{token_of("desk")},gate:{token_of("gate")}"
  scenarios.run(main, settings: ["--listen", "127.0.0.1:8090", tokens], () => {
    set_clock("2028-02-01T12:00:00Z")
    scenario()
  })
}

// Sends one datagram from the named socket. Returns the reply, which is empty if there wasn't one.
fn send(socket: Str, datagram: Str) -> Text {
  udp_connect_to(socket, 8090)
  write_bytes(socket, datagram, 10s).bytes().utf8_lossy().trim_end()
}

fn ask(terminal: Str, request: Str) -> Text { send(terminal, "{token_of(terminal)} {request}") }

test "a reply begins with its request's id" {
  with_server(() => {
    expect ask("desk", "r1 ROOM room=A1 wing=quiet cleaning=1\n") == "r1 OK"
    expect ask("desk", "r2 ROOM room=A1 wing=loud cleaning=1") == "r2 ERR bad wing"
    expect ask("desk", "r3 HELLO") == "r3 ERR unknown_command"
    expect ask("gate", "r4 FIND shift=night cycle=8/6 start=2027-03-01 end=2027-12-31")
      == "r4 FREE count=1 rooms=A1"
  })
}

test "a datagram without a terminal's token and an id gets no reply" {
  with_server(() => {
    request = "ROOM room=A1 wing=quiet cleaning=1"
    for datagram in ["hello", "r1 {request}", "short r1 {request}", "{token_of("desk")}"] {
      expect send("stranger", datagram) == ""
    }

    expect ask("stranger", "r1 {request}") == ""
    expect ask("desk", "<> {request}") == ""
    expect ask("gate", "r1 {request}") == "r1 OK"
  })
}

test "a terminal that leaves out the verb, or doubles a space, is still answered" {
  with_server(() => {
    expect ask("desk", "r1") == "r1 ERR unknown_command"
    expect ask("desk", "r2\n") == "r2 ERR unknown_command"
    expect ask("desk", " r3  ROOMS") == "r3 OK count=0 rooms="
  })
}

test "a shutdown answers a write that has begun" {
  with_server(() => {
    expect ask("desk", "r1 ROOM room=A1 wing=quiet cleaning=1") == "r1 OK"
    since = checkpoint()
    set_disk_fault(:slow(1s))
    (reply, _) = tasks.all(
      () => ask("desk", "r2 ROOM room=A2 wing=quiet cleaning=1"),
      () => {
        wait(100ms)
        send_sigterm()
      },
    )
    expect reply == "r2 OK" and since.exit_codes() == [0]
  })
}

test "when two terminals book the same nights at once, only one succeeds" {
  with_server(() => {
    expect ask("desk", "r1 ROOM room=A1 wing=ordinary cleaning=1") == "r1 OK"
    replies = simulate(only: [], () => {
      tasks.map(
        ["desk", "gate"],
        terminal => ask(terminal, "r2 BOOK room=A1 worker={terminal} {eight_six}"),
      )
    })

    expect replies == ["r2 OK", "r2 ERR clash date=2027-03-01 with=desk"]
      or replies == ["r2 ERR clash date=2027-03-01 with=gate", "r2 OK"]
  })
}

const book_ann = "BOOK room=A1 worker=ann {eight_six}"

fn with_room(scenario: fn()) {
  with_server(() => {
    expect ask("desk", "r0 ROOM room=A1 wing=ordinary cleaning=1") == "r0 OK"
    scenario()
  })
}

fn workers_in_room() -> Text {
  ask("gate", "q SHOW room=A1").strip_prefix("q OK wing=ordinary cleaning=1 workers=")
    else panic("the room is gone")
}

test "a late copy of a command gets the first reply and does nothing, even after a power failure" {
  with_room(() => {
    book_bob = book_ann.replace("ann", "bob")
    clash = "ERR clash date=2027-03-01 with=ann"
    expect ask("desk", "r1 {book_ann}") == "r1 OK"
    expect ask("desk", "r2 {book_bob}") == "r2 {clash}"
    expect ask("desk", "r3 CANCEL room=A1 worker=ann") == "r3 OK"

    power_loss()
    start([])
    expect send("new-socket", "{token_of("desk")} r1 {book_ann}\n") == "r1 OK"
    expect ask("desk", "r2 {book_bob}") == "r2 {clash}"
    expect workers_in_room() == ""
  })
}

test "a token is never logged, saved or sent back" {
  with_room(() => {
    since = checkpoint()
    secret = "0123456789abcdef"
    var replies = [book_ann, "HELLO", "SHOW room=A1", "ROOMS {secret}", "ROOMS {secret}=1"].map(
      request => ask("desk", "r1 {request}")
    )
    replies.push(ask("mistyped", "r2 {book_ann}"))
    set_disk_fault(:full)
    replies.push(ask("desk", "r3 CANCEL room=A1 worker=ann"))

    // These show that each search below can find something.
    expect replies.has("r3 ERR down") and since.was_logged("can't save")
    expect count_writes_containing("ann") > 0

    expect not replies.any(reply => reply.contains(secret))
    expect not since.was_logged(secret) and count_writes_containing(secret) == 0
  })
}

test "an id stands for one command of one terminal" {
  with_room(() => {
    expect ask("desk", "r0 {book_ann}") == "r0 ERR id_reused"
    expect workers_in_room() == ""
    expect ask("gate", "r0 {book_ann}") == "r0 OK"
    expect workers_in_room() == "ann"
  })
}

test "a full room is still offered, and is booked with a new id once an old booking is canceled" {
  with_server(() => {
    for i, request in camp.full_room() { expect ask("desk", "s{i} {request}") == "s{i} OK" }

    expect ask("desk", "r1 FIND {eight_six}") == "r1 FREE count=1 rooms=D1"
    expect ask("desk", "r2 BOOK room=D1 worker=ann {eight_six}") == "r2 ERR full room"
    expect ask("desk", "r3 CANCEL room=D1 worker=w0") == "r3 OK"
    expect ask("desk", "r2 BOOK room=D1 worker=ann {eight_six}") == "r2 ERR full room"
    expect ask("desk", "r4 BOOK room=D1 worker=ann {eight_six}") == "r4 OK"
  })
}

test "copies of a command that arrive together are run once" {
  with_room(() => {
    replies = simulate(only: [], () => {
      tasks.map_index(3, i => send("socket-{i}", "{token_of("desk")} r1 {book_ann}"))
    })

    expect replies == ["r1 OK", "r1 OK", "r1 OK"]
  })
}

test "a booking that can't be saved isn't seen, and can be sent again" {
  with_room(() => {
    set_disk_fault(:full)
    expect ask("desk", "r1 {book_ann}") == "r1 ERR down"
    expect workers_in_room() == ""
    set_disk_fault(:ok)
    expect ask("desk", "r1 {book_ann}") == "r1 OK"
  })
}

fn expect_booking_settles(first_reply: Str) {
  if first_reply == "r1 OK" { expect workers_in_room() == "ann" }

  // A second copy of the first reply may still be waiting on the socket that got it.
  expect send("new-socket", "{token_of("desk")} r1 {book_ann}") == "r1 OK"

  power_loss()
  start([])
  expect workers_in_room() == "ann"
}

// This runs many times, with a crash, a power failure or a bad disk at each write in turn.
test "whatever fails, a confirmed booking is kept, and sending it again settles an unconfirmed one" {
  with_room(() => expect_booking_settles(simulate(() => ask("desk", "r1 {book_ann}"))))
}

test "a booking can be sent again after the network has doubled its ERR down" {
  with_room(() => {
    reply = simulate(
      replay: "disk_full(write, 1), repeated(datagram, 2)",
      () => ask("desk", "r1 {book_ann}"),
    )
    expect reply == "r1 ERR down"
    expect_booking_settles(reply)
  })
}

test "a late trip is rehoused, and stays so after a restart" {
  with_server(() => {
    for i, request in camp.ann_and_bob { expect ask("desk", "s{i} {request}") == "s{i} OK" }

    late = "room=A1 worker=ann {late_trip}"
    expect ask("desk", "r1 AMEND {late}") == "r1 ERR clash date=2027-03-23 with=bob"
    expect ask("desk", "r2 REPLAN {late}") == "r2 PLAN room=A1 {rehoused}"
    expect ask("desk", "r3 REPLAN {late} end=2027-02-01") == "r3 ERR bad end"
    expect ask("desk", "r4 AMEND {late} {rehoused}") == "r4 OK"

    power_loss()
    start([])
    expect ask("desk", "r5 SHOW room=A2 worker=ann")
      == "r5 OK {seven_seven} {late_trip} room=A1 {rehoused}"
  })
}

// Ann moves from A1 and A2 to A1, A3 and A4.
const rehouse_ann = "r9 AMEND room=A2 worker=ann changes=2027-03-15:A3,2027-03-29:A4"

fn with_ann_in_two_rooms(scenario: fn()) {
  with_room(() => {
    for i in 2..=4 {
      expect ask("desk", "s{i} ROOM room=A{i} wing=ordinary cleaning=1") == "s{i} OK"
    }

    expect ask("desk", "r1 {book_ann} changes=2027-03-15:A2") == "r1 OK"
    scenario()
  })
}

// What each of the four rooms says of Ann's changes.
fn changes_in_each_room() -> List<Text> {
  List.filled_by(4, i => {
    reply = ask("gate", "q SHOW room=A{i + 1} worker=ann")
    Text(reply.cut_text(" room=A1 changes=").1 else reply.trim_prefix("q ERR "))
  })
}

test "whatever fails, a command takes effect in all of a booking's rooms or in none" {
  (was, now, out) = ("2027-03-15:A2", "2027-03-15:A3,2027-03-29:A4", "not_booked")
  (request, done) = each(
    (rehouse_ann, "r9 OK"),
    ("r9 CANCEL room=A2 worker=ann", "r9 OK"),
    ("r9 PURGE room=A2 before=2028-02-01", "r9 OK removed=1"),
  )
  before: List<Text> = [was, was, out, out]
  after: List<Text> = if request == rehouse_ann {
    [now, out, now, now]
  } else {
    [out, out, out, out]
  }

  with_ann_in_two_rooms(() => {
    reply = simulate(() => ask("desk", request))
    power_loss()
    start([])
    shown = changes_in_each_room()
    expect shown == after or (shown == before and not reply.starts_with("r9 OK"))

    expect send("new-socket", "{token_of("desk")} {request}") == done
    expect changes_in_each_room() == after
  })
}

test "when two bookings want one room at once, the loser is left in none of its rooms" {
  with_ann_in_two_rooms(() => {
    book_bob = "r9 {book_ann.replace("A1 worker=ann", "A4 worker=bob")} changes=2027-03-15:A3"
    replies = simulate(only: [], () => {
      tasks.all(() => ask("desk", rehouse_ann), () => ask("gate", book_bob))
    })

    workers = ["A2", "A3", "A4"].map(
      room => Text(ask("gate", "q SHOW room={room}").cut_last('=').1 else "?")
    )
    if replies.0 == "r9 OK" {
      expect replies.1 == "r9 ERR clash date=2027-03-15 with=ann room=A3"
        and workers == ["", "ann", "ann"]
    } else {
      expect replies == ("r9 ERR clash date=2027-03-15 with=bob room=A3", "r9 OK")
      expect workers == ["ann", "bob", "bob"]
    }
  })
}

test "a purge clears only the room's finished bookings, and they stay gone after a restart" {
  with_room(() => {
    for i, request in [
      "ROOM room=A2 wing=ordinary cleaning=1",
      "BOOK room=A1 worker=ann shift=day cycle=7/7 start=2027-01-04 end=2027-02-07",
      "BOOK room=A1 worker=bob shift=day cycle=5/9 start=2027-01-12 end=2027-02-13",
      "BOOK room=A1 worker=cy shift=day cycle=7/7 start=2027-03-01 end=2027-06-30",
      "BOOK room=A2 worker=ann shift=day cycle=1/0 start=2027-02-15 end=2027-02-16",
    ] {
      expect ask("desk", "s{i} {request}") == "s{i} OK"
    }

    expect ask("desk", "p1 PURGE room=A1 before=2027-01-20") == "p1 OK removed=0"
    expect ask("desk", "p2 PURGE room=A1 before=2027-03-01") == "p2 OK removed=2"

    power_loss()
    start([])
    expect workers_in_room() == "cy"
    expect ask("desk", "q SHOW room=A2") == "q OK wing=ordinary cleaning=1 workers=ann"
  })
}

test "a repeat of a purge gets the first count, and leaves what has been booked since" {
  with_server(() => {
    book = "BOOK room=E1 shift=day cycle=1/0"
    purge = "p1 PURGE room=E1 before=2027-02-01"
    expect ask("desk", "r1 ROOM room=E1 wing=ordinary cleaning=0") == "r1 OK"
    expect ask("desk", "r2 {book} worker=ivy start=2027-01-01 end=2027-01-05") == "r2 OK"
    expect ask("desk", purge) == "p1 OK removed=1"
    expect ask("desk", "r3 {book} worker=jo start=2027-01-10 end=2027-01-12") == "r3 OK"

    power_loss()
    start([])
    expect ask("desk", purge) == "p1 OK removed=1"
    expect ask("desk", "q SHOW room=E1") == "q OK wing=ordinary cleaning=0 workers=jo"
  })
}

test "when two purges and an extension meet, the booking is either extended or counted once" {
  with_ann_in_two_rooms(() => {
    requests = [
      "p1 PURGE room=A1 before=2028-02-01",
      "p2 PURGE room=A2 before=2028-02-01",
      "r9 AMEND room=A2 worker=ann end=2028-02-01",
    ]
    replies = simulate(only: [], () => {
      tasks.map_index(3, i => send("socket-{i}", "{token_of("desk")} {requests[i]}"))
    })

    if replies[2] == "r9 OK" {
      expect replies == ["p1 OK removed=0", "p2 OK removed=0", "r9 OK"]
      expect workers_in_room() == "ann"
    } else {
      expect replies == ["p1 OK removed=1", "p2 OK removed=0", "r9 ERR not_booked"]
        or replies == ["p1 OK removed=0", "p2 OK removed=1", "r9 ERR not_booked"]
      expect workers_in_room() == ""
    }
  })
}

test "a purge's date may be at most a day after the server's" {
  with_server(() => {
    set_clock(each("2027-01-09T00:00:00Z", "2027-01-09T23:55:00Z"))
    for i, (request, reply) in [
      ("ROOM room=A wing=ordinary cleaning=0", "OK"),
      ("BOOK room=A worker=cy shift=day cycle=1/0 start=2027-01-01 end=2027-01-09", "OK"),
      ("BOOK room=A worker=ann shift=day cycle=1/0 start=2027-01-10 end=2027-12-31", "OK"),
      ("PURGE room=A before=2072-01-09", "ERR future today=2027-01-09"),
      ("PURGE room=A before=2027-01-11", "ERR future today=2027-01-09"),
      ("PURGE room=Z before=2072-01-09", "ERR no_such_room"),
      ("SHOW room=A", "OK wing=ordinary cleaning=0 workers=ann,cy"),
      ("PURGE room=A before=2027-01-10", "OK removed=1"),
    ] {
      expect ask("desk", "r{i} {request}") == "r{i} {reply}"
    }
  })
}

test "a repeat of a purge gets its first reply, whatever the clock says by then" {
  with_room(() => {
    set_clock("2027-01-09T12:00:00Z")
    expect ask("desk", "r1 {book_ann}") == "r1 OK"
    expect ask("desk", "p1 PURGE room=A1 before=2027-01-09") == "p1 OK removed=0"
    expect ask("desk", "p2 PURGE room=A1 before=2028-02-01") == "p2 ERR future today=2027-01-09"

    set_clock(each("2026-01-01T12:00:00Z", "2028-02-01T12:00:00Z"))
    expect ask("desk", "p1 PURGE room=A1 before=2027-01-09") == "p1 OK removed=0"
    expect ask("desk", "p2 PURGE room=A1 before=2028-02-01") == "p2 ERR future today=2027-01-09"
    expect workers_in_room() == "ann"
  })
}

type Event = step(Step) | late_copy(which: u8) | power_failure
type Events = List<Event> where it.size <= 24

// Returns the reply without its id.
fn ask_with_id(terminal: Str, id: Str, request: Str) -> Text {
  ask(terminal, "{id} {request}").strip_prefix("{id} ") else panic("a reply begins with its id")
}

test "the server agrees with a plain model, through late copies and power failures" (
  first_stays: [Sample; 6],
  events: Events,
) {
  // Later steps would seldom meet a booking if the camp began empty.
  var opening: List<Event> = [
    :step(:set_up(:a, false, 1)),
    :step(:set_up(:b, false, 0)),
    :step(:set_up(:c, false, 2)),
  ]
  for i, sample in first_stays {
    opening.push(:step(:book(desk.Door.all[i % 2], desk.Worker.all[i / 2], false, sample, [])))
  }

  with_server(() => {
    var expected = Desk.new(), commands = List<(Text, Text)>()
    for i, event in opening + events {
      match event {
        :step(step) => {
          request = expected.request(step)
          reply = expect_step_agrees(edit expected, step, sent => ask_with_id("desk", "r{i}", sent))
          if not step.is_search() { commands.push(("r{i} {request}", "r{i} {reply}")) }
        }
        :late_copy(which) => {
          (request, reply) = commands[Int(which) % commands.size]
          expect ask("desk", request) == reply
        }
        :power_failure => {
          power_loss()
          start([])
        }
      }
    }

    power_loss()
    start([])
    expect_camp_agrees(expected, request => ask_with_id("gate", "q", request))
  })
}

// ## Changing TOKENS between starts

test "a repeat gets its first reply after its terminal is renamed" {
  with_room(() => {
    cancel = "c1 CANCEL room=A1 worker=ann"
    expect ask("desk", "r1 {book_ann}") == "r1 OK"
    expect ask("desk", cancel) == "c1 OK"
    expect ask("desk", "r2 {book_ann}") == "r2 OK"

    start(["TOKENS=reception:{token_of("desk")},gate:{token_of("gate")}"])
    expect ask("desk", cancel) == "c1 OK"
    expect workers_in_room() == "ann"
    expect ask("gate", cancel) == "c1 OK"
    expect workers_in_room() == ""

    expect count_files_containing("ann") > 0
    for terminal in ["desk", "gate"] { expect count_files_containing(token_of(terminal)) == 0 }
  })
}

test "a token that replaces another shares its ids, and keeps those it has used when it's renamed" {
  with_server(() => {
    book = "BOOK room=A worker=ann shift=day cycle=7/7 start=2027-03-01 end=2027-06-30"
    cancel = "c1 CANCEL room=A worker=ann"
    expect ask("desk", "r1 ROOM room=A wing=ordinary cleaning=0") == "r1 OK"
    expect ask("desk", "r2 {book}") == "r2 OK"
    expect ask("desk", cancel) == "c1 OK"
    expect ask("desk", "r3 {book}") == "r3 OK"

    start(["TOKENS=desk:{token_of("new")}"])
    expect ask("new", cancel) == "c1 OK"
    expect ask("new", "c1 REMOVE room=A") == "c1 ERR id_reused"

    start(["TOKENS=reception:{token_of("new")}"])
    expect ask("new", cancel) == "c1 OK"
    expect ask("new", "q SHOW room=A") == "q OK wing=ordinary cleaning=0 workers=ann"
  })
}

type TokenNumber = Int where 0 <= it <= 2
type Post = desk | gate | reception

// Each of three tokens has one of these names, or isn't listed. They all send the same id, with
// either of two commands.
data Session { names: [Post?; 3], sends: [(TokenNumber, Bool); 2] }

// The token has used the id for that command, when it had that name.
data Use { token: TokenNumber, name: Post, is_quiet: Bool }

test "however TOKENS changes, a datagram keeps its reply, and an id is its terminal's alone" (
  sessions: [Session; 4],
) {
  with_server(() => {
    var uses = List<Use>(), checks = 0
    for session in sessions {
      var listed = "TOKENS=admin:{token_of("admin")}"
      for token, name in session.names {
        if name is some(post) { listed.add(",{post.name}:{token_of("t{token}")}") }
      }

      start([listed])
      for (token, is_quiet) in session.sends {
        name = session.names[token] else continue
        wing = if is_quiet { "quiet" } else { "ordinary" }
        reply = ask("t{token}", "c1 ROOM room=A wing={wing} cleaning=0")
        checks += 1
        has_run = ask("admin", "{checks} REMOVE room=A") == "{checks} OK"

        // A token that's no longer listed counts as that of the terminal it was used by.
        own = uses.filter(use => use.token == token)
        shared = uses.filter(use => (session.names[use.token] else use.name) == name)
        earlier = if own.is_empty() { shared } else { own }
        expect has_run == earlier.is_empty()
        expect reply == "c1 OK" or reply == "c1 ERR id_reused"

        // The command that the reply takes the id to stand for.
        meant = if reply == "c1 OK" { is_quiet } else { not is_quiet }
        expect if has_run { meant == is_quiet } else { earlier.any(use => use.is_quiet == meant) }
        if own.is_empty() { uses.push(Use { token, name, is_quiet: meant }) }
      }
    }
  })
}

// ## Starting with any TOKENS

// Each of these means something in a datagram or in TOKENS, or isn't one byte.
table Mark       | text: Str {
  space          | " "
  colon          | ":"
  brace          | "}"
  backslash      | `\`
  accent         | "é"
  no_break_space | "\u{a0}"
}

type DigitCount = Int where 0 <= it <= 20
type Marks = List<(u8, Mark)> where it.size <= 2

data Terminal { name_has_space: Bool, missing_digits: DigitCount, marks: Marks }

type Terminals = List<Terminal> where 1 <= it.size <= 4
type Spelling = pairs | json | spaced_json | escaped_json

fn Terminal.name(self) -> Str {
  if @name_has_space { "front desk" } else { "lobby" }
}

// Terminals with different numbers get different tokens, unless those have no digits.
fn Terminal.token(self, number: Int) -> Text {
  var pieces = List.filled(20 - @missing_digits, "{number}")
  for (at, mark) in @marks { pieces.insert(Int(at) % (pieces.size + 1), mark.text) }

  pieces.join("")
}

fn Spelling.write(self, listed: [(Text, Text)]) -> Text {
  entries = listed.map(((name, token)) => match self {
    :pairs => "{name}:{token}"
    :json => "{json.quote(token)}:{json.quote(name)}"
    :spaced_json => "\n  {json.quote(token)} : {json.quote(name)}"
    :escaped_json => "\"{token.char_list().map(c => `\u` + Int(c).hex(4)).join("")}\":\"{name}\""
  })

  match self {
    :pairs => entries.join(",")
    :json | :escaped_json => "\{{entries.join(",")}}"
    :spaced_json => " \{{entries.join(",")}\n}\n"
  }
}

test "the server answers every token in TOKENS, or else says why it won't start" (
  terminals: Terminals,
  spelling: Spelling,
) {
  listed = List.filled_by(terminals.size, i => (Text(terminals[i].name()), terminals[i].token(i)))
  scenarios.run(main, autostart: false, () => {
    server =
      start_command(shlex.join(["TOKENS={spelling.write(listed)}", "--listen", "127.0.0.1:8090"]))
    exit_code = server.wait_for_exit(1s)
    is_listening = server.stdout() != ""
    if is_listening {
      for (_, token) in listed {
        expect send("desk", "{token} r1 ROOMS") == "r1 OK count=0 rooms="
      }
    } else {
      expect exit_code == 2 and count_writes_containing("") == 0
      expect server.stderr() == "error: TOKENS: a token needs at least 16 bytes and no spaces\n"
    }

    expect is_listening == listed.all(((_, token)) => token.size >= 16 and not token.has(' '))
  })
}
