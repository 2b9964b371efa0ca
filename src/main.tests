// A scene runs the real main on a simulated network, disk and clock. This file has the helpers that
// all scenes share, and the scenes about the protocol. The others are in scenes/.
import time
import server/scenarios {
  checkpoint, count_writes_containing, move_clock, set_disk_fault, udp_connect_to, write_bytes,
}
import ./camp { eight_six }

with scenarios

pub fn token_of(terminal: Str) -> Text { "{terminal}-0123456789abcdef" }

// Sets the server's clock, to a time in UTC.
pub fn set_clock(to: Str) {
  move_clock((time.parse(to) else panic("it's a time")) - Clock.now())
}

// The server's date is late enough for every purge, unless a test sets it back.
pub fn with_server(scenario: fn()) {
  tokens = "TOKENS=desk:{token_of("desk")},gate:{token_of("gate")}"
  scenarios.run(main, settings: ["--listen", "127.0.0.1:8090", tokens], () => {
    set_clock("2028-02-01T12:00:00Z")
    scenario()
  })
}

// The scene starts the server itself.
pub fn with_no_server(scenario: fn()) { scenarios.run(main, autostart: false, scenario) }

// Sends one datagram from the named socket. Returns the reply, which is empty if there wasn't one.
pub fn send(socket: Str, datagram: Str) -> Text {
  udp_connect_to(socket, 8090)
  write_bytes(socket, datagram, 10s).bytes().utf8_lossy().trim_end()
}

pub fn ask(terminal: Str, request: Str) -> Text { send(terminal, "{token_of(terminal)} {request}") }

pub const book_ann = "BOOK room=A1 worker=ann {eight_six}"

pub fn with_room(scenario: fn()) {
  with_server(() => {
    expect ask("desk", "r0 ROOM room=A1 wing=ordinary cleaning=1") == "r0 OK"
    scenario()
  })
}

pub fn workers_in_room() -> Text {
  ask("gate", "q SHOW room=A1").strip_prefix("q OK wing=ordinary cleaning=1 workers=")
    else panic("the room is gone")
}

pub fn with_ann_in_two_rooms(scenario: fn()) {
  with_room(() => {
    for i in 2..=4 {
      expect ask("desk", "s{i} ROOM room=A{i} wing=ordinary cleaning=1") == "s{i} OK"
    }

    expect ask("desk", "r1 {book_ann} changes=2027-03-15:A2") == "r1 OK"
    scenario()
  })
}

// Ann moves from A1 and A2 to A1, A3 and A4.
pub const rehouse_ann = "r9 AMEND room=A2 worker=ann changes=2027-03-15:A3,2027-03-29:A4"

// ## Who is answered, and how

test "a reply begins with its request's id" {
  with_server(() => {
    expect ask("desk", "r1 ROOM room=A1 wing=quiet cleaning=1\n") == "r1 OK"
    expect ask("desk", "r2 ROOM room=A1 wing=loud cleaning=1") == "r2 ERR bad wing"
    expect ask("desk", "r3 HELLO") == "r3 ERR unknown_command"
    expect ask("gate", "r4 FIND shift=night cycle=8/6 start=2027-03-01 end=2027-12-31")
      == "r4 FREE count=1 rooms=A1"
  })
}

test "a datagram without a terminal's token and an id gets no reply" {
  with_server(() => {
    request = "ROOM room=A1 wing=quiet cleaning=1"
    for datagram in ["hello", "r1 {request}", "short r1 {request}", "{token_of("desk")}"] {
      expect send("stranger", datagram) == ""
    }

    expect ask("stranger", "r1 {request}") == ""
    expect ask("desk", "<> {request}") == ""
    expect ask("gate", "r1 {request}") == "r1 OK"
  })
}

test "a terminal that leaves out the verb, or doubles a space, is still answered" {
  with_server(() => {
    expect ask("desk", "r1") == "r1 ERR unknown_command"
    expect ask("desk", "r2\n") == "r2 ERR unknown_command"
    expect ask("desk", " r3  ROOMS") == "r3 OK count=0 rooms="
  })
}

test "a token is never logged, saved or sent back" {
  with_room(() => {
    since = checkpoint()
    secret = "0123456789abcdef"
    var replies = [book_ann, "HELLO", "SHOW room=A1", "ROOMS {secret}", "ROOMS {secret}=1"].map(
      request => ask("desk", "r1 {request}")
    )
    replies.push(ask("mistyped", "r2 {book_ann}"))
    set_disk_fault(:full)
    replies.push(ask("desk", "r3 CANCEL room=A1 worker=ann"))

    // These show that each search below can find something.
    expect replies.has("r3 ERR down") and since.was_logged("can't save")
    expect count_writes_containing("ann") > 0

    expect not replies.any(reply => reply.contains(secret))
    expect not since.was_logged(secret) and count_writes_containing(secret) == 0
  })
}
