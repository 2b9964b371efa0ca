// What the tests share: rosters and camps, and helpers that answer requests from a State, with no
// disk or network. Requests are written out as a terminal would send them.
import ./commands
import ./dates { Day }
import ./protocol
import ./queries
import ./receipts { Sender }
import ./state { State }

const no_names = Map<Text, Text>()

// The terminal has one token.
pub fn from(terminal: Str) -> Sender {
  Sender { token_hash: "hash of {terminal}", terminal, names: no_names }
}

// Unless the server's date is given, no purge is in its future.
pub fn send(edit state: State, request: Str, server_date: Day = dates.last_day) -> Text {
  respond(edit state, request, server_date) catch refusal { refusal.reply() }
}

fn respond(edit state: State, request: Str, server_date: Day) -> Text {
  match protocol.parse(request) {
    :query(query) => queries.run(state, query)
    :command(command) => commands.run(edit state, command, server_date)
  }
}

pub fn camp_after(requests: [Str]) -> State {
  var state = State.new()
  for request in requests { expect send(edit state, request) == "OK" }

  state
}

// Sends each request in turn, and expects its reply.
pub fn expect_replies(edit state: State, exchanges: [(Str, Str)]) {
  for (request, reply) in exchanges {
    expect (request, send(edit state, request)[..]) == (request, reply)
  }
}

// ## Rosters

pub const eight_six = "shift=day cycle=8/6 start=2027-03-01 end=2027-12-31"
pub const seven_seven = "shift=day cycle=7/7 start=2027-03-01 end=2027-04-04"
pub const four_trips_in_may = "shift=day cycle=2/5 start=2027-05-03 end=2027-05-25"

pub fn one_night(date: Str) -> Text { "shift=day cycle=1/0 start={date} end={date}" }

// ## Camps

// In `ann_and_bob`, this makes Ann's second trip run into Bob's, unless she's rehoused.
pub const late_trip = "move=2027-03-15:2027-03-17..2027-03-23"
pub const rehoused = "changes=2027-03-17:A2,2027-03-29:A1"

pub const ann_and_bob: List<Text> = [
  "ROOM room=A1 wing=ordinary cleaning=1",
  "ROOM room=A2 wing=ordinary cleaning=1",
  "ROOM room=A3 wing=ordinary cleaning=1",
  "ROOM room=Q1 wing=quiet cleaning=1",
  "BOOK room=A1 worker=ann {seven_seven}",
  "BOOK room=A1 worker=bob shift=day cycle=5/9 start=2027-03-09 end=2027-04-10",
]

// Each room is taken for one night in May.
pub const three_visitors: List<Text> = [
  "ROOM room=B1 wing=ordinary cleaning=0",
  "ROOM room=B2 wing=ordinary cleaning=0",
  "ROOM room=B3 wing=ordinary cleaning=0",
  "BOOK room=B1 worker=x {one_night("2027-05-10")}",
  "BOOK room=B2 worker=y {one_night("2027-05-17")}",
  "BOOK room=B3 worker=z {one_night("2027-05-03")}",
]

// D1 has 100 bookings, all in 2026. The first is w0's, on 2026-01-10.
pub fn full_room() -> List<Text> {
  var requests: List<Text> = ["ROOM room=D1 wing=ordinary cleaning=0"]
  for i in 0..100 {
    night = "2026-{(1 + i / 10).zero_pad(2)}-{10 + i % 10}"
    requests.push("BOOK room=D1 worker=w{i} {one_night(night)}")
  }

  requests
}

// D1 is full, and D2 is empty.
pub fn camp_with_full_room() -> State {
  camp_after(full_room() + ["ROOM room=D2 wing=ordinary cleaning=0"])
}
