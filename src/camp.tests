// Helpers that answer requests from a State, with no disk or network.
import ./commands
import ./protocol
import ./queries
import ./state { State }

pub fn send(edit state: State, request: Str) -> Text {
  respond(edit state, request) catch refusal { refusal.reply() }
}

fn respond(edit state: State, request: Str) -> Text {
  match protocol.parse(request) {
    :query(query) => queries.run(state, query)
    :command(command) => commands.run(edit state, command)
  }
}

pub fn camp_after(requests: [Str]) -> State {
  var state = State.new()
  for request in requests { expect send(edit state, request) == "OK" }

  state
}
