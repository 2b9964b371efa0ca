// Helpers that answer requests from a State, with no disk or network.
import ./commands
import ./protocol
import ./state { State }

pub fn send(edit state: State, request: Str) -> Text {
  {
    commands.run(edit state, protocol.parse(request))
    "OK"
  } catch refusal {
    refusal.reply()
  }
}

pub fn camp_after(requests: [Str]) -> State {
  var state = State.new()
  for request in requests { expect send(edit state, request) == "OK" }

  state
}
