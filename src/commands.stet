// The requests that change the camp.
import ./protocol { Command }
import ./receipts { RequestKey }
import ./state { State }

// Returns the reply. `request` is the text that the command was read from.
pub fn run_once(edit state: State, key: RequestKey, request: [u8], command: Command) -> Text {
  if state.receipts.reply_to_repeat(key, request) is some(reply) { return reply }
  reply = run(edit state, command) catch refusal { refusal.reply() }
  state.receipts.add(key, request, reply)
  reply
}

// A refusal is saved along with its receipt, so a command mustn't edit the State before it fails.
pub fn run(edit state: State, command: Command) -> Text {
  match command {
    :set_up_room(name, wing, cleaning) => state.set_up_room(name, wing, cleaning)
    :remove_room(name) => state.remove_room(name)
    :book(name, occupant) => state.change_room(name, room => room.book(occupant))
    :amend(name, worker, amendment) =>
      state.change_room(name, room => room.amend(worker, amendment))
    :cancel(name, worker) => state.change_room(name, room => { _ = room.cancel(worker) })
  }

  "OK"
}
