// The requests that change the camp.
import ./names { Name }
import ./protocol { Command }
import ./receipts { RequestKey }
import ./refusal { Refusal }
import ./room { Clash, Room }
import ./state { State }

// ## What each command means

pub spec fn room_named_by(command: Command) -> Name {
  match command {
    :set_up_room(name, _, _)
      | :remove_room(name)
      | :book(name, _)
      | :amend(name, _, _)
      | :cancel(name, _) => name
  }
}

pub spec fn is_acceptable(state: State, command: Command) -> Bool {
  room = state.rooms.row(room_named_by(command))
    else return command is :set_up_room(_, _, _) and state.rooms.size() < 10_000
  match command {
    :set_up_room(_, wing, cleaning) => room.can_set_up(wing, cleaning)
    :remove_room(_) => room.occupants.is_empty()
    :book(_, occupant) => room.can_book(occupant)
    :amend(_, worker, amendment) => room.can_amend(worker, amendment)
    :cancel(_, worker) => any occupant in room.occupants { occupant.worker == worker }
  }
}

// Whether the command turns its room from `was` into `now`. None stands for no such room.
pub spec fn turns(command: Command, was: Room?, now: Room?) -> Bool {
  match (command, was, now) {
    (:set_up_room(_, wing, cleaning), none, some(after)) =>
      after.wing == wing and after.cleaning == cleaning and after.occupants.is_empty()
    (:set_up_room(_, wing, cleaning), some(before), some(after)) =>
      after.wing == wing and after.cleaning == cleaning and after.occupants == before.occupants
    (:remove_room(_), some(_), none) => true
    (:book(_, occupant), some(before), some(after)) => after.is_booked(before, occupant)
    (:amend(_, worker, amendment), some(before), some(after)) =>
      after.is_amended(before, worker, amendment)
    (:cancel(_, worker), some(before), some(after)) => after.is_canceled(before, worker)
    else => false
  }
}

// The command has had its effect on the room that it names, and on no other.
pub spec fn is_carried_out(command: Command, before: State, after: State) -> Bool {
  name = room_named_by(command)
  turns(command, before.rooms.row(name), after.rooms.row(name)) and every other: Name {
    if other != name { identical(after.rooms.row(other), before.rooms.row(other)) }
  }
}

pub spec fn first_clashes_at(state: State, command: Command, first: Clash) -> Bool {
  room = state.rooms.row(room_named_by(command)) else return false
  match command {
    :set_up_room(_, _, cleaning) => room.would_first_overlap(cleaning, first.day)
    :book(_, occupant) => room.has_first_clash(occupant.nights(), first)
    :amend(_, worker, amendment) => room.would_first_clash(worker, amendment, first)
    :remove_room(_) | :cancel(_, _) => false
  }
}

// ## Running them

// Returns the reply. `request` is the text that the command was read from.
pub fn run_once(edit state: State, key: RequestKey, request: [u8], command: Command) -> Text {
  spec was = old state
  spec is_new = not was.receipts.knows(key)

  // A repeat changes nothing, and gets the first reply.
  claim if not is_new { identical(state, was) }
  claim every reply: Text {
    if was.receipts.holds(key, request, reply) { result == reply }
  }

  // A new command gets OK exactly when it has been carried out, and its reply is remembered.
  claim if is_new and was.is_valid() { (result == "OK") == is_acceptable(was, command) }
  claim if is_new {
    if result == "OK" {
      is_carried_out(command, was, state)
    } else {
      identical(state.rooms, was.rooms)
    }
  }

  claim if is_new and was.is_valid() {
    state.receipts.holds(key, request, result) and state.receipts.ends_with(key)
  }

  if state.receipts.reply_to_repeat(key, request) is some(reply) { return reply }
  reply = run(edit state, command) catch refusal { refusal.reply() }
  state.receipts.add(key, request, reply)
  reply
}

// A refusal is saved along with its receipt, so a command mustn't edit the State before it fails.
pub fn run(edit state: State, command: Command) -> Text {
  claim if (old state).is_valid() { succeeds == is_acceptable(old state, command) }
  claim if succeeds { result == "OK" and is_carried_out(command, old state, state) }
  claim if fails { identical(state, old state) }
  claim if (old state).is_valid() and fails Refusal.clash(day, worker) {
    first_clashes_at(old state, command, Clash { day, worker })
  }

  claim identical(state.receipts, old state.receipts)

  match command {
    :set_up_room(name, wing, cleaning) => state.set_up_room(name, wing, cleaning)
    :remove_room(name) => state.remove_room(name)
    :book(name, occupant) => state.change_room(name, room => room.book(occupant))
    :amend(name, worker, amendment) =>
      state.change_room(name, room => room.amend(worker, amendment))
    :cancel(name, worker) => state.change_room(name, room => { _ = room.cancel(worker) })
  }

  "OK"
}
