// The requests that change the camp. Three dates come into them:
// - `today` is the desk's date, which says which nights have been slept.
// - `cutoff` is the date that PURGE gives as `before`.
// - `server_date` comes from the server's clock, and only limits the cutoff.
import ./dates { Day }
import ./names { Name }
import ./protocol { Command }
import ./receipts { Receipt, Sender }
import ./refusal { Refusal }
import ./room { Clash, Occupant }
import ./state { State }

// ## What each command means

pub spec fn is_acceptable(state: State, command: Command, server_date: Day) -> Bool {
  match command {
    :set_up_room(name, wing, cleaning) => {
      room = state.rooms.row(name) else return state.rooms.size() < 10_000
      room.can_set_up(wing, cleaning)
    }
    :remove_room(name) => state.rooms.row(name) is some(room) and room.occupants.is_empty()
    :book(booking) => state.can_book(booking)
    :amend(name, worker, amendment, changes, today) => state.booking(name, worker) returns was
      and was.amended(amendment, changes) returns now
      and state.without(was).can_book(now)
      and was.keeps_slept_nights(now, today)
    :cancel(name, worker, today) =>
      state.booking(name, worker) returns was and was.keeps_slept_nights(none, today)
    :purge(name, cutoff) => state.can_purge(name, cutoff, server_date)
  }
}

// The command has had its effect on each of its rooms, and on no other.
pub spec fn is_carried_out(command: Command, before: State, after: State) -> Bool {
  match command {
    :set_up_room(name, wing, cleaning) => after.rooms.row(name) is some(room)
      and room.wing == wing
      and room.cleaning == cleaning
      and room.occupants == (before.rooms.row(name)?.occupants else [])
      and differ_only_in(name, before, after)
    :remove_room(name) => before.rooms.row(name) is not none
      and after.rooms.row(name) is none
      and differ_only_in(name, before, after)
    :book(booking) => after.is_booked(before, booking)
    :amend(name, worker, amendment, changes, _) => before.booking(name, worker) returns was
      and was.amended(amendment, changes) returns now
      and before.without(was).are_canceled(before, [was])
      and after.is_booked(before.without(was), now)
    :cancel(name, worker, _) =>
      before.booking(name, worker) returns was and after.are_canceled(before, [was])
    :purge(name, cutoff) => after.is_purged(before, name, cutoff)
  }
}

// The reply to a command that has been carried out. Every booking that a purge removes was in its
// room, so that room's loss is the count.
spec fn is_confirmation(reply: Str, command: Command, before: State, after: State) -> Bool {
  :purge(name, _) = command else return reply == "OK"
  reply.starts_with("OK ")
    and if before.is_valid() {
      before.rooms.row(name) is some(was)
        and after.rooms.row(name) is some(now)
        and reply == "OK removed={was.occupants.size - now.occupants.size}"
    }
}

spec fn differ_only_in(name: Name, before: State, after: State) -> Bool {
  every other: Name {
    if other != name { identical(after.rooms.row(other), before.rooms.row(other)) }
  }
}

// `place` is the room that the refusal names, if it names one.
pub spec fn first_clashes_at(state: State, command: Command, place: Name?, first: Clash) -> Bool {
  match command {
    :set_up_room(name, _, cleaning) => place is none
      and state.rooms.row(name) is some(room)
      and room.would_first_overlap(cleaning, first.day)
    :book(booking) => state.has_first_clash(booking, place, first)
    :amend(name, worker, amendment, changes, _) => state.booking(name, worker) returns was
      and was.amended(amendment, changes) returns now
      and state.without(was).has_first_clash(now, place, first)
    :remove_room(_) | :cancel(_, _, _) | :purge(_, _) => false
  }
}

// ## Running them

// Returns the reply. `request` is the text that the command was read from.
pub fn run_once(
  edit state: State,
  sender: Sender,
  id: Name,
  request: [u8],
  command: Command,
  server_date: Day,
) -> Text {
  spec was = old state
  spec key = (sender.token_hash, id)
  spec is_repeat = was.receipts.knows(key)
  spec is_shared = not is_repeat and any owner: Text { was.receipts.shares(sender, owner, id) }
  spec is_new = not is_repeat and not is_shared

  // **The token has used the id.** Nothing changes, and its own receipt answers, whatever its
  // terminal is called now.
  claim if is_repeat {
    identical(state, was) and was.receipts.answers(key, request, result)
  }

  // **Only its terminal has.** No room changes, and one of the terminal's receipts answers.
  claim if is_shared {
    state.has_same_camp(was) and any owner: Text {
      was.receipts.shares(sender, owner, id) and was.receipts.answers((owner, id), request, result)
    }
  }

  // **The id is new.** The command gets OK exactly if it's acceptable.
  claim if is_new and was.is_valid() {
    result.starts_with("OK") == is_acceptable(was, command, server_date)
  }

  // An OK means that it has been carried out, and a refusal that no room has changed.
  claim if is_new {
    if result.starts_with("OK") {
      is_carried_out(command, was, state) and is_confirmation(result, command, was, state)
    } else {
      state.has_same_camp(was)
    }
  }

  // Either way the id now stands for this request, and will be the last to be forgotten.
  claim if is_new and was.is_valid() {
    state.receipts.is_for(key, request) and state.receipts.ends_with(key)
  }

  // **In all three cases,** the same datagram would now get the same reply, and the camp stays
  // valid.
  claim if was.is_valid() { state.receipts.answers(key, request, result) }
  claim if was.is_valid() { state.is_valid() }

  match state.receipts.earlier_use(sender, id) {
    :by_token(receipt) => receipt.reply_to(request)
    :by_terminal(receipt) => {
      // This token gets a copy, since by the next start the two may be different terminals'.
      state.receipts.add(sender, id, receipt)
      receipt.reply_to(request)
    }
    :unused => {
      reply = run(edit state, command, server_date) catch refusal { refusal.reply() }
      state.receipts.add(sender, id, Receipt(request, reply))
      reply
    }
  }
}

// A refusal is saved along with its receipt, so a command mustn't edit the State before it fails.
pub fn run(edit state: State, command: Command, server_date: Day) -> Text {
  claim if (old state).is_valid() { succeeds == is_acceptable(old state, command, server_date) }
  claim if succeeds {
    is_confirmation(result, command, old state, state) and is_carried_out(command, old state, state)
  }

  claim if fails { identical(state, old state) }
  claim if (old state).is_valid() and fails Refusal.clash(day, worker, room) {
    first_clashes_at(old state, command, room, Clash { day, worker })
  }

  // Whoever slept in a room before the desk's date still has that night there, and so its cleaning.
  claim if (old state).is_valid()
      and command is :amend(_, _, _, _, some(today)) | :cancel(_, _, some(today)) {
    every name: Name, worker: Name, night: Day {
      if night < today and (old state).has_night(name, worker, night) {
        state.has_night(name, worker, night)
      }
    }
  }

  // Whatever date a purge gives, whoever needs a room after the server's date still holds it.
  claim if (old state).is_valid() and command is :purge(_, _) {
    every name: Name, occupant: Occupant, day: Int {
      if day > server_date and (old state).is_needed_by(name, occupant, day) {
        state.is_needed_by(name, occupant, day)
      }
    }
  }

  claim identical(state.receipts, old state.receipts)
  claim if (old state).is_valid() { state.is_valid() }

  match command {
    :set_up_room(name, wing, cleaning) => state.set_up_room(name, wing, cleaning)
    :remove_room(name) => state.remove_room(name)
    :book(booking) => state.book(booking)
    :amend(name, worker, amendment, changes, today) => {
      was = state.booking(name, worker)
      state.replace(was, was.amended(amendment, changes), today)
    }
    :cancel(name, worker, today) => {
      was = state.booking(name, worker)
      was.check_slept_nights(none, today)
      state = state.without(was)
    }
    :purge(name, cutoff) => return "OK removed={state.purge(name, cutoff, server_date)}"
  }

  "OK"
}
