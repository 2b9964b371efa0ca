// The requests that change the camp.
import ./protocol { Command }
import ./state { State }

pub fn run(edit state: State, command: Command) {
  match command {
    :set_up_room(name, wing, cleaning) => state.set_up_room(name, wing, cleaning)
    :remove_room(name) => state.remove_room(name)
    :book(name, occupant) => state.change_room(name, room => room.book(occupant))
    :amend(name, worker, amendment) =>
      state.change_room(name, room => room.amend(worker, amendment))
    :cancel(name, worker) => state.change_room(name, room => { _ = room.cancel(worker) })
  }
}
