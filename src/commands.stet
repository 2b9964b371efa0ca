// The requests that change the camp.
import ./protocol { Command }
import ./state { State }

pub fn run(edit state: State, command: Command) {
  match command {
    :set_up_room(room, wing, cleaning) => state.set_up_room(room, wing, cleaning)
  }
}
