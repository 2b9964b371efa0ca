// The saved data.
import server/saved_state
import server/store
import ./clash { CleaningDays }
import ./names { Name }
import ./refusal { Refusal }
import ./room { Room, Wing }

const max_rooms = 10_000

pub type State { pub readonly rooms: store.Table<Name, Room> = store.Table(max_rows: max_rooms) }

pub State is store.Tables

pub const database = saved_state.Database<State>.new()

pub State is saved_state.Stored {
  // Every rule is about one room, so the Room type keeps it.
  fn rules(_before: State, _after: State, edit _tx: saved_state.Tx) {}
}

pub fn State.new() -> State { State {} }

pub fn State.set_up_room(edit self, name: Name, wing: Wing, cleaning: CleaningDays) {
  if not @rooms.has(name) and @rooms.size() >= max_rooms { fail Refusal.full("camp") }
  @rooms.put(name, Room(wing, cleaning))
}
