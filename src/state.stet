// The saved data.
import server/saved_state
import server/store
import ./clash { CleaningDays }
import ./names { Name }
import ./receipts { Receipts }
import ./refusal { Refusal }
import ./room { Room, Wing }

const max_rooms = 10_000

pub type State {
  pub readonly rooms: store.Table<Name, Room> = store.Table(max_rows: max_rooms),
  pub receipts: Receipts = Receipts.new(),
}

pub State is store.Tables

pub const database = saved_state.Database<State>.new()

pub State is saved_state.Stored {
  // This is proved of every change that's saved, including those that are added later. It isn't
  // also tested as the server runs, since that would compare every pair of a room's occupants.
  fn rules(before: State, after: State, edit tx: saved_state.Tx) {
    if not tx.skips_proof {
      proved require if before.is_valid() { after.is_valid() }

      // Every change leaves a receipt, and the last 100,000 are kept, as README.md promises.
      proved require if before.is_valid() {
        after.receipts.keeps_last(100_000, before.receipts)
          or (identical(after.rooms, before.rooms) and identical(after.receipts, before.receipts))
      }
    }
  }
}

pub spec fn State.is_valid(self) -> Bool {
  @receipts.is_valid() and every name: Name {
    if @rooms.row(name) is some(room) { room.is_valid() }
  }
}

// The store begins with the fields' defaults.
pub proof fn new_camp_is_valid() { claim State {}.is_valid() }

pub fn State.new() -> State { State {} }

pub fn State.room(self, name: Name) -> Room { @rooms.get(name) else fail Refusal.no_such_room }

// Edits a copy, so that a refusal leaves the room as it was.
pub fn State.change_room(edit self, name: Name, change: fn(edit Room) fails Refusal) {
  var room = @room(name)
  change(edit room)
  @rooms.put(name, room)
}

pub fn State.set_up_room(edit self, name: Name, wing: Wing, cleaning: CleaningDays) {
  if @rooms.has(name) {
    return @change_room(name, room => room.set_up(wing, cleaning))
  }

  if @rooms.size() >= max_rooms { fail Refusal.full("camp") }
  @rooms.insert(name, Room(wing, cleaning))
}

pub fn State.remove_room(edit self, name: Name) {
  if not @room(name).occupants.is_empty() { fail Refusal.occupied }
  @rooms.remove(name)
}
