// One room, and the rules for changing it. Other modules can't write its fields.
import server/store

pub type Wing = ordinary | quiet

// How many days a room stays empty after the last night of a stay.
pub type CleaningDays = Int where 0 <= it <= 30

pub type Room { pub readonly wing: Wing, pub readonly cleaning: CleaningDays }

pub Room is store.Row

pub fn Room.new(wing: Wing, cleaning: CleaningDays) -> Room { Room { wing, cleaning } }
