// One room, and the rules for changing it. Other modules can't write its fields.
import server/store
import ./clash { CleaningDays }

pub type Wing = ordinary | quiet

pub type Room { pub readonly wing: Wing, pub readonly cleaning: CleaningDays }

pub Room is store.Row

pub fn Room.new(wing: Wing, cleaning: CleaningDays) -> Room { Room { wing, cleaning } }
