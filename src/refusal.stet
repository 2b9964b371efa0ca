// Why a request was refused. The terminal gets "ERR" and this text.
import ./dates { Day }
import ./names { Name }

pub type Refusal =
  | unknown_command
  | missing(field: Text)
  | bad(field: Text)  // It's malformed, out of range or given twice.
  | unknown_field
  | not_a_trip(day: Day)  // A move names a day on which no trip begins.
  | contradiction         // Leave overlaps nights that were added, or a trip is moved twice.
  | no_such_exception
  | mid_stay(day: Day)  // A change of room would split a stay.
  | slept(night: Day)   // A night that was slept would be dropped, or moved to another room.
  | no_such_room
  | occupied        // The room can't be removed, because it has bookings.
  | already_booked  // The worker has a booking in that room.
  | not_booked
  | future(server_date: Day)  // A purge's date is too far ahead of the server's.
  | wrong_wing
  | clash(day: Day, worker: Name, room: Name?)  // Only a booking with changes is told the room.
  | full(what: Text)  // The camp, a room, a roster, its changes or a purge would be over quota.

pub fn Refusal.reply(self) -> Text {
  claim result.starts_with("ERR ")

  match self {
    :unknown_command => "ERR unknown_command"
    :missing(field) => "ERR missing {field}"
    :bad(field) => "ERR bad {field}"
    :unknown_field => "ERR unknown_field"
    :not_a_trip(day) => "ERR not_a_trip date={dates.text(day)}"
    :contradiction => "ERR contradiction"
    :no_such_exception => "ERR no_such_exception"
    :mid_stay(day) => "ERR mid_stay date={dates.text(day)}"
    :slept(night) => "ERR slept date={dates.text(night)}"
    :no_such_room => "ERR no_such_room"
    :occupied => "ERR occupied"
    :already_booked => "ERR already_booked"
    :not_booked => "ERR not_booked"
    :future(server_date) => "ERR future today={dates.text(server_date)}"
    :wrong_wing => "ERR wrong_wing"
    :clash(day, worker, none) => "ERR clash date={dates.text(day)} with={worker}"
    :clash(day, worker, some(room)) => "ERR clash date={dates.text(day)} with={worker} room={room}"
    :full(what) => "ERR full {what}"
  }
}
