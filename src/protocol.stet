// Parses a request. README.md describes the protocol.
import ./booking { max_changes, Booking, Change, Changes }
import ./clash { CleaningDays }
import ./dates { Day }
import ./fields { Fields }
import ./names { Name }
import ./refusal { Refusal }
import ./room { Shift, Wing }
import ./roster { Amendment, Contract, DaysOff, DaysOn, Exception, Roster }

pub type Request = query(Query) | command(Command)

pub type Query =
  | find(shift: Shift, roster: Roster, after: Name?)
  | plan(worker: Name, shift: Shift, roster: Roster)
  | replan(room: Name, worker: Name, amendment: Amendment, today: Day?)
  | list_rooms(after: Name?)
  | show_room(room: Name)
  | show_booking(room: Name, worker: Name)

// A search reads every room, so it can be slow.
pub fn Query.is_search(self) -> Bool {
  match self {
    :find(_, _, _) | :plan(_, _, _) | :replan(_, _, _, _) => true
    :list_rooms(_) | :show_room(_) | :show_booking(_, _) => false
  }
}

// A command changes the camp. If it gives `today`, the booking's earlier nights were slept.
pub type Command =
  | set_up_room(room: Name, wing: Wing, cleaning: CleaningDays)
  | remove_room(room: Name)
  | book(Booking)
  | amend(room: Name, worker: Name, amendment: Amendment, changes: Changes?, today: Day?)
  | cancel(room: Name, worker: Name, today: Day?)
  | purge(room: Name, cutoff: Day)

pub fn parse(text: [u8]) -> Request {
  words = text.utf8_lossy().words().map(word => Text(word))
  verb = words.first() else fail Refusal.unknown_command
  var fields = Fields(words[1..])
  request = read_request(verb, edit fields)
  fields.check_all_read()
  request
}

fn read_request(verb: Str, edit fields: Fields) -> Request {
  match verb {
    "FIND" =>
      :query(:find(read_shift(edit fields), read_roster(edit fields), read_after(edit fields)))
    "PLAN" =>
      :query(:plan(fields.name("worker"), read_shift(edit fields), read_roster(edit fields)))
    "REPLAN" => :query(
      :replan(
        fields.name("room"),
        fields.name("worker"),
        read_amendment(edit fields),
        read_today(edit fields),
      )
    )
    "ROOMS" => :query(:list_rooms(read_after(edit fields)))
    "SHOW" => {
      room = fields.name("room")
      worker = fields.optional("worker", text => Name.of(text)) else return :query(:show_room(room))
      :query(:show_booking(room, worker))
    }
    else => :command(read_command(verb, edit fields))
  }
}

fn read_command(verb: Str, edit fields: Fields) -> Command {
  match verb {
    "ROOM" => :set_up_room(
      fields.name("room"),
      fields.required("wing", text => Wing.from_name(text)),
      fields.required("cleaning", text => CleaningDays.of(try text.parse_digits(10))),
    )
    "REMOVE" => :remove_room(fields.name("room"))
    "BOOK" => {
      room = fields.name("room")
      :book(
        Booking(
          fields.name("worker"),
          read_shift(edit fields),
          read_roster(edit fields),
          room,
          read_changes(edit fields) else [],
        )
      )
    }
    "AMEND" => :amend(
      fields.name("room"),
      fields.name("worker"),
      read_amendment(edit fields),
      read_changes(edit fields),
      read_today(edit fields),
    )
    "CANCEL" => :cancel(fields.name("room"), fields.name("worker"), read_today(edit fields))
    "PURGE" => :purge(fields.name("room"), fields.required("before", dates.parse))
    else => fail Refusal.unknown_command
  }
}

fn read_after(edit fields: Fields) -> Name? { fields.optional("after", text => Name.of(text)) }

fn read_today(edit fields: Fields) -> Day? { fields.optional("today", dates.parse) }

fn read_shift(edit fields: Fields) -> Shift {
  fields.required("shift", text => Shift.from_name(text))
}

fn read_roster(edit fields: Fields) -> Roster {
  (on, off) = fields.required("cycle", parse_cycle)
  start = fields.required("start", dates.parse)
  contract = fields.required("end", text => Contract.of(on, off, start, try dates.parse(text)))
  Roster(contract, read_exceptions(edit fields))
}

fn read_amendment(edit fields: Fields) -> Amendment {
  Amendment {
    end: fields.optional("end", dates.parse),
    undone: read_exceptions(edit fields, prefix: "undo-"),
    added: read_exceptions(edit fields),
  }
}

// Returns none if the field is absent.
fn read_changes(edit fields: Fields) -> Changes? {
  changes = try fields.optional("changes", parse_changes)
  if changes.size > max_changes { fail Refusal.full("changes") }
  changes  // allow(slow-guard): it compares at most 100 dates with each other.
}

fn read_exceptions(edit fields: Fields, prefix: Str = "") -> List<Exception> {
  fields.repeated("{prefix}leave", text => Exception.leave(try dates.parse_span(text)))
    + fields.repeated("{prefix}extra", text => Exception.extra(try dates.parse_span(text)))
    + fields.repeated("{prefix}move", parse_move)
}

// Reads "2027-03-01:2027-03-03..2027-03-10".
fn parse_move(text: Str) -> Exception? {
  (trip, nights) = text.cut(':')
  Exception.move(try dates.parse(trip), try dates.parse_span(try nights))
}

// Reads "none" or "2027-03-17:A2,2027-03-29:A1".
fn parse_changes(text: Str) -> List<Change>? {
  var changes = List<Change>()
  if text == "none" { return changes }
  for item in text.split(',') {
    (date, room) = item.cut(':')
    from = try dates.parse(date)
    if changes.last() is some(previous) and previous.from >= from { return none }
    changes.push(Change { from, room: try Name.of(try room) })
  }

  changes
}

// Reads "8/6".
fn parse_cycle(text: Str) -> (DaysOn, DaysOff)? {
  (on, off) = text.cut('/')
  (try DaysOn.of(try on.parse_digits(10)), try DaysOff.of(try (try off).parse_digits(10)))
}
