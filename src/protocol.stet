// Parses a request. README.md describes the protocol.
import ./clash { CleaningDays }
import ./fields { Fields }
import ./names { Name }
import ./refusal { Refusal }
import ./room { Wing }

// A command changes the camp.
pub type Command = set_up_room(room: Name, wing: Wing, cleaning: CleaningDays)

pub fn parse(text: [u8]) -> Command {
  words = text.utf8_lossy().words().map(word => Text(word))
  verb = words.first() else fail Refusal.unknown_command
  var fields = Fields(words[1..])
  request = read_request(verb, edit fields)
  fields.check_all_read()
  request
}

fn read_request(verb: Str, edit fields: Fields) -> Command {
  match verb {
    "ROOM" => :set_up_room(
      fields.name("room"),
      fields.required("wing", text => Wing.from_name(text)),
      fields.required("cleaning", text => CleaningDays.of(try text.parse_digits(10))),
    )
    else => fail Refusal.unknown_command
  }
}
