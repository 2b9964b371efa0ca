fn refusal_of(request: Str) -> Text {
  _ = parse(request) catch refusal { return refusal.reply() }
  "none"
}

test "fields may come in any order" {
  expect parse("ROOM cleaning=30 room=A1  wing=quiet\r\n") == :set_up_room("A1", :quiet, 30)
}

test "a malformed request is told what's wrong" {
  for (request, reply) in [
    ("", "ERR unknown_command"),
    ("room room=A1", "ERR unknown_command"),
    ("ROOM room=A1 wing=quiet", "ERR missing cleaning"),
    ("ROOM room=A1 wing=quiet cleaning=31", "ERR bad cleaning"),
    ("ROOM room=A1 wing=quiet cleaning=-1", "ERR bad cleaning"),
    ("ROOM room=A1 wing=quiet cleaning=1 cleaning=1", "ERR bad cleaning"),
    ("ROOM room= wing=quiet cleaning=1", "ERR bad room"),
    ("ROOM room=A/1 wing=quiet cleaning=1", "ERR bad room"),
    ("ROOM room=A1 wing=quiet cleaning=1 beds=2", "ERR unknown_field"),
    ("ROOM A1 wing=quiet cleaning=1", "ERR unknown_field"),
  ] {
    expect refusal_of(request) == reply
  }
}

test "no bytes make the parser panic" (bytes: List<u8>) {
  _ = parse(bytes) catch _ { return }
}
