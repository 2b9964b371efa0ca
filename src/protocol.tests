fn refusal_of(request: Str) -> Text {
  _ = parse(request) catch refusal { return refusal.reply() }
  "none"
}

test "fields may come in any order" {
  expect parse("ROOM cleaning=30 room=A1  wing=quiet\r\n")
    == :command(:set_up_room("A1", :quiet, 30))
}

test "a malformed request is told what's wrong" {
  for (request, reply) in [
    ("", "ERR unknown_command"),
    ("room room=A1", "ERR unknown_command"),
    ("ROOM room=A1 wing=quiet", "ERR missing cleaning"),
    ("ROOM room=A1 wing=quiet cleaning=31", "ERR bad cleaning"),
    ("ROOM room=A1 wing=quiet cleaning=-1", "ERR bad cleaning"),
    ("ROOM room=A1 wing=quiet cleaning=1 cleaning=1", "ERR bad cleaning"),
    ("ROOM room= wing=quiet cleaning=1", "ERR bad room"),
    ("ROOM room=A/1 wing=quiet cleaning=1", "ERR bad room"),
    ("ROOM room=A1 wing=quiet cleaning=1 beds=2", "ERR unknown_field"),
    ("ROOM A1 wing=quiet cleaning=1", "ERR unknown_field"),
  ] {
    expect refusal_of(request) == reply
  }
}

test "a roster's numbers and dates are checked" {
  for (roster, reply) in [
    ("cycle=366/366 start=2027-01-01 end=2037-01-07", "none"),
    ("cycle=1/0 start=2028-02-29 end=2028-02-29", "none"),
    ("cycle=8/6 start=2027-01-01 end=2037-01-08", "ERR bad end"),
    ("cycle=8/6 start=2027-01-01 end=2026-12-31", "ERR bad end"),
    ("cycle=8/6 start=2027-02-29 end=2027-12-31", "ERR bad start"),
    ("cycle=0/6 start=2027-01-01 end=2027-12-31", "ERR bad cycle"),
    ("cycle=8/367 start=2027-01-01 end=2027-12-31", "ERR bad cycle"),
    ("cycle=8 start=2027-01-01 end=2027-12-31", "ERR bad cycle"),
    ("cycle=5/2/4/3 start=2027-01-01 end=2027-12-31", "ERR bad cycle"),
  ] {
    expect refusal_of("BOOK room=A1 worker=ann shift=day {roster}") == reply
  }
}

test "an exception's dates are checked" {
  for (exception, reply) in [
    ("leave=2027-03-02..2027-03-01", "ERR bad leave"),
    ("extra=2027-03-02", "ERR bad extra"),
    ("move=2027-03-02..2027-03-04", "ERR bad move"),
    ("move=2027-03-02:2027-03-02..2027-03-04", "ERR not_a_trip date=2027-03-02"),
    ("leave=2027-03-01..2027-03-09 extra=2027-03-09..2027-03-09", "ERR contradiction"),
  ] {
    expect refusal_of("FIND shift=day cycle=8/6 start=2027-03-01 end=2027-12-31 {exception}")
      == reply
  }
}

test "a list of changes is checked" {
  most = List.filled_by(100, i => "{2100 + i}-01-01:A2").join(",")
  request = each(
    "BOOK room=A1 worker=ann shift=day cycle=8/6 start=2027-03-01 end=2027-12-31",
    "AMEND room=A1 worker=ann",
  )
  for (changes, reply) in [
    ("none", "none"),
    ("2027-03-15:none", "none"),
    (most, "none"),
    ("{most},2200-01-01:A2", "ERR full changes"),
    ("{most},2199-01-01:A2", "ERR bad changes"),
    ("2027-03-15:A2,2027-03-15:A3", "ERR bad changes"),
    ("2027-03-15:A2,", "ERR bad changes"),
    ("2027-03-15:A2:A3", "ERR bad changes"),
    ("2027-03-15:", "ERR bad changes"),
    ("2027-03-15", "ERR bad changes"),
    ("2027-02-29:A2", "ERR bad changes"),
    ("", "ERR bad changes"),
    ("none changes=none", "ERR bad changes"),
  ] {
    expect refusal_of("{request} changes={changes}") == reply
  }
}

test "no bytes make the parser panic" (bytes: List<u8>) {
  _ = parse(bytes) catch _ { return }
}
