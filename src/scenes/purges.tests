// Purges, through restarts and as the server's clock moves.
import server/scenarios { power_loss, start }
import ../main { ask, book_ann, set_clock, with_room, with_server, workers_in_room }

with scenarios

test "a purge clears only the room's finished bookings, and they stay gone after a restart" {
  with_room(() => {
    for i, request in [
      "ROOM room=A2 wing=ordinary cleaning=1",
      "BOOK room=A1 worker=ann shift=day cycle=7/7 start=2027-01-04 end=2027-02-07",
      "BOOK room=A1 worker=bob shift=day cycle=5/9 start=2027-01-12 end=2027-02-13",
      "BOOK room=A1 worker=cy shift=day cycle=7/7 start=2027-03-01 end=2027-06-30",
      "BOOK room=A2 worker=ann shift=day cycle=1/0 start=2027-02-15 end=2027-02-16",
    ] {
      expect ask("desk", "s{i} {request}") == "s{i} OK"
    }

    expect ask("desk", "p1 PURGE room=A1 before=2027-01-20") == "p1 OK removed=0"
    expect ask("desk", "p2 PURGE room=A1 before=2027-03-01") == "p2 OK removed=2"

    power_loss()
    start([])
    expect workers_in_room() == "cy"
    expect ask("desk", "q SHOW room=A2") == "q OK wing=ordinary cleaning=1 workers=ann"
  })
}

test "a repeat of a purge gets the first count, and leaves what has been booked since" {
  with_server(() => {
    book = "BOOK room=E1 shift=day cycle=1/0"
    purge = "p1 PURGE room=E1 before=2027-02-01"
    expect ask("desk", "r1 ROOM room=E1 wing=ordinary cleaning=0") == "r1 OK"
    expect ask("desk", "r2 {book} worker=ivy start=2027-01-01 end=2027-01-05") == "r2 OK"
    expect ask("desk", purge) == "p1 OK removed=1"
    expect ask("desk", "r3 {book} worker=jo start=2027-01-10 end=2027-01-12") == "r3 OK"

    power_loss()
    start([])
    expect ask("desk", purge) == "p1 OK removed=1"
    expect ask("desk", "q SHOW room=E1") == "q OK wing=ordinary cleaning=0 workers=jo"
  })
}

test "a purge's date may be at most a day after the server's" {
  with_server(() => {
    set_clock(each("2027-01-09T00:00:00Z", "2027-01-09T23:55:00Z"))
    for i, (request, reply) in [
      ("ROOM room=A wing=ordinary cleaning=0", "OK"),
      ("BOOK room=A worker=cy shift=day cycle=1/0 start=2027-01-01 end=2027-01-09", "OK"),
      ("BOOK room=A worker=ann shift=day cycle=1/0 start=2027-01-10 end=2027-12-31", "OK"),
      ("PURGE room=A before=2072-01-09", "ERR future today=2027-01-09"),
      ("PURGE room=A before=2027-01-11", "ERR future today=2027-01-09"),
      ("PURGE room=Z before=2072-01-09", "ERR no_such_room"),
      ("SHOW room=A", "OK wing=ordinary cleaning=0 workers=ann,cy"),
      ("PURGE room=A before=2027-01-10", "OK removed=1"),
    ] {
      expect ask("desk", "r{i} {request}") == "r{i} {reply}"
    }
  })
}

test "a repeat of a purge gets its first reply, whatever the clock says by then" {
  with_room(() => {
    set_clock("2027-01-09T12:00:00Z")
    expect ask("desk", "r1 {book_ann}") == "r1 OK"
    expect ask("desk", "p1 PURGE room=A1 before=2027-01-09") == "p1 OK removed=0"
    expect ask("desk", "p2 PURGE room=A1 before=2028-02-01") == "p2 ERR future today=2027-01-09"

    set_clock(each("2026-01-01T12:00:00Z", "2028-02-01T12:00:00Z"))
    expect ask("desk", "p1 PURGE room=A1 before=2027-01-09") == "p1 OK removed=0"
    expect ask("desk", "p2 PURGE room=A1 before=2028-02-01") == "p2 ERR future today=2027-01-09"
    expect workers_in_room() == "ann"
  })
}
