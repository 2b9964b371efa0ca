// Terminals that want the same nights at once.
import tasks
import server/scenarios
import ../camp { eight_six }
import ../main {
  ask, book_ann, rehouse_ann, send, token_of, with_ann_in_two_rooms, with_server, workers_in_room,
}

with scenarios

test "when two terminals book the same nights at once, only one succeeds" {
  with_server(() => {
    expect ask("desk", "r1 ROOM room=A1 wing=ordinary cleaning=1") == "r1 OK"
    replies = simulate(only: [], () => {
      tasks.map(
        ["desk", "gate"],
        terminal => ask(terminal, "r2 BOOK room=A1 worker={terminal} {eight_six}"),
      )
    })

    expect replies == ["r2 OK", "r2 ERR clash date=2027-03-01 with=desk"]
      or replies == ["r2 ERR clash date=2027-03-01 with=gate", "r2 OK"]
  })
}

test "when two bookings want one room at once, the loser is left in none of its rooms" {
  with_ann_in_two_rooms(() => {
    book_bob = "r9 {book_ann.replace("A1 worker=ann", "A4 worker=bob")} changes=2027-03-15:A3"
    replies = simulate(only: [], () => {
      tasks.all(() => ask("desk", rehouse_ann), () => ask("gate", book_bob))
    })

    workers = ["A2", "A3", "A4"].map(
      room => Text(ask("gate", "q SHOW room={room}").cut_last('=').1 else "?")
    )
    if replies.0 == "r9 OK" {
      expect replies.1 == "r9 ERR clash date=2027-03-15 with=ann room=A3"
        and workers == ["", "ann", "ann"]
    } else {
      expect replies == ("r9 ERR clash date=2027-03-15 with=bob room=A3", "r9 OK")
      expect workers == ["ann", "bob", "bob"]
    }
  })
}

test "when two purges and an extension meet, the booking is either extended or counted once" {
  with_ann_in_two_rooms(() => {
    requests = [
      "p1 PURGE room=A1 before=2028-02-01",
      "p2 PURGE room=A2 before=2028-02-01",
      "r9 AMEND room=A2 worker=ann end=2028-02-01",
    ]
    replies = simulate(only: [], () => {
      tasks.map_index(3, i => send("socket-{i}", "{token_of("desk")} {requests[i]}"))
    })

    if replies[2] == "r9 OK" {
      expect replies == ["p1 OK removed=0", "p2 OK removed=0", "r9 OK"]
      expect workers_in_room() == "ann"
    } else {
      expect replies == ["p1 OK removed=1", "p2 OK removed=0", "r9 ERR not_booked"]
        or replies == ["p1 OK removed=0", "p2 OK removed=1", "r9 ERR not_booked"]
      expect workers_in_room() == ""
    }
  })
}
