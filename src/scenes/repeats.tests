// Datagrams that arrive twice, and ids that are used again.
import tasks
import server/scenarios { count_files_containing, power_loss, start }
import ../camp { eight_six }
import ../main { ask, book_ann, send, token_of, with_room, with_server, workers_in_room }

with scenarios

test "a late copy of a command gets the first reply and does nothing, even after a power failure" {
  with_room(() => {
    book_bob = book_ann.replace("ann", "bob")
    clash = "ERR clash date=2027-03-01 with=ann"
    expect ask("desk", "r1 {book_ann}") == "r1 OK"
    expect ask("desk", "r2 {book_bob}") == "r2 {clash}"
    expect ask("desk", "r3 CANCEL room=A1 worker=ann") == "r3 OK"

    power_loss()
    start([])
    expect send("new-socket", "{token_of("desk")} r1 {book_ann}\n") == "r1 OK"
    expect ask("desk", "r2 {book_bob}") == "r2 {clash}"
    expect workers_in_room() == ""
  })
}

test "an id stands for one command of one terminal" {
  with_room(() => {
    expect ask("desk", "r0 {book_ann}") == "r0 ERR id_reused"
    expect workers_in_room() == ""
    expect ask("gate", "r0 {book_ann}") == "r0 OK"
    expect workers_in_room() == "ann"
  })
}

test "a full room is still offered, and is booked with a new id once an old booking is canceled" {
  with_server(() => {
    for i, request in camp.full_room() { expect ask("desk", "s{i} {request}") == "s{i} OK" }

    expect ask("desk", "r1 FIND {eight_six}") == "r1 FREE count=1 rooms=D1"
    expect ask("desk", "r2 BOOK room=D1 worker=ann {eight_six}") == "r2 ERR full room"
    expect ask("desk", "r3 CANCEL room=D1 worker=w0") == "r3 OK"
    expect ask("desk", "r2 BOOK room=D1 worker=ann {eight_six}") == "r2 ERR full room"
    expect ask("desk", "r4 BOOK room=D1 worker=ann {eight_six}") == "r4 OK"
  })
}

test "copies of a command that arrive together are run once" {
  with_room(() => {
    replies = simulate(only: [], () => {
      tasks.map_index(3, i => send("socket-{i}", "{token_of("desk")} r1 {book_ann}"))
    })

    expect replies == ["r1 OK", "r1 OK", "r1 OK"]
  })
}

// ## Changing TOKENS between starts

test "a repeat gets its first reply after its terminal is renamed" {
  with_room(() => {
    cancel = "c1 CANCEL room=A1 worker=ann"
    expect ask("desk", "r1 {book_ann}") == "r1 OK"
    expect ask("desk", cancel) == "c1 OK"
    expect ask("desk", "r2 {book_ann}") == "r2 OK"

    start(["TOKENS=reception:{token_of("desk")},gate:{token_of("gate")}"])
    expect ask("desk", cancel) == "c1 OK"
    expect workers_in_room() == "ann"
    expect ask("gate", cancel) == "c1 OK"
    expect workers_in_room() == ""

    expect count_files_containing("ann") > 0
    for terminal in ["desk", "gate"] { expect count_files_containing(token_of(terminal)) == 0 }
  })
}

test "a token that replaces another shares its ids, and keeps those it has used when it's renamed" {
  with_server(() => {
    book = "BOOK room=A worker=ann shift=day cycle=7/7 start=2027-03-01 end=2027-06-30"
    cancel = "c1 CANCEL room=A worker=ann"
    expect ask("desk", "r1 ROOM room=A wing=ordinary cleaning=0") == "r1 OK"
    expect ask("desk", "r2 {book}") == "r2 OK"
    expect ask("desk", cancel) == "c1 OK"
    expect ask("desk", "r3 {book}") == "r3 OK"

    start(["TOKENS=desk:{token_of("new")}"])
    expect ask("new", cancel) == "c1 OK"
    expect ask("new", "c1 REMOVE room=A") == "c1 ERR id_reused"

    start(["TOKENS=reception:{token_of("new")}"])
    expect ask("new", cancel) == "c1 OK"
    expect ask("new", "q SHOW room=A") == "q OK wing=ordinary cleaning=0 workers=ann"
  })
}

type TokenNumber = Int where 0 <= it <= 2
type Post = desk | gate | reception

// Each of three tokens has one of these names, or isn't listed. They all send the same id, with
// either of two commands.
data Session { names: [Post?; 3], sends: [(TokenNumber, Bool); 2] }

// The token has used the id for that command, when it had that name.
data Use { token: TokenNumber, name: Post, is_quiet: Bool }

test "however TOKENS changes, a datagram keeps its reply, and an id is its terminal's alone" (
  sessions: [Session; 4],
) {
  with_server(() => {
    var uses = List<Use>(), checks = 0
    for session in sessions {
      var listed = "TOKENS=admin:{token_of("admin")}"
      for token, name in session.names {
        if name is some(post) { listed.add(",{post.name}:{token_of("t{token}")}") }
      }

      start([listed])
      for (token, is_quiet) in session.sends {
        name = session.names[token] else continue
        wing = if is_quiet { "quiet" } else { "ordinary" }
        reply = ask("t{token}", "c1 ROOM room=A wing={wing} cleaning=0")
        checks += 1
        has_run = ask("admin", "{checks} REMOVE room=A") == "{checks} OK"

        // A token that's no longer listed counts as that of the terminal it was used by.
        own = uses.filter(use => use.token == token)
        shared = uses.filter(use => (session.names[use.token] else use.name) == name)
        earlier = if own.is_empty() { shared } else { own }
        expect has_run == earlier.is_empty()
        expect reply == "c1 OK" or reply == "c1 ERR id_reused"

        // The command that the reply takes the id to stand for.
        meant = if reply == "c1 OK" { is_quiet } else { not is_quiet }
        expect if has_run { meant == is_quiet } else { earlier.any(use => use.is_quiet == meant) }
        if own.is_empty() { uses.push(Use { token, name, is_quiet: meant }) }
      }
    }
  })
}
