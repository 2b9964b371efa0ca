// These tests run the real main on a simulated network, disk and clock.
import tasks
import server/scenarios {
  checkpoint, send_sigterm, set_disk_fault, udp_connect_to, wait, write_bytes,
}

with scenarios

fn with_server(scenario: fn()) {
  scenarios.run(main, settings: ["--listen", "127.0.0.1:8090"], scenario)
}

// Sends one datagram from the named socket. Returns the reply, which is empty if there wasn't one.
fn send(socket: Str, datagram: Str) -> Text {
  udp_connect_to(socket, 8090)
  write_bytes(socket, datagram, 10s).bytes().utf8_lossy().trim_end()
}

test "a reply begins with its request's id" {
  with_server(() => {
    expect send("desk", "r1 ROOM room=A1 wing=quiet cleaning=1\n") == "r1 OK"
    expect send("desk", "r2 ROOM room=A1 wing=loud cleaning=1") == "r2 ERR bad wing"
    expect send("desk", "r3 HELLO") == "r3 ERR unknown_command"
  })
}

test "a datagram that isn't a request gets no reply" {
  with_server(() => {
    for datagram in ["hello", "<> ROOM"] { expect send("stranger", datagram) == "" }
  })
}

test "a shutdown answers a write that has begun" {
  with_server(() => {
    expect send("desk", "r1 ROOM room=A1 wing=quiet cleaning=1") == "r1 OK"
    since = checkpoint()
    set_disk_fault(:slow(1s))
    (reply, _) = tasks.all(
      () => send("desk", "r2 ROOM room=A2 wing=quiet cleaning=1"),
      () => {
        wait(100ms)
        send_sigterm()
      },
    )
    expect reply == "r2 OK" and since.exit_codes() == [0]
  })
}
