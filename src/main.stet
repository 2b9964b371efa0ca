// TOKENS=NAME:TOKEN,… roster --listen HOST:PORT [--data DIR]
//
// A UDP server that finds a mining camp room whose other occupants will be away. README.md
// describes the protocol.
import cli
import error
import net { LocalPort }
import serving
import system
import tasks
import server/auth
import server/saved_state
import server/slots
import ./state { database }
import ./talk
import ./token_list

// The camp is only read or changed for a datagram whose token has been accepted.
claim before saved_state.Database.state(_) inside talk.reply_to {
  auth.verify_token_text returned some(_)
}

claim before saved_state.Database.change(_, _, _) inside talk.reply_to {
  auth.verify_token_text returned some(_)
}

// Nothing is sent but the reply to such a datagram.
claim never uses Udp.reply except [respond]
claim never uses Udp.send

// There are fewer slots for searches than places for requests, so searches can't take them all.
claim before slots.try_run(limit, key, _) { key == "" and limit.max_per_key < max_requests_at_once }

// This is the most that UDP can carry, so no request is dropped for its size.
const max_datagram_size = 65_535

// Further datagrams wait in the socket's buffer, and the system drops them when that's full.
const max_requests_at_once = 512

data Options is cli.Cli {
  listen: net.Address,  // where terminals send their requests
  data: cli.File?,      // the folder that holds the camp's rooms (data by default)
}

data Datagram { sender: net.Peer, bytes: List<u8> }

// A shutdown only interrupts this wait, so requests that have begun are still answered.
fn next_datagram(socket: net.Socket) -> tasks.Next<Datagram> {
  var bytes = List<u8>()
  received = tasks.cancel_when(
    () => Udp.receive(socket, edit bytes, max_datagram_size),
    () => { _ = Signal.wait_for_term() },
  )
  match received {
    :ok(_, sender) => :ok(Datagram { sender, bytes })
    :refused | :timed_out => :not_yet
    :canceled => :done
    :closed | :malformed => fail error.other("the socket failed")
  }
}

fn respond(socket: net.Socket, datagram: Datagram, terminals: token_list.Terminals) {
  claim before Udp.reply(_, receiver, sent) {
    identical(receiver, datagram.sender) and any talk.reply_to(request, _) returned some(reply) {
      request == datagram.bytes and sent == reply.bytes
    }
  }

  reply = talk.reply_to(datagram.bytes, terminals) else return

  // If the reply is lost, the terminal sends its request again.
  _ = Udp.reply(socket, datagram.sender, reply)
}

fn serve(socket: net.Socket, terminals: token_list.Terminals) {
  tasks.workers<Datagram>(
    max_tasks: max_requests_at_once,
    limits: tasks.request_limits,
    () => next_datagram(socket),
    datagram => respond(socket, datagram, terminals),
  )
}

// The exit code is 2 for a bad setting, 3 if the data is in use, 4 if it's damaged, and 1 for any
// other failure.
fn main() {
  // Until TOKENS has been accepted, neither the data nor the socket is opened.
  claim before saved_state.Database.open_in(_, _, _) { token_list.read returned _ }
  claim before net.listen_udp(_, _) { token_list.read returned _ }

  system.private_file_modes()
  options = cli.read<Options>("roster")
  data: Path = options.data?.path() else "data"
  terminals = token_list.read()
  _serving = serving.begin()
  with saved_state.Store = database.open_in(data, saved_state.Options {}) {
    database.upkeep().run(() => {
      socket = net.listen_udp(options.listen.host, options.listen.port)
      port = LocalPort.of_socket(socket) else fail error.other("the socket has no port")
      Console.line("listening on {options.listen.line_with_port(port)}")
      serve(socket, terminals)
    })
  }
}
