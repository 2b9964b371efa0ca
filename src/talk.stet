// Answers one datagram. A command gets its reply only once it's safely on disk.
import error
import server/rules
import ./commands
import ./names { Name }
import ./protocol
import ./refusal { Refusal }
import ./state { database }

// Returns none for a datagram that isn't a request, which gets no reply.
pub fn reply_to(datagram: [u8]) -> Text? {
  (id_word, body) = datagram.cut(' ')
  id = try Name.of(try id_word.utf8())
  "{id} {answer(try body)}\n"
}

fn answer(body: [u8]) -> Text {
  {
    command = protocol.parse(body)
    database.change(rules.no_caller(), (state, _) => commands.run(edit state, command))
    "OK"
  } catch e {
    match e {
      Refusal(refusal) => refusal.reply()
      error.Error(failure) => {
        Log.line("can't save a change: {failure}")
        "ERR down"
      }
    }
  }
}
