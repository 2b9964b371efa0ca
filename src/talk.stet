// Answers one datagram. A command gets its reply only once it's safely on disk.
import cores
import error
import tasks
import server/auth
import server/config
import server/rules
import server/saved_state
import server/slots
import ./commands
import ./dates
import ./names { Name }
import ./protocol { Query }
import ./queries
import ./receipts { Sender }
import ./refusal { Refusal }
import ./state { database, State }
import ./token_list { min_token_size, Terminals }

const search_time_limit = 30s

// All terminals share these slots. A search holds one while it runs, or waits for a thread.
const search_slots = slots.Limit { name: "searches", max_per_key: 256 }

// A datagram is `TOKEN ID BODY`. Returns none unless it has a terminal's token and an id. Its
// sender may be forged, so any reply to a stranger could be aimed at someone else.
pub fn reply_to(datagram: [u8], terminals: Terminals) -> Text? {
  claim if result is not none { auth.verify_token_text returned some(_) }
  claim before auth.verify_token_text(given, known) {
    given.bytes == datagram.cut(' ').0 and given.size >= 16 and identical(known, terminals.tokens)
  }

  // A request is run for its token and that token's terminal, and its answer is sent as it is.
  claim before answer(sender, _, _) {
    any auth.verify_token_text(given, _) returned some(caller) {
      sender.terminal == caller.subject
        and sender.token_hash == token_list.hash(given)
        and identical(sender.names, terminals.names)
    }
  }

  claim if result is some(reply) {
    any answer(_, id, _) returned text { reply == "{id} {text}\n" }
  }

  (token_word, rest) = datagram.cut(' ')
  token = try token_word.utf8()
  terminal = try terminal_with(token, terminals.tokens)
  (id_word, body) = (try rest).trim().cut(' ')
  id = try Name.of(try id_word.utf8())
  sender = Sender { token_hash: token_list.hash(token), terminal, names: terminals.names }
  "{id} {answer(sender, id, (body else []).trim())}\n"
}

fn terminal_with(token: Str, tokens: config.Tokens) -> Text? {
  if token.size < min_token_size { return none }
  (try auth.verify_token_text(token, tokens)).subject
}

fn answer(sender: Sender, id: Name, body: [u8]) -> Text {
  // A command gets either "ERR down", or the reply of a change that the store has saved.
  claim if protocol.parse(body) returns :command(_) {
    result == "ERR down"
      or any saved_state.Database<State>.change<Text>(_, _, _) returned reply { reply == result }
  }

  // That reply is the command's own.
  claim if protocol.parse(body) returns :command(_) {
    result == "ERR down"
      or any commands.run_once(_, _, _, _, _, _) returned reply { reply == result }
  }

  claim if protocol.parse(body) returns :query(query) {
    run_query failed _
      or any run_query(asked) returned reply { identical(asked, query) and reply == result }
  }

  claim before commands.run_once(_, given_sender, given_id, request, command, _) {
    identical(given_sender, sender)
      and given_id == id
      and request == body
      and protocol.parse(body) returns :command(parsed)
      and identical(parsed, command)
  }

  {
    match protocol.parse(body) {
      :query(query) => run_query(query)
      :command(command) => database.change(rules.no_caller(), (state, tx) => {
        // The command is run on the camp as it is, and what it leaves is what's saved.
        claim before commands.run_once(camp, _, _, _, _, _) { identical(camp, old state) }
        claim any commands.run_once(camp, _, _, _, _, _) returned _ { identical(camp, state) }

        commands.run_once(edit state, sender, id, body, command, dates.in_utc(tx.now))
      })
    }
  } catch e {
    match e {
      Refusal(refusal) => refusal.reply()
      error.Error(failure) => {
        Log.line("can't save a change: {failure}")
        "ERR down"
      }
    }
  }
}

// It reads the camp as it was at one moment. A search can be slow, so it runs on another thread
// while other requests are served.
fn run_query(query: Query) -> Text {
  // A search that didn't finish is never passed off as an answer, and a lookup always finishes.
  claim if succeeds {
    (query is :find(_, _, _) | :plan(_, _, _) | :replan(_, _, _, _) and result == "ERR busy")
      or any queries.run(_, asked) returned reply { asked == query and reply == result }
  }

  // FIND is never refused, and a search is only answered from one of the slots for searches.
  claim if query is :find(_, _, _) { succeeds }
  claim if succeeds and query is :find(_, _, _) | :plan(_, _, _) | :replan(_, _, _, _) {
    result == "ERR busy"
      or any slots.try_run<Text>(_, _, _) returned some(reply) { reply == result }
  }

  claim if fails and query is :plan(_, _, _) | :replan(_, _, _, _) { slots.try_run failed _ }

  // The camp that's read is the saved one.
  claim before queries.run(camp, _) {
    any saved_state.Database<State>.state(_) returned saved { identical(camp, saved.value) }
  }

  state = database.state()
  if not query.is_search() { return queries.run(state, query) }

  reply = slots.try_run(search_slots, "", () => {
    tasks.limit_waits(search_time_limit, () => cores.compute(() => queries.run(state, query)))
      else "ERR busy"
  })

  reply else "ERR busy"
}
