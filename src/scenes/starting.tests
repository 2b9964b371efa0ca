// Starting with any value of TOKENS.
import json
import shlex
import server/scenarios { count_writes_containing, start_command }
import ../main { send, with_no_server }

with scenarios

// Each of these means something in a datagram or in TOKENS, or isn't one byte.
table Mark       | text: Str {
  space          | " "
  colon          | ":"
  brace          | "}"
  backslash      | `\`
  accent         | "é"
  no_break_space | "\u{a0}"
}

type DigitCount = Int where 0 <= it <= 20
type Marks = List<(u8, Mark)> where it.size <= 2

data Terminal { name_has_space: Bool, missing_digits: DigitCount, marks: Marks }

type Terminals = List<Terminal> where 1 <= it.size <= 4
type Spelling = pairs | json | spaced_json | escaped_json

fn Terminal.name(self) -> Str {
  if @name_has_space { "front desk" } else { "lobby" }
}

// Terminals with different numbers get different tokens, unless those have no digits.
fn Terminal.token(self, number: Int) -> Text {
  var pieces = List.filled(20 - @missing_digits, "{number}")
  for (at, mark) in @marks { pieces.insert(Int(at) % (pieces.size + 1), mark.text) }

  pieces.join("")
}

fn Spelling.write(self, listed: [(Text, Text)]) -> Text {
  entries = listed.map(((name, token)) => match self {
    :pairs => "{name}:{token}"
    :json => "{json.quote(token)}:{json.quote(name)}"
    :spaced_json => "\n  {json.quote(token)} : {json.quote(name)}"
    :escaped_json => "\"{token.char_list().map(c => `\u` + Int(c).hex(4)).join("")}\":\"{name}\""
  })

  match self {
    :pairs => entries.join(",")
    :json | :escaped_json => "\{{entries.join(",")}}"
    :spaced_json => " \{{entries.join(",")}\n}\n"
  }
}

test "the server answers every token in TOKENS, or else says why it won't start" (
  terminals: Terminals,
  spelling: Spelling,
) {
  listed = List.filled_by(terminals.size, i => (Text(terminals[i].name()), terminals[i].token(i)))
  with_no_server(() => {
    server =
      start_command(shlex.join(["TOKENS={spelling.write(listed)}", "--listen", "127.0.0.1:8090"]))
    exit_code = server.wait_for_exit(1s)
    is_listening = server.stdout() != ""
    if is_listening {
      for (_, token) in listed {
        expect send("desk", "{token} r1 ROOMS") == "r1 OK count=0 rooms="
      }
    } else {
      expect exit_code == 2 and count_writes_containing("") == 0
      expect server.stderr() == "error: TOKENS: a token needs at least 16 bytes and no spaces\n"
    }

    expect is_listening == listed.all(((_, token)) => token.size >= 16 and not token.has(' '))
  })
}
