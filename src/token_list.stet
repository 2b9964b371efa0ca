// Reads the setting TOKENS, which lists each terminal's name and token.
import codec
import json
import settings
import sha256
import server/auth
import server/config

// Nothing slows down guesses, so a token that's short enough to guess is never accepted.
pub const min_token_size = 16

// `names` gives the name of each token's terminal, by the token's hash.
pub data Terminals { tokens: config.Tokens, names: Map<Text, Text> }

// This stands for a token in the saved data.
pub fn hash(token: Str) -> Text { codec.hex(sha256.sha256(token)) }

// Fails if a terminal could never be answered. The failure shows no token, and no name either,
// since the two may have been swapped.
pub fn read() -> Terminals {
  claim if succeeds {
    settings.secret("TOKENS") returned none or any settings.secret(name) returned some(setting) {
      name == "TOKENS" and tokens_in(setting.expose()).all(token => is_usable(token))
    }
  }

  // config.Tokens only keeps hashes, so the tokens are checked in the setting's text.
  listed = settings.secret("TOKENS").map(setting => tokens_in(setting.expose())) else []
  if not listed.all(is_usable) {
    fail config.invalid("TOKENS", "a token needs at least 16 bytes and no spaces")
  }

  tokens = config.tokens_from_env("TOKENS")
  names =
    listed.filter_map(token => (hash(token), (try auth.verify_token_text(token, tokens)).subject))
  Terminals { tokens, names: Map.of_pairs(names) }
}

fn is_usable(token: Str) -> Bool {
  claim result == (token.size >= 16 and not token.has(' '))

  // A datagram's token ends at its first space, and a usable one is never cut short there.
  claim every rest: Text {
    if result { "{token} {rest}".bytes.cut(' ').0 == token.bytes }
  }

  token.size >= min_token_size and not token.has(' ')
}

// The setting is `NAME:TOKEN,…` or `{"TOKEN":"NAME",…}`. This skips whatever is neither, which
// config.tokens_from_env refuses.
fn tokens_in(setting: Str) -> List<Text> {
  if not setting.trim_start().starts_with("\{") {
    return setting.split(',').filter_map(pair => Text(try pair.cut(':').1))
  }

  {
    object = json.parse_with(setting, json.Options { allow_duplicates: true })
    object.root().entries().map(member => Text(member.name))
  } catch json.Error(_) {
    []
  }
}
