// The name of a room, a worker or a request. It's one word, so it can go into a reply as it is.
pub type Name = Text where is_name(it)

fn is_name(text: Str) -> Bool {
  1 <= text.size <= 40
    and text.bytes.all(c => c is 'a'..='z' | 'A'..='Z' | '0'..='9' | '-' | '_' | '.')
}
