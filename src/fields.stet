// The `key=value` words that follow a command. Reading a field removes it, so that whatever is
// left at the end can be refused, and a misspelled field is never ignored.
import ./names { Name }
import ./refusal { Refusal }

pub type Fields { unread: List<(Text, Text)> }

pub fn Fields.new(words: [Str]) -> Fields {
  var unread = List<(Text, Text)>()
  for word in words {
    (key, value) = word.cut('=')
    unread.push((key, value else fail Refusal.unknown_field))
  }

  Fields { unread }
}

// Reads a field that may be given any number of times. `parse` returns none for a bad value.
pub fn Fields.repeated<T: Owned>(edit self, key: Str, parse: fn(Str) -> T?) -> List<T> {
  var values = List<T>()
  for (given_key, text) in @unread {
    if given_key == key { values.push(parse(text) else fail Refusal.bad(key)) }
  }

  @unread.retain(((given_key, _)) => given_key != key)
  values
}

pub fn Fields.optional<T: Owned>(edit self, key: Str, parse: fn(Str) -> T?) -> T? {
  var values = @repeated(key, parse)
  if values.size > 1 { fail Refusal.bad(key) }
  values.pop()
}

pub fn Fields.required<T: Owned>(edit self, key: Str, parse: fn(Str) -> T?) -> T {
  @optional(key, parse) else fail Refusal.missing(key)
}

pub fn Fields.name(edit self, key: Str) -> Name { @required(key, text => Name.of(text)) }

pub fn Fields.check_all_read(self) {
  if not @unread.is_empty() { fail Refusal.unknown_field }
}
