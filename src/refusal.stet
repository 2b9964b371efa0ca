// Why a request was refused. The terminal gets "ERR" and this text.

pub type Refusal =
  | unknown_command
  | missing(field: Text)
  | bad(field: Text)  // It's malformed, out of range or given twice.
  | unknown_field
  | full(what: Text)

pub fn Refusal.reply(self) -> Text {
  match self {
    :unknown_command => "ERR unknown_command"
    :missing(field) => "ERR missing {field}"
    :bad(field) => "ERR bad {field}"
    :unknown_field => "ERR unknown_field"
    :full(what) => "ERR full {what}"
  }
}
