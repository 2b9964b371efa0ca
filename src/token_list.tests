import system { FakeEnv }

with Env = FakeEnv.new()

const good = "0123456789abcdef"

// Returns none if the setting is accepted.
fn complaint_about(setting: Str) -> Text? {
  Env.vars["TOKENS"] = setting
  _ = read() catch e { return "{e}" }
  none
}

test "a bad token is pointed out, even if something else is wrong with it" {
  setting =
    each("desk:", "desk: {good}", "desk:{good} ", "secret,gate:short", `{"short":"a","short":"b"}`)
  expect complaint_about(setting) == "TOKENS: a token needs at least 16 bytes and no spaces"
}

test "a setting that can't be read is refused, and isn't shown" {
  setting = each("", "secret", "desk:{good},", `{"secret":"desk"`, `{"secret":"desk"},`)
  expect complaint_about(setting) is some(complaint)
    and complaint.starts_with("TOKENS: it ")
    and not [good, "secret", "desk"].any(word => complaint.contains(word))
}

test "a token is all that follows the first colon" {
  expect complaint_about("desk:{good}:x") is none
  expect complaint_about("desk:a b:{good}") is not none
}
