import ./camp { from }
import ./commands
import ./state { State }

test "only the latest receipts are kept" {
  var receipts = Receipts.new()
  for i in 0..5 {
    receipts.add(from("desk"), "r{i}", Receipt("request {i}", "reply {i}"), limit: 3)
  }

  replies = List.filled_by(5, i => match receipts.earlier_use(from("desk"), "r{i}") {
    :by_token(receipt) => receipt.reply_to("request {i}")
    :by_terminal(_) => "shared"
    :unused => "forgotten"
  })

  expect replies == ["forgotten", "forgotten", "reply 2", "reply 3", "reply 4"]
  expect receipts.by_key.size() == 3 and receipts.by_number.size() == 3
}

// If it's run, this gets ERR no_such_room.
fn remove_room(edit state: State, sender: Sender, request: Str) -> Text {
  commands.run_once(edit state, sender, "c1", request, :remove_room("A"), 0)
}

test "a receipt that was saved by name is found under that name, and then follows its token" {
  var state = State.new()
  state.receipts.insert(("desk", "c1"), Receipt("old", "OK"), 3)
  expect remove_room(edit state, from("gate"), "old") == "ERR no_such_room"
  expect remove_room(edit state, from("desk"), "new") == "ERR id_reused"

  renamed = Sender { ..from("desk"), terminal: "reception" }
  expect remove_room(edit state, each(from("desk"), renamed), "old") == "OK"
}
