import ./camp { from }

test "only the latest receipts are kept" {
  var receipts = Receipts.new()
  for i in 0..5 {
    receipts.add(from("desk"), "r{i}", "request {i}", "reply {i}", limit: 3)
  }

  replies = List.filled_by(5, i => receipts.reply_to_repeat(from("desk"), "r{i}", "request {i}"))
  expect replies == [none, none, "reply 2", "reply 3", "reply 4"]
  expect receipts.by_key.size() == 3 and receipts.by_number.size() == 3
}

test "a receipt that was saved by name is found under that name, and then follows its token" {
  var receipts = Receipts.new()
  receipts.insert(("desk", "c1"), Receipt { request_hash: sha256.sha256("old"), reply: "OK" }, 3)
  expect receipts.reply_to_repeat(from("gate"), "c1", "old") is none
  expect receipts.reply_to_repeat(from("desk"), "c1", "new") == "ERR id_reused"

  renamed = Sender { ..from("desk"), terminal: "reception" }
  expect receipts.reply_to_repeat(each(from("desk"), renamed), "c1", "old") == "OK"
}
