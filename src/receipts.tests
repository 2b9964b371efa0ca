test "only the latest receipts are kept" {
  var receipts = Receipts.new()
  for i in 0..5 {
    receipts.add(("desk", "r{i}"), "request {i}", "reply {i}", limit: 3)
  }

  replies = List.filled_by(5, i => receipts.reply_to_repeat(("desk", "r{i}"), "request {i}"))
  expect replies == [none, none, "reply 2", "reply 3", "reply 4"]
  expect receipts.by_key.size() == 3 and receipts.by_number.size() == 3
}
