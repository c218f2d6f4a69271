test "an outbox holds 64 KB, and after that only the news that it's over" {
  var outboxes = Outboxes(), tx = Tx.for_test()
  outboxes.open(7)
  full = "x".repeat(65_536)
  outboxes.add(edit tx, 7, full)
  expect outboxes.collect(7) == Outbox { text: full, is_last: false }

  for text in [full, "y", "z"] { outboxes.add(edit tx, 7, text) }
  expect outboxes.collect(7) == Outbox { text: "{full}You fell too far behind.\n", is_last: true }
}
