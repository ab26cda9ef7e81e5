import fake_net

with fake_net

test "a client that falls too far behind is told so, and nothing after" {
  var all = Clients(), tx = Tx.for_test()
  session = all.open(edit tx, "5201", net.listen("127.0.0.1", 7_000).id())
  for _ in 0..30_000 { all.tell(edit tx, "5201", "RING ana") }
  outbox = all.take_outbox(session)
  expect outbox.is_last and outbox.text.ends_with("RING ana\nBYE slow\n")
}
