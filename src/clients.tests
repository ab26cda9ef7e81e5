import fake_net

with fake_net

test "a client that falls too far behind is told so, and nothing after" {
  var all = Clients(), tx = Tx.for_test()
  session = all.open(edit tx, "5201", net.listen("127.0.0.1", 7_000).id())
  for _ in 0..30_000 { all.tell(edit tx, "5201", :ring("ana")) }
  outbox = all.take_outbox(session)
  expect outbox.is_last and outbox.text.ends_with("RING ana\nBYE slow\n")
}

test "a new connection gets just the ends of turns that no earlier one was sent" {
  var all = Clients(), tx = Tx.for_test()
  socket = net.listen("127.0.0.1", 7_000).id()
  var session = all.open(edit tx, "ana", socket)
  all.tell(edit tx, "ana", :missed("5202"))
  _ = all.take_outbox(session)

  unsent: List<Notice> = [
    :skipped("5201", :offline),
    :hear("MISSED 5301"),
    :turn("5201", 3_000),
    :missed("5201"),
  ]
  for notice in unsent { all.tell(edit tx, "ana", notice) }
  for _ in 0..each(1, 2) { session = all.open(edit tx, "ana", socket) }
  expect all.take_outbox(session).text == "SKIPPED 5201 offline\nMISSED 5201\n"
}
