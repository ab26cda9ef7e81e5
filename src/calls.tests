import ./samples { cent_a_second, dime_a_minute, ticket_for, usual_terms }

fn answered(price: Price, available: Cents) -> Call {
  var call = Call(ticket_for("ana", "cruz", price), usual_terms)
  call.talk(0, available)
  call
}

test "a ringing call holds its warning time, and costs nothing" {
  var call = Call(ticket_for("ana", "cruz", cent_a_second), usual_terms)
  call.ring(1_000)
  expect (call.held, call.charge()) == (30, 0)
}

test "credit is reserved a slice at a time" {
  var call = answered(cent_a_second, 999), holds = List<Int>()
  for _ in 0..25 {
    call.talk(1_000, 999)
    holds.push_unique(call.held)
  }

  expect holds == [41, 52, 63]
  expect call.charge() == 25
}

test "the warning comes in time, and the last step is used in full" {
  var call = answered(dime_a_minute, 9)
  while not call.is_out_of_credit() { call.talk(700, 9) }
  expect (call.warned_at, call.talked, call.charge()) == (some(29_400), 60_000, 10)
}

test "more credit lifts a warning, and too little only lengthens it" {
  var call = answered(cent_a_second, 0)
  for _ in 0..10 { call.talk(1_000, 0) }
  call.talk(0, 5)
  expect (call.warned_at, call.time_left()) == (some(0), 25_000)
  call.talk(0, 6)
  expect (call.warned_at, call.time_left()) == (none, 31_000)
}
