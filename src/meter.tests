import ./samples { cent_a_second, dime_a_minute, ticket_for, usual_terms }

fn meter_with(pot: Cents, allowance: Cents) -> Meter {
  var meter = Meter()
  meter.deposit(pot)
  for family in ["cruz", "vega"] {
    meter.set_allowance(family, allowance) catch _ { panic("nothing is held yet") }
  }

  meter
}

test "what a call didn't use goes back to the pot and the family" {
  var meter = meter_with(pot: 500, allowance: 100)
  meter.admit(ticket_for("ana", "cruz", cent_a_second), usual_terms)
  for elapsed in [0, 1_000, 1_000, 500] { meter.talk("ana", elapsed) }
  expect meter.pot == Fund { balance: 500, held: 41 }

  expect meter.settle("ana").charge() == 3
  expect meter.pot == Fund { balance: 497, held: 0 }
  expect meter.allowance("cruz") == Fund { balance: 97, held: 0 }
  expect meter.allowance("vega") == Fund { balance: 100, held: 0 }
}

test "a new call can't have the money for another's warning time" {
  var meter = meter_with(pot: 59, allowance: 100)
  meter.admit(ticket_for("ana", "cruz", cent_a_second), usual_terms)
  expect meter.admit(ticket_for("eva", "vega", cent_a_second), usual_terms) fails :pot_promised
  meter.admit(ticket_for("eva", "vega", dime_a_minute), usual_terms)
}

test "a family's calls share its allowance, and leave other families alone" {
  var meter = meter_with(pot: 500, allowance: 59)
  meter.admit(ticket_for("ana", "cruz", cent_a_second), usual_terms)
  expect meter.admit(
    ticket_for("luis", "cruz", cent_a_second),
    usual_terms,
  ) fails :allowance_promised
  meter.admit(ticket_for("eva", "vega", cent_a_second), usual_terms)
  expect meter.admit(ticket_for("noe", "rios", cent_a_second), usual_terms) fails :allowance_low
}

test "the treasurer can't take what a call holds" {
  var meter = meter_with(pot: 100, allowance: 100)
  meter.admit(ticket_for("ana", "cruz", cent_a_second), usual_terms)
  expect meter.withdraw(101) fails :pot_low
  expect meter.withdraw(71) fails :pot_promised
  expect meter.set_allowance("cruz", 29) fails :allowance_promised
  meter.withdraw(70)
  meter.set_allowance("cruz", 30)
}
