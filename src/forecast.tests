import ./pricing { Cents, Price }
import ./samples { cent_a_second, dime_a_minute, ticket_for, usual_terms }

fn two_calls(pot: Cents, cruz: Cents, vega: Cents, price: Price) -> Forecast {
  var meter = Meter()
  meter.deposit(pot)
  for (member, family, allowance) in [("ana", "cruz", cruz), ("eva", "vega", vega)] {
    meter.set_allowance(family, allowance)
    meter.admit(ticket_for(member, family, price), usual_terms)
  }

  Forecast.of(meter)
}

test "the pot lasts longer once a family has run dry" {
  forecast = two_calls(pot: 500, cruz: 100, vega: 900, price: cent_a_second)
  expect (forecast.pot, forecast.allowances.get("vega")) == (some(400), some(900))
  expect ["cruz", "vega"].map(family => forecast.for_family(family)) == [some(100), some(400)]
}

test "money that can't buy the next steps adds no time" {
  expect two_calls(pot: 59, cruz: 900, vega: 900, price: dime_a_minute).pot == 120
}

test "a fund that nothing can drain has no forecast" {
  expect two_calls(pot: 500, cruz: 100, vega: 100, price: cent_a_second).pot is none
  free = Price { ..cent_a_second, per_minute: 0 }
  expect two_calls(pot: 0, cruz: 0, vega: 0, price: free).for_family("cruz") is none
  expect Forecast.of(Meter()).pot is none
}
