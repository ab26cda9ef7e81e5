import ./pricing { Cents, Price }
import ./samples { cent_a_second, dime_a_minute, ticket_for, usual_terms }

fn two_calls(pot: Cents, cruz: Cents, vega: Cents, price: Price) -> Forecast {
  var meter = Meter()
  meter.deposit(pot)
  for (member, family, allowance) in [("ana", "cruz", cruz), ("eva", "vega", vega)] {
    meter.set_allowance(family, allowance)
    meter.admit(ticket_for(member, family, price), usual_terms)
  }

  Forecast.of(meter)
}

test "the pot lasts longer once a family has run dry" {
  forecast = two_calls(pot: 500, cruz: 100, vega: 900, price: cent_a_second)
  expect (forecast.pot.lasts, forecast.allowances.get("vega")) == (some(400), some(900))
  expect ["cruz", "vega"].map(family => forecast.for_family(family)) == [some(100), some(400)]
}

test "money that can't buy the next steps adds no time" {
  expect two_calls(pot: 59, cruz: 900, vega: 900, price: dime_a_minute).pot.lasts == 120
}

test "a fund that nothing can drain has no forecast" {
  expect two_calls(pot: 500, cruz: 100, vega: 100, price: cent_a_second).pot.lasts is none
  free = Price { ..cent_a_second, per_minute: 0 }
  expect two_calls(pot: 0, cruz: 0, vega: 0, price: free).for_family("cruz") is none
  expect Forecast.of(Meter()).pot.lasts is none
}

table Rate  | price: Price {
  by_second | cent_a_second
  by_minute | dime_a_minute
  free      | Price { ..cent_a_second, per_minute: 0 }
}

type Allowance = Int where 30 <= it <= 60  // Each covers a call's warning time.
type Margin = Int where -2 <= it <= 2
type Callers = List<(Rate, Allowance)> where it.size <= 4

// Each caller has a family of their own. The pot is within a few cents of what they can spend.
test "the pot has a forecast whenever the calls would empty it, and a tie cuts nobody short" (
  callers: Callers,
  margin: Margin,
) {
  paying = callers.filter(((rate, _)) => rate is not :free)
  pot = max(paying.sum(((_, allowance)) => allowance) + margin, 30 * paying.size)
  var meter = Meter()
  meter.deposit(pot)
  meter.set_allowance("idle", 7)
  families = List.filled_by(callers.size, i => Name("family-{i}"))
  for i, (rate, allowance) in callers {
    meter.set_allowance(families[i], allowance)
    meter.admit(ticket_for(families[i], families[i], rate.price), usual_terms)
  }

  // Watch the seconds pass, until every family that pays has run dry.
  var pot_lasts: Int? = none, own = Map<Name, Int>(), spent = 0
  for second in 0..400 {
    spent = 0
    for i, (rate, allowance) in callers {
      bill = rate.price.cost((second + 1) * 1_000)
      if bill > allowance and not own.has(families[i]) { own[families[i]] = second }
      spent += min(bill, allowance)
    }

    if spent > pot { pot_lasts = pot_lasts else second }
  }

  forecast = Forecast.of(meter)
  expect forecast.allowances == own
  expect forecast.pot.lasts == if spent == pot { own.values().max() } else { pot_lasts }
  for family in families {
    limits = [own.get(family), pot_lasts].filter_map(limit => limit)
    expect forecast.for_family(family) == limits.min()
  }
}
