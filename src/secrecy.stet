// Proofs that a member isn't shown another family's allowance. Nothing calls these functions. Each
// works out a reply, changes someone else's allowance, and works out the reply again.
import ./calls { Terms, Ticket }
import ./forecast { Forecast }
import ./meter { Meter }
import ./names { Name }
import ./pricing { Cents }
import ./refusal { Refusal }
import ./replies

// The exception is the pot's forecast, which allows for the families that will run dry first. See
// the limits in README.md.
pub fn status_hides_allowance(edit meter: Meter, own: Name, other: Name, amount: Cents) -> Bool
    fails nothing {
  claim result

  if other == own { return true }
  before = replies.status(meter, [own])
  pot_lasted = Forecast.of(meter).pot.lasts
  meter.set_allowance(other, amount) catch _ { return true }
  replies.status(meter, [own]) == before or Forecast.of(meter).pot.lasts != pot_lasted
}

// Even that doesn't depend on a family that isn't in a call.
pub fn forecast_hides_idle_allowance(edit meter: Meter, other: Name, amount: Cents) -> Bool
    fails nothing {
  claim result

  if meter.calls.values().any(call => call.ticket.family == other) { return true }
  before = Forecast.of(meter).pot
  spec was = meter
  meter.set_allowance(other, amount) catch _ { return true }
  after = Forecast.of(meter).pot

  // The pot's forecast is worked out from the families that are in a call, and this one isn't.
  proof forecast.idle_family_is_no_spender(was, meter, other)
  after == before
}

pub fn refusal_hides_allowance(
  edit meter: Meter,
  ticket: Ticket,
  terms: Terms,
  other: Name,
  amount: Cents,
) -> Bool fails nothing {
  claim result

  if other == ticket.family { return true }
  before = refusal_of(meter, ticket, terms)
  meter.set_allowance(other, amount) catch _ { return true }
  refusal_of(meter, ticket, terms) == before
}

fn refusal_of(meter: Meter, ticket: Ticket, terms: Terms) -> Refusal? {
  if meter.calls.has(ticket.member) { return :in_call }
  var trial = copy meter
  trial.admit(ticket, terms) catch reason { return reason }
  none
}
