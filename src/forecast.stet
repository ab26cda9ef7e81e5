// Predicts when the pot and each allowance will run dry, if every call goes on and no other begins.
// A ringing call counts as if it were answered now.
import ./calls { Call }
import ./meter { Meter }
import ./names { Name }

const horizon_seconds = 7 * 24 * 3_600

// For how many more whole seconds each fund can pay. A fund has no entry, or none, if it outlasts
// the horizon.
pub data Forecast { pot: Int?, allowances: Map<Name, Int> }

data Spender { family: Name, allowance: Int, calls: List<Call> }

pub fn Forecast.of(meter: Meter) -> Forecast {
  spenders = meter.calls.values().group_by(call => call.ticket.family).map((family, its_calls) => {
    Spender { family, allowance: meter.allowance(family).balance, calls: its_calls }
  })

  var allowances = Map<Name, Int>()
  for spender in spenders {
    lasts = last_second(seconds => spender.bill_after(seconds) <= spender.allowance) else continue
    allowances[spender.family] = lasts
  }

  // A family stops drawing on the pot once its own allowance is gone.
  pot = last_second(seconds => {
    spenders.sum(spender => min(spender.bill_after(seconds), spender.allowance))
      <= meter.pot.balance
  })

  Forecast { pot, allowances }
}

// How long a family's calls can go on, until one fund or the other runs dry.
pub fn Forecast.for_family(self, family: Name) -> Int? {
  own = @allowances.get(family) else return @pot
  min(own, @pot else own)
}

fn Spender.bill_after(self, seconds: Int) -> Int {
  @calls.sum(call => call.ticket.price.cost(call.talked + seconds * 1_000))
}

// Bills only grow with time, and the present is always paid for, so a binary search finds the last.
fn last_second(is_paid_for: fn(Int) -> Bool) -> Int? {
  if is_paid_for(horizon_seconds) { return none }
  var paid = 0, unpaid = horizon_seconds
  while unpaid - paid > 1 {
    middle = (paid + unpaid) / 2
    if is_paid_for(middle) { paid = middle } else { unpaid = middle }
  }

  paid
}
