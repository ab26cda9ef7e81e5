// Predicts when the pot and each allowance will run dry, if every call goes on and no other begins.
// A ringing call counts as if it were answered now.
import ./calls { Call }
import ./meter { Meter }
import ./names { Name }

const horizon_seconds = 7 * 24 * 3_600

// For how many more whole seconds each fund can pay. A fund has no entry, or none, if it outlasts
// the horizon.
pub data Forecast {
  pot: Int?,
  // The same, if the pot would cut calls off. It doesn't if it only empties as the allowances do.
  pot_cutoff: Int?,
  allowances: Map<Name, Int>,
}

data Spender { allowance: Int, calls: List<Call> }

pub fn Forecast.of(meter: Meter) -> Forecast {
  // A family's own forecast doesn't depend on another's allowance.
  claim every family: Name {
    result.allowances.get(family)
      == if calls_by_family(meter.calls).get(family) is some(its_calls) {
        allowance_lasts(its_calls, meter.allowance(family).balance)
      } else {
        none
      }
  }

  claim (result.pot, result.pot_cutoff) == pot_lasts(meter)

  var allowances = Map<Name, Int>()
  for family, its_calls in calls_by_family(meter.calls) {
    allowances[family] = allowance_lasts(its_calls, meter.allowance(family).balance) else continue
  }

  (pot, pot_cutoff) = pot_lasts(meter)
  Forecast { pot, pot_cutoff, allowances }
}

fn spenders_of(meter: Meter) -> List<Spender> {
  calls_by_family(meter.calls).map((family, its_calls) => Spender {
    allowance: meter.allowance(family).balance,
    calls: its_calls,
  })
}

fn calls_by_family(all: Map<Name, Call>) -> Map<Name, List<Call>> {
  claim every family, _ in result { all.values().any(call => call.ticket.family == family) }

  all.values().group_by(call => call.ticket.family)
}

fn allowance_lasts(its_calls: [Call], allowance: Int) -> Int? {
  last_second(seconds => bill_after(its_calls, seconds) <= allowance)
}

// Returns a Forecast's `pot` and `pot_cutoff`.
pub fn pot_lasts(meter: Meter) -> (Int?, Int?) {
  spenders = spenders_of(meter)
  cutoff = shared_fund_lasts(spenders, meter.pot.balance)
  (cutoff else empties_with_allowances(spenders, meter.pot.balance), cutoff)
}

// A family stops drawing on the pot once its own allowance is gone.
fn shared_fund_lasts(spenders: [Spender], pot: Int) -> Int? {
  last_second(seconds => {
    spenders.sum(spender => min(bill_after(spender.calls, seconds), spender.allowance)) <= pot
  })
}

// If the allowances that will run dry add up to exactly the pot, it lasts as long as the last does.
fn empties_with_allowances(spenders: [Spender], pot: Int) -> Int? {
  running_dry = spenders.filter(it => bill_after(it.calls, horizon_seconds) > it.allowance)
  if running_dry.sum(it => it.allowance) != pot { return none }
  running_dry.filter_map(it => allowance_lasts(it.calls, it.allowance)).max()
}

// How long a family's calls can go on, until one fund or the other runs dry.
pub fn Forecast.for_family(self, family: Name) -> Int? {
  own = @allowances.get(family) else return @pot_cutoff
  min(own, @pot_cutoff else own)
}

fn bill_after(its_calls: [Call], seconds: Int) -> Int {
  its_calls.sum(call => call.ticket.price.cost(call.talked + seconds * 1_000))
}

// Bills only grow with time, and the present is always paid for, so a binary search finds the last.
fn last_second(is_paid_for: fn(Int) -> Bool) -> Int? {
  if is_paid_for(horizon_seconds) { return none }
  var paid = 0, unpaid = horizon_seconds
  while unpaid - paid > 1 {
    middle = (paid + unpaid) / 2
    if is_paid_for(middle) { paid = middle } else { unpaid = middle }
  }

  paid
}

pub proof fn idle_family_is_no_spender(a: Meter, b: Meter, idle: Name) {
  require identical(a.calls, b.calls)
    and not a.calls.values().any(call => call.ticket.family == idle)
  require every family: Name { family == idle or a.allowance(family) == b.allowance(family) }
  claim if spenders_of(a) returns ours and spenders_of(b) returns theirs { identical(ours, theirs) }
}
