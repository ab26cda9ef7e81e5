// Predicts when the pot and each allowance will run dry, if every call goes on and no other begins.
// A ringing call counts as if it were answered now.
import ./calls { Call }
import ./meter { Meter }
import ./names { Name }

const horizon_seconds = 7 * 24 * 3_600

// For how many more whole seconds each fund can pay. A time is none, or has no entry, if it's
// beyond the horizon.
pub data Forecast { pot: PotForecast, allowances: Map<Name, Int> }

pub data PotForecast {
  lasts: Int?,   // Until the pot runs dry. STATUS shows this.
  cutoff: Int?,  // Until it fails a call that an allowance could still pay for. Callers get this.
}

// A family that's in a call, and how long its allowance lasts.
data Spender { family: Name, calls: List<Call>, allowance: Int, lasts: Int? }

pub fn Forecast.of(meter: Meter) -> Forecast {
  // A family's own forecast doesn't depend on another's allowance.
  claim every family: Name {
    result.allowances.get(family)
      == if calls_by_family(meter.calls).get(family) is some(its_calls) {
        allowance_lasts(its_calls, meter.allowance(family).balance)
      } else {
        none
      }
  }

  claim result.pot == pot_forecast(spenders_of(meter), meter.pot.balance)

  spenders = spenders_of(meter)
  var allowances = Map<Name, Int>()
  for done, spender in spenders {
    invariant every family: Name {
      allowances.get(family)
        == if spenders[..done].any(it => it.family == family) {
          allowance_lasts(calls_by_family(meter.calls)[family], meter.allowance(family).balance)
        } else {
          none
        }
    }

    allowances[spender.family] = spender.lasts else continue
  }

  Forecast { pot: pot_forecast(spenders, meter.pot.balance), allowances }
}

fn spenders_of(meter: Meter) -> List<Spender> {
  calls_by_family(meter.calls).map((family, its_calls) => {
    allowance = meter.allowance(family).balance
    Spender { family, calls: its_calls, allowance, lasts: allowance_lasts(its_calls, allowance) }
  })
}

fn calls_by_family(all: Map<Name, Call>) -> Map<Name, List<Call>> {
  claim every family, _ in result { all.values().any(call => call.ticket.family == family) }

  all.values().group_by(call => call.ticket.family)
}

fn allowance_lasts(its_calls: [Call], allowance: Int) -> Int? {
  last_second(seconds => bill_after(its_calls, seconds) <= allowance)
}

fn pot_forecast(spenders: [Spender], pot: Int) -> PotForecast {
  // A family stops drawing on the pot once its own allowance is gone.
  cutoff = last_second(seconds => {
    spenders.sum(spender => min(bill_after(spender.calls, seconds), spender.allowance)) <= pot
  })

  PotForecast { lasts: cutoff else empties_with_allowances(spenders, pot), cutoff }
}

// If the allowances that will run dry add up to exactly the pot, it lasts as long as the last does.
fn empties_with_allowances(spenders: [Spender], pot: Int) -> Int? {
  if spenders.sum(it => if it.lasts is none { 0 } else { it.allowance }) != pot { return none }
  spenders.filter_map(it => it.lasts).max()
}

// How long a family's calls can go on, until one fund or the other runs dry.
pub fn Forecast.for_family(self, family: Name) -> Int? {
  own = @allowances.get(family) else return @pot.cutoff
  min(own, @pot.cutoff else own)
}

fn bill_after(its_calls: [Call], seconds: Int) -> Int {
  its_calls.sum(call => call.ticket.price.cost(call.talked + seconds * 1_000))
}

// Bills only grow with time, and the present is always paid for, so a binary search finds the last.
fn last_second(is_paid_for: fn(Int) -> Bool) -> Int? {
  if is_paid_for(horizon_seconds) { return none }
  var paid = 0, unpaid = horizon_seconds
  while unpaid - paid > 1 {
    middle = (paid + unpaid) / 2
    if is_paid_for(middle) { paid = middle } else { unpaid = middle }
  }

  paid
}

pub proof fn idle_family_is_no_spender(a: Meter, b: Meter, idle: Name) {
  require identical(a.calls, b.calls)
    and not a.calls.values().any(call => call.ticket.family == idle)
  require every family: Name { family == idle or a.allowance(family) == b.allowance(family) }
  claim if spenders_of(a) returns ours and spenders_of(b) returns theirs { identical(ours, theirs) }
}
