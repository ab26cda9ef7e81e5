// The pot, the families' allowances, and the calls that hold credit from them. Other modules can't
// write these fields, so the claims here cover every path to the money.
import ./calls { Call, Terms, Tick, Ticket }
import ./names { Name }
import ./pricing { exact_cost, Cents }
import ./refusal { Refusal }

// The pot, or one family's allowance. The balance only falls when a call ends, and until then the
// call's reservation is part of `held`.
pub data Fund { balance: Cents = 0, held: Cents = 0 }

pub fn Fund.free(self) -> Int { @balance - @held }

pub type Meter {
  pub readonly pot: Fund,
  pub readonly allowances: Map<Name, Fund> = Map(),
  pub readonly calls: Map<Name, Call> = Map(),  // By the member who dialed.
}
  // **The pot** covers what all the calls hold, and nothing else is held.
  claim @pot.held == @calls.values().sum(call => call.held) and @pot.held <= @pot.balance

  // **Each allowance** does the same for its family's calls.
  claim every family: Name {
    allowance_in(@allowances, family).held == held_by(@calls, family)
      and allowance_in(@allowances, family).held <= allowance_in(@allowances, family).balance
  }

  // **The price and the warning time** that a call was dialed with stay with it.
  claim every method {
    every member: Name {
      if (old @calls).get(member) is some(was) and @calls.get(member) is some(call) {
        call.ticket == was.ticket and call.terms == was.terms
      }
    }
  }

fn allowance_in(allowances: Map<Name, Fund>, family: Name) -> Fund {
  allowances.get(family) else Fund {}
}

spec fn held_by(all: Map<Name, Call>, family: Name) -> Int {
  all.values().sum(call => if call.ticket.family == family { call.held } else { 0 })
}

pub fn Meter.new() -> Meter { Meter { pot: Fund {} } }

// A family has nothing to spend until it's given an allowance.
pub fn Meter.allowance(self, family: Name) -> Fund { allowance_in(@allowances, family) }

// ## The treasurer's changes

pub fn Meter.deposit(edit self, amount: Cents) {
  claim @pot.balance == old @pot.balance + amount
  claim identical(@calls, old @calls) and identical(@allowances, old @allowances)

  @pot.balance += amount
}

pub fn Meter.withdraw(edit self, amount: Cents) {
  claim succeeds == (amount <= old @pot.balance - old @pot.held)
  claim @pot.balance == old @pot.balance - if succeeds { amount } else { 0 }
  claim identical(@calls, old @calls) and identical(@allowances, old @allowances)

  if amount > @pot.balance { fail Refusal.pot_low }
  if amount > @pot.free() { fail Refusal.pot_promised }
  @pot.balance -= amount
}

pub fn Meter.set_allowance(edit self, family: Name, amount: Cents) {
  claim succeeds == (amount >= (old self).allowance(family).held)
  claim if succeeds { @allowance(family).balance == amount }
  claim every other: Name {
    other == family or @allowance(other) == (old self).allowance(other)
  }

  claim identical(@calls, old @calls) and @pot == old @pot

  held = @allowance(family).held
  if amount < held { fail Refusal.allowance_promised }
  @allowances[family] = Fund { balance: amount, held }
}

// ## Calls

// Why the call's warning time can't be paid for now.
pub fn Meter.refusal(self, ticket: Ticket, terms: Terms) -> Refusal? {
  needed = ticket.price.cost(terms.warning)
  allowance = @allowance(ticket.family)
  if needed > @pot.balance { return :pot_low }
  if needed > allowance.balance { return :allowance_low }
  if needed > @pot.free() { return :pot_promised }
  if needed > allowance.free() { return :allowance_promised }
  none
}

// A copy in which the warned calls have taken the credit that came since they last moved. That's
// how a new call would find the meter.
pub fn Meter.after_top_ups(self) -> Meter {
  var trial = copy self
  for member, call in @calls {
    if call.warned_at is not none { trial.talk(member, 0) }
  }

  trial
}

pub fn Meter.admit(edit self, ticket: Ticket, terms: Terms) {
  proved require not @calls.has(ticket.member)
  spec needed = exact_cost(ticket.price, terms.warning)

  // **New calls.** One is let in exactly when its own warning time can be paid for without the
  // money that other calls hold for theirs.
  claim succeeds
    == (needed <= old @pot.balance - old @pot.held
      and needed <= (old self).allowance(ticket.family).free())
  claim if succeeds {
    @calls.get(ticket.member) is some(call)
      and call.ticket == ticket
      and call.terms == terms
      and not call.is_answered
  }

  claim if fails { identical(self, old self) }
  claim leaves_other_calls(old self, self, ticket.member) and keeps_balances(old self, self)

  if @refusal(ticket, terms) is some(reason) { fail reason }
  call = Call(ticket, terms)
  allowance = @allowance(ticket.family)
  @pot.held += call.held
  @allowances[ticket.family] = Fund { ..allowance, held: allowance.held + call.held }
  @calls[ticket.member] = call
}

pub fn Meter.ring(edit self, member: Name, elapsed: Tick) {
  require @calls.has(member)
  claim leaves_other_calls(old self, self, member) and keeps_balances(old self, self)
  claim @calls.get(member) is some(call) and call.has_rung((old @calls)[member], elapsed)

  @calls[member].ring(elapsed)
}

// Moves a call's clock, and reserves another slice if it needs one. The first use is the answer.
pub fn Meter.talk(edit self, member: Name, elapsed: Tick) {
  require @calls.has(member)
  claim leaves_other_calls(old self, self, member) and keeps_balances(old self, self)
  claim @calls.get(member) is some(call) and call.has_talked((old @calls)[member], elapsed)

  // A call is only warned if the pot or the allowance has too little free for its next step.
  claim if @calls.get(member) is some(call) and call.warned_at is not none {
    exact_cost(call.ticket.price, call.funded + 1) - call.held
      > min(@pot.free(), @allowance(call.ticket.family).free())
  }

  var call = @calls[member]
  family = call.ticket.family
  allowance = @allowance(family)
  held_before = call.held
  call.talk(elapsed, min(@pot.free(), allowance.free()))

  reserved = call.held - held_before
  @pot.held += reserved
  @allowances[family] = Fund { ..allowance, held: allowance.held + reserved }
  @calls[member] = call
}

// Charges for a call, and returns it as it was when it ended.
pub fn Meter.settle(edit self, member: Name) -> Call {
  require @calls.has(member)
  claim result == (old @calls)[member] and not @calls.has(member)
  claim leaves_other_calls(old self, self, member)

  // **Settling.** The pot and the family pay the charge, and get back the rest of the reservation.
  claim is_settled(old @pot, @pot, result)
  claim every family: Name {
    if family == result.ticket.family {
      is_settled((old self).allowance(family), @allowance(family), result)
    } else {
      @allowance(family) == (old self).allowance(family)
    }
  }

  call = @calls[member]
  allowance = @allowance(call.ticket.family)
  charge = call.charge()
  @pot = Fund { balance: @pot.balance - charge, held: @pot.held - call.held }
  @allowances[call.ticket.family] = Fund {
    balance: allowance.balance - charge,
    held: allowance.held - call.held,
  }

  _ = @calls.swap_remove(member)
  call
}

spec fn is_settled(before: Fund, after: Fund, call: Call) -> Bool {
  owed = if call.is_answered { exact_cost(call.ticket.price, call.talked) } else { 0 }
  after.balance == before.balance - owed
    and after.balance - after.held == before.balance - before.held + (call.held - owed)
}

spec fn leaves_other_calls(before: Meter, after: Meter, member: Name) -> Bool {
  every other: Name {
    other == member or after.calls.get(other) == before.calls.get(other)
  }
}

spec fn keeps_balances(before: Meter, after: Meter) -> Bool {
  after.pot.balance == before.pot.balance and every family: Name {
    after.allowance(family).balance == before.allowance(family).balance
  }
}

// ## The harm that all this is to prevent

// If every call went on for all the time that it has been promised, the pot could pay for them all.
pub proof fn every_promise_can_be_kept(meter: Meter) {
  claim meter.calls.values().sum(call => exact_cost(call.ticket.price, call.funded))
    <= meter.pot.balance
}

// Once the phones are quiet, not a cent is left reserved.
pub proof fn nothing_stays_held(meter: Meter, family: Name) {
  require meter.calls.is_empty()
  claim meter.pot.held == 0 and meter.allowance(family).held == 0
}
