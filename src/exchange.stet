// Connects calls, runs their clocks and ends them. Nothing here waits or uses a port: what has to
// be said or recorded is left for `take_output`.
import ./announcer { Announcer, Belief }
import ./calls { Call, Terms, Tick, Ticket }
import ./entries { Amount, Bill, Ending, Parting, Payment }
import ./forecast { Forecast }
import ./meter { Meter }
import ./names { no_name_is_a_number, Name, Number }
import ./notices { Message }
import ./pricing { Millis }
import ./refusal { Refusal }
import ./warnings { is_short, Standing }

const forecast_interval = 1_000

pub data Policy { terms: Terms, ring_time: Millis, treasurers: List<Name> }

pub data Output {
  messages: List<Message>,
  bills: List<Bill>,
  released_phones: List<Number>,  // Those whose call has ended, though they didn't end it.
}

pub type Exchange {
  pub readonly meter: Meter,
  policy: Policy,
  caller_of: Map<Number, Name> = Map(),  // The member that each busy phone is in a call with.
  since_forecast: Millis = 0,
  // When each member was last told that their call would end.
  told_end: Map<Name, Millis?> = Map(),
  announcer: Announcer,
  bills: List<Bill> = [],
  released_phones: List<Number> = [],
}
  // **No calls are crossed.** A phone is busy exactly when it's in a call, and it's in only one.
  claim every member: Name {
    if @meter.calls.get(member) is some(call) {
      call.ticket.member == member and @caller_of.get(call.ticket.phone) == member
    }
  }

  claim every phone: Number {
    if @caller_of.get(phone) is some(member) { @meter.calls.get(member)?.ticket.phone == phone }
  }

  // **Both ends know** whether their call is connected, and whether it's under warning.
  claim every member: Name {
    if @meter.calls.get(member) is some(call) {
      call.terms == @policy.terms and both_know(@announcer, call, @announcer.now())
    } else {
      @announcer.belief(member) is :not_connected
    }
  }

  claim every phone: Number {
    @caller_of.has(phone) or @announcer.belief(phone) is :not_connected
  }

  // Warnings are timed by the ticks alone, against the time that the association chose.
  claim @announcer.warning_time() == @policy.terms.warning
  claim every method except [tick] { @announcer.now() == (old @announcer).now() }

  // **One bill** is written for each answered call, as it ends, and for nothing else.
  claim every method except [take_output, answer, connect] { bills_each_call(old self, self) }

  // **The bills** add up to just what the pot and each allowance have paid.
  claim every method except [take_output, pay] { @pot_with_bills() == (old self).pot_with_bills() }
  claim every method except [take_output, allow] { bills_each_family(old self, self) }

// The member's bills that haven't been taken yet, and the one that their call is running up.
spec fn Exchange.bills_due(self, member: Name) -> Int {
  is_talking = @meter.calls.get(member) is some(call) and call.is_answered
  @bills.count(bill => bill.ticket.member == member) + if is_talking { 1 } else { 0 }
}

spec fn bills_each_call(before: Exchange, after: Exchange) -> Bool {
  every member: Name { after.bills_due(member) == before.bills_due(member) }
}

spec fn Exchange.pot_with_bills(self) -> Int {
  @meter.pot.balance + @bills.sum(bill => bill.charge)
}

spec fn Exchange.allowance_with_bills(self, family: Name) -> Int {
  @meter.allowance(family).balance
    + @bills.sum(bill => if bill.ticket.family == family { bill.charge } else { 0 })
}

spec fn bills_each_family(before: Exchange, after: Exchange) -> Bool {
  every family: Name {
    after.allowance_with_bills(family) == before.allowance_with_bills(family)
  }
}

spec fn both_know(told: Announcer, call: Call, now: Int) -> Bool {
  fits(told.belief(call.ticket.member), call, now)
    and told.belief(call.ticket.phone) == told.belief(call.ticket.member)
}

// A warning was given no later than the call counts it from, and promised no more than is paid for.
spec fn fits(belief: Belief, call: Call, now: Int) -> Bool {
  match belief {
    :not_connected => not call.is_answered
    :talking => call.is_answered and call.warned_at is none
    :warned(since, cutoff, _) => call.warned_at is some(start)
      and now - since >= call.talked - start
      and cutoff - now <= call.funded - call.talked
  }
}

pub fn Exchange.new(take meter: Meter, take policy: Policy) -> Exchange {
  proved require meter.calls.is_empty()

  Exchange { meter, announcer: Announcer(policy.terms.warning), policy }
}

pub fn Exchange.take_output(edit self) -> Output {
  claim result.messages == old @announcer.messages and @announcer.messages.is_empty()
  claim result.bills == old @bills and @bills.is_empty()
  claim identical(@meter, old @meter)

  Output {
    messages: @announcer.take_messages(),
    bills: replace(edit @bills, []),
    released_phones: replace(edit @released_phones, []),
  }
}

// The call that a member or a phone is in. Names and numbers can't be confused, since only a number
// starts with a digit.
pub fn Exchange.call_of(self, party: Str) -> read Call? {
  claim if result is some(call) {
    @meter.calls.get(call.ticket.member) == call and call.ticket.has_end(party)
  }

  claim every member: Name {
    if @meter.calls.get(member) is some(call) and call.ticket.has_end(party) { result == call }
  }

  if Number.of(party) is some(phone) { return @meter.calls.get(try @caller_of.get(phone)) }
  @meter.calls.get(try Name.of(party))
}

pub fn Exchange.is_busy(self, phone: Number) -> Bool { @caller_of.has(phone) }

// Who hears this party. Nobody does until the call is answered.
pub fn Exchange.other_end(self, party: Str) -> Text? {
  // **Only the other end** of a connected call hears, and it always does.
  claim if result is some(hearer) {
    @call_of(party) is some(call)
      and call.is_answered
      and call.ticket.has_end(hearer)
      and hearer != party
  }

  claim if @call_of(party) is some(call) and call.is_answered { result is not none }

  call = try @call_of(party)
  if not call.is_answered { return none }
  if party == call.ticket.member { call.ticket.phone } else { call.ticket.member }
}

// What each answered call would be billed if the relay got no further.
pub fn Exchange.open_bills(self) -> List<Bill> {
  claim result.size == @meter.calls.values().count(call => call.is_answered)

  @meter.calls.values()
    .filter_map(call => if call.is_answered { Bill.of(call, :interrupted) } else { none })
}

// ## Requests

// This is only refused for want of money. dialing.stet has the other reasons.
pub fn Exchange.dial(edit self, ticket: Ticket) {
  proved require not @meter.calls.has(ticket.member) and not @is_busy(ticket.phone)
  claim if succeeds { @meter.calls.get(ticket.member)?.ticket == ticket }

  @tick(0)  // Credit that has come since the last tick goes to the warned calls first.
  @meter.admit(ticket, @policy.terms)
  @caller_of[ticket.phone] = ticket.member
  @announcer.tell(ticket.phone, :ring(ticket.member))
}

pub fn Exchange.answer(edit self, phone: Str) {
  // The call that this phone was ringing for now owes a bill.
  claim every member: Name {
    is_answered_now = succeeds and (old @meter).calls.get(member)?.ticket.phone == phone
    @bills_due(member) == (old self).bills_due(member) + if is_answered_now { 1 } else { 0 }
  }

  call = @call_of(phone) else fail Refusal.no_call
  if call.is_answered { fail Refusal.in_call }
  ticket = call.ticket
  if ticket.phone != phone { fail Refusal.no_call }
  @connect(ticket.member)
}

fn Exchange.connect(edit self, member: Name) {
  proved require @meter.calls.get(member) is some(call) and not call.is_answered
  claim leaves_others(old self, self, member)
  claim every other: Name {
    @bills_due(other) == (old self).bills_due(other) + if other == member { 1 } else { 0 }
  }

  claim before warnings.update(treasurers: told) { told == (old @policy).treasurers }

  proof no_other_call_shares_an_end(self, member)
  was = Standing.of(@meter.calls[member])
  @announcer.tell_both(@meter.calls[member].ticket, :connected)
  @meter.talk(member, 0)
  warnings.update(edit @announcer, @meter, @meter.calls[member], was, @policy.treasurers)
}

// Returns false if the party isn't in a call.
pub fn Exchange.hang_up(edit self, party: Str, ending: Parting) -> Bool {
  // It ends the party's own call, and no other.
  claim every member: Name {
    if (old @meter).calls.get(member) is some(call) {
      @meter.calls.get(member) == if call.ticket.has_end(party) { none } else { some(call) }
    }
  }

  member = @call_of(party)?.ticket.member else return false
  @end(member, ending, is_by_phone: party != member)
  true
}

// ## The treasurer's changes

pub fn Exchange.pay(edit self, payment: Payment) {
  spec change = if payment.direction is :deposit { payment.amount } else { -payment.amount }
  claim @pot_with_bills() == (old self).pot_with_bills() + if succeeds { change } else { 0 }

  match payment.direction {
    :deposit => @meter.deposit(payment.amount)
    :withdrawal => @meter.withdraw(payment.amount)
  }
}

pub fn Exchange.allow(edit self, family: Name, amount: Amount) {
  claim if succeeds { @meter.allowance(family).balance == amount }
  claim every other: Name {
    other == family or @allowance_with_bills(other) == (old self).allowance_with_bills(other)
  }

  @meter.set_allowance(family, amount)
}

// ## Time

pub fn Exchange.tick(edit self, elapsed: Tick) {
  claim @announcer.now() == (old @announcer).now() + elapsed

  // Every call that goes on has been metered for just that long.
  claim every member: Name { was_metered(old self, self, member, elapsed) }

  // Time alone only ends a call that nobody answered, or one that has had its warning.
  claim before Announcer.tell(_, _, notice) {
    if notice is :ended(ending) { ending is :no_answer | :out_of_credit }
  }

  @announcer.pass_time(elapsed)
  members = @meter.calls.keys()
  for done, member in members {
    invariant @announcer.now() == (old @announcer).now() + elapsed
    invariant bills_each_call(old self, self) and bills_each_family(old self, self)
    invariant @pot_with_bills() == (old self).pot_with_bills()
    invariant every other: Name {
      members[done..].has(other) or was_metered(old self, self, other, elapsed)
    }

    invariant every i in done..members.size {
      @meter.calls.get(members[i]) is some(call)
        and (old @meter).calls.get(members[i]) == call
        and both_know(@announcer, call, @announcer.now() - elapsed)
    }

    if @meter.calls[member].is_answered { @talk(member, elapsed) } else { @ring(member, elapsed) }
  }

  @since_forecast += elapsed
  if @since_forecast >= forecast_interval {
    @since_forecast = 0
    @send_forecasts()
  }
}

fn Exchange.ring(edit self, member: Name, elapsed: Tick) {
  proved require @meter.calls.get(member) is some(call) and not call.is_answered
  claim leaves_others(old self, self, member) and was_metered(old self, self, member, elapsed)

  @meter.ring(member, elapsed)
  if @meter.calls[member].rung >= @policy.ring_time { @end(member, :no_answer) }
}

fn Exchange.talk(edit self, member: Name, elapsed: Tick) {
  // The time has really passed since the call's clock last moved.
  proved require @meter.calls.get(member) is some(call)
    and call.is_answered
    and both_know(@announcer, call, @announcer.now() - elapsed)
  claim leaves_others(old self, self, member) and was_metered(old self, self, member, elapsed)
  claim before warnings.update(treasurers: told) { told == (old @policy).treasurers }

  proof no_other_call_shares_an_end(self, member)
  was = Standing.of(@meter.calls[member])
  @meter.talk(member, elapsed)

  call = @meter.calls[member]
  if call.is_out_of_credit() { return @end(member, :out_of_credit) }
  warnings.update(edit @announcer, @meter, call, was, @policy.treasurers)
  if was.is_reprieved(call) { _ = @told_end.swap_remove(member) }  // A new forecast is due.
}

// A treasurer or another call can leave a warned call short of a second fund. Do this after each
// change, and the warning is repeated with that fund's name.
pub fn Exchange.name_new_shortages(edit self) {
  claim @has_named_every_shortage()
  claim identical(@meter, old @meter) and identical(@bills, old @bills)

  members = @meter.calls.keys()
  for done, member in members {
    invariant every other: Name { members[done..].has(other) or @knows_what_is_short(other) }

    @name_new_shortage(member)
  }
}

fn Exchange.name_new_shortage(edit self, member: Name) {
  proved require @meter.calls.has(member)
  claim @knows_what_is_short(member) and leaves_others(old self, self, member)
  claim identical(@meter, old @meter) and identical(@bills, old @bills)
  claim before warnings.update(treasurers: told) { told == (old @policy).treasurers }

  proof no_other_call_shares_an_end(self, member)
  call = @meter.calls[member]
  warnings.update(edit @announcer, @meter, call, Standing.of(call), @policy.treasurers)
}

pub spec fn Exchange.has_named_every_shortage(self) -> Bool {
  every member: Name { @knows_what_is_short(member) }
}

// The phone believes just what the member does.
spec fn Exchange.knows_what_is_short(self, member: Name) -> Bool {
  if @meter.calls.get(member) is some(call) and @announcer.belief(member) is :warned(_, _, named) {
    (named is :pot | :both or not is_short(@meter.pot, call))
      and (named is :allowance | :both or not is_short(@meter.allowance(call.ticket.family), call))
  }
}

fn Exchange.end(edit self, member: Name, ending: Ending, is_by_phone: Bool = false) {
  proved require @meter.calls.get(member) is some(call)
    and @announcer.may_tell(member, :ended(ending))
    and @announcer.may_tell(call.ticket.phone, :ended(ending))
  claim leaves_others(old self, self, member)

  // The bill is for this call: its price, the time that it talked and what it had reserved.
  spec ended = (old @meter).calls[member]
  claim not @meter.calls.has(member)
  claim @bills == if ended.is_answered { old @bills + [Bill.of(ended, ending)] } else { old @bills }

  proof no_other_call_shares_an_end(self, member)
  call = @meter.settle(member)
  _ = @told_end.swap_remove(member)
  _ = @caller_of.swap_remove(call.ticket.phone)
  @announcer.tell_both(call.ticket, :ended(ending))
  if not is_by_phone { @released_phones.push(call.ticket.phone) }
  if call.is_answered { @bills.push(Bill.of(call, ending)) }
}

proof fn no_other_call_shares_an_end(exchange: Exchange, member: Name) {
  require exchange.meter.calls.has(member)

  spec ticket = exchange.meter.calls[member].ticket
  claim every other: Name { other != ticket.phone }
  claim every phone: Number { phone != member }
  claim every other: Name {
    if other != member and exchange.meter.calls.get(other) is some(call) {
      not ticket.has_end(call.ticket.member) and not ticket.has_end(call.ticket.phone)
    }
  }

  no_name_is_a_number()
}

spec fn leaves_others(before: Exchange, after: Exchange, member: Name) -> Bool {
  every other: Name {
    if other != member {
      after.meter.calls.get(other) == before.meter.calls.get(other)
        and if before.meter.calls.get(other) is some(call) {
          after.announcer.belief(other) == before.announcer.belief(other)
            and after.announcer.belief(call.ticket.phone)
              == before.announcer.belief(call.ticket.phone)
        }
    }
  }
}

spec fn was_metered(before: Exchange, after: Exchange, member: Name, elapsed: Int) -> Bool {
  if after.meter.calls.get(member) is some(call) {
    before.meter.calls.get(member) is some(was)
      and call.ticket == was.ticket
      and call.talked == was.talked + if was.is_answered { elapsed } else { 0 }
  }
}

// ## Forecasts

// A member is told at the start, and again when the predicted end moves by more than a slice. One
// who has been warned knows the exact time already.
fn Exchange.send_forecasts(edit self) {
  outlook = Forecast.of(@meter)
  for member, call in @meter.calls {
    if not call.is_answered or call.warned_at is not none { continue }

    // What the call has reserved is its own, whatever the others do.
    time_left = outlook.for_family(call.ticket.family)
      .map(seconds => Millis(max(seconds * 1_000, call.time_left())))
    end = time_left.map(left => call.talked + left)
    if @told_end.get(member) is some(told) and is_near(told, end, call.terms.slice) { continue }
    @told_end[member] = end
    @announcer.tell(member, :forecast(time_left))
  }
}

fn is_near(told: Millis?, predicted: Millis?, margin: Millis) -> Bool {
  match (told, predicted) {
    (some(before), some(after)) => (after - before).abs() <= margin
    else => told == predicted
  }
}
