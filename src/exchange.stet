// Connects calls, runs their clocks and ends them. Nothing here waits or uses a port: what has to
// be said or recorded is left in `output`.
import ./calls { Call, Terms, Tick, Ticket }
import ./entries { Amount, Bill, Ending, Payment }
import ./forecast { Forecast }
import ./meter { Meter }
import ./names { Name, Number }
import ./notices { Message, Notice, Shortage }
import ./pricing { Millis }
import ./refusal { Refusal }

const forecast_interval = 1_000

pub data Policy { terms: Terms, ring_time: Millis, treasurers: List<Name> }

pub data Output { messages: List<Message> = [], bills: List<Bill> = [] }

pub type Exchange {
  pub readonly meter: Meter,
  policy: Policy,
  caller_of: Map<Number, Name> = Map(),  // The member that each busy phone is in a call with.
  since_forecast: Millis = 0,
  // When each member was last told that their call would end.
  told_end: Map<Name, Millis?> = Map(),
  output: Output = Output {},
}
  // **The lines aren't crossed.** A phone is busy exactly when it's in a call, and it's in only
  // one.
  claim every member: Name {
    if @meter.calls.get(member) is some(call) {
      call.ticket.member == member and @caller_of.get(call.ticket.phone) == member
    }
  }

  claim every phone: Number {
    if @caller_of.get(phone) is some(member) { @meter.calls.get(member)?.ticket.phone == phone }
  }

pub fn Exchange.new(take meter: Meter, take policy: Policy) -> Exchange {
  proved require meter.calls.is_empty()

  Exchange { meter, policy }
}

pub fn Exchange.take_output(edit self) -> Output { replace(edit @output, Output {}) }

// The call that a member or a phone is in. Names and numbers can't be confused, since only a number
// starts with a digit.
pub fn Exchange.call_of(self, party: Str) -> read Call? {
  claim if result is some(call) {
    @meter.calls.get(call.ticket.member) == call and call.ticket.has_end(party)
  }

  claim every member: Name {
    if @meter.calls.get(member) is some(call) and call.ticket.has_end(party) { result == call }
  }

  if Number.of(party) is some(phone) { return @meter.calls.get(try @caller_of.get(phone)) }
  @meter.calls.get(try Name.of(party))
}

// Who hears this party. Nobody does until the call is answered.
pub fn Exchange.other_end(self, party: Str) -> Text? {
  // **Only the other end** of a connected call hears, and it always does.
  claim if result is some(hearer) {
    @call_of(party) is some(call)
      and call.is_answered
      and call.ticket.has_end(hearer)
      and hearer != party
  }

  claim if @call_of(party) is some(call) and call.is_answered { result is not none }

  call = try @call_of(party)
  if not call.is_answered { return none }
  if party == call.ticket.member { call.ticket.phone } else { call.ticket.member }
}

// What each answered call would be billed if the relay got no further.
pub fn Exchange.open_bills(self) -> List<Bill> {
  @meter.calls.values()
    .filter_map(call => if call.is_answered { Bill.of(call, :interrupted) } else { none })
}

// ## Requests

pub fn Exchange.dial(edit self, ticket: Ticket) {
  if @meter.calls.has(ticket.member) { fail Refusal.in_call }
  if @caller_of.has(ticket.phone) { fail Refusal.busy }
  @meter.admit(ticket, @policy.terms)
  @caller_of[ticket.phone] = ticket.member
  @tell(ticket.phone, :ring(ticket.member))
}

pub fn Exchange.answer(edit self, phone: Str) {
  call = @call_of(phone) else fail Refusal.no_call
  if call.is_answered { fail Refusal.in_call }
  ticket = call.ticket
  if ticket.phone != phone { fail Refusal.no_call }
  @tell_both(ticket, :connected)
  @talk(ticket.member, 0)
}

// Returns false if the party isn't in a call.
pub fn Exchange.hang_up(edit self, party: Str, ending: Ending) -> Bool {
  member = @call_of(party)?.ticket.member else return false
  @end(member, ending)
  true
}

// ## The treasurer's changes

pub fn Exchange.pay(edit self, payment: Payment) {
  match payment.direction {
    :deposit => @meter.deposit(payment.amount)
    :withdrawal => @meter.withdraw(payment.amount)
  }
}

pub fn Exchange.allow(edit self, family: Name, amount: Amount) {
  @meter.set_allowance(family, amount)
}

// ## Time

pub fn Exchange.tick(edit self, elapsed: Tick) {
  for member in @meter.calls.keys() {
    if @meter.calls[member].is_answered { @talk(member, elapsed) } else { @ring(member, elapsed) }
  }

  @since_forecast += elapsed
  if @since_forecast >= forecast_interval {
    @since_forecast = 0
    @send_forecasts()
  }
}

fn Exchange.ring(edit self, member: Name, elapsed: Tick) {
  @meter.ring(member, elapsed)
  if @meter.calls[member].rung >= @policy.ring_time { @end(member, :no_answer) }
}

fn Exchange.talk(edit self, member: Name, elapsed: Tick) {
  was_warned = @meter.calls[member].warned_at is not none
  was_funded = @meter.calls[member].funded
  @meter.talk(member, elapsed)

  call = @meter.calls[member]
  if call.is_out_of_credit() { return @end(member, :out_of_credit) }
  match (was_warned, call.warned_at is not none) {
    (false, false) => {}
    (false, true) => {
      @warn(call)
      @tell_treasurers(:low(@shortage(call), member, call.ticket.family))
    }
    (true, true) => if call.funded != was_funded { @warn(call) }
    (true, false) => {
      @tell_both(call.ticket, :reprieve)
      _ = @told_end.swap_remove(member)
    }
  }
}

fn Exchange.warn(edit self, call: Call) {
  @tell_both(call.ticket, :warning(call.time_left(), @shortage(call)))
}

fn Exchange.shortage(self, call: Call) -> Shortage {
  if @meter.pot.free() <= @meter.allowance(call.ticket.family).free() { :pot } else { :allowance }
}

fn Exchange.end(edit self, member: Name, ending: Ending) {
  call = @meter.settle(member)
  _ = @told_end.swap_remove(member)
  _ = @caller_of.swap_remove(call.ticket.phone)
  @tell_both(call.ticket, :ended(ending))
  if call.is_answered { @output.bills.push(Bill.of(call, ending)) }
}

// ## Forecasts

// A member is told at the start, and again when the predicted end moves by more than a slice. One
// who has been warned knows the exact time already.
fn Exchange.send_forecasts(edit self) {
  outlook = Forecast.of(@meter)
  for member, call in @meter.calls {
    if not call.is_answered or call.warned_at is not none { continue }

    // What the call has reserved is its own, whatever the others do.
    time_left = outlook.for_family(call.ticket.family)
      .map(seconds => Millis(max(seconds * 1_000, call.time_left())))
    end = time_left.map(left => call.talked + left)
    if @told_end.get(member) is some(told) and is_near(told, end, call.terms.slice) { continue }
    @told_end[member] = end
    @output.messages.push(Message { to: member, notice: :forecast(time_left) })
  }
}

fn is_near(told: Millis?, predicted: Millis?, margin: Millis) -> Bool {
  match (told, predicted) {
    (some(before), some(after)) => (after - before).abs() <= margin
    else => told == predicted
  }
}

// ## Notices

fn Exchange.tell(edit self, to: Str, notice: Notice) {
  @output.messages.push(Message { to, notice })
}

fn Exchange.tell_both(edit self, ticket: Ticket, notice: Notice) {
  @tell(ticket.member, notice)
  @tell(ticket.phone, notice)
}

fn Exchange.tell_treasurers(edit self, notice: Notice) {
  for to in @policy.treasurers { @output.messages.push(Message { to, notice }) }
}
