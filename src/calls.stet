// One call's clock and its reservation.
//
// The credit for a call's warning time is always reserved already, beyond what has been talked. So
// when no more can be had, there's still time to give the whole warning.
import ./names { Name, Number }
import ./pricing { exact_cost, Cents, Millis, Price }

// The most that a call's clock moves at once. Reserving this much beyond the warning time means
// that no tick can jump past the moment for a warning.
pub const max_tick = 1_000
pub type Tick = Int where 0 <= it <= max_tick

// How much warning a call is promised, and how much more talk it reserves at a time.
pub data Terms { warning: Millis, slice: Millis } where warning > 0

// What was settled when the member dialed.
pub data Ticket { member: Name, family: Name, phone: Number, price: Price, dialed_at: Moment }

pub spec fn Ticket.has_end(self, party: Str) -> Bool { party == @member or party == @phone }

// Apart from `rung`, times count from the answer.
pub type Call {
  pub readonly ticket: Ticket,
  pub readonly terms: Terms,
  pub readonly is_answered: Bool = false,
  pub readonly rung: Millis = 0,
  pub readonly talked: Millis = 0,
  pub readonly funded: Millis,  // How long the call can last on what it holds.
  pub readonly held: Cents,
  pub readonly warned_at: Millis? = none,  // When the warning that's in force began.
}
  // A call never runs past what its reservation pays for.
  claim @talked <= @funded and @held == exact_cost(@ticket.price, @funded)
  claim @is_answered or (@talked == 0 and @warned_at is none)

  // The whole warning time is paid for, from when the warning began or else from now.
  claim @funded - (@warned_at else @talked) >= @terms.warning
  claim if @warned_at is some(start) { start <= @talked }
  claim if @is_answered and @warned_at is none { @funded - @talked >= @terms.warning + max_tick }

  // It holds no more than a slice beyond that, rounded up to a billing step.
  claim @funded - @talked <= @terms.warning + max_tick + @terms.slice + longest_step(@ticket.price)

spec fn longest_step(price: Price) -> Int { max(price.first_step, price.step) * 1_000 }

// A ringing call holds just enough for its warning time.
pub fn Call.new(ticket: Ticket, terms: Terms) -> Call {
  claim result.ticket == ticket and result.terms == terms and not result.is_answered
  claim result.held == exact_cost(ticket.price, terms.warning)

  funded = ticket.price.billed_seconds(terms.warning) * 1_000
  Call { ticket, terms, funded, held: ticket.price.cost(funded) }
}

pub fn Call.ring(edit self, elapsed: Tick) {
  claim @has_rung(old self, elapsed)

  @rung += elapsed
}

// Ringing changes nothing but the time rung.
pub spec fn Call.has_rung(self, was: Call, elapsed: Int) -> Bool {
  @ticket == was.ticket
    and @terms == was.terms
    and @rung == was.rung + elapsed
    and (@is_answered, @talked, @funded, @warned_at)
      == (was.is_answered, was.talked, was.funded, was.warned_at)
}

// Moves the clock, and reserves up to `available` more if the call is running low. The first use,
// with no time elapsed, is the answer.
pub fn Call.talk(edit self, elapsed: Tick, available: Cents) {
  require @is_answered or elapsed == 0
  claim @has_talked(old self, elapsed)
  claim 0 <= @held - old @held <= available

  // A call is only warned if the money for its next step isn't there.
  claim if @warned_at is not none {
    exact_cost(@ticket.price, @funded + 1) > old @held + available
  }

  position = @talked + elapsed
  low_mark = position + @terms.warning + max_tick
  if @funded < low_mark {
    @funded = extend(@ticket.price, @funded, low_mark + @terms.slice, @held + available)
    @held = @ticket.price.cost(@funded)
  }

  @is_answered = true
  @talked = min(position, @funded)
  @warned_at = if @funded < low_mark { @warned_at else @talked } else { none }
}

// The clock has moved by the time given, unless the credit ran out first. Time that was promised
// hasn't been taken back. A warning begins now, or is the one that was already in force.
pub spec fn Call.has_talked(self, was: Call, elapsed: Int) -> Bool {
  @is_answered
    and @ticket == was.ticket
    and @terms == was.terms
    and @talked == min(was.talked + elapsed, @funded)
    and @funded >= was.funded
    and if @warned_at is some(start) { start == (was.warned_at else @talked) }
}

// Adds billing steps to `funded` until it reaches the goal, or the next would be over the budget.
fn extend(price: Price, funded: Millis, goal: Millis, budget: Cents) -> Millis {
  claim funded <= result <= max(funded, goal + longest_step(price))
  claim result == funded or exact_cost(price, result) <= budget
  claim result >= goal or exact_cost(price, result + 1) > budget

  var reached = funded
  while reached < goal and price.cost(reached + 1) <= budget {
    // The rest of the step costs no more than its first millisecond, which is within the budget.
    proof pricing.finishing_a_step_is_free(price, reached + 1)
    reached = price.billed_seconds(reached + 1) * 1_000
  }

  reached
}

pub fn Call.time_left(self) -> Millis { @funded - @talked }

// The cost of the first billing step that the call hasn't reserved.
pub fn Call.next_step_cost(self) -> Int { @ticket.price.cost(@funded + 1) - @held }

pub fn Call.is_out_of_credit(self) -> Bool {
  // **Warnings.** Nobody is cut off until they've had the whole warning time.
  claim if result {
    @warned_at is some(start) and @talked - start >= @terms.warning
  }

  @is_answered and @talked == @funded
}

// What the call costs if it ends now.
pub fn Call.charge(self) -> Cents {
  // **Unanswered calls** cost nothing.
  claim result == if @is_answered { exact_cost(@ticket.price, @talked) } else { 0 }
  claim result <= @held

  // The call is no longer than the one that its reservation pays for.
  proof pricing.cost_never_falls(@ticket.price, @talked, @funded)
  if @is_answered { @ticket.price.cost(@talked) } else { 0 }
}
