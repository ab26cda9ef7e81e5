// Whether a member may dial a phone. A DIAL is refused with the first of these words that applies:
//
// 1. no_such_phone, down, offline, in_call and busy, which `ticket_for` gives
// 2. busy again, if the phone is kept for someone else's turn
// 3. pot_low, allowance_low, pot_promised and allowance_promised, which `Meter.refusal` gives once
//    the warned calls have taken any new credit
//
// `dial` takes those three steps. The waiting lines take the first and the last, in `dial_refusal`.
part of relay

// One moment, on both clocks.
data Instant { wall: Moment, steady: MonotonicTime }

fn Instant.now() -> Instant { Instant { wall: Clock.now(), steady: Clock.monotonic() } }

fn Relay.ticket_for(self, now: Instant, phone: Number, member: Name, family: Name) -> Ticket {
  claim if succeeds {
    (result.phone, result.member, result.family) == (phone, member, family)
  }

  claim if succeeds { Relay.check_books_are_up returned _ }

  price = @association.price_of(phone, now.wall) else fail Refusal.no_such_phone
  @check_books_are_up(now.steady)
  if not @clients.is_signed_in(phone) { fail Refusal.offline }
  if @exchange.meter.calls.has(member) { fail Refusal.in_call }
  if @exchange.is_busy(phone) { fail Refusal.busy }
  Ticket { member, family, phone, price, dialed_at: now.wall }
}

// Rings the phone, and returns the call's price.
pub fn Relay.dial(edit self, edit tx: Tx, phone: Number, member: Name, family: Name) -> Price {
  claim before Exchange.dial(_, dialed) {
    (dialed.phone, dialed.member, dialed.family) == (phone, member, family)
      and Relay.check_books_are_up returned _
  }

  // The phone only rings if its waiting line, brought up to date, lets this member dial.
  claim before Waitlists.lets_dial(_, _, _) { Relay.advance_waitlists returned _ }
  claim before Exchange.dial(_, _) {
    last Waitlists.lets_dial(phone: phone, member: member) returned true
  }

  ticket = @ticket_for(Instant.now(), phone, member, family)

  // Someone may have become ready since the last change, as when the rate falls.
  @advance_waitlists(edit tx)
  if not @waitlists.lets_dial(phone, member) { fail Refusal.busy }

  @operate(edit tx, edited => edited.dial(ticket))
  @waitlists.edit_value(lists => lists.ring(phone, member))
  tx.wake_all(clock_needed)
  ticket.price
}

// What any DIAL would meet at one moment.
data Prospect { now: Instant, meter: Meter }

fn Relay.prospect(self) -> Prospect {
  Prospect { now: Instant.now(), meter: @exchange.meter.after_top_ups() }
}

// Why the member's DIAL would fail, if the phone had no waiting line.
fn Relay.dial_refusal(
  self,
  prospect: Prospect,
  phone: Number,
  member: Name,
  family: Name,
) -> Refusal? {
  ticket = @ticket_for(prospect.now, phone, member, family) catch reason { return reason }
  prospect.meter.refusal(ticket, @association.policy.terms)
}
