// The state that all connections share. A change runs on a draft, so if it fails or panics, the
// state stays as it was and the other connections carry on.
import shared_state { SharedState, Table, Tx, Visitor }
import ./entries { Amount, Payment }
import ./lines { Lines, Session }
import ./meter { Meter }
import ./names { Name, Reference }
import ./refusal { Refusal }

pub shared port Live = SharedState<Relay>

pub type Relay {
  pub readonly meter: Frozen<Meter> = Frozen.of(Meter()),
  pub readonly lines: Lines = Lines(),
  payments: Table<Reference, Payment> = Table(),
}

fn Relay.visit_tables(edit self, edit visitor: Visitor) {
  @lines.visit_tables(edit visitor)
  @payments.visit(edit visitor)
}

pub fn new() -> SharedState<Relay> { shared_state.new(Relay {}, Relay.visit_tables) }

pub fn Relay.sign_in(edit self, edit tx: Tx, name: Str) -> Session { @lines.open(edit tx, name) }

pub fn Relay.sign_out(edit self, session: Session) { @lines.close(session) }

// A payment that has been made already isn't made again.
pub fn Relay.pay(edit self, payment: Payment) {
  if @payments.get(payment.reference) is some(earlier) {
    if earlier != payment { fail Refusal.reference_used }
    return
  }

  @meter.edit_value(meter => match payment.direction {
    :deposit => meter.deposit(payment.amount)
    :withdrawal => meter.withdraw(payment.amount)
  })

  @payments.put(payment.reference, payment)
}

pub fn Relay.allow(edit self, family: Name, amount: Amount) {
  @meter.edit_value(meter => meter.set_allowance(family, amount))
}
