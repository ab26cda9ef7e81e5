// Carries out the requests of a client that has signed in.
import shared_state
import ./association { Association, Role }
import ./names { Name }
import ./protocol { Request }
import ./refusal { Refusal }
import ./relay { Live }
import ./replies

table may_send(role: Role, request: Request) -> Bool {
  _                        | :ping                   => true
  :treasurer or :member(_) | :quote(_) or :status    => true
  :treasurer               | :pay(_) or :allow(_, _) => true
  _                        | _                       => false
}

// Returns the reply.
pub fn run(association: Association, role: Role, request: Request) -> Text {
  if not may_send(role, request) { fail Refusal.forbidden }
  match request {
    :ping => "OK"
    :quote(number) => {
      price = association.price_of(number, Clock.now()) else fail Refusal.no_such_phone
      "OK {replies.price(price)}"
    }
    :status => status(association.families_seen_by(role))
    :pay(payment) => {
      shared_state.change(Live, (live, _) => live.pay(payment))
      "OK"
    }
    :allow(family, amount) => {
      if not association.families.has(family) { fail Refusal.no_such_family }
      shared_state.change(Live, (live, _) => live.allow(family, amount))
      "OK"
    }
  }
}

fn status(families: [Name]) -> Text {
  shared_state.read(Live, live => replies.status(live.meter.value, families))
}
