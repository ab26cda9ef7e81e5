// Carries out the requests of a client that has signed in.
import ./association { Association }
import ./protocol { Request }
import ./refusal { Refusal }
import ./replies

// Returns the reply.
pub fn run(association: Association, request: Request) -> Text {
  match request {
    :ping => "OK"
    :quote(number) => {
      price = association.price_of(number, Clock.now()) else fail Refusal.no_such_phone
      "OK {replies.price(price)}"
    }
  }
}
