// Values that several modules' tests share.
import ./calls { Call, Terms, Ticket }
import ./entries { Bill, Ending }
import ./names { Name }
import ./pricing { Millis, Price }

pub const cent_a_second: Price = Price { per_minute: 0.60, first_step: 1, step: 1 }
pub const dime_a_minute: Price = Price { per_minute: 0.10, first_step: 60, step: 60 }
pub const usual_terms: Terms = Terms { warning: 30_000, slice: 10_000 }

pub fn ticket_for(member: Name, family: Name, price: Price) -> Ticket {
  Ticket { member, family, phone: "5201", price, dialed_at: Moment.epoch() }
}

// The bill for a call that never runs short of credit.
pub fn bill_after(
  ticket: Ticket,
  talked: Millis,
  ending: Ending,
  terms: Terms = usual_terms,
) -> Bill {
  var call = Call(ticket, terms)
  call.talk(0, 999)
  while call.talked < talked { call.talk(calls.Tick(min(talked - call.talked, 1_000)), 999) }
  Bill.of(call, ending)
}
