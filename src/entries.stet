// The things that the association's books record.
import ./calls { Call, Ticket }
import ./names { Name, Reference }
import ./pricing { Cents, Millis }

// What the treasurer may name in one request: up to a billion, in cents.
pub type Amount = Int where 0 <= it <= 100_000_000_000

pub type Direction = deposit | withdrawal

// The reference is the treasurer's own, such as a receipt's number. It makes a retry safe.
pub data Payment { direction: Direction, reference: Reference, amount: Amount }

pub type Ending =
  | hung_up
  | no_answer
  | out_of_credit
  | dropped      // One end lost its connection.
  | interrupted  // The relay stopped.

// The record of an answered call.
pub data Bill { ticket: Ticket, talked: Millis, reserved: Cents, charge: Cents, ending: Ending }

// The bill for a call if it ends now.
pub fn Bill.of(call: Call, ending: Ending) -> Bill {
  Bill {
    ticket: call.ticket,
    talked: call.talked,
    reserved: call.held,
    charge: call.charge(),
    ending,
  }
}

pub type Item =
  | payment(treasurer: Name, payment: Payment)
  | allowance(treasurer: Name, family: Name, amount: Amount)
  | call(Bill)

pub fn Item.change_to_pot(self) -> Int {
  match self {
    :payment(_, payment) => if payment.direction is :deposit {
      payment.amount
    } else {
      -payment.amount
    }
    :allowance(_, _, _) => 0
    :call(bill) => -bill.charge
  }
}

// Entries are numbered from 1, in the order that they happened.
pub data Entry { number: Int, at: Moment, item: Item }
