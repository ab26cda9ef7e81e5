// The things that the association's books record.
import bytes { Bytes }
import ./calls { Call, Ticket }
import ./names { Name, Reference }
import ./pricing { exact_cost, Cents, Millis }

// What the treasurer may name in one request: up to a billion, in cents.
pub type Amount = Int where 0 <= it <= 100_000_000_000

pub type Direction = deposit | withdrawal

// The treasurer chooses the reference, such as a receipt's number. It makes a retry safe.
pub data Payment { direction: Direction, reference: Reference, amount: Amount }

pub type Ending =
  | hung_up
  | no_answer
  | out_of_credit
  | dropped      // One end lost its connection.
  | interrupted  // The relay stopped.

// The endings that don't come from the call's own clock.
pub type Parting = Ending where it is :hung_up | :dropped | :interrupted

// The record of an answered call. Its rules are claimed of `Bill.of` and not of the type, so that
// the bills in the books could still be read if the way of pricing ever changed.
pub type Bill {
  pub readonly ticket: Ticket,
  pub readonly talked: Millis,
  pub readonly reserved: Cents,
  pub readonly charge: Cents,
  pub readonly ending: Ending,
}

pub Bill is Bytes  // for the books

// The bill for a call if it ends now.
pub fn Bill.of(call: Call, ending: Ending) -> Bill {
  proved require call.is_answered
  claim result.ticket == call.ticket and result.talked == call.talked and result.ending == ending
  claim result.charge == exact_cost(call.ticket.price, call.talked)
  claim result.charge <= result.reserved and result.reserved == call.held

  Bill {
    ticket: call.ticket,
    talked: call.talked,
    reserved: call.held,
    charge: call.charge(),
    ending,
  }
}

pub type Item =
  | payment(treasurer: Name, payment: Payment)
  | allowance(treasurer: Name, family: Name, amount: Amount)
  | call(Bill)

pub fn Item.change_to_pot(self) -> Int {
  match self {
    :payment(_, payment) => if payment.direction is :deposit {
      payment.amount
    } else {
      -payment.amount
    }
    :allowance(_, _, _) => 0
    :call(bill) => -bill.charge
  }
}

// Entries are numbered from 1, in the order that they happened.
pub data Entry { number: Int, at: Moment, item: Item }

// A new entry has the clock's time, or the latest time in the books if that's later. The statement
// goes by time, so this keeps it in order when the clock is set back.
pub fn time_of_entry(clock: Moment, latest: Moment?) -> Moment { max(clock, latest else clock) }
