// What the relay tells a client without being asked.
import ./entries { Bill, Ending }
import ./names { Name, Number }
import ./pricing { Millis }
import ./refusal { Refusal }

// Which funds can't pay for more of a call.
pub type Shortage = pot | allowance | both

// With "HEAR " before it, this fits in a line.
pub type Speech = Text where 1 <= it.size <= 2_043

pub type Notice =
  | ring(member: Name)
  | connected
  | hear(Speech)
  | forecast(time_left: Millis?)  // For the member: how long the money is expected to last.
  | warning(time_left: Millis, shortage: Shortage)
  | reprieve  // More credit has come, and the warning is lifted.
  | ended(Ending)
  | charged(Bill)                                        // For the member: the bill is on disk.
  | low(shortage: Shortage, member: Name, family: Name)  // For the treasurer: a call was warned.
  | place(phone: Number, place: Int)
  | turn(phone: Number, time_left: Millis)
  | skipped(phone: Number, reason: Refusal)
  | missed(phone: Number)
  | waiting(length: Int)  // For both ends of a call: how many are waiting for that phone.

pub fn Notice.may_end_turn(self) -> Bool { self is :skipped(_, _) | :missed(_) }

pub data Message { to: Text, notice: Notice }
