// The things that the association's books record.
import ./names { Name, Reference }

// What the treasurer may name in one request: up to a billion, in cents.
pub type Amount = Int where 0 <= it <= 100_000_000_000

pub type Direction = deposit | withdrawal

// The reference is the treasurer's own, such as a receipt's number. It makes a retry safe.
pub data Payment { direction: Direction, reference: Reference, amount: Amount }
