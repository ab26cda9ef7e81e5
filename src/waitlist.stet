// One village phone's waiting line.
import ./names { Name, Number }

pub data Waiter { member: Name, family: Name }

pub type Waitlist {
  pub readonly phone: Number,
  pub readonly waiters: List<Waiter> = [],  // In the order that they joined.
}

pub fn Waitlist.new(phone: Number) -> Waitlist { Waitlist { phone } }

pub fn Waitlist.members(self) -> List<Name> { @waiters.map(waiter => waiter.member) }

pub fn Waitlist.has(self, member: Str) -> Bool { @waiters.any(waiter => waiter.member == member) }

// Returns the member's place, counting from 1. One who's in line already stays where they are.
pub fn Waitlist.join(edit self, member: Name, family: Name) -> Int {
  if @waiters.find_where(waiter => waiter.member == member) is some(at) { return at + 1 }
  @waiters.push(Waiter { member, family })
  @waiters.size
}

pub fn Waitlist.leave(edit self, member: Str) { @waiters.retain(waiter => waiter.member != member) }
