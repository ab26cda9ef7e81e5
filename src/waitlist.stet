// One village phone's waiting line. Times are on the clock that Waitlists keeps.
import ./names { Name, Number }
import ./notices { Message }
import ./pricing { Millis }

// How long a line waits for a member who's signed out.
pub data Patience { away: Millis }

pub data Waiter {
  member: Name,
  family: Name,
  away_until: Millis? = none,  // They're signed out, and lose their place then.
}

pub type Waitlist {
  pub readonly phone: Number,
  patience: Patience,
  pub readonly waiters: List<Waiter> = [],  // In the order that they joined.
}

pub fn Waitlist.new(phone: Number, patience: Patience) -> Waitlist { Waitlist { phone, patience } }

pub fn Waitlist.members(self) -> List<Name> { @waiters.map(waiter => waiter.member) }

pub fn Waitlist.has(self, member: Str) -> Bool { @position(member) is not none }

fn Waitlist.position(self, member: Str) -> Int? {
  @waiters.find_where(waiter => waiter.member == member)
}

// Returns the member's place, counting from 1. One who's in line already stays where they are.
pub fn Waitlist.join(edit self, member: Name, family: Name) -> Int {
  if @position(member) is some(at) { return at + 1 }
  @waiters.push(Waiter { member, family })
  @waiters.size
}

pub fn Waitlist.leave(edit self, member: Str) { @waiters.retain(waiter => waiter.member != member) }

// ## A lost signal

pub fn Waitlist.sign_out(edit self, member: Str, now: Millis) {
  at = @position(member) else return
  @waiters[at].away_until = now + @patience.away
}

// The new connection is told where the member stands.
pub fn Waitlist.sign_in(edit self, member: Str, edit messages: List<Message>) {
  at = @position(member) else return
  @waiters[at].away_until = none
  messages.push(Message { to: member, notice: :place(@phone, at + 1) })
}

// ## Moving the line

pub fn Waitlist.advance(edit self, now: Millis) {
  @waiters.retain(waiter => not (waiter.away_until is some(limit) and now >= limit))
}
