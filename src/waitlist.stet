// One village phone's waiting line. Times are on the clock that Waitlists keeps.
import ./calls { Call }
import ./names { Name, Number }
import ./notices { Message }
import ./pricing { Millis }
import ./refusal { Refusal }

// How long a line waits for a member whose turn it is, and for one who's signed out.
pub data Patience { turn: Millis, away: Millis }

pub data Waiter {
  member: Name,
  family: Name,
  away_until: Millis? = none,       // They're signed out, and lose their place then.
  skipped_for: List<Refusal> = [],  // What they've been told since they joined, or had a turn.
}

pub data Turn { member: Name, ends: Millis }

pub type Waitlist {
  pub readonly phone: Number,
  patience: Patience,
  pub readonly waiters: List<Waiter> = [],  // In the order that they joined.
  pub readonly turn: Turn? = none,
}

pub fn Waitlist.new(phone: Number, patience: Patience) -> Waitlist { Waitlist { phone, patience } }

pub fn Waitlist.members(self) -> List<Name> { @waiters.map(waiter => waiter.member) }

pub fn Waitlist.has(self, member: Str) -> Bool { @position(member) is not none }

fn Waitlist.position(self, member: Str) -> Int? {
  @waiters.find_where(waiter => waiter.member == member)
}

// Returns the member's place, counting from 1. One who's in line already stays where they are.
pub fn Waitlist.join(edit self, member: Name, family: Name) -> Int {
  if @position(member) is some(at) { return at + 1 }
  @waiters.push(Waiter { member, family })
  @waiters.size
}

pub fn Waitlist.leave(edit self, member: Str) {
  @waiters.retain(waiter => waiter.member != member)
  if @turn?.member == member { @turn = none }
}

// During a turn, the phone is busy to everyone else.
pub fn Waitlist.lets_dial(self, member: Str) -> Bool { @turn is none or @turn?.member == member }

// ## A lost signal

pub fn Waitlist.sign_out(edit self, member: Str, now: Millis) {
  at = @position(member) else return
  @waiters[at].away_until = now + @patience.away
  if @turn?.member == member { @turn = none }
}

// The new connection is told where the member stands.
pub fn Waitlist.sign_in(edit self, member: Str, now: Millis, edit messages: List<Message>) {
  at = @position(member) else return
  @waiters[at].away_until = none
  messages.push(Message { to: member, notice: :place(@phone, at + 1) })
  if @turn is some(turn) and turn.member == member {
    messages.push(Message { to: member, notice: :turn(@phone, turn.ends - now) })
  }
}

// ## Moving the line

// `call` is the phone's. If it has none, `refusal` says why a member's DIAL would fail, apart from
// the line.
pub fn Waitlist.advance(
  edit self,
  now: Millis,
  call: read Call?,
  refusal: pure fn(Waiter) -> Refusal?,
  edit messages: List<Message>,
) {
  @drop_overdue(now, edit messages)
  if call is none { @offer_turn(now, refusal, edit messages) }
}

fn Waitlist.drop_overdue(edit self, now: Millis, edit messages: List<Message>) {
  if @turn is some(turn) and now >= turn.ends {
    messages.push(Message { to: turn.member, notice: :missed(@phone) })
    @leave(turn.member)
  }

  @waiters.retain(waiter => not (waiter.away_until is some(limit) and now >= limit))
}

fn Waitlist.offer_turn(
  edit self,
  now: Millis,
  refusal: pure fn(Waiter) -> Refusal?,
  edit messages: List<Message>,
) {
  if @turn is some(turn) {
    if @waiters.any(waiter => waiter.member == turn.member and is_ready(waiter, refusal)) { return }
    @turn = none
  }

  for edit waiter in @waiters {
    if waiter.away_until is not none { continue }
    reason = refusal(waiter) else {
      @turn = Turn { member: waiter.member, ends: now + @patience.turn }
      waiter.skipped_for = []
      return messages.push(Message { to: waiter.member, notice: :turn(@phone, @patience.turn) })
    }

    if waiter.skipped_for.has(reason) { continue }
    waiter.skipped_for.push(reason)
    messages.push(Message { to: waiter.member, notice: :skipped(@phone, reason) })
  }
}

fn is_ready(waiter: Waiter, refusal: pure fn(Waiter) -> Refusal?) -> Bool {
  waiter.away_until is none and refusal(waiter) is none
}
