// One village phone's waiting line. Times are on the clock that Waitlists keeps.
import ./calls { Call }
import ./names { Name, Number }
import ./notices { Message, Notice }
import ./pricing { Millis }
import ./refusal { Refusal }

// Without this pause after a PLACE or a WAITING, someone who joins and leaves in a loop could bury
// a call's warning, or fill an outbox and so drop the call.
const quiet_time = 200

// A place, or a line's length, as it was last given out.
pub data Figure { told: Int, quiet_until: Millis = 0 }

// Returns true if the value is to be given out now.
fn Figure.update(edit self, value: Int, now: Millis) -> Bool {
  if value == @told or now < @quiet_until { return false }
  self = Figure { told: value, quiet_until: now + quiet_time }
  true
}

// How long a line waits for a member whose turn it is, and for one who's signed out.
pub data Patience { turn: Millis, away: Millis }

pub data Waiter {
  member: Name,
  family: Name,
  place: Figure,
  away_until: Millis? = none,       // They're signed out, and lose their place then.
  skipped_for: List<Refusal> = [],  // What they've been told since they joined, or had a turn.
}

pub data Turn { member: Name, ends: Millis }

pub type Waitlist {
  pub readonly phone: Number,
  patience: Patience,
  pub readonly waiters: List<Waiter> = [],  // In the order that they joined.
  pub readonly turn: Turn? = none,
  length: Figure = Figure { told: 0 },  // As the ends of the phone's call know it.
}
  // A turn belongs to someone who's in line, and signed in.
  claim if @turn is some(turn) {
    @waiters.any(waiter => waiter.member == turn.member and waiter.away_until is none)
  }

pub fn Waitlist.new(phone: Number, patience: Patience) -> Waitlist { Waitlist { phone, patience } }

pub fn Waitlist.members(self) -> List<Name> { @waiters.map(waiter => waiter.member) }

pub fn Waitlist.has(self, member: Str) -> Bool { @position(member) is not none }

fn Waitlist.position(self, member: Str) -> Int? {
  @waiters.find_where(waiter => waiter.member == member)
}

// Returns the member's place, counting from 1. One who's in line already stays where they are.
pub fn Waitlist.join(edit self, member: Name, family: Name) -> Int {
  claim @members() == (old self).members() + if (old self).has(member) { [] } else { [member] }
  claim @waiters[result - 1].member == member and @turn == old @turn

  if @position(member) is some(at) { return at + 1 }
  @waiters.push(Waiter { member, family, place: Figure { told: @waiters.size + 1 } })
  @waiters.size
}

pub fn Waitlist.leave(edit self, member: Str) {
  claim @waiters == (old @waiters).filter(waiter => waiter.member != member)
  claim @turn == if (old @turn)?.member == member { none } else { old @turn }

  @waiters.retain(waiter => waiter.member != member)
  if @turn?.member == member { @turn = none }
}

// During a turn, the phone is busy to everyone else.
pub fn Waitlist.lets_dial(self, member: Str) -> Bool {
  claim result == if @turn is some(turn) { turn.member == member } else { true }

  @turn is none or @turn?.member == member
}

spec fn same_order(after: [Waiter], before: [Waiter]) -> Bool {
  after.size == before.size and every at in 0..after.size {
    after[at].member == before[at].member and after[at].family == before[at].family
  }
}

spec fn same_standing(after: [Waiter], before: [Waiter]) -> Bool {
  same_order(after, before)
    and every at in 0..after.size { after[at].away_until == before[at].away_until }
}

// ## A lost signal

pub fn Waitlist.sign_out(edit self, member: Str, now: Millis) {
  claim same_order(@waiters, old @waiters)
  claim @turn == if (old @turn)?.member == member { none } else { old @turn }

  at = @position(member) else return
  @waiters[at].away_until = now + @patience.away
  if @turn?.member == member { @turn = none }
}

// The new connection is told where the member stands.
pub fn Waitlist.sign_in(edit self, member: Str, now: Millis, edit messages: List<Message>) {
  claim same_order(@waiters, old @waiters) and @turn == old @turn

  at = @position(member) else return
  @waiters[at].away_until = none
  @tell_place(at, edit messages)
  if @turn is some(turn) and turn.member == member {
    messages.push(Message { to: member, notice: :turn(@phone, turn.ends - now) })
  }
}

// ## Moving the line

// `call` is the phone's. If it has none, `refusal` says why a member's DIAL would fail, apart from
// the line.
pub fn Waitlist.advance(
  edit self,
  now: Millis,
  call: read Call?,
  refusal: pure fn(Name, Name) -> Refusal?,
  edit messages: List<Message>,
) {
  // Only those whose time has run out lose their place, and the rest keep their order.
  claim same_standing(
    @waiters,
    (old @waiters).filter(waiter => not is_overdue(waiter, old @turn, now)),
  )

  claim if call is none {
    @is_fair(old @turn, refusal) and @is_usable(old @turn, now, refusal)
  }

  // **No turn ends unannounced.**
  claim if old @turn is some(turn) and @turn != turn {
    messages[(old messages).size..].any(message => tells_of_end(message, turn, @phone))
  }

  @drop_overdue(now, edit messages)
  if call is none { @offer_turn(now, refusal, edit messages) }
  @announce_places(now, edit messages)
  @announce_length(now, call, edit messages)
}

// **Nobody jumps the line.** While I'm ready, the phone is kept for me or for someone ahead of me,
// unless another's turn had already begun.
pub spec fn Waitlist.is_fair(
  self,
  earlier: Turn?,
  refusal: pure fn(Name, Name) -> Refusal?,
) -> Bool {
  every mine in 0..@waiters.size {
    if could_dial(@waiters[mine], refusal) {
      @turn is some(turn)
        and (turn == earlier or any at in 0..=mine { @waiters[at].member == turn.member })
    }
  }
}

// Nor is it kept for someone who can't use it. A new turn has the whole time.
spec fn Waitlist.is_usable(
  self,
  earlier: Turn?,
  now: Int,
  refusal: pure fn(Name, Name) -> Refusal?,
) -> Bool {
  if @turn is some(turn) {
    (turn == earlier or turn.ends == now + @patience.turn) and any at in 0..@waiters.size {
      @waiters[at].member == turn.member and could_dial(@waiters[at], refusal)
    }
  }
}

spec fn tells_of_end(message: Message, turn: Turn, phone: Number) -> Bool {
  message.to == turn.member
    and (message.notice is :missed(number) | :skipped(number, _) and number == phone)
}

spec fn could_dial(waiter: Waiter, refusal: pure fn(Name, Name) -> Refusal?) -> Bool {
  waiter.away_until is none and refusal(waiter.member, waiter.family) is none
}

spec fn is_overdue(waiter: Waiter, turn: Turn?, now: Int) -> Bool {
  (turn is some(theirs) and theirs.member == waiter.member and now >= theirs.ends)
    or (waiter.away_until is some(limit) and now >= limit)
}

// Nobody is in line, and there's nothing more to say or to hold back.
pub fn Waitlist.is_finished(self, now: Millis) -> Bool {
  claim if result { @waiters.is_empty() }

  @waiters.is_empty() and @length.told == 0 and now >= @length.quiet_until
}

fn Waitlist.drop_overdue(edit self, now: Millis, edit messages: List<Message>) {
  claim @waiters == (old @waiters).filter(waiter => not is_overdue(waiter, old @turn, now))
  claim @turn is none or @turn == old @turn

  var missed: Name? = none
  if @turn is some(turn) and now >= turn.ends {
    messages.push(Message { to: turn.member, notice: :missed(@phone) })
    missed = turn.member
    @turn = none
  }

  @waiters.retain(
    waiter => missed != waiter.member and not (waiter.away_until is some(limit) and now >= limit)
  )
}

fn Waitlist.offer_turn(
  edit self,
  now: Millis,
  refusal: pure fn(Name, Name) -> Refusal?,
  edit messages: List<Message>,
) {
  claim same_standing(@waiters, old @waiters)
  claim @is_fair(old @turn, refusal) and @is_usable(old @turn, now, refusal)

  if @turn is some(turn) {
    holder = @waiters.find_where(
      waiter => waiter.member == turn.member and waiter.away_until is none
    ) else panic("a turn belongs to someone who's in line, and signed in")
    reason = refusal(turn.member, @waiters[holder].family) else return
    @turn = none
    @tell_skipped(holder, reason, edit messages)  // The next turn may go to someone ahead of them.
  }

  for at in 0..@waiters.size {
    invariant every ahead in 0..at { not could_dial(@waiters[ahead], refusal) }

    if @waiters[at].away_until is not none { continue }
    reason = refusal(@waiters[at].member, @waiters[at].family)
      else return @begin_turn(at, now, edit messages)
    if not @waiters[at].skipped_for.has(reason) { @tell_skipped(at, reason, edit messages) }
  }
}

fn Waitlist.tell_skipped(edit self, at: Int, reason: Refusal, edit messages: List<Message>) {
  @waiters[at].skipped_for.push(reason)
  messages.push(Message { to: @waiters[at].member, notice: :skipped(@phone, reason) })
}

fn Waitlist.begin_turn(edit self, at: Int, now: Millis, edit messages: List<Message>) {
  proved require 0 <= at < @waiters.size and @waiters[at].away_until is none
  claim same_standing(@waiters, old @waiters)
  claim @turn is some(turn)
    and turn.member == @waiters[at].member
    and turn.ends == now + @patience.turn

  member = @waiters[at].member
  @turn = Turn { member, ends: now + @patience.turn }
  @waiters[at].skipped_for = []
  if @waiters[at].place.told != at + 1 { @tell_place(at, edit messages) }
  messages.push(Message { to: member, notice: :turn(@phone, @patience.turn) })
}

// ## Seeing the line

// This doesn't wait for the quiet time.
fn Waitlist.tell_place(edit self, at: Int, edit messages: List<Message>) {
  @waiters[at].place.told = at + 1
  messages.push(Message { to: @waiters[at].member, notice: :place(@phone, at + 1) })
}

fn Waitlist.announce_places(edit self, now: Millis, edit messages: List<Message>) {
  claim same_standing(@waiters, old @waiters) and @turn == old @turn

  for at, edit waiter in @waiters {
    if waiter.place.update(at + 1, now) {
      messages.push(Message { to: waiter.member, notice: :place(@phone, at + 1) })
    }
  }
}

fn Waitlist.announce_length(
  edit self,
  now: Millis,
  call: read Call?,
  edit messages: List<Message>,
) {
  if call is some(present) and present.is_answered {
    if not @length.update(@waiters.size, now) { return }
    notice = Notice.waiting(@waiters.size)
    messages.append([Message { to: present.ticket.member, notice }, Message { to: @phone, notice }])
  } else {
    @length = Figure { told: 0 }  // The next call's ends will suppose that nobody is waiting.
  }
}
