// The waiting lines of all the phones. Nothing here uses a port, or can change a call or the money.
import ./exchange { Exchange }
import ./names { Name, Number }
import ./notices { Message }
import ./pricing { Millis }
import ./refusal { Refusal }
import ./waitlist { Patience, Waitlist }

pub type Waitlists {
  pub readonly by_phone: Map<Number, Waitlist> = Map(),  // `advance` drops the finished ones.
  patience: Patience,
  now: Millis = 0,
  messages: List<Message> = [],
}

pub fn Waitlists.new(patience: Patience) -> Waitlists { Waitlists { patience } }

pub fn Waitlists.is_empty(self) -> Bool { @by_phone.is_empty() }

pub fn Waitlists.members(self, phone: Number) -> List<Name> {
  @by_phone.get(phone)?.members() else []
}

// The phone that the member is waiting for.
pub fn Waitlists.phone_of(self, member: Str) -> Number? {
  for phone, list in @by_phone {
    if list.has(member) { return phone }
  }

  none
}

// Returns the member's place.
pub fn Waitlists.join(edit self, phone: Number, member: Name, family: Name) -> Int {
  if @phone_of(member) is some(chosen) and chosen != phone { fail Refusal.waiting }
  @by_phone.get_or_insert(phone, Waitlist(phone, @patience)).join(member, family)
}

pub fn Waitlists.leave(edit self, member: Str) {
  phone = @phone_of(member) else fail Refusal.not_waiting
  @by_phone[phone].leave(member)
}

pub fn Waitlists.lets_dial(self, phone: Number, member: Str) -> Bool {
  claim result
    == if @by_phone.get(phone)?.turn is some(turn) { turn.member == member } else { true }

  @by_phone.get(phone)?.lets_dial(member) else true
}

// A member is out of a phone's line once it rings for them.
pub fn Waitlists.ring(edit self, phone: Number, member: Str) {
  if edit @by_phone.get(phone) is some(list) { list.leave(member) }
}

pub fn Waitlists.sign_out(edit self, party: Str) {
  if @phone_of(party) is some(phone) { @by_phone[phone].sign_out(party, @now) }
}

pub fn Waitlists.sign_in(edit self, party: Str) {
  if @phone_of(party) is some(phone) { @by_phone[phone].sign_in(party, @now, edit @messages) }
}

// Brings every line up to date, and returns all that has to be said since the last time.
pub fn Waitlists.advance(
  edit self,
  elapsed: Millis,
  exchange: Exchange,
  refusal: pure fn(Number, Name, Name) -> Refusal?,
) -> List<Message> {
  claim every phone, list in @by_phone {
    if exchange.call_of(phone) is none {
      list.is_fair((old @by_phone)[phone].turn, (member, family) => refusal(phone, member, family))
    }
  }

  @now += elapsed
  for phone, edit list in @by_phone {
    invariant every other, its_list in @by_phone {
      (old @by_phone).get(other) is some(was)
        and if _rest.has(other) {
          its_list.turn == was.turn
        } else if exchange.call_of(other) is none {
          its_list.is_fair(was.turn, (member, family) => refusal(other, member, family))
        }
    }

    list.advance(
      @now,
      exchange.call_of(phone),
      (member, family) => refusal(phone, member, family),
      edit @messages,
    )
  }

  @by_phone.retain((_, list) => not list.is_finished(@now))
  replace(edit @messages, [])
}
