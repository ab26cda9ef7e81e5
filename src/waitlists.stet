// The waiting lines of all the phones. Nothing here uses a port, or can change a call or the money.
import ./names { Name, Number }
import ./refusal { Refusal }
import ./waitlist { Waitlist }

pub type Waitlists { pub readonly by_phone: Map<Number, Waitlist> = Map() }

pub fn Waitlists.new() -> Waitlists { Waitlists {} }

pub fn Waitlists.members(self, phone: Number) -> List<Name> {
  @by_phone.get(phone)?.members() else []
}

// The phone that the member is waiting for.
pub fn Waitlists.phone_of(self, member: Str) -> Number? {
  for phone, list in @by_phone {
    if list.has(member) { return phone }
  }

  none
}

// Returns the member's place.
pub fn Waitlists.join(edit self, phone: Number, member: Name, family: Name) -> Int {
  if @phone_of(member) is some(chosen) and chosen != phone { fail Refusal.waiting }
  @by_phone.get_or_insert(phone, Waitlist(phone)).join(member, family)
}

pub fn Waitlists.leave(edit self, member: Str) {
  phone = @phone_of(member) else fail Refusal.not_waiting
  @by_phone[phone].leave(member)
}
