// Carries out the requests of a client that has signed in.
import net
import shared_state
import server/listener
import ./association { Association, Role }
import ./bookkeeper
import ./names { Name }
import ./protocol { Request }
import ./refusal { Refusal }
import ./relay { change, Live, Relay }
import ./replies
import ./statement { Period }

table may_send(role: Role, request: Request) -> Bool {
  _                        | :ping                   => true
  :treasurer or :member(_) | :quote(_) or :status    => true
  :treasurer               | :pay(_) or :allow(_, _) => true
  :treasurer               | :renew(_)               => true
  :treasurer               | :statement(_, _)        => true
  :member(_)               | :dial(_)                => true
  :member(_)               | :wait(_) or :leave      => true
  :treasurer or :phone     | :waitlist(_)            => true
  :phone                   | :answer                 => true
  :member(_) or :phone     | :say(_) or :hang_up     => true
  _                        | _                       => false
}

// A statement may be too long to hold as one text.
pub type Reply = text(Text) | waitlist(List<Name>) | statement(Period)

// If the request has to wait for the disk, `meanwhile` is called every so often.
pub fn run(
  association: Association,
  name: Str,
  role: Role,
  request: Request,
  meanwhile: fn() fails listener.EndReason,
) -> Reply {
  // **Only a treasurer** moves money or gets the statement.
  claim before Relay.pay(treasurer: who) { role is :treasurer and who == name }
  claim before Relay.allow(treasurer: who) { role is :treasurer and who == name }
  claim if succeeds and result is :statement(_) { role is :treasurer }

  // **A renewal** is for all the families in the config at once, and an ALLOW for just its own.
  claim if succeeds and request is :renew(_) { Relay.allow returned _ }
  claim before Relay.allow(families: families, amount: amount) {
    if request is :allow(family, given) {
      families == [family] and amount == given
    } else {
      families == association.families and request == :renew(amount)
    }
  }

  // Their change is only confirmed after a wait for the disk.
  claim if succeeds {
    after Relay.pay(_, _, _, _) returned _ { bookkeeper.wait_until_saved returned _ }
  }

  claim if succeeds {
    after Relay.allow(_, _, _, _, _) returned _ { bookkeeper.wait_until_saved returned _ }
  }

  // **A village phone** gets no reply that could hold an amount.
  claim if succeeds and role is :phone {
    result is :waitlist(_) or (result is :text(text) and text == "OK")
  }

  // **A waiting line** is only shown to a treasurer, or to the phone that it's for.
  claim if succeeds and result is :waitlist(_) {
    request is :waitlist(number) and (role is :treasurer or (role is :phone and number == name))
  }

  // **A member** calls on their own family's allowance, and is shown no other.
  claim before Relay.dial(member: who, family: family) { who == name and role == :member(family) }
  claim before replies.status(_, families) {
    role is :treasurer or (role is :member(family) and families == [family])
  }

  // Nobody answers, speaks, hangs up, joins or leaves for someone else.
  claim before Relay.answer(phone: who) { who == name }
  claim before Relay.say(party: who) { who == name }
  claim before Relay.hang_up(party: who) { who == name }
  claim before Relay.join(member: who, family: family) { who == name and role == :member(family) }
  claim before Relay.leave(member: who) { who == name }

  if not may_send(role, request) { fail Refusal.forbidden }
  text = match request {
    :ping => "OK"
    :quote(number) => {
      price = association.price_of(number, Clock.now()) else fail Refusal.no_such_phone
      "OK {replies.price(price)}"
    }
    :dial(number) => {
      :member(family) = role else panic("only a member may dial")
      price = change((live, tx) => live.dial(edit tx, number, Name(name), family))
      "OK {replies.price(price)}"
    }
    :answer => {
      change((live, tx) => live.answer(edit tx, name))
      "OK"
    }
    :say(speech) => {
      in_transit = Net.unacked_bytes(shared_state.read(Live, live => live.hearer_socket(name)))
      shared_state.change(Live, (live, tx) => live.say(edit tx, name, speech, in_transit))
      "OK"
    }
    :hang_up => {
      // A failure inside the change would forget that a late HANGUP has now come.
      if not change((live, tx) => live.request_hang_up(edit tx, name)) { fail Refusal.no_call }
      "OK"
    }
    :wait(number) => {
      :member(family) = role else panic("only a member may wait")
      if not association.has_phone(number) { fail Refusal.no_such_phone }
      "OK place={change((live, tx) => live.join(edit tx, number, Name(name), family))}"
    }
    :leave => {
      change((live, _) => live.leave(name))
      "OK"
    }
    :waitlist(number) => {
      if role is :phone and number != name { fail Refusal.forbidden }
      if not association.has_phone(number) { fail Refusal.no_such_phone }
      relay.catch_up()
      return :waitlist(shared_state.read(Live, live => live.waitlists.members(number)))
    }
    :status => status(association.families_seen_by(role))
    :pay(payment) => {
      change((live, tx) => live.pay(edit tx, Name(name), payment))
      bookkeeper.wait_until_saved(meanwhile)
      "OK"
    }
    :allow(family, amount) => {
      if not association.families.has(family) { fail Refusal.no_such_family }
      change((live, tx) => live.allow(edit tx, Name(name), [family], amount))
      bookkeeper.wait_until_saved(meanwhile)
      "OK"
    }
    :renew(amount) => {
      change((live, tx) => live.allow(edit tx, Name(name), association.families, amount))
      bookkeeper.wait_until_saved(meanwhile)
      "OK"
    }
    :statement(first, last) => {
      period = Period.of_days(first, last, association.zone)

      // A statement is read from the saved books.
      bookkeeper.wait_until_saved_before(period.end, meanwhile)
      return :statement(period)
    }
  }

  :text(text)
}

fn status(families: [Name]) -> Text {
  relay.catch_up()
  shared_state.read(Live, live => replies.status(live.exchange.meter, families))
}
