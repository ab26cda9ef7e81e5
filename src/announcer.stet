// Queues the exchange's notices, and remembers which funds each warning has named. For the proofs
// alone, it also follows what each party would believe from the notices given to it, so that the
// rule about warnings covers every one.
import ./calls { Ticket }
import ./notices { Message, Notice, Shortage }
import ./pricing { Millis }

// Times are in milliseconds, on the exchange's clock.
pub spec type Belief = not_connected | talking | warned(since: Int, cutoff: Int, named: Shortage)

spec data Hearsay { warning_time: Int, now: Int, beliefs: SpecMap<Text, Belief> }

pub type Announcer {
  pub readonly messages: List<Message> = [],
  named: Map<Text, Shortage> = Map(),  // All the funds that each party's warning has named so far.
  hearsay: ProofOnly<Hearsay>,
}
  claim every party: Text {
    @named.get(party) == if @belief(party) is :warned(_, _, named) { some(named) } else { none }
  }

pub spec fn Announcer.warning_time(self) -> Int { @hearsay.warning_time }

pub spec fn Announcer.now(self) -> Int { @hearsay.now }

pub spec fn Announcer.belief(self, party: Str) -> Belief {
  @hearsay.beliefs.get(party) else :not_connected
}

pub fn Announcer.new(warning_time: Millis) -> Announcer {
  Announcer { hearsay: proof_only(Hearsay { warning_time, now: 0, beliefs: SpecMap() }) }
}

pub fn Announcer.pass_time(edit self, elapsed: Millis) {
  @hearsay = proof_only(Hearsay { ..@hearsay, now: @now() + elapsed })
}

pub fn Announcer.tell(edit self, to: Str, notice: Notice) {
  proved require @may_tell(to, notice)
  claim @messages == old @messages + [Message { to, notice }]
  claim @now() == (old self).now() and @warning_time() == (old self).warning_time()
  claim @belief(to) == (old self).belief_after(to, notice)
  claim every other: Text { other == to or @belief(other) == (old self).belief(other) }

  @hearsay = proof_only(
    Hearsay { ..@hearsay, beliefs: @hearsay.beliefs.with_entry(to, @belief_after(to, notice)) }
  )
  @messages.push(Message { to, notice })
  match notice {
    :warning(_, short) => {
      has_named_another = @named.get(to) is some(earlier) and earlier != short
      @named[to] = if has_named_another { :both } else { short }
    }
    :reprieve | :ended(_) => _ = @named.swap_remove(to)
    else => {}
  }
}

pub fn Announcer.has_named(self, party: Str, short: Shortage) -> Bool {
  @named.get(party) is some(named) and (named == short or named is :both)
}

pub fn Announcer.tell_both(edit self, ticket: Ticket, notice: Notice) {
  proved require @may_tell(ticket.member, notice) and @may_tell(ticket.phone, notice)
  claim @now() == (old self).now() and @warning_time() == (old self).warning_time()
  claim every party: Text {
    @belief(party)
      == if ticket.has_end(party) {
        (old self).belief_after(party, notice)
      } else {
        (old self).belief(party)
      }
  }

  @tell(ticket.member, notice)
  @tell(ticket.phone, notice)
}

pub fn Announcer.take_messages(edit self) -> List<Message> {
  claim result == old @messages and @messages.is_empty()

  replace(edit @messages, [])
}

pub spec fn Announcer.may_tell(self, to: Str, notice: Notice) -> Bool {
  match notice {
    // **Nobody is cut off for money** unless they've been under warning for the whole warning time,
    // and the time that they were last given has come.
    :ended(:out_of_credit) => @belief(to) is :warned(since, cutoff, _)
      and @now() - since >= @warning_time()
      and @now() >= cutoff
    :connected | :ended(:no_answer) => @belief(to) is :not_connected
    :warning(_, _) => @belief(to) is not :not_connected
    :reprieve => @belief(to) is :warned(_, _, _)
    else => true
  }
}

pub spec fn Announcer.belief_after(self, to: Str, notice: Notice) -> Belief {
  match notice {
    :connected | :reprieve => :talking
    :warning(time_left, short) => if @belief(to) is :warned(since, _, named) {
      :warned(since, @now() + time_left, if named == short { named } else { :both })
    } else {
      :warned(@now(), @now() + time_left, short)
    }
    :ended(_) => :not_connected
    else => @belief(to)
  }
}

// Nothing has been said since then that changes what anyone believes.
pub spec fn Announcer.sounds_like(self, earlier: Announcer) -> Bool {
  @now() == earlier.now()
    and @warning_time() == earlier.warning_time()
    and every party: Text { @belief(party) == earlier.belief(party) }
}
