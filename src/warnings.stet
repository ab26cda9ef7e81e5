// When a call is given a WARNING or a REPRIEVE, and when the treasurers are given a LOW.
import ./announcer { Announcer }
import ./calls { Call }
import ./meter { Fund, Meter }
import ./names { Name }
import ./notices { Message, Notice, Shortage }
import ./pricing { exact_cost, Millis }

// How a call stood when its ends were last brought up to date.
pub data Standing { is_warned: Bool, funded: Millis }

pub fn Standing.of(call: Call) -> Standing {
  Standing { is_warned: call.warned_at is not none, funded: call.funded }
}

pub fn Standing.is_reprieved(self, call: Call) -> Bool { @is_warned and call.warned_at is none }

// Both ends are warned when a fund is short that they haven't been told of, or when the cutoff has
// moved. The treasurers only hear of the first.
pub fn update(
  edit announcer: Announcer,
  meter: Meter,
  call: Call,
  was: Standing,
  treasurers: [Name],
) {
  proved require announcer.belief(call.ticket.phone) == announcer.belief(call.ticket.member)
  proved require if call.is_answered { announcer.belief(call.ticket.member) is not :not_connected }
  proved require was.is_warned == (announcer.belief(call.ticket.member) is :warned(_, _, _))
  claim before report_low(treasurers: told) { told == treasurers }

  if was.is_reprieved(call) { return announcer.tell_both(call.ticket, :reprieve) }
  if call.warned_at is none { return }

  // Credit may have come that the call hasn't taken yet.
  short = shortage(meter, call) else return
  is_news = not announcer.has_named(call.ticket.member, short)
  if is_news or call.funded != was.funded {
    announcer.tell_both(call.ticket, :warning(call.time_left(), short))
  }

  if is_news { report_low(edit announcer, call, short, treasurers) }
}

fn report_low(edit announcer: Announcer, call: Call, short: Shortage, treasurers: [Name]) {
  // **Every treasurer** is told, once, and nobody else is.
  spec low = Notice.low(short, call.ticket.member, call.ticket.family)
  claim announcer.messages
    == (old announcer).messages + treasurers.map(to => Message { to, notice: low })
  claim announcer.sounds_like(old announcer)

  notice = Notice.low(short, call.ticket.member, call.ticket.family)
  for treasurer in treasurers {
    invariant announcer.sounds_like(old announcer)

    announcer.tell(treasurer, notice)
  }
}

fn shortage(meter: Meter, call: Call) -> Shortage? {
  claim (result is some(:pot | :both)) == is_short(meter.pot, call)
  claim (result is some(:allowance | :both)) == is_short(meter.allowance(call.ticket.family), call)

  needed = call.next_step_cost()
  match (meter.pot.free() < needed, meter.allowance(call.ticket.family).free() < needed) {
    (false, false) => none
    (true, false) => :pot
    (false, true) => :allowance
    (true, true) => :both
  }
}

pub spec fn is_short(fund: Fund, call: Call) -> Bool {
  exact_cost(call.ticket.price, call.funded + 1) > call.held + fund.balance - fund.held
}
