// Writes the lines that clients are sent. README.md describes them.
import ./association { Role }
import ./entries { Bill }
import ./forecast { Forecast }
import ./meter { Fund, Meter }
import ./names { Name }
import ./notices { Notice }
import ./pricing { Money, Price }

pub fn role(given: Role) -> Text {
  match given {
    :treasurer => "treasurer"
    :member(family) => "member {family}"
    :phone => "phone"
  }
}

pub fn price(given: Price) -> Text {
  "rate={given.per_minute} steps={given.first_step}/{given.step}"
}

pub fn money(cents: Int) -> Money { Money.units(cents) }

pub fn notice(given: Notice) -> Text {
  claim result.size <= 2_048  // README.md gives clients this limit.

  match given {
    :ring(member) => "RING {member}"
    :connected => "CONNECTED"
    :hear(speech) => "HEAR {speech}"
    :forecast(time_left) => if time_left is some(ms) {
      "FORECAST {ms / 1_000}"
    } else {
      "FORECAST ample"
    }
    :warning(time_left, shortage) => "WARNING {time_left / 1_000} {shortage.name}"
    :reprieve => "REPRIEVE"
    :ended(ending) => "ENDED {ending.name}"
    :charged(bill) => "CHARGED {bill.ticket.phone} {charge(bill)}"
    :low(shortage, member, family) => "LOW {shortage.name} {family} {member}"
    :place(phone, place) => "PLACE {phone} {place}"
    :turn(phone, time_left) => "TURN {phone} {time_left / 1_000}"
    :skipped(phone, reason) => "SKIPPED {phone} {reason.name}"
    :missed(phone) => "MISSED {phone}"
    :waiting(length) => "WAITING {length}"
  }
}

pub fn charge(bill: Bill) -> Text {
  claim result.size <= 200  // This leaves a receipt plenty of room in its line.

  talked = "{bill.talked / 1_000}.{(bill.talked % 1_000).zero_pad(3)}"
  seconds = "talked={talked} billed={bill.ticket.price.billed_seconds(bill.talked)}"
  "{seconds} charge={money(bill.charge)} returned={money(bill.reserved - bill.charge)}"
}

pub fn waitlist(members: [Name]) -> Text {
  var text = "OK {members.size}"
  for at, member in members { text.add("\n{at + 1} {member}") }
  text
}

pub fn status(meter: Meter, families: [Name]) -> Text {
  outlook = Forecast.of(meter)
  shown = families.map(family => (family, meter.allowance(family), outlook.allowances.get(family)))
  listing(meter.pot, outlook.pot.lasts, shown)
}

// This is given only what may be shown, so the proofs in secrecy.stet needn't look inside it.
fn listing(pot: Fund, pot_lasts: Int?, families: [(Name, Fund, Int?)]) -> Text {
  var text = "OK {1 + families.size}\nPOT {fund(pot, pot_lasts)}"
  for (family, allowance, lasts) in families {
    text.add("\nFAMILY {family} {fund(allowance, lasts)}")
  }

  text
}

fn fund(given: Fund, seconds_left: Int?) -> Text {
  amounts = "balance={money(given.balance)} held={money(given.held)}"
  if seconds_left is some(seconds) { "{amounts} lasts={seconds}" } else { amounts }
}
