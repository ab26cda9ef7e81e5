// The treasurer's itemized statement, which is written a page at a time since it may be long.
import time { Date }
import zone { Zone }
import ./books { Books }
import ./entries { Item }
import ./names { Name }
import ./refusal { Refusal }
import ./replies { money }

const entries_per_page = 200

// From the start of one local day until the start of another.
pub data Period { start: Moment, end: Moment }

// Both days are included.
pub fn Period.of_days(first: Date, last: Date, local: Zone) -> Period {
  claim succeeds == (first <= last)

  if last < first { fail Refusal.bad }

  // No Date follows 9999-12-31, but no zone changes its clocks on that day.
  end = last.plus_days(1).map(next => local.start_of_day(next))
    else (local.start_of_day(last) + 24h)
  Period { start: local.start_of_day(first), end }
}

data FamilyTotal { calls: Int = 0, charged: Int = 0 }

data Summary { opening: Int, entry_count: Int = 0, families: Map<Name, FamilyTotal> = Map() }

// Works back from the present balance, so that a recent statement doesn't read the older entries.
fn summarize(saved: Books, period: Period) -> Summary {
  var summary = Summary { opening: saved.pot }
  for row in saved.entries.all().from((period.start, 0)) {
    item = row.value()
    summary.opening -= item.change_to_pot()
    if row.key().0 >= period.end { continue }
    summary.entry_count += 1

    :call(bill) = item else continue
    edit total = summary.families.get_or_insert(bill.ticket.family, FamilyTotal {})
    total.calls += 1
    total.charged += bill.charge
  }

  summary
}

// Gives `send` the whole reply, in pieces.
pub fn write<E>(saved: Books, period: Period, local: Zone, send: fn(Str) fails E) fails E {
  summary = summarize(saved, period)
  line_count = summary.entry_count + summary.families.size + 2
  send("OK {line_count}\nOPENING pot={money(summary.opening)}\n")

  var pot = summary.opening, last_sent = (period.start, 0)
  loop {
    page =
      saved.entries.all().after(last_sent).before((period.end, 0)).limit(entries_per_page).to_list()
    var text = ""
    for (key, item) in page {
      pot += item.change_to_pot()
      text.add("{describe(key.1, key.0, item, local)} pot={money(pot)}\n")
      last_sent = key
    }

    if text.is_empty() { break }
    send(text)
  }

  for family in summary.families.keys().sorted() {
    total = summary.families[family]
    send("TOTAL {family} calls={total.calls} charged={money(total.charged)}\n")
  }

  send("CLOSING pot={money(pot)}\n")
}

fn describe(number: Int, at: Moment, item: Item, local: Zone) -> Text {
  heading = "{number} {timestamp(at, local)}"
  match item {
    :payment(treasurer, payment) => {
      details = "amount={money(payment.amount)} reference={payment.reference}"
      "{payment.direction.name.upper_ascii()} {heading} by={treasurer} {details}"
    }
    :allowance(treasurer, family, amount) => {
      "ALLOWANCE {heading} by={treasurer} family={family} amount={money(amount)}"
    }
    :call(bill) => {
      ticket = bill.ticket
      parties = "by={ticket.member} family={ticket.family} to={ticket.phone}"
      price = "dialed={timestamp(ticket.dialed_at, local)} {replies.price(ticket.price)}"
      "CALL {heading} {parties} {price} {replies.charge(bill)} ended={bill.ending.name}"
    }
  }
}

fn timestamp(at: Moment, local: Zone) -> Text { local.format("%FT%T%:z", at) }
