import tzdata
import ./books { Batch, Checkpoint }
import ./calls
import ./entries { Entry, Payment }
import ./samples { bill_after, dime_a_minute, ticket_for }
import ./pricing

fn at(text: Str) -> Moment { time.parse(text) else panic("that's a time") }

fn deposit(amount: entries.Amount) -> Item {
  :payment("rosa", Payment { direction: :deposit, reference: "raffle", amount })
}

fn call_by(member: Name, family: Name) -> Item {
  ticket = calls.Ticket {
    ..ticket_for(member, family, dime_a_minute),
    dialed_at: at("2027-01-10T18:00:00Z"),
  }

  terms = calls.Terms { warning: 30_000, slice: 100_000 }  // so that it reserves three minutes
  :call(bill_after(ticket, 61_005, :hung_up, terms))
}

fn books_of(items: [(Moment, Item)], allowances: Map<Name, pricing.Cents> = Map()) -> Books {
  var saved = Books()
  saved.record(Batch {
    entries: List.filled_by(items.size, i => Entry {
      number: i + 1,
      at: items[i].0,
      item: items[i].1,
    }),
    last_number: items.size,
    pot: items.sum(((_, item)) => item.change_to_pot()),
    allowances,
    checkpoint: Checkpoint {},
  })

  saved
}

fn statement_of(saved: Books, first: Str, last: Str) -> Text {
  local = tzdata.load("America/Mexico_City") else panic("that's a zone")
  (some(first_day), some(last_day)) =
    (Date.parse(first), Date.parse(last)) else panic("those are dates")
  var text = ""
  write(saved, Period.of_days(first_day, last_day, local), local, page => text.add(page))
  text
}

test "a statement has the local days asked for, even from old books that are out of order" {
  saved = books_of(
    [
      (at("2027-01-09T23:59:59.999-06:00"), deposit(500)),
      (at("2027-01-10T00:00:00-06:00"), :allowance("rosa", "cruz", 100)),
      (at("2027-01-11T00:00:00-06:00"), call_by("luis", "cruz")),
      (at("2027-01-10T12:01:10-06:00"), call_by("ana", "cruz")),
    ],
    Map.of_pairs([("cruz", 60)]),
  )
  expect statement_of(saved, "2027-01-10", "2027-01-10").lines() == [
    "OK 5",
    "OPENING pot=5.00",
    "ALLOWANCE 2 2027-01-10T00:00:00-06:00 by=rosa family=cruz amount=1.00 pot=5.00",
    "CALL 4 2027-01-10T12:01:10-06:00 by=ana family=cruz to=5201 dialed=2027-01-10T12:00:00-06:00 "
      + "rate=0.1000 steps=60/60 talked=61.005 billed=120 charge=0.20 returned=0.10 ended=hung_up "
      + "pot=4.80",
    "TOTAL cruz calls=1 charged=0.20",
    "CLOSING pot=4.80",
  ]
  expect statement_of(saved, "2027-01-12", "9999-12-30")
    == "OK 2\nOPENING pot=4.60\nCLOSING pot=4.60\n"
  expect statement_of(saved, "0000-01-01", "2027-01-08")
    == "OK 2\nOPENING pot=0.00\nCLOSING pot=0.00\n"
  expect statement_of(saved, "2027-01-11", "2027-01-10") fails :bad
}

test "in every time zone, the calendar's first and last days are whole days like their neighbors" {
  (earlier, later) = each(
    (Date { year: 0, month: 1, day: 1 }, Date { year: 0, month: 1, day: 2 }),
    (Date { year: 9999, month: 12, day: 30 }, Date { year: 9999, month: 12, day: 31 }),
  )
  for name in tzdata.names() {
    local = tzdata.load(name) else panic("that's a zone")
    midnight = local.start_of_day(later)
    expect Period.of_days(earlier, earlier, local)
      == Period { start: midnight - 24h, end: midnight }
    expect Period.of_days(later, later, local) == Period { start: midnight, end: midnight + 24h }
  }
}

test "no entry is lost or repeated between pages, though they share one moment" {
  count = each(199, 200, 201, 401)
  saved = books_of(List.filled(count, (at("2027-01-10T12:00:00Z"), deposit(1))))
  listed = statement_of(saved, "2027-01-10", "2027-01-10").lines()
  expect listed[0] == "OK {listed.size - 1}"
  expect listed[2..listed.size - 1].map(line => line.words().get(1)?.to_int() else 0)
    == List.filled_by(count, i => i + 1)
}

type Day = Int where 9 <= it <= 12
type Hour = Int where 0 <= it <= 23
type Happening = deposit | withdrawal | call_by_cruz | call_by_vega

// The entries come in any order of time, as they may in books that an earlier version wrote.
test "a statement's balances and totals are those of a plain list" (
  happenings: List<(Day, Hour, Happening)>,
  one_day: Day,
  another_day: Day,
) {
  (first, last) = (min(one_day, another_day), max(one_day, another_day))
  long_ago = at("2026-01-01T00:00:00Z")
  var items: List<(Moment, Item)> = [(long_ago, deposit(900_000))]
  var allowances = Map<Name, pricing.Cents>()
  for family in ["cruz", "vega"] {
    items.push((long_ago, :allowance("rosa", family, 900_000)))
    allowances[family] = 900_000
  }

  var opening = 900_000, closing = 900_000, listed = 0, call_counts = Map<Text, Int>()
  for (day, hour, happening) in happenings {
    (item, change, family): (Item, Int, Name?) = match happening {
      :deposit => (deposit(7), 7, none)
      :withdrawal => (
        :payment("rosa", Payment { direction: :withdrawal, reference: "fee", amount: 3 }),
        -3,
        none,
      )
      :call_by_cruz => (call_by("ana", "cruz"), -20, "cruz")
      :call_by_vega => (call_by("eva", "vega"), -20, "vega")
    }

    items.push((at("2027-01-{day.zero_pad(2)}T{hour.zero_pad(2)}:00:00-06:00"), item))
    if family is some(name) { allowances[name] += change }
    if day < first { opening += change }
    if day <= last { closing += change }
    if first <= day <= last {
      listed += 1
      if family is some(name) { call_counts.increment(name) }
    }
  }

  lines = statement_of(
    books_of(items, allowances),
    "2027-01-{first.zero_pad(2)}",
    "2027-01-{last.zero_pad(2)}",
  ).lines()
  totals =
    call_counts.map((family, count) => "TOTAL {family} calls={count} charged={money(count * 20)}")
  expect lines[0] == "OK {lines.size - 1}" and lines[1] == "OPENING pot={money(opening)}"
  expect lines[2 + listed..].join("\n")
    == (totals.sorted() + ["CLOSING pot={money(closing)}"]).join("\n")
}
