import ./notices { Notice }
import ./pricing { Cents, Price }
import ./samples { cent_a_second, dime_a_minute }

const treasurers: List<Name> = ["rosa", "tomas", "uri"]

fn new_exchange(pot: Cents, allowance: Cents, warning: Millis) -> Exchange {
  var meter = Meter()
  meter.deposit(pot)
  for family in ["cruz", "vega"] {
    meter.set_allowance(family, allowance) catch _ { panic("nothing is held yet") }
  }

  terms = Terms { warning, slice: 2_000 }
  Exchange(meter, Policy { terms, ring_time: 5_000, treasurers })
}

table Member | family: Name {
  ana        | "cruz"
  luis       | "cruz"
  eva        | "vega"
  noe        | "vega"
}

table Phone | number: Number | price: Price {
  shop      | "1"            | cent_a_second
  church    | "2"            | dime_a_minute
  mobile    | "3"            | Price { per_minute: 1.2345, first_step: 5, step: 2 }
  school    | "4"            | Price { per_minute: 0.0777, first_step: 1, step: 7 }
}

fn ticket(member: Member, phone: Phone) -> Ticket {
  Ticket {
    member: member.name,
    family: member.family,
    phone: phone.number,
    price: phone.price,
    dialed_at: Moment.epoch(),
  }
}

// The relay only dials for a member and a phone that are free. A generated step may name others.
fn Exchange.dial_if_free(edit self, given: Ticket) {
  if @meter.calls.has(given.member) or @is_busy(given.phone) { fail Refusal.busy }
  @dial(given)
}

fn Exchange.told(edit self, party: Str) -> List<Notice> {
  @take_output().messages.filter(message => message.to == party).map(message => message.notice)
}

test "a call takes up its member and its phone until it ends, and only the phone can answer" {
  var exchange = new_exchange(500, 500, 3_000)
  exchange.dial(ticket(:ana, :shop))
  expect exchange.meter.calls.keys() == ["ana"]
  expect exchange.is_busy("1") and not exchange.is_busy("2")
  expect exchange.answer("ana") fails :no_call
  expect exchange.answer("2") fails :no_call

  exchange.answer("1")
  expect exchange.answer("1") fails :in_call
  expect exchange.hang_up("1", :hung_up) and not exchange.hang_up("ana", :hung_up)
  expect exchange.meter.calls.is_empty() and not exchange.is_busy("1")
  exchange.dial(ticket(:eva, :shop))
}

test "a reservation that comes back lifts another call's warning" {
  var exchange = new_exchange(6, 500, 3_000)
  exchange.dial(ticket(:ana, :shop))
  exchange.dial(Ticket { ..ticket(:eva, :church), price: cent_a_second })
  exchange.answer("1")
  expect exchange.told("ana") == [:connected, :warning(3_000, :pot)]

  expect exchange.hang_up("eva", :hung_up)
  exchange.tick(0)
  expect exchange.told("ana") == [:reprieve]
}

test "a little more credit repeats the warning at both ends, with the longer time" {
  var exchange = new_exchange(3, 500, 3_000)
  exchange.dial(ticket(:ana, :shop))
  exchange.answer("1")
  exchange.tick(1_000)
  exchange.tick(1_000)
  _ = exchange.take_output()

  exchange.pay(Payment { direction: :deposit, reference: "raffle", amount: 1 })
  exchange.tick(0)
  expect exchange.told(each("ana", "1")) == [:warning(2_000, :pot)]
}

test "a longer warning names what's short by then, and the treasurer hears of each fund once" {
  var exchange = new_exchange(3, 4, 3_000)
  exchange.dial(ticket(:ana, :shop))
  exchange.answer("1")
  exchange.pay(Payment { direction: :deposit, reference: "raffle", amount: 2 })
  exchange.tick(1_000)
  exchange.allow("cruz", 500)
  exchange.tick(1_000)

  output = exchange.take_output()
  expect shared_notices(output, each("ana", "1"))
    == [:connected, :warning(3_000, :pot), :warning(3_000, :allowance), :warning(3_000, :pot)]
  expect shared_notices(output, "rosa")
    == [:low(:pot, "ana", "cruz"), :low(:allowance, "ana", "cruz")]
}

test "a warning starts afresh after a reprieve, and in a new call" {
  var exchange = new_exchange(3, 3, 3_000)
  exchange.dial(ticket(:ana, :shop))
  exchange.answer("1")
  expect exchange.told("rosa") == [:low(:both, "ana", "cruz")]

  exchange.pay(Payment { direction: :deposit, reference: "raffle", amount: 1 })
  exchange.allow("cruz", 500)
  if each(true, false) {
    exchange.tick(0)
    expect exchange.told("ana") == [:reprieve]
    exchange.tick(1_000)
  } else {
    expect exchange.hang_up("ana", :hung_up)
    exchange.dial(ticket(:ana, :shop))
    exchange.answer("1")
  }

  exchange.allow("cruz", exchange.meter.calls["ana"].held)
  exchange.name_new_shortages()
  expect exchange.told("rosa") == [:low(:pot, "ana", "cruz"), :low(:both, "ana", "cruz")]
}

test "a caller who was told that the money is ample hears when it no longer is" {
  var exchange = new_exchange(9_000_000, 9_000_000, 3_000)
  exchange.dial(ticket(:ana, :shop))
  exchange.answer("1")
  for _ in 0..2 { exchange.tick(1_000) }
  expect exchange.told("ana") == [:connected, :forecast(none)]

  exchange.allow("cruz", 60)
  exchange.tick(1_000)
  expect exchange.told("ana") == [:forecast(57_000)]
}

// ## Any Sunday, as its callers see it

type Small = Int where 0 <= it <= 60
type TickCount = Int where 1 <= it <= 12

type Step =
  | dial(Member, Phone)
  | call(Member, Phone)  // This one is answered at once.
  | answer(Phone)
  | hang_up(Member)
  | drop(Phone)
  | pass(TickCount, Tick)
  | deposit(Small)
  | withdraw(Small)
  | allow(Member, Small)

// What a member with a stopwatch knows of their call.
data Watch {
  price: Price,
  answered_at: Int? = none,
  warned_at: Int? = none,
  cutoff: Int = 0,
  named: Set<Text> = Set(),  // The funds that the warning in force has named.
}

// Books that are kept from the notices alone.
data Witness {
  now: Int = 0,
  pot: Int,
  allowances: Map<Text, Int>,
  watches: Map<Text, Watch> = Map(),
  callers: Map<Text, Text> = Map(),  // The member at the other end of each busy phone.
}

// Counts the steps one at a time, as a payphone would.
fn plain_cost(price: Price, talked: Int) -> Int {
  var seconds: Int = price.first_step, cents = 0
  while seconds * 1_000 < talked { seconds += price.step }
  while cents * 60 * 100 < seconds * price.per_minute.units { cents += 1 }
  cents
}

const promised = 3_000

// Leaves out the notices that are for one end alone.
fn shared_notices(output: Output, party: Str) -> List<Notice> {
  output.messages
    .filter(message => message.to == party and message.notice is not (:ring(_) | :forecast(_)))
    .map(message => message.notice)
}

fn Witness.hear(edit self, output: Output) {
  // A village phone is told all that its caller is, in the same order.
  for phone, member in @callers {
    expect shared_notices(output, phone) == shared_notices(output, member)
  }

  var owed = List<(Text, Int)>(), lows = List<Notice>()
  for message in output.messages {
    if treasurers.any(name => name == message.to) {
      expect message.notice is :low(_, _, _)
      continue
    }

    member = Member.from_name(message.to) else {
      expect message.notice is not (:forecast(_) | :low(_, _, _) | :charged(_))
      expect @callers.has(message.to)
      continue
    }

    edit watch = @watches[message.to]
    match message.notice {
      :connected => watch.answered_at = @now
      :forecast(_) => expect watch.answered_at is not none and watch.warned_at is none
      :reprieve => {
        watch.warned_at = none
        watch.named = Set()
      }
      :warning(time_left, short) => {
        expect @now + time_left >= watch.cutoff
        funds = Set.of(funds_in(short.name))
        if watch.named.has_all(funds) {
          expect @now + time_left > watch.cutoff
        } else {
          lows.push(:low(short, member.name, member.family))
        }

        watch.named.add_all(funds)
        watch.warned_at = watch.warned_at else @now
        watch.cutoff = @now + time_left
      }
      :ended(ending) => {
        is_cut_off = ending is :out_of_credit
        if is_cut_off {
          expect watch.warned_at is some(start) and watch.cutoff - start >= promised
          expect watch.cutoff <= @now < watch.cutoff + calls.max_tick
        }

        start = watch.answered_at else continue
        charge = plain_cost(watch.price, (if is_cut_off { watch.cutoff } else { @now }) - start)
        owed.push((message.to, charge))
        @pot -= charge
        @allowances[member.family] -= charge
      }
      else => panic("the exchange doesn't tell a member that")
    }
  }

  @callers.retain(
    (phone, _) => not shared_notices(output, phone).any(notice => notice is :ended(_))
  )
  expect output.bills.map(bill => (Text(bill.ticket.member), Int(bill.charge))) == owed

  // Each treasurer hears of just those warnings that name a fund for the first time.
  for name in treasurers { expect shared_notices(output, name) == lows }
}

fn funds_in(word: Str) -> List<Text> {
  if word == "both" { ["pot", "allowance"] } else { [word] }
}

// Hears what the exchange has to say. After that, no warned call may be short of a fund that
// nobody was told to top up.
fn Witness.listen(edit self, edit exchange: Exchange) {
  exchange.name_new_shortages()
  @hear(exchange.take_output())
  for member, call in exchange.meter.calls {
    watch = @watches[member]
    if watch.warned_at is none { continue }
    next_step = plain_cost(watch.price, call.funded + 1) - call.held
    allowance = exchange.meter.allowance(call.ticket.family)
    expect exchange.meter.pot.free() >= next_step or watch.named.has("pot")
    expect allowance.free() >= next_step or watch.named.has("allowance")
  }
}

fn take_step(edit exchange: Exchange, edit witness: Witness, step: Step) {
  match step {
    :dial(member, phone) | :call(member, phone) => {
      exchange.dial_if_free(ticket(member, phone))
      witness.watches[member.name] = Watch { price: phone.price }
      witness.callers[phone.number] = member.name
      if step is :call(_, _) { exchange.answer(phone.number) }
    }
    :answer(phone) => exchange.answer(phone.number)
    :hang_up(member) => _ = exchange.hang_up(member.name, :hung_up)
    :drop(phone) => _ = exchange.hang_up(phone.number, :dropped)
    :pass(count, elapsed) => for _ in 0..count {
      exchange.tick(elapsed)
      witness.now += elapsed
      witness.listen(edit exchange)
    }
    :deposit(amount) => {
      exchange.pay(Payment { direction: :deposit, reference: "raffle", amount })
      witness.pot += amount
    }
    :withdraw(amount) => {
      exchange.pay(Payment { direction: :withdrawal, reference: "fee", amount })
      witness.pot -= amount
    }
    :allow(member, amount) => {
      exchange.allow(member.family, amount)
      witness.allowances[member.family] = amount
    }
  }
}

test "callers get their warning and pay for what they used" (
  pot: Small,
  cap: Small,
  steps: List<Step>,
) {
  var exchange = new_exchange(pot, cap, promised)
  var witness = Witness { pot, allowances: Map.of_pairs([("cruz", Int(cap)), ("vega", Int(cap))]) }
  for step in steps {
    take_step(edit exchange, edit witness, step) catch Refusal(_) {}
    witness.listen(edit exchange)
  }

  // Nobody hangs up, so the money has to end the calls that are left.
  while not exchange.meter.calls.is_empty() {
    take_step(edit exchange, edit witness, :pass(1, 1_000))
  }

  expect witness.pot >= 0 and exchange.meter.pot.free() == witness.pot
  for family in ["cruz", "vega"] {
    expect witness.allowances[family] >= 0
    expect exchange.meter.allowance(family).free() == witness.allowances[family]
  }
}

fn outcome_of_dialing(exchange: Exchange, given: Ticket) -> Refusal? {
  var trial = copy exchange
  trial.dial(given) catch reason { return reason }
  none
}

test "the meter can tell beforehand how a call between free ends would be refused" (
  pot: Small,
  cap: Small,
  steps: List<Step>,
) {
  var exchange = new_exchange(pot, cap, promised)
  var witness = Witness { pot, allowances: Map.of_pairs([("cruz", Int(cap)), ("vega", Int(cap))]) }
  for step in steps {
    take_step(edit exchange, edit witness, step) catch Refusal(_) {}
    witness.listen(edit exchange)
    meter = exchange.meter.after_top_ups()
    for phone in Phone.all {
      if exchange.call_of(phone.number) is not none { continue }
      for member in Member.all {
        if exchange.meter.calls.has(member.name) { continue }
        given = ticket(member, phone)
        expect meter.refusal(given, exchange.policy.terms) == outcome_of_dialing(exchange, given)
      }
    }
  }
}

type Windfall = deposit | allowance | hang_up | no_answer

test "however credit comes, a new call only gets what a warned call can't use" (
  windfall: Windfall,
  amount: Small,
  caller: Member,
  phone: Phone,
) {
  // Ana is warned, since Luis's ringing call holds the rest of the pot and of their allowance.
  var exchange = new_exchange(if windfall is :allowance { 500 } else { 9 }, 9, promised)
  exchange.allow("vega", 500)
  if windfall is :deposit { exchange.allow("cruz", 500) }
  exchange.dial(ticket(:ana, :shop))
  exchange.dial(Ticket { ..ticket(:luis, :church), price: cent_a_second })
  exchange.answer("1")
  for _ in 0..4 { exchange.tick(1_000) }
  match windfall {
    :deposit => exchange.pay(Payment { direction: :deposit, reference: "raffle", amount })
    :allowance => exchange.allow("cruz", 9 + amount)
    :hang_up => _ = exchange.hang_up("luis", :hung_up)
    :no_answer => exchange.tick(1_000)
  }

  // Ana ends up with as much time as if nobody had dialed.
  var undisturbed = copy exchange
  undisturbed.tick(0)
  expect exchange.meter.after_top_ups().pot == undisturbed.meter.pot
  exchange.dial_if_free(ticket(caller, phone)) catch _ {}
  exchange.tick(0)
  expect exchange.meter.calls["ana"] == undisturbed.meter.calls["ana"]
}

type Funds = Int where 0 <= it <= 300

test "if nothing changes, the money runs out when it was forecast to" (
  pot: Funds,
  cap: Funds,
  dials: List<(Member, Phone, Tick)>,
) {
  var exchange = new_exchange(pot, cap, promised)
  for (member, phone, pause) in dials {
    exchange.dial_if_free(ticket(member, phone)) catch _ { continue }
    exchange.answer(phone.number)
    exchange.tick(pause)
  }

  outlook = Forecast.of(exchange.meter)
  due = Map.of(exchange.meter.calls.values(), call => {
    (call.ticket.member, outlook.for_family(call.ticket.family) else panic("no call is free"))
  })

  _ = exchange.take_output()

  var seconds = 0
  while not exchange.meter.calls.is_empty() {
    // The calls can't all outlast the forecast.
    if exchange.meter.calls.size == due.size { expect due.all((_, lasts) => seconds <= lasts) }

    // None ends much before it. Another call may be a slice, and a tick, ahead in reserving.
    exchange.tick(1_000)
    seconds += 1
    for bill in exchange.take_output().bills { expect seconds >= due[bill.ticket.member] - 3 }
  }
}
