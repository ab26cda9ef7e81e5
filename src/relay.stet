// The state that all connections share. A change runs on a draft, so if it fails or panics, the
// state stays as it was and the other connections carry on.
part dialing

import clock
import net
import shared_state { SharedState, Table, Tx, Visitor }
import tasks
import server/listener
import ./association { Association }
import ./books { Batch, Books, Checkpoint }
import ./calls { Tick, Ticket }
import ./clients { Clients, Session }
import ./entries { Amount, Parting, Payment }
import ./exchange { Exchange }
import ./journal { Journal }
import ./meter { Meter }
import ./names { Name, Number, Reference }
import ./notices { Speech }
import ./pricing { Price }
import ./refusal { Refusal }
import ./waitlists { Waitlists }

const tick_interval = 200ms
const late_hang_up_time = 2s
const clock_needed = tasks.Notify.new()

pub shared port Live = SharedState<Relay>

pub type Relay {
  // These three are frozen so that a change that only touches the outboxes doesn't copy them.
  pub readonly exchange: Frozen<Exchange>,
  pub readonly waitlists: Frozen<Waitlists>,
  association: Frozen<Association>,
  pub clients: Clients = Clients(),
  pub readonly books: Frozen<Books>,  // As they were last saved.
  pub readonly journal: Journal,
  metered_until: MonotonicTime,
  payments: Table<Reference, (Name, Payment)> = Table(),  // Each with its treasurer.
}
  // **Each fund that's short** for a warned call has been named to both ends.
  claim @exchange.has_named_every_shortage()

fn Relay.visit_tables(edit self, edit visitor: Visitor) {
  @clients.visit_tables(edit visitor)
  @journal.visit_tables(edit visitor)
  @payments.visit(edit visitor)
}

pub fn new(saved: Frozen<Books>, association: Association) -> SharedState<Relay> {
  var start = Relay {
    exchange: Frozen.of(Exchange(saved.meter(), association.policy)),
    waitlists: Frozen.of(Waitlists(association.patience)),
    association: Frozen.of(association),
    books: saved,
    journal: Journal(saved.last_number, saved.latest_time()),
    metered_until: Clock.monotonic(),
  }

  for (treasurer, payment) in saved.payments() {
    start.payments.put(payment.reference, (treasurer, payment))
  }

  shared_state.new(start, Relay.visit_tables)
}

// Makes a change that may bear on a call, the money or who is ready for a phone. The action finds
// the clocks at the present, and the waiting lines have moved before anyone else can act.
pub fn change<R: Owned, E>(
  action: pure fn(edit Relay, edit Tx) -> R fails E uses nothing allowing clock.Rerunnable,
) -> R fails E {
  catch_up()
  shared_state.change(Live, (live, tx) => {
    outcome = action(edit live, edit tx)
    live.advance_waitlists(edit tx)
    outcome
  })
}

// Edits the exchange, and passes on what it has to say.
fn Relay.operate(edit self, edit tx: Tx, action: fn(edit Exchange) fails Refusal) {
  var edited = @exchange.value
  action(edit edited)
  @commit(edit tx, edited)
}

fn Relay.commit(edit self, edit tx: Tx, take edited: Exchange) {
  // Every bill is entered in the journal, and every notice is passed to its party's outbox.
  claim last Exchange.take_output returned output
    and @journal.last_number == old @journal.last_number + output.bills.size
    and output.bills.all(bill => Journal.add(item: :call(bill)) called)
    and output.messages.all(
      message => Clients.tell(name: message.to, notice: message.notice) called
    )

  claim identical(@exchange.meter, (old edited).meter)

  edited.name_new_shortages()
  output = edited.take_output()
  @exchange = Frozen.of(edited)
  for bill in output.bills { @journal.add(edit tx, Clock.now(), :call(bill)) }
  for message in output.messages { @clients.tell(edit tx, message.to, message.notice) }
  for phone in output.released_phones { @clients.note_release(phone, Clock.monotonic()) }
}

// ## Time

// Brings the calls and the waiting lines up to the present.
pub fn catch_up() {
  shared_state.change(Live, (live, tx) => live.tick(edit tx, Clock.monotonic()))
}

fn Relay.tick(edit self, edit tx: Tx, now: MonotonicTime) {
  // The calls' clocks never run ahead of the real one, so a warning lasts as long as it says.
  claim before Exchange.tick(_, ticked) { ticked <= (now - old @metered_until).ms() }
  claim Exchange.tick.calls.size <= 1

  // Nor do they fall behind it, unless the relay was frozen.
  spec passed = (now - old @metered_until).ms()
  claim if passed > 0 and not (old @exchange).meter.calls.is_empty() {
    Exchange.tick(elapsed: Tick(min(passed, 1_000))) called
  }

  claim @metered_until == old @metered_until + Duration.from_ms((now - old @metered_until).ms())

  elapsed = (now - @metered_until).ms()
  @metered_until += Duration.from_ms(elapsed)
  if elapsed == 0 { return }

  // A longer gap means that the relay itself was frozen. Nobody could talk in that time, so it
  // isn't charged, and doesn't use up a warning or anyone's time in a waiting line.
  counted = Tick(min(elapsed, calls.max_tick))
  if @has_calls() {
    var edited = @exchange.value
    edited.tick(counted)
    @commit(edit tx, edited)
  }

  @advance_waitlists(edit tx, counted)
}

pub fn Relay.has_calls(self) -> Bool { not @exchange.meter.calls.is_empty() }

fn Relay.needs_clock(self) -> Bool { @has_calls() or not @waitlists.is_empty() }

// Runs until it's canceled.
pub fn keep_time() {
  while clock_needed.wait_until(
    forever,
    () => shared_state.read(Live, live => live.needs_clock()),
  ) {
    if tasks.sleep(tick_interval) is not :woke { return }
    catch_up()

    // One busy connection keeps all the others open for some seconds of a shutdown.
    if listener.is_stopping() {
      shared_state.change(Live, (live, tx) => live.interrupt_calls(edit tx))
    }
  }
}

// ## Clients and calls

pub fn Relay.sign_in(edit self, edit tx: Tx, name: Str, socket: net.ConnId) -> Session {
  claim result.name == name
  claim before Relay.hang_up(party: who) { who == name }

  _ = @hang_up(edit tx, name, :dropped)  // An earlier connection may still be in a call.
  @waitlists.edit_value(lists => lists.sign_in(name))
  @clients.open(edit tx, name, socket)
}

pub fn Relay.sign_out(edit self, edit tx: Tx, session: Session, ending: Parting) {
  claim before Relay.hang_up(party: who) { who == session.name }

  if not @clients.is_current(session) { return }
  @clients.close(session.name)
  @waitlists.edit_value(lists => lists.sign_out(session.name))
  _ = @hang_up(edit tx, session.name, ending)
}

pub fn Relay.answer(edit self, edit tx: Tx, phone: Str) {
  claim before Exchange.answer(_, who) { who == phone }

  @operate(edit tx, edited => edited.answer(phone))
}

pub fn Relay.hearer_socket(self, party: Str) -> net.ConnId {
  @clients.socket_of(@exchange.other_end(party) else fail Refusal.no_call)
}

pub fn Relay.say(edit self, edit tx: Tx, party: Str, speech: Speech, in_transit: Int) {
  claim before Clients.tell(_, _, to, _) { (old @exchange).other_end(party) == to }
  claim if succeeds { Clients.tell(notice: :hear(speech)) called }

  hearer = @exchange.other_end(party) else fail Refusal.no_call
  if not @clients.has_room_for_speech(hearer, in_transit) { fail Refusal.congested }
  @clients.tell(edit tx, hearer, :hear(speech))
}

// Carries out a HANGUP, and returns whether it ended a call.
pub fn Relay.request_hang_up(edit self, edit tx: Tx, party: Str) -> Bool {
  released_at = @clients.take_release(party)
  if @is_late_hang_up(party, released_at) { return false }
  @hang_up(edit tx, party, :hung_up)
}

// A phone's first HANGUP after its call was ended for it is taken as meant for that call, if it
// comes soon enough and the phone hasn't answered another.
fn Relay.is_late_hang_up(self, party: Str, released_at: MonotonicTime?) -> Bool {
  released_at is some(at)
    and Clock.monotonic() - at < late_hang_up_time
    and not (@exchange.call_of(party)?.is_answered else false)
}

// Returns false if the party isn't in a call.
fn Relay.hang_up(edit self, edit tx: Tx, party: Str, ending: Parting) -> Bool {
  claim before Exchange.hang_up(_, who, _) { who == party }

  var edited = @exchange.value
  if not edited.hang_up(party, ending) { return false }
  @commit(edit tx, edited)
  true
}

fn Relay.interrupt_calls(edit self, edit tx: Tx) {
  for member in @exchange.meter.calls.keys() { _ = @hang_up(edit tx, member, :interrupted) }
}

// ## Waiting for a phone

// **Waiting** costs nothing, holds no money, and takes no time from any call.
spec fn leaves_calls_and_money(before: Relay, after: Relay) -> Bool {
  identical(after.exchange, before.exchange) and identical(after.journal, before.journal)
}

// Returns the member's place.
pub fn Relay.join(edit self, edit tx: Tx, phone: Number, member: Name, family: Name) -> Int {
  claim leaves_calls_and_money(old self, self)

  tx.wake_all(clock_needed)
  @waitlists.edit_value(lists => lists.join(phone, member, family))
}

pub fn Relay.leave(edit self, member: Str) {
  claim leaves_calls_and_money(old self, self)

  @waitlists.edit_value(lists => lists.leave(member))
}

fn Relay.advance_waitlists(edit self, edit tx: Tx, elapsed: Tick = 0) {
  claim leaves_calls_and_money(old self, self)

  if @waitlists.is_empty() { return }
  prospect = @prospect()
  var edited = @waitlists.value
  messages = edited.advance(
    elapsed,
    @exchange.value,
    (phone, member, family) => @dial_refusal(prospect, phone, member, family),
  )
  @waitlists = Frozen.of(edited)
  for message in messages { @clients.tell(edit tx, message.to, message.notice) }
}

// ## The treasurer's changes

// A payment that this treasurer has made already isn't made again.
pub fn Relay.pay(edit self, edit tx: Tx, treasurer: Name, payment: Payment) {
  claim before Relay.operate(_, _, _) { Relay.check_books_are_up returned _ }
  claim after Relay.operate(_, _, _) returned _ {
    Journal.add(item: :payment(treasurer, payment)) called
  }

  if @payments.get(payment.reference) is some(earlier) {
    if earlier != (treasurer, payment) { fail Refusal.reference_used }
    return
  }

  @check_books_are_up(Clock.monotonic())
  @operate(edit tx, edited => edited.pay(payment))
  @payments.put(payment.reference, (treasurer, payment))
  @journal.add(edit tx, Clock.now(), :payment(treasurer, payment))
}

// Gives each family that amount. If any family's calls hold more, none of them is changed.
pub fn Relay.allow(edit self, edit tx: Tx, treasurer: Name, families: [Name], amount: Amount) {
  claim before Relay.operate(_, _, _) { Relay.check_books_are_up returned _ }
  claim if succeeds {
    families.all(family => Journal.add(item: :allowance(treasurer, family, amount)) called)
  }

  // **A renewal** reaches every family or none, and leaves the pot and the calls alone.
  spec was = (old @exchange).meter
  claim every family: Name {
    @exchange.meter.allowance(family).balance
      == if succeeds and families.has(family) { amount } else { was.allowance(family).balance }
  }

  claim @journal.last_number >= old @journal.last_number + if succeeds { families.size } else { 0 }
  claim if fails { identical(@journal, old @journal) }
  claim @exchange.meter.pot == was.pot and identical(@exchange.meter.calls, was.calls)

  // While the books are up, it's only refused for the sake of what a family's calls hold.
  claim if Relay.check_books_are_up returned _ {
    fails == families.any(family => was.allowance(family).held > amount)
  }

  @check_books_are_up(Clock.monotonic())
  @operate(
    edit tx,
    edited => for done, family in families {
      invariant every other: Name {
        edited.meter.allowance(other).balance
          == if families[..done].has(other) { amount } else { was.allowance(other).balance }
      }

      edited.allow(family, amount)
    },
  )

  // The statement goes by time, so entries that share one stay together and in order.
  now = Clock.now()
  for family in families {
    @journal.add(edit tx, now, :allowance(treasurer, family, amount))
  }
}

// ## Saving

// While nothing can be saved, calls go on and can end, but nothing new begins.
fn Relay.check_books_are_up(self, now: MonotonicTime) {
  if @journal.is_stalled(now) { fail Refusal.down }
}

pub fn Relay.begin_save(edit self) -> Batch {
  Batch {
    entries: @journal.begin_save(Clock.monotonic()),
    last_number: @journal.last_number,
    pot: @exchange.meter.pot.balance,
    allowances: Map.of(@exchange.meter.allowances.entry_list(), it => (it.key, it.value.balance)),
    checkpoint: Checkpoint { at: Clock.now(), open_calls: @exchange.open_bills() },
  }
}

pub fn Relay.finish_save(edit self, edit tx: Tx, through: Int, saved: Frozen<Books>) {
  @books = saved
  for entry in @journal.finish_save(edit tx, through) {
    :call(bill) = entry.item else continue
    @clients.tell(edit tx, bill.ticket.member, :charged(bill))
  }
}
