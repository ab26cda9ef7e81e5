// What's saved on disk. The relay meters calls in memory, so that no warning waits for the disk,
// and the books follow it a batch at a time. Each batch is the relay at one instant, so a crash
// goes back to a state that the relay really was in.
import server/saved_state
import server/store
import ./entries { time_of_entry, Bill, Entry, Item, Payment }
import ./meter { Meter }
import ./names { Name }
import ./pricing { Cents }

// The calls that were under way at a moment, each with its bill if the relay never got further.
pub data Checkpoint { at: Moment = Moment.epoch(), open_calls: List<Bill> = [] }

pub data Batch {
  entries: List<Entry>,  // All that aren't known to be saved.
  last_number: Int,
  // The relay's balances after them.
  pot: Cents,
  allowances: Map<Name, Cents>,
  checkpoint: Checkpoint,
}

data Allowance { balance: Cents }

pub type Books {
  pub readonly pot: Cents = 0,
  pub readonly last_number: Int = 0,
  pub readonly entries: store.Table<(Moment, Int), Item> = store.Table(),  // By time and number.
  allowances: store.Table<Name, Allowance> = store.Table(),
  checkpoint: Checkpoint = Checkpoint {},
}

pub Books is store.Tables

pub const database = saved_state.Database<Books>.new()

pub Books is saved_state.Stored {
  // This runs after every change, and nothing is saved if a rule is broken.
  fn rules(before: Books, after: Books, edit tx: saved_state.Tx) {
    entries_are_fixed = after.entries.all_old_rows(before.entries, _ => false)
    kept_entries = tx.keeps_rule("an entry is never changed or removed", entries_are_fixed)
    proved require kept_entries

    entered = after.entries.total_change(before.entries, item => item.change_to_pot())
    adds_up = entered == i128(after.pot) - before.pot
    kept_sum = tx.keeps_rule("the pot is the sum of the entries", adds_up)
    proved require kept_sum
  }
}

pub fn Books.new() -> Books { Books {} }

// A save that seemed to fail may have worked, or may yet, so a batch can come twice or come late.
pub fn Books.record(edit self, batch: Batch) {
  if batch.last_number < @last_number { return }
  for entry in batch.entries {
    invariant keeps_entries(old self, self)

    if entry.number > @last_number { @post(entry) }
  }

  if @pot != batch.pot { panic("the books and the relay disagree about the pot") }
  if not @has_allowances(batch.allowances) {
    panic("the books and the relay disagree about an allowance")
  }

  @checkpoint = batch.checkpoint
}

// A family that either side doesn't list has nothing there.
fn Books.has_allowances(self, expected: Map<Name, Cents>) -> Bool {
  expected.all((family, balance) => @allowance(family) == balance)
    and @allowances.all().keys().all(family => expected.has(family) or @allowance(family) == 0)
}

fn Books.allowance(self, family: Name) -> Cents { @allowances.get(family)?.balance else 0 }

// In old books, this may not be the time of the last entry that was made.
pub fn Books.latest_time(self) -> Moment? { @entries.all().reversed().limit(1).keys().first()?.0 }

// After a crash, this charges each call that was cut off for the talk that's known to have
// happened.
pub fn Books.close_open_calls(edit self) {
  last = replace(edit @checkpoint, Checkpoint {})
  at = time_of_entry(last.at, @latest_time())
  for bill in last.open_calls {
    invariant keeps_entries(old self, self)

    @post(Entry { number: @last_number + 1, at, item: :call(bill) })
  }
}

fn Books.post(edit self, entry: Entry) {
  require entry.number == @last_number + 1

  // The entry is added, and no other is touched.
  spec key = (entry.at, entry.number)
  claim (old @entries).row(key) is none and identical(@entries.row(key), some(entry.item))
  claim @entries.differs_only_at(old @entries, key)

  // A new allowance replaces what was left, and only the family's own calls use it up.
  claim every family: Name {
    @allowance(family) == match entry.item {
      :allowance(_, whose, amount) if whose == family => amount
      :call(bill) if bill.ticket.family == family => (old self).allowance(family) - bill.charge
      else => (old self).allowance(family)
    }
  }

  @last_number = entry.number
  @entries.insert((entry.at, entry.number), entry.item)
  @pot += entry.item.change_to_pot()
  match entry.item {
    :payment(_, _) => {}
    :allowance(_, family, amount) => @allowances.put(family, Allowance { balance: amount })
    :call(bill) => {
      left = @allowance(bill.ticket.family)
      @allowances.put(bill.ticket.family, Allowance { balance: left - bill.charge })
    }
  }
}

spec fn keeps_entries(before: Books, after: Books) -> Bool {
  every key: (Moment, Int) {
    before.entries.row(key) is none or identical(after.entries.row(key), before.entries.row(key))
  }
}

// ## What a relay starts from

pub fn Books.meter(self) -> Meter {
  // **A restart** neither adds to the pot or an allowance nor takes from it, and holds nothing.
  claim result.calls.is_empty() and result.pot.balance == @pot
  claim every family: Name { result.allowance(family).balance == @allowance(family) }

  var restored = Meter()
  restored.deposit(@pot)
  families = @allowances.all().keys()
  for done, name in families {
    invariant every family: Name {
      restored.allowance(family).balance
        == if families[..done].has(family) { @allowance(family) } else { 0 }
    }

    restored.set_allowance(name, @allowance(name)) catch _ { panic("nothing is held yet") }
  }

  restored
}

// Each payment, with the treasurer who made it.
pub fn Books.payments(self) -> List<(Name, Payment)> {
  // No payment is forgotten, in either direction, or a retry would make it again.
  claim every key: (Moment, Int) {
    if @entries.row(key) is some(:payment(treasurer, payment)) { result.has((treasurer, payment)) }
  }

  var found = List<(Name, Payment)>()
  for row in @entries.all() {
    if row.value() is :payment(treasurer, payment) { found.push((treasurer, payment)) }
  }

  found
}
