import sim
import tasks
import ./samples { bill_after, cent_a_second, ticket_for }

fn bill_for(charge: Cents) -> Bill {
  bill_after(ticket_for("ana", "cruz", cent_a_second), charge * 1_000, :interrupted)
}

const raffle: Payment = Payment { direction: :deposit, reference: "raffle", amount: 500 }

fn batch_of(items: List<Item>, pot: Cents, cruz: Cents, open_calls: List<Bill>) -> Batch {
  at = Moment.epoch()
  entries = List.filled_by(items.size, i => Entry { number: i + 1, at, item: items[i] })
  Batch {
    entries,
    last_number: items.size,
    pot,
    allowances: Map.of_pairs([(Name("cruz"), cruz)]),
    checkpoint: Checkpoint { at, open_calls },
  }
}

const opening: List<Item> = [:payment("rosa", raffle), :allowance("rosa", "cruz", 100)]

fn during_the_call() -> Batch { batch_of(opening, 500, 100, [bill_for(7)]) }

fn after_the_call() -> Batch { batch_of(opening + [Item.call(bill_for(9))], 491, 91, []) }

test "a call that a crash cut off is charged up to its checkpoint, once" {
  var saved = Books()
  saved.record(during_the_call())
  for _ in 0..2 { saved.close_open_calls() }

  expect saved.meter().pot.free() == 493
  expect saved.meter().allowance("cruz").free() == 93
  expect saved.payments() == [("rosa", raffle)]
}

test "a call that a crash cut off comes after every entry, even in books that are out of order" {
  var saved = Books(), batch = during_the_call()
  batch.entries[0].at = Moment.from_seconds(60)
  (checkpointed, listed) = each((30, 60), (90, 90))
  batch.checkpoint.at = Moment.from_seconds(checkpointed)
  saved.record(batch)
  saved.close_open_calls()
  expect saved.entries.all().keys().map(((at, number)) => (at.seconds(), number))
    == [(0, 2), (60, 1), (listed, 3)]
}

test "a batch that's repeated or late charges nobody twice" {
  var saved = Books()
  for batch in [during_the_call(), after_the_call(), after_the_call(), during_the_call()] {
    saved.record(batch)
  }

  saved.close_open_calls()
  expect (saved.pot, saved.entries.size()) == (491, 3)
}

test "a new allowance replaces what was left" {
  var saved = Books()
  items = opening + [Item.call(bill_for(9)), :allowance("rosa", "cruz", 40)]
  saved.record(batch_of(items, 491, 40, []))
  expect saved.meter().allowance("cruz").balance == 40
}

test "a batch is refused if the relay's balances aren't what its entries come to" {
  var batch = after_the_call()
  match each("pot", "more", "less", "extra family", "missing family") {
    "pot" => batch.pot += 1
    "more" => batch.allowances["cruz"] += 1
    "less" => batch.allowances["cruz"] -= 1
    "extra family" => batch.allowances["vega"] = 1
    else => batch.allowances.clear()
  }

  sim.allow_panics(1)
  expect tasks.isolated(() => {
    var saved = Books()
    saved.record(batch)
  }) fails tasks.StopReport { .. }
}

test "the rules refuse money without an entry, and an entry that's rewritten" {
  var before = Books()
  before.record(after_the_call())
  var after = copy before, tx = saved_state.fake_tx("", Moment.epoch())
  if each(true, false) {
    after.pot += 1
  } else {
    after.entries.put((Moment.epoch(), 2), :allowance("rosa", "cruz", 1))
  }

  saved_state.run_rules(before, after, edit tx)
  expect tx.broken_rule is not none
}
