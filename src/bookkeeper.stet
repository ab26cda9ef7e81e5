// Carries the relay's entries and checkpoints to the books.
import shared_state
import tasks
import ./disk
import ./journal
import ./refusal { Refusal }
import ./relay { Live }

const checkpoint_interval = 2s  // A crash forgets about this much of each call, which is then free.
const retry_interval = 1s

// A treasurer's notices wait this long, and are due within a second.
const meanwhile_interval = 200ms

// Runs until it's canceled.
pub fn keep_books() {
  while not tasks.is_canceled() {
    has_entries = journal.changed.wait_until(checkpoint_interval, () => {
      shared_state.read(Live, live => live.journal.needs_saving())
    })

    if not has_entries and not shared_state.read(Live, live => live.has_calls()) { continue }

    save() catch _ { _ = tasks.sleep(retry_interval) }  // The disk's thread has logged why.
  }
}

pub fn save() {
  batch = shared_state.change(Live, (live, _) => live.begin_save())
  saved = disk.save(batch)
  shared_state.change(Live, (live, tx) => live.finish_save(edit tx, batch.last_number, saved))
}

// Waits until all that has happened so far is on disk, and calls `meanwhile` every so often.
pub fn wait_until_saved<E>(meanwhile: fn() fails E) {
  wait_for_entry(shared_state.read(Live, live => live.journal.last_number), meanwhile)
}

// The same, for just the entries that are dated before `end`.
pub fn wait_until_saved_before<E>(end: Moment, meanwhile: fn() fails E) {
  number = shared_state.read(Live, live => live.journal.last_unsaved_before(end)) else return
  wait_for_entry(number, meanwhile)
}

fn wait_for_entry<E>(number: Int, meanwhile: fn() fails E) {
  deadline = Clock.monotonic() + journal.max_save_time
  loop {
    timeout = min(meanwhile_interval, deadline - Clock.monotonic())
    is_saved = journal.changed.wait_until(timeout, () => {
      shared_state.read(Live, live => live.journal.has_saved(number))
    })

    if is_saved { return }
    if tasks.is_canceled() or Clock.monotonic() >= deadline { fail Refusal.unsaved }
    meanwhile()
  }
}
