// The entries that have happened but aren't known to be on disk.
import shared_state { Queue, Tx, Visitor }
import tasks
import ./entries { time_of_entry, Entry, Item }

// A save that takes longer than this means that the disk is in trouble.
pub const max_save_time = 5s

// This is woken when an entry is added, and when one is saved.
pub const changed = tasks.Notify.new()

pub type Journal {
  pub readonly last_number: Int,
  latest_time: Moment?,                 // Of any entry, saved or not.
  unsaved: Queue<Entry> = Queue(),      // In order of number, and so of time.
  saving_since: MonotonicTime? = none,  // The first try since the last that worked.
}

pub fn Journal.new(last_number: Int, latest_time: Moment?) -> Journal {
  Journal { last_number, latest_time }
}

pub fn Journal.visit_tables(edit self, edit visitor: Visitor) { @unsaved.visit(edit visitor) }

pub fn Journal.add(edit self, edit tx: Tx, now: Moment, take item: Item) {
  at = time_of_entry(now, @latest_time)
  @latest_time = at
  @last_number += 1
  @unsaved.push_back(Entry { number: @last_number, at, item })
  tx.wake_all(changed)
}

pub fn Journal.needs_saving(self) -> Bool { not @unsaved.is_empty() or @saving_since is not none }

pub fn Journal.has_saved(self, number: Int) -> Bool { number <= @last_number - @unsaved.size() }

// The number of the last unsaved entry that's dated before `end`.
pub fn Journal.last_unsaved_before(self, end: Moment) -> Int? {
  var count = 0
  while @unsaved.get(count) is some(entry) and entry.at < end { count += 1 }
  @unsaved.get(count - 1)?.number
}

pub fn Journal.is_stalled(self, now: MonotonicTime) -> Bool {
  @saving_since is some(start) and now - start >= max_save_time
}

pub fn Journal.begin_save(edit self, now: MonotonicTime) -> List<Entry> {
  @saving_since = @saving_since else now
  var batch = List<Entry>()
  @unsaved.each(entry => batch.push(entry))
  batch
}

// Returns the entries that are now safe.
pub fn Journal.finish_save(edit self, edit tx: Tx, through: Int) -> List<Entry> {
  @saving_since = none
  var saved = List<Entry>()
  while @unsaved.first() is some(entry) and entry.number <= through {
    saved.push(entry)
    @unsaved.pop_front()
  }

  tx.wake_all(changed)
  saved
}
