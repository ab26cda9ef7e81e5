type Second = Int where 0 <= it <= 3

// The entries are dated in any order, as if the clock had been set back.
test "a statement waits for just as long as an entry dated before its end is unsaved" (
  dates: List<Second>,
  end: Second,
) {
  var journal = Journal(dates.size, none)
  for i, date in dates {
    item = Item.allowance("rosa", "cruz", 5)
    journal.unsaved.push_back(Entry { number: i + 1, at: Moment.from_seconds(date), item })
  }

  awaited = journal.last_unsaved_before(Moment.from_seconds(end))
  for saved_count in 0..=dates.size {
    is_waiting = awaited is some(number) and not journal.has_saved(number)
    expect is_waiting == dates[saved_count..].any(date => date < end)
    journal.unsaved.pop_front()
  }
}
