type Second = Int where 0 <= it <= 3

// The clock may be set back, but the journal still dates its entries in order.
test "a statement waits for just as long as an entry dated before its end is unsaved" (
  readings: List<Second>,
  end: Second,
) {
  var journal = Journal(0, none), tx = Tx.for_test()
  for reading in readings {
    journal.add(edit tx, Moment.from_seconds(reading), :allowance("rosa", "cruz", 5))
  }

  dates = journal.begin_save(Clock.monotonic()).map(entry => entry.at.seconds())
  expect dates.size == readings.size and dates.is_sorted()

  awaited = journal.last_unsaved_before(Moment.from_seconds(end))
  for saved_count in 0..=dates.size {
    is_waiting = awaited is some(number) and not journal.has_saved(number)
    expect is_waiting == dates[saved_count..].any(date => date < end)
    _ = journal.finish_save(edit tx, saved_count + 1)
  }
}
