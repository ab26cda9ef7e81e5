// The thread that writes the books. The store blocks its thread in most calls on files, and holds
// its lock meanwhile, so the thread that carries the calls only reaches it through a mailbox.
import cores
import error
import server/mailbox
import server/rules
import ./books { database, Batch, Books }

type Outcome = saved(Frozen<Books>) | failed(error.Error)

pub locked port Batches = mailbox.Mailbox<Batch, Outcome>

// Do this before the relay starts.
pub fn recover() {
  database.change(rules.no_caller(), (saved, _) => saved.close_open_calls())
}

// Runs `work` on this thread, and meanwhile saves its batches on another.
pub fn run_beside<E: Copy>(work: concurrent fn() fails E) {
  cores.each(2, core => if core == 0 {
    work()
    Batches.close()  // The other thread then closes the store, and ends.
  } else {
    database.upkeep().run(() => mailbox.serve(Batches, record))
  })
}

// Waits until the batch is on disk, and returns the books as they then are.
pub fn save(take batch: Batch) -> Frozen<Books> {
  match mailbox.call(Batches, batch) {
    :saved(saved) => saved
    :failed(e) => fail e
  }
}

fn record(take batch: Batch) -> Outcome {
  database.change(rules.no_caller(), (saved, _) => saved.record(batch)) catch e {
    Log.line("can't save the books: {e}")
    return :failed(e)
  }

  :saved(database.state())
}
