// A call goes on as usual, though each sync takes three seconds. It has to outlast the relay's
// first minute, when the store rewrites its files. README.md says how to run this.
import ../test/support/slow_disk

fn main() {
  slow_disk.talk_until_cutoff(70, "fsync,fdatasync:delay_enter=3s", saved_after: 73s)
}
