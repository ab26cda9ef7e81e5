// A call goes on as usual, though the first write after the answer stalls for 20 seconds.
import ./support/slow_disk

fn main() {
  slow_disk.talk_until_cutoff(10, "pwrite64:delay_enter=20s:when=1", saved_after: 20s)
}
