# Reviews

## 2027-01-09, at bc855a3
One bug was found, in a forecast. No money was lost, miscounted or overspent.

Unless it says otherwise, a case starts from empty books and uses TICKET.md's settings, in which a call costs a cent a second.

### Bug: `STATUS` doesn't predict that the pot will run dry, if the callers' allowances add up to it
**Input.** With the sample association.json, Rosa sends `DEPOSIT 50 a` and `RENEW 25`. Ana dials 529515550101 and Eva 529515550102, and both are answered. Rosa sends `STATUS` at once.

**Right answer.** `POT balance=50.00 held=0.20 lasts=15000`, since those two calls will have spent all 50.00 by then. SPEC.md has the relay predict when the pot will run dry, and README.md says that `lasts` gives it. The tie isn't rare: once the allowances add up to the pot, every charge keeps them so.

**What it did.** The pot had no `lasts`, just like a pot that's in no danger:

    POT balance=50.00 held=0.20
    FAMILY cruz balance=25.00 held=0.10 lasts=15000
    FAMILY vega balance=25.00 held=0.10 lasts=15000

After `WITHDRAW 0.01 w`, it had `lasts=14939`. To see it through, use TICKET.md's settings with `DEPOSIT 0.20 a`, `RENEW 0.10` and the same two callers. The pot had no `lasts` even after `WARNING 5 both`, and was at 0.00 ten seconds after the answers. The families' `lasts`, the member's `FORECAST`, the warnings and the charges were right.

### For the owner to decide
Each of these was seen, and NOTES.md or README.md allows it.
1. **Stopping on a full disk loses what's unsaved.** With writes failing, `DEPOSIT 9 c` got `ERR unsaved` during a call. SIGTERM ended the relay in 0.2 s, with exit code 1 and a line in the log. After a restart the deposit was gone, and the call was charged for 1.8 s of about 7.5. NOTES.md allows that loss, but also says that stopping "waits for the disk, however long that takes". Should it wait for a failing disk as well as a slow one?
2. **One family's call blocks everyone's renewal.** While Ana's call only rang, `RENEW 0` got `ERR allowance_promised`. So did `RENEW 0.10` after 3 s of talk. This is the open question in NOTES.md.
3. **Two members can keep a phone from those behind them, without calling.** Ana, Luis and Eva sent `WAIT A`, in that order. Ana and Luis each closed their connection just before their turn ran out, and signed in again. After 20 s of 3 s turns, nobody had missed one, Eva was still third, and her `DIAL A` got `ERR busy`. The treasurer has no way to take them out of the line.
4. **Resending `RENEW` gives back what was spent since.** After `RENEW 5` and a call, cruz had 4.98, and a second `RENEW 5` made it 5.00. So unlike a payment, it isn't safe to retry after a lost reply or `ERR unsaved`.
5. **A family that returns to the config gets its old allowance back.** After `RENEW 40`, ruiz was left out of the config for a `RENEW 0`, and then put back. It had 40.00, and the others 0.00.
6. **The pot's `held` can give away another family's allowance,** and not only its `lasts`. With 0.12 in the pot and Ana 3 s into a call, Eva's `STATUS` showed `held=0.06` when cruz had 0.06, and `held=0.07` when it had 0.07. Her `DIAL` rang in both cases, but got `ERR pot_promised` when cruz had 5.00. README.md's wording seemed to rule that out, so the next commit corrects it.

### Tried on the built relay, and found right
- **Input:** odd amounts, dates, references and speech, the longest line, a `RENEW` cut off before its newline, and requests sent together before a half-close. Configs with a repeated family or key, a misspelled key, too fine a rate or no families.
- **Callers at once, and restarts:** nine clients sent 55,000 random requests, replacing their own connections, through 70 kills and stops. After each, the statement and `STATUS` agreed to the cent, and every confirmed payment and receipt was on the statement.
- **The disk:** writes that fail and then recover during a call and a renewal, a second relay on the same folder, and each data file cut short.
- **Silence:** a half-sent line doesn't hold up a warning, and a silent phone is dropped at 90 s though it's being spoken to.
- **Size:** 2,400 calls dialed, answered, asking `STATUS` and dropped at once, with another call's warning and cutoff each within 0.3 s of their time. A statement of 605,000 rows took 1.4 s, and stayed consistent while the books changed.

Not tried: a change of the system clock, and a real power failure.

## 2027-01-09, at 896d4ab
A second review of the same code, which looked at a slow disk, the system clock and slow links. Two bugs were found. No money was lost or overspent. The forecast bug above hasn't been mended.

A case starts from empty books and uses TICKET.md's settings, unless it says otherwise.

### Bug 1: a slow disk freezes every call
**Input.** Start the relay. At once, Rosa sends `DEPOSIT 0.70 a` and `RENEW 50`, Ana dials A, it answers, and Ana sends `SAY hola` ten times a second. Make each sync take 3 s, which is short of the five seconds after which the books count as down:

    strace -f -o /dev/null -p PID -e trace=fsync,fdatasync -e inject=fsync,fdatasync:delay_enter=3000000

**Right answer.** Speech flows throughout, with `WARNING` and `LOW` at 64 s and the cutoff at 70 s, as happens on a fast disk. NOTES.md says that even "while the books can't be saved, calls go on and are warned as usual", and README.md that a `LOW` doesn't wait for the disk.

**What it did.** Ana got no reply and A heard nothing from 60 s to 69 s, and again from 72 s to 90 s. The warning and the `LOW` came at 90 s, and the cutoff at 95 s. The charge was 0.70, and the warning still lasted its 5 s.
- With syncs of 1 s, the silences were 3 s and 6 s, with one call or with 400. With syncs of 60 s, the silence was 182 s.
- It came a minute after each start, on new books or old ones. It didn't come when the disk was slow only from 100 s to 400 s.
- A stalled write freezes it too, without waiting for that minute. With 0.10 in the pot, one write was held for 20 s (`-e trace=pwrite64 -e inject=pwrite64:delay_enter=20000000:when=1`). A `SAY` at 3 s was heard at 22 s, and the warning that was due at 4 s came at 23 s.

### Bug 2: after the clock is set back, the statement shows balances that the pot never had
**Input.** At 12:00:00 on 2027-01-10, Rosa sends `DEPOSIT 50 a` and `RENEW 25`. The clock is set back a minute. Ana talks to A for 2.5 s, and Rosa sends `ALLOW vega 5` and `STATEMENT 2027-01-10 2027-01-10`. (Only the relay's own clock was shifted, by a tracer that changed its `clock_gettime` results.)

**Right answer.** The call's row has `pot=49.97`, the deposit's has `pot=50.00`, and vega's last allowance is 5.00, as in `STATUS`. README.md promises a running balance, and SPEC.md that charges never exceed the pot.

**What it did.** The statement has the pot overdrawn, and vega's allowance ending at 25.00. Only the entries' numbers show that anything is amiss. Shortened:

    OPENING pot=0.00
    CALL 5 2027-01-10T11:59:02-06:00 by=ana … charge=0.03 … pot=-0.03
    ALLOWANCE 6 2027-01-10T11:59:02-06:00 by=rosa family=vega amount=5.00 pot=-0.03
    DEPOSIT 1 2027-01-10T12:00:00-06:00 by=rosa amount=50.00 reference=a pot=49.97
    ALLOWANCE 2 2027-01-10T12:00:00-06:00 by=rosa family=vega amount=25.00 pot=49.97

Across midnight, the days' balances are wrong too. After `DEPOSIT 50 a` at 00:00:20, a step back of 40 s and `WITHDRAW 30 w`, the 9th closed at `pot=-30.00` and the 10th opened at it. The 9th had already been given with `CLOSING pot=0.00`. A restart with the clock at 1970 gave a negative balance as well. The charges and the final balance were right each time.

### For the owner to decide
Each of these was seen, and neither NOTES.md nor README.md rules it out.
1. **Behind the tunnel that README.md recommends, a slow phone can be cut off before it's warned.** The warning time was 30 s and the pot 0.90. A plain TCP proxy passed 2 KB/s to A, while Ana spoke 4 KB/s. The call was cut off at 90 s, and A got `WARNING 30 pot` at 119 s. Ana never got `ERR congested`. NOTES.md names this gap, but not that it can swallow the whole warning.
2. **A phone's late `HANGUP` costs the next member her place.** Ana was talking to A, with Eva and then Luis in line. Ana hung up, and Eva dialed on her `TURN`. A's own `HANGUP`, 0.3 s after Ana's as on a slow link, ended Eva's call. Luis got the turn, and Eva had to join again behind him. Likewise, an `ANSWER` meant for Ana's canceled ring connects Eva, who pays the first step.
3. **One member can tie up a slow phone, or knock it offline, for free.** A read 8 KB/s. Eva sent `DIAL A` and `HANGUP` 10,000 times, in 0.15 s. Ana's call then ended with `no_answer` at 20 s, and A only got its `RING` at 29 s. After 30,000 times, A was dropped with `BYE slow`. Nothing on the statement shows who did it.
4. **A signal that's lost partway through a line drops the call at 30 s, and not 90.** An end that sent `SAY hol` with no newline got `BYE idle` 30 s later. README.md gives only the 90 s.
5. **Two treasurers can lose a deposit by choosing the same reference.** Rosa and a second treasurer each sent `DEPOSIT 20 cash`. Both got `OK`, and the pot rose by 20.00.
6. **A free call is told that its money is running out.** Eva called a phone whose rate is 0, while Ana's call drained a pot of 0.10. Eva got `FORECAST 8` at 1 s, 5 s and 8 s, and `FORECAST ample` at 10 s. Her call was never at risk.

### Tried on the built relay, and found right
- **The clock:** steps of a day forward and an hour back during a call left its warning, cutoff and charge alone. Calls across daylight saving changes in Santiago, Havana and Tijuana kept their rate and were listed once.
- **Stopping:** SIGTERM with syncs of 4, 12 and 45 s waited, and saved everything. SIGINT and a double SIGTERM stop it cleanly, and SIGHUP is a crash. A freeze of 100 s dropped nobody, and cost under a second.
- **The data folder:** reached through a link, it's still locked against a second relay. Replaced or removed while in use, it gives `ERR unsaved` and then `ERR down`, and never `OK`.
- **Strangers and floods:** 600 half-sent greetings against 256 file descriptors kept no member out. Floods of `PING`, `STATUS` and blank lines didn't delay a warning, nor a flood of speech a `HANGUP`. Empty or shared tokens are refused at startup.
- **Text and size:** joined emoji and Persian pass as speech, though a tab or a right-to-left mark gets `ERR bad`. A statement of 100,000 rows, read over 144 s, arrived whole.

Not tried: a real power failure, a disk that's really slow rather than delayed by strace, and running short of memory.
