# Reviews

## 2027-01-09, at bc855a3
One bug was found, in a forecast. No money was lost, miscounted or overspent.

Unless it says otherwise, a case starts from empty books and uses TICKET.md's settings, in which a call costs a cent a second.

### Bug: `STATUS` doesn't predict that the pot will run dry, if the callers' allowances add up to it
**Input.** With the sample association.json, Rosa sends `DEPOSIT 50 a` and `RENEW 25`. Ana dials 529515550101 and Eva 529515550102, and both are answered. Rosa sends `STATUS` at once.

**Right answer.** `POT balance=50.00 held=0.20 lasts=15000`, since those two calls will have spent all 50.00 by then. SPEC.md has the relay predict when the pot will run dry, and README.md says that `lasts` gives it. The tie isn't rare: once the allowances add up to the pot, every charge keeps them so.

**What it did.** The pot had no `lasts`, just like a pot that's in no danger:

    POT balance=50.00 held=0.20
    FAMILY cruz balance=25.00 held=0.10 lasts=15000
    FAMILY vega balance=25.00 held=0.10 lasts=15000

After `WITHDRAW 0.01 w`, it had `lasts=14939`. To see it through, use TICKET.md's settings with `DEPOSIT 0.20 a`, `RENEW 0.10` and the same two callers. The pot had no `lasts` even after `WARNING 5 both`, and was at 0.00 ten seconds after the answers. The families' `lasts`, the member's `FORECAST`, the warnings and the charges were right.

### For the owner to decide
Each of these was seen, and NOTES.md or README.md allows it.
1. **Stopping on a full disk loses what's unsaved.** With writes failing, `DEPOSIT 9 c` got `ERR unsaved` during a call. SIGTERM ended the relay in 0.2 s, with exit code 1 and a line in the log. After a restart the deposit was gone, and the call was charged for 1.8 s of about 7.5. NOTES.md allows that loss, but also says that stopping "waits for the disk, however long that takes". Should it wait for a failing disk as well as a slow one?
2. **One family's call blocks everyone's renewal.** While Ana's call only rang, `RENEW 0` got `ERR allowance_promised`. So did `RENEW 0.10` after 3 s of talk. This is the open question in NOTES.md.
3. **Two members can keep a phone from those behind them, without calling.** Ana, Luis and Eva sent `WAIT A`, in that order. Ana and Luis each closed their connection just before their turn ran out, and signed in again. After 20 s of 3 s turns, nobody had missed one, Eva was still third, and her `DIAL A` got `ERR busy`. The treasurer has no way to take them out of the line.
4. **Resending `RENEW` gives back what was spent since.** After `RENEW 5` and a call, cruz had 4.98, and a second `RENEW 5` made it 5.00. So unlike a payment, it isn't safe to retry after a lost reply or `ERR unsaved`.
5. **A family that returns to the config gets its old allowance back.** After `RENEW 40`, ruiz was left out of the config for a `RENEW 0`, and then put back. It had 40.00, and the others 0.00.
6. **The pot's `held` can give away another family's allowance,** and not only its `lasts`. With 0.12 in the pot and Ana 3 s into a call, Eva's `STATUS` showed `held=0.06` when cruz had 0.06, and `held=0.07` when it had 0.07. Her `DIAL` rang in both cases, but got `ERR pot_promised` when cruz had 5.00. README.md's wording seemed to rule that out, so the next commit corrects it.

### Tried on the built relay, and found right
- **Input:** odd amounts, dates, references and speech, the longest line, a `RENEW` cut off before its newline, and requests sent together before a half-close. Configs with a repeated family or key, a misspelled key, too fine a rate or no families.
- **Callers at once, and restarts:** nine clients sent 55,000 random requests, replacing their own connections, through 70 kills and stops. After each, the statement and `STATUS` agreed to the cent, and every confirmed payment and receipt was on the statement.
- **The disk:** writes that fail and then recover during a call and a renewal, a second relay on the same folder, and each data file cut short.
- **Silence:** a half-sent line doesn't hold up a warning, and a silent phone is dropped at 90 s though it's being spoken to.
- **Size:** 2,400 calls dialed, answered, asking `STATUS` and dropped at once, with another call's warning and cutoff each within 0.3 s of their time. A statement of 605,000 rows took 1.4 s, and stayed consistent while the books changed.

Not tried: a change of the system clock, and a real power failure.
