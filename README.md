# Shared Minutes

A call relay for a hometown association. Members call village phones, many at once, and every call is paid from one prepaid pot and counted against its family's allowance. The relay warns both ends before the money runs out, and gives the treasurer an itemized statement.

Each call holds credit for its warning time in advance, and reserves more a slice at a time. When no more can be had, both ends are warned, and what the call holds pays for the time that's left. A new call can only use money that no other call holds.

Each phone has a waiting line, so that it goes to members in turn and not to the fastest redialer.

## Running it
Build it with `stet build`, and give each person and phone a token. Real tokens should be 16 or more random bytes.

    export TOKENS=rosa:demo-token-for-rosa,ana:demo-token-for-ana,529515550101:demo-token-for-shop
    tmp/main --listen 127.0.0.1:7000 --config association.json --data data

Then connect three terminals, as with `nc 127.0.0.1 7000`, and type:

| Treasurer | Village phone | Member |
|-|-|-|
| `HELLO demo-token-for-rosa` | `HELLO demo-token-for-shop` | `HELLO demo-token-for-ana` |
| `DEPOSIT 0.10 raffle-12` | | |
| `ALLOW cruz 25` | | `DIAL 529515550101` |
| | `ANSWER` | `SAY Hola, mamá` |

Ten cents buys one minute, so the member gets these notices:

    CONNECTED
    FORECAST 59
    WARNING 30 pot
    ENDED out_of_credit
    CHARGED 529515550101 talked=60.000 billed=60 charge=0.10 returned=0.00

association.json is a sample config, which is read at startup. The tariff with the longest matching prefix prices a phone. Its steps are in seconds, and each of its rates applies from a time of day in `time_zone` until the next. A call's total is rounded up to a cent. The warning time is `warning_seconds`, which is 30 by default.

## The protocol
It's lines of UTF-8 over TCP. Each request gets `OK …` or `ERR word`, and src/refusal.stet explains the words. A listing is `OK n` and then n lines.

| Request | From | Meaning |
|-|-|-|
| `HELLO token` | all | Sign in. This comes first. |
| `PING` | all | Keep the connection open. |
| `QUOTE number` | member, treasurer | The rate per minute and the billing steps, as of now. |
| `DIAL number` | member | Ring a village phone. The reply has the price. |
| `ANSWER` | phone | Connect the call, and start the meter. |
| `SAY speech` | member, phone | Pass text, or audio in base64, to the other end. |
| `HANGUP` | member, phone | End, cancel or decline the call. |
| `WAIT number` | member | Join the back of that phone's line. The reply is `OK place=n`, counting from 1, and repeating it gives the present place. A member stands in one line at most. |
| `LEAVE` | member | Give up the place, and any turn. `HANGUP` does neither. |
| `LINE number` | treasurer, that phone | List `place member` for each who's waiting, in order. |
| `STATUS` | member, treasurer | List the pot and the allowances. `lasts` is the predicted seconds until each runs dry. If the allowances that have one add up to exactly the pot, it lasts as long as the last of them, which shortens nobody's `FORECAST`. |
| `DEPOSIT amount reference`, `WITHDRAW amount reference` | treasurer | Move money. If the same treasurer sends the same payment again, it gets `OK` and does nothing, so a retry is safe. Any other use of its reference gets `ERR reference_used`, and changes nothing. |
| `ALLOW family amount` | treasurer | Set what the family has left to spend. |
| `RENEW amount` | treasurer | Set that for every family in the config, as one change. The statement gets an `ALLOWANCE` row for each, in the order of `STATUS`. If any family's calls hold more than the amount, the reply is `ERR allowance_promised` and no family is changed. |
| `STATEMENT yyyy-mm-dd yyyy-mm-dd` | treasurer | List every payment, allowance and answered call on those days, with a running balance and each family's total. |

When a phone's call ends other than by its own `HANGUP`, the first `HANGUP` on that connection in the next two seconds is taken as meant for that call. It gets `ERR no_call` and changes nothing else, unless the phone has answered another call since.

An amount is one or more digits, and then optionally a point and one or two digits. Anything else, such as `1.000` or `1e3`, gets `ERR bad`.

A new entry on the statement has the clock's time, or the latest time already in the books if that's later. So entries stay in the order that they happened, even if the clock is set back. Rates and `dialed=` always follow the clock.

Notices can arrive at any time, except inside a listing:

| Notice | To | Meaning |
|-|-|-|
| `RING member` | phone | Someone is calling. |
| `CONNECTED` | both ends | The call was answered. |
| `HEAR speech` | either end | The other end spoke. |
| `FORECAST seconds` | member | How long the money should last if nobody hangs up, or `ample` if it's over a week. |
| `WARNING seconds fund` | both ends | The call will be cut off then, since the `pot`, the `allowance` or `both` are short. |
| `REPRIEVE` | both ends | More credit came, and the warning is lifted. |
| `LOW fund family member` | every treasurer | A call was warned that the `pot`, the `allowance` or `both` are short. |
| `ENDED why` | both ends | `hung_up`, `no_answer`, `out_of_credit`, `dropped` or `interrupted`. |
| `TURN number seconds` | member | The phone is kept for their `DIAL` for that long. |
| `SKIPPED number word` | member | They were passed over, or their turn has ended, since their `DIAL` would get that word. They keep their place. |
| `MISSED number` | member | Their turn ran out, and they're out of the line. |
| `PLACE number n` | member | Their place has changed, or they've just signed in. |
| `WAITING n` | both ends | The length of that phone's line. It comes when that changes, and after `CONNECTED` unless it's 0. |
| `CHARGED number …` | member | The receipt, once it's on disk. |
| `BYE why` | all | The connection is closing: `replaced`, `idle`, `slow`, `too_long`, `full` or `shutdown`. |

A fund is short for a call when its money that no call holds can't pay for the first billing step that the call hasn't reserved. `WARNING` and `LOW` name what's short at that moment. If a fund that the warning hasn't named yet becomes short, the two notices are sent again, and the cutoff stays where it was. A fund that has been named causes no further notice, until a `REPRIEVE` starts things afresh.

### Waiting for a phone
A member may join a line whether the phone is free, busy or offline, and while they're in a call or short of money. They're *ready* when they're signed in, and nothing but the line would make their `DIAL` to that phone fail.
- Whenever a phone has no call and no turn, the first ready member in its line gets a turn of `turn_seconds` (20 by default). The phone is then `busy` to everyone else. If none is ready, anybody may dial.
- Those who are ahead, or all of them if none is ready, get `SKIPPED`. A member gets each word once, until they've had a turn or joined afresh.
- Nothing is dialed for the member, and their `DIAL` is priced and admitted like any other. Once that phone rings they're out of the line, answered or not.
- If they stop being ready, the turn ends and they keep their place. If they're signed in they get `SKIPPED`, whoever has the next turn, and that word counts as given. Their next turn has the whole time.
- A member who's signed out keeps their place for `away_seconds` (120 by default). Both settings run from 1 to 3,600. Replacing a connection doesn't end or lengthen a turn: `TURN` is repeated, with the whole seconds left.
- Those who are away, skipped or having their turn all count in `PLACE`, `WAITING` and `LINE`. `STATUS`, forecasts and the statement ignore the lines, and a restart empties them.

## Limits
**Connections**
- The relay doesn't encrypt, so put it behind a TLS tunnel or a VPN before it carries real tokens and calls.
- A line of text may have 2,048 bytes, and the speech in it 2,043. A client that sends a longer line gets `BYE too_long`, and its call is dropped.
- A client that sends nothing for 90 seconds gets `BYE idle`, and its call is dropped. If it stops partway through a line of text, that happens at 30 seconds, and not 90.
- Speech is dropped, with `ERR congested`, while 16 KB is on its way to the other end. A client that falls 256 KB behind gets `BYE slow`.
- Warning time is measured at the relay, so a phone on a slow link hears it late. The relay can't see the speech that a tunnel or the phone itself has taken in, and that backlog can swallow the whole warning.

**Calls and waiting lines**
- Dialing isn't rationed, and ringing is free. A member who dials and hangs up in a loop can tie up a slow phone, or knock it offline.
- A ringing call holds its warning time's credit, so another call can be cut off for want of money that's then never spent. Only the warning time is promised, so any new call may bring the other calls' warnings closer.
- A phone's `HANGUP` that comes two seconds or more after its call ended will end the next call. Within those two seconds, a phone that means to decline the next call has to send it twice.
- A late `ANSWER` connects the next caller, who pays for the first billing step.
- Two members who sign out just before each turn ends can keep a phone from the rest of its line. A treasurer can't take them out.

**Money**
- One payment or allowance is at most 1,000,000,000.00, and a rate at most 100 a minute.
- Resending `RENEW` or `ALLOW` gives back what was spent since. So unlike a payment, neither is safe to retry after a lost reply or `ERR unsaved`.
- `RENEW` leaves out a family that's no longer in the config. If that family returns to the config, it has its old allowance.
- A forecast is an estimate. A call may end about a slice sooner, or go on longer if dearer calls end first. The pot's forecast supposes that a family can spend its last cent, so it's short by any remainder that can't buy a step.
- A free call is given the pot's `FORECAST`, or its family's, while other calls drain that fund. It's never warned or cut off for money.
- A family's allowance isn't secret once it makes calls. They reserve and spend from the pot, so the pot's `held`, `balance` and `lasts`, a `FORECAST` or a refused `DIAL` can give it away to other members. Being passed over in a line may reveal that a family is short, but never an amount.

**The disk and the clock**
- A slow disk delays whatever has to be saved first, such as a payment's `OK`, a receipt or a statement. The store rewrites its files a minute after the start, and with syncs of three seconds that holds up saves for about 30 seconds.
- While the books can't be saved, calls go on and are warned as usual. After five seconds, new calls and the treasurer's changes get `ERR down`. A change that got `ERR unsaved` is in effect, but a crash or a stop before the disk recovers loses it, along with the talk since the last save.
- Stopping the relay ends all calls within a fifth of a second, without a warning, and charges them for the time talked. A stop waits for a slow disk, however long that takes, and killing it meanwhile is a crash. It doesn't wait for a failing disk: the relay exits with code 1, and what wasn't saved is lost.
- After a crash, an open call is charged up to its last checkpoint, and counts as having ended then. That's saved every two seconds, so the rest is free.
- The log goes to standard error, and the calls' thread writes a line there now and then. If that's a file on a disk that stalls, the calls freeze. So give it a pipe or a socket, as in `2>&1 | cat >> relay.log`.
- After a clock that ran ahead is corrected, new entries keep that later time until the clock catches up.
- Books from an earlier version of the relay may have entries that are dated out of order. The statement lists those by time, so the balances beside them may be ones that the pot never had.

## What's proved
**The money** (src/pricing.stet, calls.stet and meter.stet, whose fields no other code can write)
- What the calls hold never exceeds the pot, or their family's allowance, and no call is charged more than it holds.
- Ending a call takes exactly its charge from the pot and the allowance, and frees the rest of its reservation. With no calls, nothing is held.
- An unanswered call costs nothing. An answered one costs its rate for the steps that it began, rounded up by less than a cent. It keeps the price and the warning time that it was admitted with.
- The meter admits a member who isn't in a call exactly when the new call's warning time can be paid from money that no call holds. Neither that nor the treasurer's changes take from another call's reservation.
- A call holds no more than its warning time, a slice, a second and one billing step beyond what it has talked.

The longest matching prefix is proved to win. Finding the rate for the time of day, that the reply to `DIAL` shows the price that's charged, and that warned calls get new credit before a new call does, are only tested.

**The warnings** (src/exchange.stet, announcer.stet and relay.stet)
- Neither end is given `ENDED out_of_credit` until it has been under a `WARNING` for the whole warning time, with no `REPRIEVE` since, and the time that it was last given has come.
- The meter's clock ends an answered call for no other reason. A call can still be dropped without warning, as when one end sends nothing for 90 seconds.
- Both ends of an answered call are given `CONNECTED`, the warning, its `REPRIEVE` and `ENDED`. A call is only warned if its next step can't be paid for.
- After every tick and every request, each fund that's short for a warned call has been named to both ends since their warning began.
- When the exchange reports a `LOW`, every treasurer is given it once.
- Each tick of the meter's clock adds the same time to every connected call, or ends the call. That's the time that really passed, up to a second.
- No notice is longer than a line may be.
- The code that carries the calls opens no file and never uses the store (main.stet). That it has a thread to itself, and so goes on while the disk stalls, is only tested.

These proofs stop where a notice is queued for its client. Its wording, its delivery, that speech doesn't hold it up, and that the ticks keep coming are only tested. The tests also check that a `LOW` goes with each newly named fund and doesn't wait for the disk, that a notice names no fund that isn't short, and that none is repeated without cause.

**The bills and the books** (src/exchange.stet, relay.stet and books.stet)
- An answered call yields exactly one bill when it ends, and an unanswered one none. The bills add up to just what the pot and each allowance paid, and each is handed to the journal, the queue of entries to be saved. Only the exchange can write a bill, short of decoding one from bytes.
- An amount is only read if it's written plainly (protocol.stet), and a statement's two days are only refused if they're out of order (statement.stet).
- A payment or allowance that takes effect is handed to the journal, under the treasurer's name.
- A renewal gives every family the amount and hands the journal an entry for each, or else changes no allowance and adds no entry. It leaves the pot and the calls alone. While the books can be saved, it's refused exactly when some family's calls hold more than the amount. `ERR unsaved` isn't a refusal: the renewal is in effect, but isn't on disk yet.
- In the books, no entry is changed or removed, the pot is the sum of the entries, and a new allowance replaces what was left.
- Reading the books back gives exactly their pot and allowances, with nothing held, and every deposit and withdrawal with its treasurer.
- A new call, payment or allowance first passes a check that the books can be saved, and the treasurer's `OK` follows a wait for the disk.

These are only tested:
- that this check and this wait are right, and that the journal reaches the disk
- that a plain amount is read at its value, that a payment which gets `OK` moves that amount, and that a retry is told from any other use of a reference
- that a renewal's rows are consecutive, and survive a crash together
- that a restarted relay begins with what it read back, and charges the calls that a crash or a shutdown cut off
- the statement, including its wait for unsaved entries, and its order and times when the clock is set back

**The waiting lines** (src/waitlist.stet, waitlists.stet and relay.stet)
- A member joins at the back, and those in a line keep their order. Updating a line drops just those whose turn or time away has run out.
- After an update, a free phone with a ready member in line is kept for that member or for someone ahead, unless another's turn had already begun. It's never kept for someone who isn't ready, and a new turn has the whole time.
- When an update ends a turn, it writes that member a `MISSED` or a `SKIPPED`. No member ends another's turn just by joining, leaving, or signing in or out.
- A `DIAL` rings no phone that's kept for someone else.
- Joining, leaving and updating a line change no call, fund or journal entry.

So a line is proved fair each time that it's updated, given who is ready. These are only tested:
- that the relay updates the lines after every change, as time passes and before each `DIAL`
- working out who is ready, and the word in a `SKIPPED`
- that each request, sign-in and sign-out goes to the right line, that a member stands in one line at most, and that they leave it when the phone rings
- the lines' other notices, that each notice reaches its member, and that they can't flood a call

**Who may do and see what** (src/commands.stet, talk.stet, exchange.stet and secrecy.stet)
- A client acts under the name that its token belongs to. Only a treasurer moves money or gets the statement, a member calls on their own family's allowance, and no request answers, speaks, hangs up, joins a line or leaves one for someone else.
- A phone is in one call at a time. Speech is handed to the other end of a connected call, and to nobody else.
- A village phone's requests get a bare `OK`, a line's names or a refusal. Only a treasurer or that phone gets the listing for a `LINE`.
- Changing another family's allowance doesn't by itself alter a member's `STATUS`, or why the meter would refuse their call. The exception is the pot's `lasts`, while that family is in a call.

Reading the roles and the families from the config, that a permitted request is accepted, which call a phone's late `HANGUP` is taken for, that a replaced connection can't act, and who gets `FORECAST`, `LOW` and `CHARGED` are only tested. The proofs trust Stet's libraries, such as the store and the check of a token.

## What's checked as it runs
Every save compares the pot and each allowance in the books with the meter's, and saves nothing if they differ.

## What's only tested
Besides what's named above, that's the forecasts and the rest of reading the protocol. src/main.tests runs the whole relay through races, crashes, slow links, clock steps and disk faults, and against a paper ledger. src/relay.tests compares the waiting lines with a plain model. test/sunday.stet runs a renewal of 400 families, a line of 400 members, and then 400 calls at once, through the built relay.

test/stalled_write.stet runs a call while a write stalls for 20 seconds, and slow/slow_syncs.stet one while each sync takes three. Both need strace. The second takes a minute and a half, so `stet test` leaves it out. To run it:

    stet build && stet build slow/slow_syncs.stet --dev -o tmp/slow_syncs
    (bin=$PWD/tmp; cd "$(mktemp -d)" && PROGRAM=$bin/main PORT=7001 $bin/slow_syncs)
