# Shared Minutes

Shared Minutes is a call relay for a hometown association that prepays its members' calls to the village. Members call the village's phones, many at once. Every call is paid from one pot, and counted against its family's allowance. The relay warns both ends before the money runs out, and gives the treasurer an itemized statement.

Each call holds credit for its warning time in advance, and reserves more a slice at a time. When no more can be had, both ends are warned, and what the call holds pays for the time that's left. A new call can only use money that no other call holds.

Each phone has a waiting line, so that it goes to members in turn and not to the fastest redialer.

## Running it
Build the relay, give each person and phone a token, and start it. Real tokens should be 16 or more random bytes.

    stet build
    export TOKENS=rosa:demo-token-for-rosa,ana:demo-token-for-ana,529515550101:demo-token-for-shop
    tmp/main --listen 127.0.0.1:7000 --config association.json --data data

It prints `listening on 127.0.0.1:7000`, and keeps its books in the folder `data`. At the first start, the log also has two warnings, and neither stops the relay:
- **`DATA_THERE`.** The folder has no books yet, so the relay has begun with empty ones. From then on, start it with `DATA_THERE=1`. If the path is mistyped or the disk isn't mounted, it then refuses to start, where it would otherwise begin again with an empty pot.
- **`BACKUP_SENT`.** The relay doesn't know of any backup on another machine, and it makes none itself. It says so at every start until you set `BACKUP_SENT`. Set that to the folder where Stet's backup tool writes its receipts, or to `none` if the books need no backup. The tool comes from `stet deploy backup`, after a `stet release --verify`.

### A first call
With the relay running on new books, paste this into bash in a second terminal. Rosa, the treasurer, puts ten cents in the pot and gives the Cruz family an allowance. Ana calls the village shop and stays on until the money runs out, which takes a minute. Then Rosa asks for the statement.

    exec 3<>/dev/tcp/127.0.0.1/7000 4<>/dev/tcp/127.0.0.1/7000 5<>/dev/tcp/127.0.0.1/7000
    rosa=3 shop=4 ana=5
    printf '%s\n' 'HELLO demo-token-for-rosa' 'DEPOSIT 0.10 raffle-12' 'ALLOW cruz 25' >&$rosa
    echo 'HELLO demo-token-for-shop' >&$shop
    echo 'HELLO demo-token-for-ana' >&$ana
    sleep 1
    echo 'DIAL 529515550101' >&$ana
    read -r welcome <&$shop; read -r ring <&$shop
    printf '%s\n' 'ANSWER' 'SAY Hola, hija' >&$shop
    sed '/^CHARGED/q' <&$ana
    echo 'STATEMENT 2000-01-01 2999-12-31' >&$rosa
    sed '/^CLOSING/q' <&$rosa

First it prints what Ana was sent. The forecast comes about a second after she dials, so it's 59 if the phone is slower to answer.

    OK ana member cruz
    OK rate=0.1000 steps=60/60
    CONNECTED
    HEAR Hola, hija
    FORECAST 58
    WARNING 30 pot
    ENDED out_of_credit
    CHARGED 529515550101 talked=60.000 billed=60 charge=0.10 returned=0.00

Then it prints what Rosa was sent, which ends with the statement. Your times will differ.

    OK rosa treasurer
    OK
    OK
    LOW pot cruz ana
    OK 6
    OPENING pot=0.00
    DEPOSIT 1 2027-01-09T04:30:32-06:00 by=rosa amount=0.10 reference=raffle-12 pot=0.10
    ALLOWANCE 2 2027-01-09T04:30:32-06:00 by=rosa family=cruz amount=25.00 pot=0.10
    CALL 3 2027-01-09T04:31:33-06:00 by=ana family=cruz to=529515550101 dialed=2027-01-09T04:30:33-06:00 rate=0.1000 steps=60/60 talked=60.000 billed=60 charge=0.10 returned=0.00 ended=out_of_credit pot=0.00
    TOTAL cruz calls=1 charged=0.10
    CLOSING pot=0.00

You can also type the same requests by hand, with one `nc 127.0.0.1 7000` for each client.

### The config
association.json is a sample config, which is read at startup. It lists the treasurers, the families with their members, and the village's phones. The tariff with the longest matching prefix prices a phone. Its steps are in seconds, and each of its rates applies from a time of day in `time_zone` until the next. A call's total is rounded up to a cent.

By default a call is warned 30 seconds before it's cut off (`warning_seconds`), reserves 10 seconds at a time (`slice_seconds`), and rings for up to 45 (`ring_seconds`).

## The protocol
Clients and the relay exchange lines of UTF-8 text over TCP. Each request gets `OK …` or `ERR word`, and src/refusal.stet explains the words. A listing is `OK n` and then n lines.

| Request | From | Meaning |
|-|-|-|
| `HELLO token` | all | Sign in. This comes first. |
| `PING` | all | Keep the connection open. |
| `QUOTE number` | member, treasurer | The rate per minute and the billing steps, as of now. |
| `DIAL number` | member | Ring a village phone. The reply has the price. |
| `ANSWER` | phone | Connect the call, and start the meter. |
| `SAY speech` | member, phone | Pass text, or audio in base64, to the other end. |
| `HANGUP` | member, phone | End, cancel or decline the call. |
| `WAIT number` | member | Join the back of that phone's line. The reply is `OK place=n`, counting from 1, and repeating it gives the present place. A member stands in one line at most. |
| `LEAVE` | member | Give up the place, and any turn. `HANGUP` does neither. |
| `LINE number` | treasurer, that phone | List `place member` for each who's waiting, in order. |
| `STATUS` | member, treasurer | List the pot and the allowances. `lasts` is the predicted seconds until each runs dry. If the allowances that have one add up to exactly the pot, it lasts as long as the last of them, which shortens nobody's `FORECAST`. |
| `DEPOSIT amount reference`, `WITHDRAW amount reference` | treasurer | Move money. If the same treasurer sends the same payment again, it gets `OK` and does nothing, so a retry is safe. Any other use of its reference gets `ERR reference_used`, and changes nothing. |
| `ALLOW family amount` | treasurer | Set what the family has left to spend. |
| `RENEW amount` | treasurer | Set that for every family in the config, as one change. The statement gets an `ALLOWANCE` row for each, in the order of `STATUS`. If any family's calls hold more than the amount, the reply is `ERR allowance_promised` and no family is changed. |
| `STATEMENT yyyy-mm-dd yyyy-mm-dd` | treasurer | List every payment, allowance and answered call on those days, with a running balance and each family's total. |

A `DIAL` that can't be placed gets the first of these words that applies: `no_such_phone`, `down`, `offline`, `in_call`, `busy`, `pot_low`, `allowance_low`, `pot_promised` and `allowance_promised`.

When a phone's call ends other than by its own `HANGUP`, the first `HANGUP` on that connection in the next two seconds is taken as meant for that call. It gets `ERR no_call` and changes nothing else, unless the phone has answered another call since.

An amount is one or more digits, and then optionally a point and one or two digits. Anything else, such as `1.000` or `1e3`, gets `ERR bad`.

A new entry on the statement has the clock's time, or the latest time already in the books if that's later. So entries stay in the order that they happened, even if the clock is set back. Rates and `dialed=` always follow the clock.

Notices can arrive at any time, except inside a listing:

| Notice | To | Meaning |
|-|-|-|
| `RING member` | phone | Someone is calling. |
| `CONNECTED` | both ends | The call was answered. |
| `HEAR speech` | either end | The other end spoke. |
| `FORECAST seconds` | member | How long the money should last if nobody hangs up, or `ample` if it's over a week. |
| `WARNING seconds fund` | both ends | The call will be cut off then, since the `pot`, the `allowance` or `both` are short. |
| `REPRIEVE` | both ends | More credit came, and the warning is lifted. |
| `LOW fund family member` | every treasurer | A call was warned that the `pot`, the `allowance` or `both` are short. |
| `ENDED why` | both ends | `hung_up`, `no_answer`, `out_of_credit`, `dropped` or `interrupted`. |
| `TURN number seconds` | member | The phone is kept for their `DIAL` for that long. |
| `SKIPPED number word` | member | They were passed over, or their turn has ended, since their `DIAL` would get that word. They keep their place. |
| `MISSED number` | member | Their turn ran out, and they're out of the line. |
| `PLACE number n` | member | Their place has changed, or they've just signed in. |
| `WAITING n` | both ends | The length of that phone's line. It comes when that changes, and after `CONNECTED` unless it's 0. |
| `CHARGED number …` | member | The receipt, once it's on disk. |
| `BYE why` | all | The connection is closing: `replaced`, `idle`, `slow`, `too_long`, `full` or `shutdown`. |

A fund is short for a call when its money that no call holds can't pay for the first billing step that the call hasn't reserved. `WARNING` and `LOW` name what's short at that moment. If a fund that the warning hasn't named yet becomes short, the two notices are sent again, and the cutoff stays where it was. A fund that has been named causes no further notice, until a `REPRIEVE` starts things afresh.

### Waiting for a phone
A member may join a line whether the phone is free, busy or offline, and while they're in a call or short of money. They're *ready* when they're signed in, and nothing but the line would make their `DIAL` to that phone fail.
- Whenever a phone has no call and no turn, the first ready member in its line gets a turn of `turn_seconds` (20 by default). The phone is then `busy` to everyone else. If none is ready, anybody may dial.
- Those who are ahead, or all of them if none is ready, get `SKIPPED`. A member gets each word once, until they've had a turn or joined afresh.
- Nothing is dialed for the member, and their `DIAL` is priced and admitted like any other. Once that phone rings they're out of the line, answered or not.
- If they stop being ready, the turn ends and they keep their place. If they're signed in they get `SKIPPED`, whoever has the next turn, and that word counts as given. Their next turn has the whole time.
- A member who's signed out keeps their place for `away_seconds` (120 by default). Both settings run from 1 to 3,600. Replacing a connection doesn't end or lengthen a turn: `TURN` is repeated, with the whole seconds left.
- Those who are away, skipped or having their turn all count in `PLACE`, `WAITING` and `LINE`. `STATUS`, forecasts and the statement ignore the lines, and a restart empties them.

## Limits
**Connections**
- The relay doesn't encrypt, so put it behind a TLS tunnel or a VPN before it carries real tokens and calls.
- A line of text may have 2,048 bytes, and the speech in it 2,043. A client that sends a longer line gets `BYE too_long`, and its call is dropped.
- A client that sends nothing for 90 seconds gets `BYE idle`, and its call is dropped. If it stops partway through a line of text, that happens at 30 seconds, and not 90.
- Speech is dropped, with `ERR congested`, while 16 KB is on its way to the other end. A client that falls 256 KB behind gets `BYE slow`.
- Warning time is measured at the relay, so a phone on a slow link hears it late. The relay can't see the speech that a tunnel or the phone itself has taken in, and that backlog can swallow the whole warning.

**Calls and waiting lines**
- Dialing isn't rationed, and ringing is free. A member who dials and hangs up in a loop can tie up a slow phone, or knock it offline.
- A ringing call holds its warning time's credit, so another call can be cut off for want of money that's then never spent. Only the warning time is promised, so any new call may bring the other calls' warnings closer.
- A phone's `HANGUP` that comes two seconds or more after its call ended will end the next call. Within those two seconds, a phone that means to decline the next call has to send it twice.
- A late `ANSWER` connects the next caller, who pays for the first billing step.
- Two members who sign out just before each turn ends can keep a phone from the rest of its line. A treasurer can't take them out.

**Money**
- One payment or allowance is at most 1,000,000,000.00, and a rate at most 100 a minute.
- Resending `RENEW` or `ALLOW` gives back what was spent since. So unlike a payment, neither is safe to retry after a lost reply or `ERR unsaved`.
- `RENEW` leaves out a family that's no longer in the config. If that family returns to the config, it has its old allowance.
- A forecast is an estimate. A call may end about a slice sooner, or go on longer if dearer calls end first. The pot's forecast supposes that a family can spend its last cent, so it's short by any remainder that can't buy a step.
- A free call is given the pot's `FORECAST`, or its family's, while other calls drain that fund. It's never warned or cut off for money.
- A family's allowance isn't secret once it makes calls. They reserve and spend from the pot, so the pot's `held`, `balance` and `lasts`, a `FORECAST` or a refused `DIAL` can give it away to other members. Being passed over in a line may reveal that a family is short, but never an amount.

**The disk and the clock**
- A slow disk delays whatever has to be saved first, such as a payment's `OK`, a receipt or a statement. The store rewrites its files a minute after the start, and with syncs of three seconds that holds up saves for about 30 seconds.
- While the books can't be saved, calls go on and are warned as usual. After five seconds, new calls and the treasurer's changes get `ERR down`. A change that got `ERR unsaved` is in effect, but a crash or a stop before the disk recovers loses it, along with the talk since the last save.
- Stopping the relay ends all calls within a fifth of a second, without a warning, and charges them for the time talked. A stop waits for a slow disk, however long that takes, and killing it meanwhile is a crash. It doesn't wait for a failing disk: the relay exits with code 1, and what wasn't saved is lost.
- After a crash, an open call is charged up to its last checkpoint, and counts as having ended then. That's saved every two seconds, so the rest is free.
- The log goes to standard error, and the calls' thread writes a line there now and then. If that's a file on a disk that stalls, the calls freeze. So give it a pipe or a socket, as in `2>&1 | cat >> relay.log`.
- After a clock that ran ahead is corrected, new entries keep that later time until the clock catches up.
- Books from an earlier version of the relay may have entries that are dated out of order. The statement lists those by time, so the balances beside them may be ones that the pot never had.

## What's proved, and what's only tested
A rule that's proved holds for every input, so long as Stet's libraries work, such as its store and its check of a token. A rule that's only tested has been tried on examples, generated inputs and simulated failures. `stet prove --list-claims` lists the exact claims.

### Proved
- **Money.** Calls never hold or cost more than the pot or their family's allowance has. An answered call costs its rate for the steps that it began, an unanswered one costs nothing, and the rest of the reservation goes back. Neither a new call nor a treasurer can take what another call holds.
- **Warnings.** Neither end is told that the credit has run out until it has had the whole warning time, and the time that it was last given has come. A call is only warned if its next step can't be paid for, and each fund that's short is named to both ends. A `LOW` is addressed to every treasurer.
- **The books.** Each answered call yields one bill, and the bills add up to what the pot and the allowances paid. Each bill, payment and allowance is queued to be saved. A renewal changes every family or none. No saved entry is changed or removed, and the pot is the sum of the entries.
- **Waiting lines.** Members keep the order in which they joined. Each time that a line is updated, a free phone is kept for the first member who's ready, unless a turn has already begun. A member whose turn that update ends is given a notice. A `DIAL` rings no phone that's kept for someone else, and waiting changes no call and no money.
- **Who may do what.** A client acts under its token's name. Only a treasurer moves money or gets the statement, and an amount is only read if it's written plainly. A member calls on their own family's allowance, and `STATUS` lists no other for them. Speech goes only to the other end of a connected call.

### Only tested
- **Money.** Finding the rate for the time of day is only tested, as are the forecasts, the order of a `DIAL`'s refusals, and that its reply shows the price that's charged. So is giving new credit to warned calls first.
- **Warnings.** The proofs stop where a notice is queued. That it arrives on time with the right words, even on a slow link or disk, is only tested. So is when a warning is repeated or a `LOW` is sent.
- **The books.** That the queued entries reach the disk, and that a crash loses nothing that was confirmed, are only tested. So are an amount's value, retried payments, the charges for calls that a crash cut off, and the whole statement. Every save also compares the books' balances with the relay's, and saves nothing if they differ.
- **Waiting lines.** Working out who is ready, updating the lines after every change and as time passes, and the other notices about them are only tested.
- **Who may do what.** Reading the config and the rest of the protocol is only tested. So are replacing a connection, a phone's late `HANGUP`, and who gets `FORECAST` and `CHARGED`.

### Running the checks
`stet prove` checks the proofs, and `stet test --scripts` runs the tests. Those in src/scenes run the whole relay through races, crashes, slow links, clock steps and disk faults. The scripts in test/ run the built relay with 400 calls at once, and with a write that stalls for 20 seconds.

slow/slow_syncs.stet runs a call while each sync takes three seconds. Like the stalled write, it needs strace. It takes a minute and a half, so `stet test` leaves it out. To run it:

    stet build && stet build slow/slow_syncs.stet --dev -o tmp/slow_syncs
    (bin=$PWD/tmp; cd "$(mktemp -d)" && PROGRAM=$bin/main PORT=7001 $bin/slow_syncs)
