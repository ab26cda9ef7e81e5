# Shared Minutes

A call relay for a hometown association. Members call village phones, many at once, and every call is paid from one prepaid pot and counted against its family's allowance. The relay warns both ends before the money runs out, and gives the treasurer an itemized statement.

Each call holds credit for its warning time in advance, and reserves more a slice at a time. When no more can be had, both ends are warned, and what the call holds pays for the time that's left. A new call can only use money that no other call holds.

## Running it
Build it with `stet build`, and give each person and phone a token. Real tokens should be 16 or more random bytes.

    export TOKENS=rosa:demo-token-for-rosa,ana:demo-token-for-ana,529515550101:demo-token-for-shop
    tmp/main --listen 127.0.0.1:7000 --config association.json --data data

Then connect three terminals, as with `nc 127.0.0.1 7000`, and type:

| Treasurer | Village phone | Member |
|-|-|-|
| `HELLO demo-token-for-rosa` | `HELLO demo-token-for-shop` | `HELLO demo-token-for-ana` |
| `DEPOSIT 0.10 raffle-12` | | |
| `ALLOW cruz 25` | | `DIAL 529515550101` |
| | `ANSWER` | `SAY Hola, mamá` |

Ten cents buys one minute, so the member gets these notices:

    CONNECTED
    FORECAST 59
    WARNING 30 pot
    ENDED out_of_credit
    CHARGED 529515550101 talked=60.000 billed=60 charge=0.10 returned=0.00

association.json is a sample config, which is read at startup. The tariff with the longest matching prefix prices a phone. Its steps are in seconds, and each of its rates applies from a time of day in `time_zone` until the next. A call's total is rounded up to a cent.

The relay doesn't encrypt, so put it behind a TLS tunnel or a VPN before it carries real tokens and calls.

## The protocol
It's lines of UTF-8 over TCP, of up to 2,048 bytes. Each request gets `OK …` or `ERR word`, and src/refusal.stet explains the words. A listing is `OK n` and then n lines. A client that sends nothing for 90 seconds is dropped, and so is its call.

| Request | From | Meaning |
|-|-|-|
| `HELLO token` | all | Sign in. This comes first. |
| `PING` | all | Keep the line open. |
| `QUOTE number` | member, treasurer | The rate per minute and the billing steps, as of now. |
| `DIAL number` | member | Ring a village phone. The reply has the price. |
| `ANSWER` | phone | Connect the call, and start the meter. |
| `SAY speech` | member, phone | Pass text, or audio in base64, to the other end. |
| `HANGUP` | member, phone | End, cancel or decline the call. |
| `STATUS` | member, treasurer | List the pot and the allowances. `lasts` is the predicted seconds until each runs dry. |
| `DEPOSIT amount reference`, `WITHDRAW amount reference` | treasurer | Move money. Repeating one with the same reference does nothing, so a retry is safe. |
| `ALLOW family amount` | treasurer | Set what the family has left to spend. |
| `STATEMENT yyyy-mm-dd yyyy-mm-dd` | treasurer | List every payment, allowance and answered call on those days, with a running balance and each family's total. |

Notices can arrive at any time, except inside a listing:

| Notice | To | Meaning |
|-|-|-|
| `RING member` | phone | Someone is calling. |
| `CONNECTED` | both ends | The call was answered. |
| `HEAR speech` | either end | The other end spoke. |
| `FORECAST seconds` | member | How long the money should last if nobody hangs up, or `ample` if it's over a week. |
| `WARNING seconds fund` | both ends | The call will be cut off then, since the `pot` or the `allowance` is running out. |
| `REPRIEVE` | both ends | More credit came, and the warning is lifted. |
| `LOW fund family member` | treasurer | A call was warned. |
| `ENDED why` | both ends | `hung_up`, `no_answer`, `out_of_credit`, `dropped` or `interrupted`. |
| `CHARGED number …` | member | The receipt, once it's on disk. |
| `BYE why` | all | The connection is closing: `replaced`, `idle`, `slow`, `too_long`, `full` or `shutdown`. |

## What's proved
These are about the meter (src/pricing.stet, calls.stet and meter.stet), whose fields no other code can write.
- What the calls hold never exceeds the pot, or their family's allowance, and no call is charged more than it holds.
- Ending a call takes exactly its charge from the pot and the allowance, and frees the rest of its reservation. With no calls, nothing is held.
- An unanswered call costs nothing. An answered one costs its rate for the steps that it began, rounded up by less than a cent.
- A call only counts as out of credit once it has been marked as warned for its whole warning time, and it's only marked if its next step can't be paid for.
- A member who isn't in a call is admitted exactly when the new call's warning time can be paid from money that no call holds. Neither that nor the treasurer's changes touch another call's reservation.
- A call holds no more than its warning time, a slice, a second and one billing step beyond what it has talked.

Checked on every save: the pot is the sum of the entries and equals the meter's balance, and no entry is changed or removed.

The rest is only tested. That includes choosing the tariff, feeding the meter the time, sending the warnings and cutting calls off, the forecasts, who may do and hear what, the statement, and recovery from crashes and disk faults. test/sunday.stet runs 400 calls at once through the built relay.
