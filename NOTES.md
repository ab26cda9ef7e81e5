# Notes

## Open questions about the spec
None.

## Rules that must always hold
1. Calls never cost more than the pot holds, or more than their family's allowance.
2. What was reserved for my call and not used goes back, to the cent.
3. My call isn't cut off for money before the whole warning time, or before the time that I was last given, whoever else calls.
4. A call that nobody answers costs nothing.
5. I pay the price that I was quoted, for the billing steps that I began.
6. The statement accounts for every cent, once, and a crash loses nothing that was confirmed.
7. Only the treasurer moves money or reads the statement, and only the other end hears my call.
8. Each fund that's short for a warned call is named within a second, to both ends and to every treasurer who's signed in then. No notice interrupts a listing, and time spent sending one doesn't count against the second.
9. Money moves only by an amount that was written plainly.
10. While I'm in line and ready, that phone never goes to someone who joined after me, or never joined, unless their turn had already begun.
11. Waiting costs nothing, holds no money, and takes no time from anyone's call.
12. A renewal reaches every family or none, even across a crash.
13. While I'm signed in, I never lose a turn without being told, unless I used it or left the line.
14. A slow disk never holds up speech or a warning.
15. A payment that gets `OK` is on the statement once, under the treasurer who sent it.
16. Whatever the clock does, new entries are listed in the order that they happened, each with the balance that the pot then had.

## Other rules that a user would notice
- Only members dial. A village phone signs in and waits to be rung.
- Dialing isn't rationed, and ringing is free. A ringing call holds its warning time's credit, so another call can be cut off for want of money that's then never spent.
- The association chooses the warning time, which is 30 seconds by default. Only that time is promised, so a new call may bring the other calls' warnings closer.
- A call keeps the rate that its caller was quoted on dialing, even if it crosses into another time of day.
- Answering begins the first billing step, however short the call.
- An allowance is renewed only when a treasurer sets it again, by `ALLOW` or `RENEW`. It's a cap on the family's use of the pot, so allowances may add up to more than the pot holds.
- A renewal's rows all have the same time, so it's never split between two days' statements. It leaves out a family that's in the books but no longer in the config.
- A family can't call until it has been given an allowance, unless the rate is zero.
- A balance falls when a call ends. Until then, the talk so far is part of `held`.
- The treasurer can't withdraw money that calls hold, or set an allowance below what the family's calls hold.
- One payment or allowance is at most 1,000,000,000.00, and a rate at most 100 a minute.
- A member is shown the pot and their own family's allowance, and no other. A village phone sees no amounts.
- The pot's `lasts` and `FORECAST` allow for the families that will run dry first, so they may give away the allowance of another family that's in a call.
- A forecast is an estimate, and counts ringing calls as answered. It's sent again when it moves by more than a slice. A call may end about a slice sooner, or go on longer if dearer calls end first. The pot's forecast supposes that a family can spend its last cent, so it's short by any remainder that can't buy a step.
- Credit that comes goes to the calls that are under warning before any new call. A member in line is only ready if what they leave is enough.
- If a little more credit comes during a warning, the warning is sent again with the longer time, and names what's short then. The treasurers only hear of it if that includes a fund that it hadn't named.
- A treasurer gets `LOW` even while their request waits for the disk.
- A treasurer who signs in during a warning isn't sent the `LOW` that they missed. `STATUS` shows the funds.
- Speech is dropped while 16 KB is on its way to the other end, and can't hold control characters.
- Warning time is measured at the relay, so a phone on a slow link hears it late, by the time that backlog takes. Speech that a tunnel or the phone itself has taken in comes on top of that.
- Signing in again replaces the earlier connection, and ends its call. A `SKIPPED` or `MISSED` that the earlier one hadn't been sent goes to the new one, ahead of `PLACE`. One that was already sent isn't repeated, even if a lost signal kept it from arriving.
- Unanswered calls aren't on the statement. An answered one is listed under the local day on which it ended, or that of the latest entry if that's later.
- Entries that an earlier version dated out of order stay as they are, and so do the balances beside them.
- A statement waits for its days' entries to be saved. If they can't be in five seconds, it gets `ERR unsaved`. Earlier days can still be read.
- Stopping the relay ends all calls within a fifth of a second, without a warning, and charges them for the time talked. It then waits for the disk, however long that takes. Killing it meanwhile is a crash.
- After a crash, an open call is charged up to its last checkpoint, and counts as having ended then. That's saved every two seconds, so the rest is free.
- If the relay itself is frozen, at most one second of that is charged, or counted against a warning, a turn or the time away.
- While the books can't be saved, calls go on and are warned as usual. After five seconds, new calls and the treasurer's changes are refused. A change that got `ERR unsaved` is in effect, but a crash or a stop before the disk recovers loses it, along with the talk since the last save.
- A turn holds no money, so two members may have turns that the pot can only pay one of. The second turn ends when the first member dials.
- A turn makes the phone `busy` just as a call does, so `down` and `in_call` are given ahead of that word, and the words about money after it.
- A member may join the line of the phone that they're talking to. Dialing a different phone keeps their place.
- Nobody is skipped while the phone has a call or a turn, apart from the member whose turn has just ended. A member who's away is passed over without a word.
- A `TURN` or `SKIPPED` that `WAIT` causes comes ahead of its `OK`, as any request's notices do.
- A change of `PLACE` or `WAITING` is sent at once, but those in the next fifth of a second share one notice, or none if they cancel out. So joining and leaving can't flood a call. A member's `PLACE` is always up to date before their `TURN`.
- A village phone that asks for any `LINE` but its own gets `ERR forbidden`, even if there's no such number.
- Each notice about a line comes within a second of its cause, apart from time spent sending a listing.
- Being passed over may reveal that a family is short, but never an amount.
