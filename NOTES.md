# Notes

## Open questions about the spec
- **May `LOW` interrupt a statement?** Here it doesn't, since the protocol allows no notice inside a listing. So a treasurer who is receiving a long statement on a slow link gets it afterwards, which can be later than rule 8's second.

## Rules that must always hold
1. Calls never cost more than the pot holds, or more than their family's allowance.
2. What was reserved for my call and not used goes back, to the cent.
3. My call isn't cut off for money before the whole warning time, or before the time that I was last given, whoever else calls.
4. A call that nobody answers costs nothing.
5. I pay the price that I was quoted, for the billing steps that I began.
6. The statement accounts for every cent, once, and a crash loses nothing that was confirmed.
7. Only the treasurer moves money or reads the statement, and only the other end hears my call.
8. Each fund that's short for a warned call is named within a second, to both ends and to every treasurer who's signed in then.
9. Money moves only by an amount that was written plainly.

## Other rules that a user would notice
- Only members dial. A village phone signs in and waits to be rung.
- Dialing isn't rationed, and ringing is free. A ringing call holds its warning time's credit, so another call can be cut off for want of money that's then never spent.
- The association chooses the warning time, which is 30 seconds by default. Only that time is promised, so a new call may bring the other calls' warnings closer.
- A call keeps the rate that its caller was quoted on dialing, even if it crosses into another time of day.
- Answering begins the first billing step, however short the call.
- An allowance is renewed only when a treasurer sets it again. It's a cap on the family's use of the pot, so allowances may add up to more than the pot holds.
- A family can't call until it has been given an allowance, unless the rate is zero.
- A balance falls when a call ends. Until then, the talk so far is part of `held`.
- The treasurer can't withdraw money that calls hold, or set an allowance below what the family's calls hold.
- One payment or allowance is at most 1,000,000,000.00, and a rate at most 100 a minute.
- A member is shown the pot and their own family's allowance, and no other. A village phone sees no amounts.
- The pot's `lasts` and `FORECAST` allow for the families that will run dry first, so they may give away the allowance of another family that's in a call.
- A forecast is an estimate, and counts ringing calls as answered. It's sent again when it moves by more than a slice. A call may end about a slice sooner, or go on longer if dearer calls end first. The pot's forecast supposes that a family can spend its last cent, so it's short by any remainder that can't buy a step.
- Credit that comes goes to the calls that are under warning before any new call.
- If a little more credit comes during a warning, the warning is sent again with the longer time, and names what's short then. The treasurers only hear of it if that includes a fund that it hadn't named.
- A treasurer gets `LOW` even while their request waits for the disk.
- A treasurer who signs in during a warning isn't sent the `LOW` that they missed. `STATUS` shows the funds.
- Speech is dropped while 16 KB is on its way to the other end, and can't hold control characters.
- Warning time is measured at the relay, so a phone on a slow link hears it late, by the time that backlog takes. Speech that a tunnel or the phone itself has taken in comes on top of that.
- Signing in again replaces the earlier connection, and ends its call.
- Unanswered calls aren't on the statement. An answered one is listed under the local day on which it ended.
- A statement waits for its days' entries to be saved. If they can't be in five seconds, it gets `ERR unsaved`. Earlier days can still be read.
- Stopping the relay ends all calls within a fifth of a second, without a warning, and charges them for the time talked. It then waits for the disk, however long that takes. Killing it meanwhile is a crash.
- After a crash, an open call is charged up to its last checkpoint. That's saved every two seconds, so the rest is free.
- If the relay itself is frozen, at most one second of that is charged or counted against a warning.
- While the books can't be saved, calls go on and are warned as usual. After five seconds, new calls and the treasurer's changes are refused. A change that got `ERR unsaved` is in effect, but a crash or a stop before the disk recovers loses it, along with the talk since the last save.
