# Notes

## Rules that must always hold
1. Calls never cost more than the pot holds, or more than their family's allowance.
2. I pay the price that I was quoted, for the billing steps that I began, and the rest of what was reserved goes back, to the cent. A call that nobody answers costs nothing.
3. My call isn't cut off for money before the whole warning time, or before the time that I was last given, whoever else calls.
4. Each fund that's short for a warned call is named within a second, to both ends and to every treasurer who's signed in then. No notice interrupts a listing, and time spent sending one doesn't count against the second.
5. A slow disk never holds up speech or a warning.
6. The statement accounts for every cent, once. A payment that gets `OK` is there under the treasurer who sent it, and a crash loses nothing that was confirmed.
7. Whatever the clock does, new entries are listed in the order that they happened, each with the balance that the pot then had.
8. A renewal reaches every family or none, even across a crash.
9. Only a treasurer moves money or reads the statement, and money moves only by an amount that was written plainly.
10. Only the other end hears my call.
11. While I'm in line and ready, that phone never goes to someone who joined after me, or never joined, unless their turn had already begun.
12. While I'm signed in, I never lose a turn without being told, unless I used it or left the line.
13. Waiting costs nothing, holds no money, and takes no time from anyone's call.

## Other rules that a user would notice
### Money
- A call keeps the rate that its caller was quoted on dialing, even if it crosses into another time of day. Answering begins the first billing step, however short the call.
- An allowance is a cap on the family's use of the pot, so allowances may add up to more than the pot holds. It's renewed only by `ALLOW` or `RENEW`, and until the first of those the family can only call a phone whose rate is zero.
- A balance falls when a call ends, and until then the talk so far is part of `held`. A treasurer can't withdraw what calls hold, or set an allowance below what the family's calls hold.
- A member is shown the pot and their own family's allowance, and no other. A village phone sees no amounts.

### Warnings and forecasts
- Credit that comes goes to the calls that are under warning before any new call. A member in line is only ready if what they leave is enough.
- If a little more credit comes during a warning, the warning is sent again with the longer time, and names what's short then. The treasurers only hear of it if that includes a fund that it hadn't named.
- A treasurer gets `LOW` even while their request waits for the disk. One who signs in during a warning isn't sent the `LOW` that they missed.
- A forecast counts ringing calls as answered, and is sent again when it moves by more than a slice.
- If the relay itself is frozen, at most one second of that is charged, or counted against a warning, a turn or the time away.

### The statement
- Unanswered calls aren't listed. An answered one is listed under the local day on which it ended, or that of the latest entry if that's later.
- A renewal's rows all have the same time, so it's never split between two days' statements.
- A statement waits for its days' entries to be saved. If they can't be in five seconds, it gets `ERR unsaved`. Earlier days can still be read.

### Connections
- Speech can't hold control characters.
- Signing in again replaces the earlier connection, and ends its call. A `SKIPPED` or `MISSED` that the earlier one hadn't been sent goes to the new one, ahead of `PLACE`. One that was already sent isn't repeated, even if a lost signal kept it from arriving.
- The notices that a request causes come ahead of its reply, as a `TURN` or `SKIPPED` does before the `OK` to `WAIT`.

### Waiting lines
- Two members may have turns that the pot can only pay one of. The second turn ends when the first member dials.
- A member may join the line of the phone that they're talking to. Dialing a different phone keeps their place.
- Nobody is skipped while the phone has a call or a turn, apart from the member whose turn has just ended. A member who's away is passed over without a word.
- Each notice about a line comes within a second of its cause, apart from time spent sending a listing. A change of `PLACE` or `WAITING` is sent at once, but those in the next fifth of a second share one notice, or none if they cancel out. A member's `PLACE` is always up to date before their `TURN`.
- A village phone that asks for any `LINE` but its own gets `ERR forbidden`, even if there's no such number.
