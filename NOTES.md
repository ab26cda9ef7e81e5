# Notes

## Open questions about the spec
- **Does a call change price when it crosses into another time of day?** Here it doesn't. It keeps the rate that its caller was quoted on dialing.
- **Can a village phone place a call?** Here it can't. It dials in to the relay and waits to be rung, since the pot is for members' calls.
- **When is an allowance renewed?** Here only when the treasurer sets it again. It's a cap on the family's use of the pot, so allowances may add up to more than the pot holds.
- **How long is the promised warning?** The association chooses, and it's 30 seconds by default. Only that time is promised. A new call may still bring the other calls' warnings closer.

## Rules that must always hold
1. Calls never cost more than the pot holds, or more than their family's allowance.
2. What was reserved for my call and not used goes back, to the cent.
3. My call isn't cut off for money until I've had the whole warning time, whoever else calls.
4. A call that nobody answers costs nothing.
5. I pay the price that I was quoted, for the billing steps that I began.
6. The statement accounts for every cent, once, and a crash loses nothing that was confirmed.
7. Only the treasurer moves money or reads the statement, and only the other end hears my call.
