# Notes

## Open questions
None. Those that the owner has settled are at the end.

## Rules that must always hold
1. A door is never unlocked unless the train is standing, the door is on the platform's side, and its coach is within the platform's length, whichever way the coach faces.
2. A command that's addressed under an earlier formation is refused, so it never reaches the wrong car.
3. Every coach appears exactly once, in the order and facing in which it's really coupled.
4. No power crosses a broken line, and no section draws more than its own working locomotive supplies. Within a section, no coach with a sound heater goes cold while another charges its battery.
5. A battery is never below empty or above full.
6. Every coach is reported under its own destination, and no other.
7. A refused command changes nothing.
8. A failed door is never unlocked, whichever way its coach faces, and whatever is done to the train.
9. Only `FAULT` gives a vehicle a fault, and only `REPAIR` takes one away.
10. Turning a vehicle moves none, and leaves every other vehicle exactly as it was.
11. A turned vehicle neither gains nor loses a fault.
12. Blank lines, and a byte order mark at the start of a line, make no difference to a script's replies or to the trains that it leaves.
13. A caller's requests run in the order sent, and none runs if an earlier one was lost.
14. While the server runs, a retired id never comes back.

## Other rules that a user would notice
- Verbs, names and destinations are compared byte for byte, so `Wien` and `wien` are different places.
- A number may have a sign or leading zeros.
- A form feed or a no-break space isn't blank, so a line of those closes the connection. So does a blank line of over 1,024 bytes.
- A blank line isn't silence, so it starts the ten minutes again.
- A connection that begins as HTTP or TLS is closed with no reply, since a web page could have opened it. So is one whose first request is HTTP, after blank lines or a byte order mark.
- A caller that leaves the server waiting to write for a minute is disconnected.
- A request is only run once its newline arrives, so one that's cut off by a disconnection is dropped.
- Queries under an earlier formation are refused just as commands are, and an id that was never given out is `stale` too. One with a padded number, such as `demo-07`, is malformed.
- If a request has several mistakes, a malformed word is reported first, and then a stale id. `RELEASE` then checks the target, the standstill, the platform and failed doors, in that order. `SPLIT` checks the standstill, the doors and then the position. `TURN` checks the standstill, the position and then that vehicle's doors. `FAULT` and `REPAIR` check that the vehicle exists, and then that it has the part.
- `RELEASE … all` succeeds if at least one coach is alongside with a sound door on that side, and leaves the others locked. It doesn't report a failed door that's off the platform or on the other side.
- Releasing, locking, failing or repairing twice does no harm.
- `LOCK`, `HEAT` and `ROUTE` for `all` succeed on a train with no coaches.
- The leading end may change while doors are released, and the same doors stay released.
- A vehicle may be turned while other coaches have released doors, and those stay released.
- A train has one platform at most, and `PLATFORM` replaces it.
- A train needs no locomotive to move, since it may be shunted, and traction takes none of the coaches' power.
- A coach answers and obeys even with a flat or isolated battery and a broken line.
- `TRAINS` lists the oldest formation first, and `DESTINATIONS` goes by each destination's first coach.
- `POWER` rounds a battery's charge down to whole watt-hours.
- `POWER` counts a coach that nothing feeds in `wanted`, but not a failed heater or an isolated battery.

### Settled by the owner
- A coach that overhangs the platform opens no door, since the network doesn't know where in a coach the doors are.
- Trains don't outlive a restart, since a developer's script can build them again.
- Batteries don't follow the real clock. Callers move the time, so that a whole night can be tested at once, with the same result each time.
- Two locomotives in one section don't add up their power. Just the strongest working one feeds it.
- Callers don't sign in, since this is a stand-in for development.
- `--run` gives up the refusal of ids from before a restart, since its purpose is repeatable ids. After a restart with the same word, an app's old `demo-1` reaches whichever train has that id now, which is the one exception to rule 2.
- One caller's `ADVANCE` may hold up the others, since callers are trusted. A day on a full yard takes about 0.1 s, in which nobody else is served.
- Destinations that only look the same are different places. `Zürich` with a separate accent, or with a zero-width space, is listed apart from `Zürich`.
- `REMOVE` takes a vehicle's faults with it, so a new vehicle that takes its name is sound.
- No fault keeps a train from moving.
- `TURN` refuses a coach whose own door is released, after its other refusals, since that door would then face away from the platform.
- `REMOVE` is for tidying up, so it works even on a train that's moving or has released doors.
- Replies to requests that were sent together may be held back until the last of them has run.
- A caller that hangs up before it has read its replies may lose its last requests, since a server can't be sure of getting all that it sent.
