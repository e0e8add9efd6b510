# Notes

## Rules that must always hold
1. A door is never unlocked unless it's sound, the train is standing, the door is on the platform's side, and its coach is within the platform's length, whichever way the coach faces and whatever is done to the train.
2. A command that's addressed under an earlier formation is refused, so it never reaches the wrong car, and a retired id never comes back. The one exception is a restart with the same `--run`.
3. Every coach appears exactly once, in the order and facing in which it's really coupled. Turning a vehicle moves none, and leaves every other exactly as it was.
4. No power crosses a broken line, and no section draws more than its own working locomotive supplies. Within a section, no coach with a sound heater goes cold while another charges its battery.
5. A battery is never below empty or above full.
6. Every coach is reported under its own destination, and no other.
7. A refused command changes nothing.
8. Only `FAULT` gives a vehicle a fault, and only `REPAIR` takes one away, however the vehicle is coupled or turned.
9. Blank lines, and a byte order mark at the start of a line, make no difference to a script's replies or to the trains that it leaves.
10. A caller's requests run in the order sent, and none runs if an earlier one was lost.

## Other rules that a user would notice
These are the ones that neither SPEC.md nor README.md gives.

### Connections
- A connection that begins as HTTP or TLS is closed with no reply, since a web page could have opened it. So is one whose first request is HTTP, after blank lines or a byte order mark.
- A blank line starts the ten minutes of silence again, and one of over 1,024 bytes is `too_long`.
- Replies to requests that were sent together may be held back until the last of them has run.
- One caller's `ADVANCE` may hold up the others, since callers are trusted. A day on a full yard takes about 0.1 s.

### Requests
- Verbs, names and destinations are compared byte for byte. So `Wien` and `wien` are different places, and so are two spellings of `Zürich` that only look the same.
- A number may have a sign or leading zeros, except in an id, where `demo-07` is malformed.
- If a request has several mistakes, a malformed word is reported first, and then a stale id. After those:
  - `RELEASE` checks the target, the standstill, the platform and then failed doors.
  - `SPLIT` checks the standstill, the doors and then the position.
  - `TURN` checks the standstill, the position and then that vehicle's doors.
  - `FAULT` and `REPAIR` check that the vehicle exists, and then that it has the part.
- Releasing, locking, failing or repairing twice does no harm.
- `LOCK`, `HEAT` and `ROUTE` for `all` succeed on a train with no coaches.
- `REMOVE` is for tidying up, so it works even on a train that's moving or has released doors.

### Trains
- A train has one platform at most, and `PLATFORM` replaces it.
- A train needs no locomotive to move, since it may be shunted, and no fault keeps it from moving. Traction takes none of the coaches' power.
- A coach answers and obeys even with a flat or isolated battery and a broken line.

### Listings
- `TRAINS` lists the oldest formation first, and `DESTINATIONS` goes by each destination's first coach.
- `POWER` rounds a battery's charge down to whole watt-hours. Its `wanted` counts a coach that nothing feeds, but not a failed heater or an isolated battery.
