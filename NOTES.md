# Notes

## Open questions
SPEC.md is a short brief, so these were decided without the owner.
- **May a coach that overhangs the platform open the door at its other end?** Taken as no. The whole coach has to be alongside, since the network doesn't know where in a coach the doors are.
- **Should trains outlive a restart?** Taken as no, since a developer's script can build them again.
- **Should batteries follow the real clock?** Taken as no. Callers move the time, so that a whole night can be tested at once, with the same result each time.
- **Do two locomotives add up their power?** Taken as no. As on a real train, just one feeds the line, and here it's the strongest.
- **Do callers sign in?** Taken as no, since this is a stand-in for development.
- **May `--run` give up the refusal of ids from before a restart?** Taken as yes, since its purpose is repeatable ids. After a restart with the same word, an app's old `demo-1` reaches whichever train has that id now, which is the one exception to rule 2. The alternative is to drop the flag, and have scripts read their ids from the replies.
- **May one caller's `ADVANCE` hold up the others?** Taken as yes, since callers are trusted. A day on a full yard takes about 0.1 s, in which nobody else is served, so a hundred callers who each send one delay the rest by 7 s or more. The alternative is to limit how often time may be advanced.
- **Should destinations that look the same be one place?** Taken as no. `Zürich` with a separate accent, or with an invisible character such as a zero-width space, is listed apart from `Zürich`. The alternative is to normalize them, and to refuse invisible characters, though some languages' spellings need those.

## Rules that must always hold
1. A door is never unlocked unless the train is standing, the door is on the platform's side, and its coach is within the platform's length, whichever way the coach faces.
2. A command that's addressed under an earlier formation is refused, so it never reaches the wrong car.
3. Every coach appears exactly once, in the order and facing in which it's really coupled.
4. The coaches never draw more power than the locomotive supplies, and none goes cold while another charges its battery.
5. A battery is never below empty or above full.
6. Every coach is reported under its own destination, and no other.
7. A refused command changes nothing.

## Other rules that a user would notice
- Verbs, names and destinations are compared byte for byte, so `Wien` and `wien` are different places.
- A number may have a sign or leading zeros.
- A blank line isn't a request, so it closes the connection. A connection that begins as HTTP or TLS is closed with no reply, since a web page could have opened it.
- Replies to requests that were sent together may be held back until the last of them has run. A caller that leaves the server waiting to write for a minute is disconnected.
- A request is only run once its newline arrives, so one that's cut off by a disconnection is dropped.
- Queries under an earlier formation are refused just as commands are, and an id that was never given out is `stale` too. One with a padded number, such as `demo-07`, is malformed.
- If a request has several faults, a malformed word is reported first, and then a stale id. `RELEASE` then checks the target, the standstill and the platform, in that order. `SPLIT` checks the standstill, the doors and then the position.
- `RELEASE … all` succeeds if at least one coach is alongside, and leaves the others locked. Releasing or locking twice does no harm.
- `LOCK`, `HEAT` and `ROUTE` for `all` succeed on a train with no coaches.
- The leading end may change while doors are released, and the same doors stay released.
- A train has one platform at most, and `PLATFORM` replaces it.
- A train needs no locomotive to move, since it may be shunted, and traction takes none of the coaches' power.
- `REMOVE` is for tidying up, so it works even on a train that's moving or has released doors.
- A flat battery doesn't stop a coach from answering or obeying.
- `TRAINS` lists the oldest formation first, and `DESTINATIONS` goes by each destination's first coach.
- `POWER` rounds a battery's charge down to whole watt-hours.
