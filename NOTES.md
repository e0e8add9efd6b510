# Notes

## Open questions
SPEC.md is a short brief, so these were decided without the owner.
- **May a coach that overhangs the platform open the door at its other end?** Taken as no. The whole coach has to be alongside, since the network doesn't know where in a coach the doors are.
- **Should trains outlive a restart?** Taken as no, since a developer's script can build them again.
- **Should batteries follow the real clock?** Taken as no. Callers move the time, so that a whole night can be tested at once, with the same result each time.
- **Do two locomotives add up their power?** Taken as no. As on a real train, just one feeds the line, and here it's the strongest.
- **Do callers sign in?** Taken as no, since this is a stand-in for development.

## Rules that must always hold
1. A door is never unlocked unless the train is standing, the door is on the platform's side, and its coach is within the platform's length, whichever way the coach faces.
2. A command that's addressed under an earlier formation is refused, so it never reaches the wrong car.
3. Every coach appears exactly once, in the order and facing in which it's really coupled.
4. The coaches never draw more power than the locomotive supplies, and none goes cold while another charges its battery.
5. A battery is never below empty or above full.
6. Every coach is reported under its own destination, and no other.
7. A refused command changes nothing.
