# Reviews

## 2027-01-08, at 72b07f8
**No bug found.**

### Tried, on the built server
- README.md's night and the six cases for `TURN`. Then 300,000 random requests against a newly written model, with platforms that end within a centimeter of a coach's end, every fault, tied locomotives, and names such as `all`, `OK` and an id. Every reply matched.
- Numbers at and past 64 bits, the longest line and destination, tabs, CR LF, NUL, bad UTF-8, marks that change the direction of text, an HTTP request, `HTTP/1.1` as a destination, and half a line.
- Sixteen callers coupling, splitting, reversing and turning at once. No id was given out or retired twice, and no coach was lost or doubled.
- Too many callers, one that stops reading, a shutdown while busy, and a restart with and without `--run`.
- A full yard, as 1,000 trains and as one. A listing took up to 2 ms, and `ADVANCE 1440` under 0.2 s.

### For the owner to decide
None of these is counted as a bug, but each could catch a caller out. Those that NOTES.md has as settled are left out.
1. **`TURN` has a refusal that its ticket doesn't list.** After `RELEASE id 1 right`, `TURN id 1` gets `ERR doors_released` until that coach is locked. That keeps the door safe, but stops a script that turns a coach during a stop. Should the turn lock the door instead? This is the open question in NOTES.md.
2. **`REMOVE` deletes a train that's in use.** It got `OK` at 160 km/h, and with a door released. All callers share the yard, so one script's tidying can end another's scene. Should it need a standing, locked train?
3. **A slip in typing closes the connection.** A blank line, or `Zürich` sent in Latin-1, gets `ERR unknown`, and the lines after it aren't run. So a script with a blank line in it builds half of its scene. Should blank lines be skipped?
4. **A quick reply can wait behind later requests.** On a full yard, a `FIND` that was sent together with a hundred `ADVANCE 1440` after it was answered 17 s later, which could outlast an app's timeout. Should replies go out before an `ADVANCE` runs?
5. **The limit on a platform's ends holds only for what's sent.** For one coach of 2640, `PLATFORM id left -100000000 100000000` and `REVERSE` make `TRAIN` show `platform=right,-99997360,100002640`. That's the right place, but `PLATFORM` refuses those numbers as `bad_value`, and README.md reads as if the limit always held.

### Where the claims say less than README.md did
The program gets both of these right, and has tests of them. But with these slips in a scratch copy of `commands.run`, all 135 claims were still proved.
- **A retired id never comes back.** With `REMOVE` starting a new `Yard` once the last train had gone, the first id was given out again. The claim covers the yard's own methods, and not a command that replaces the yard.
- **`door_fault`, `no_such_vehicle` and `no_such_part`.** Each was swapped for another refusal. They're claimed of `Train.apply` and `Yard.set_condition`, but `stale` is the only reason that `commands.run` claims to pass on.

## 2027-01-08, at 319dc49
**No bug found.** This review looked where the one above didn't. It didn't check what README.md calls proved, as its issue said to skip that.

### Tried, on the built server
- **How a connection ends.** A caller that closes just its sending side, one that reads 1.5 MB of replies ten seconds late, and a bad or overlong line behind good ones. Each got every reply that it was owed. 2,000 resets with a `REMOVE` half sent changed nothing.
- **How a line arrives.** A byte at a time, 1,024 bytes with its CR and LF sent apart, and an HTTP request with a 3,000-byte path and a `REMOVE` after it, which wasn't run.
- **The ten minutes of silence, on the real clock.** Silent callers were dropped at 600 s. One that polled, and one that took 610 s to type a line, were kept.
- **Every Unicode character in a destination.** Spaces, controls, direction marks and 128 private-use characters were refused. All the rest were listed as sent, and none broke a row.
- **Time and power together.** On 150 random trains with faults and drained or tiny batteries, one long `ADVANCE` gave the same `POWER` as that many single minutes, and as the same wait with the train reversed and a vehicle turned.
- **Long and heavy use.** 840,000 commands that made and removed 240,000 coaches left memory at 3 MB. 600 `ADVANCE 1440` sent together on a full yard were all answered, while another caller waited under 0.2 s for each reply. With 64 MB of memory and every connection taken, 3,150 of the largest listing all came whole.
- **Options.** Missing, empty, repeated and malformed ones, IPv6, and the longest `--run`.

### For the owner to decide
The five points above are still open. Neither of these is counted as a bug.
1. **A script that hangs up without reading its replies may be run only in part.** Of 300 whole lines such as `COACH coach-7 2640 Wien 30000 10000`, sent together and followed by a close, just the first 218 (8 KB) were run, five times out of five, with nothing to say so. All 300 ran when the caller read its replies, and 200 ran either way. No dropped line was answered `OK`, but NOTES.md warns only of a line that's cut off. Should README.md tell scripts to read every reply?
2. **A script that's saved with a byte order mark can't be run.** Some editors put that unseen mark before the first line. `TRAINS` then gets `ERR unknown` and the connection closes, as it does after a `# comment`. This goes with point 3 above. Should the mark be skipped?
