# Reviews

## 2027-01-08

### What was tried
- The built server against a model in exact fractions, on 6,000 random fields, from centimeters to the whole field and up to the year 9998. Every commit, closure, suggestion and cursor line agreed.
- Odd numbers and times, README.md's example, 4,500 of the largest flights, and searches on busy days.
- Many commits and searches at once, lines sent together, a half-closed connection, a shutdown during a commit, a second server on the same folder, and a data file cut short.
- The gaps that README.md names. A search does give up after 30 s, its work stops, and the session goes on.

No run filed two conflicting flights, or part of a series.

### Bugs, all fixed
1. **`SUGGEST` gave up on a delay that exists.** With 950 back-to-back flights on a launch pad, named against their order in time, 50 overhead and a series of 100, the answer is 56991. It said `ERR busy` after 30 s, every time.
2. **Nothing expired in the first hour after a start.** After a day's stop, a flight's name should be free again. `COMMIT` said `ERR exists`, and a server that restarted more often than hourly would never free a name or its quota.
3. **A reply waited for the requests sent after it.** `CLOSURES` should be answered at once. Sent together with a `SUGGEST`, it took 9.7 s. A commit's `OK` was held back in the same way.
4. **`SUGGEST` refused a window that ran into the year 9999.** For a clear flight at 9998-12-31T12:00:00Z, `SUGGEST 86400` should give 0. It said `ERR bad_time`.

### For the owner to decide
Each of these was seen, and the spec doesn't settle it. The owner has since had 2, 5 and 6 changed and kept the rest, and NOTES.md has the rules.
1. **A wrong clock loses filings.** Started with its clock two days ahead, the server removed a flight that was still to come. It could refuse to sweep after a large jump, but then it would also refuse after a long stop.
2. **The manager can cancel a flight that's in the air.** Its team isn't told, and another team then filed a flight through the same spot. The airspace could be held until the landing instead.
3. **One team can hold up every write.** Against 4,500 of the largest flights, eight of the largest commits held a `CLOSE` for 80 s, and a `CANCEL` sent 20 s before its departure got `departed`. That's far beyond a real day's traffic. A limit for each team would stop someone doing it on purpose.
4. **A search can still run out of time.** With 2,500 flights of 200 waypoints in one day, a series of 100 took 9 to 17 s. When 16 searches of 10 s each ran on four cores, half got `busy`. The limit could be longer.
5. **A refused `DELAY` doesn't stop a `COMMIT` that was sent with it,** so the series is filed at its old times. It's still checked for conflicts. A refusal could block commits until the client acknowledges it.
6. **A mistyped command or a blank line ends the session,** and its draft is lost. After a login, it could just be refused.
7. **A flight that has landed blocks a closure that starts in the past.** The manager has to start the closure later, or cancel that flight. Only the time still to come could be checked instead.

## 2027-01-08, second review: after `GROUNDED`, doubt, `AMEND` and `EXTEND`

### What was tried
- The built server against a new model in exact fractions: 60,000 random requests from four sessions, two of one team, with 60 kills. Every reply, suggestion, conflict's time and saved field agreed.
- 300 races between two amendments of one flight, another team's commit and an extension. Exactly one won each.
- The seconds of a departure and a landing on the real clock, odd numbers, times and lines, a stranger, and a write that the disk refused.
- 5,000 of the largest flights, against which the largest commit took 18 s while other sessions were still answered. Searches for 100 flights across a day of patrols, in two orders, took at most 8 s.
- Each data file removed, cut short or replaced while in use, and the folder reached through a link.
- Requests right after a start. For about 3 ms, `CLOSURES` still lists what the first sweep is removing. `EXTEND` already gets `missing`, so that does no harm.

No run filed two conflicting flights, or part of a series.

### Bug, since fixed
1. **A slow commit replaces a flight that has departed meanwhile, and frees its airspace.**
   - Input: let `fK` be `FLIGHT fK DEPART 2040-05-01T10:00:00Z SEPARATION 10 DRIFT 2 FROM x,y,30` with 199 steps of `HOVER 10`, where x is 50 × (K mod 100) and y is 50 × (K div 100). Blue files `f0` to `f999`. Red files `a`, which departs at T, a few seconds from now, with `SEPARATION 10 DRIFT 2 FROM -500,0,30 HOVER 600`. Red sends `AMEND red/a`, `DELAY 3600` and `f1000` to `f1098`, and then `COMMIT 100` half a second before T.
   - What it did: at T + 1 s, on a second connection, `SHOW red/a` gave the departure T, and `AMEND red/a` got `ERR departed`. At T + 2.4 s the commit got `OK 100`, and `a` now departed an hour later. A third team then filed a hover at `-500,0,30` for T + 60 s. That happened in both runs, and with 5,000 flights on file a flight was replaced 5 s after its departure.
   - Right answer: once the server has shown `a` as departed, it stays as it is, and the commit gets `ERR departed`. Rule 13 says that nobody can alter a flight once it has departed. NOTES.md does say that a write is judged when its turn comes, but a pilot who went by `SHOW` at T would be flying in airspace that's free for others. It takes a large commit: on a quiet field the gap is a fraction of a second.

### For the owner to decide
Each of these was seen. The owner has since had 1 changed, and kept the rest.
1. **A commit can be saved after its client has hung up and looked.** On the field above, Red sent a commit of 100 amendments, hung up and reconnected. `SHOW` gave the old plan for 2.6 s and then the new one, or for 14 s with 5,000 flights on file. A team that looks once after getting no reply could fly a plan whose slot it has given up. Nothing shows that a write is still running. README.md now warns of it.
2. **A flight that has landed blocks an extension, and the box stays open.** This is the open question in NOTES.md. After `red/a` had used the box and landed, `EXTEND crane` got `ERR occupied red/a`, and Blue then filed a flight through the box. The manager had to cancel both before it could extend.
3. **An extension waits behind every commit.** Seven of the largest, against 5,000 flights, held an `EXTEND` for 93 s, in which the old end could pass. The owner kept that for `CLOSE`, before `EXTEND` existed.
4. **Two kinds of damage to the data folder lose confirmed flights without a warning.** With the folder renamed and a copy put in its place while the server ran, a commit got `OK 1` and was missing after a restart. With `state.1` cut at the end of a line after a kill, the server started with fewer flights and logged nothing. Other damage that cost data was logged or refused.

## 2027-01-08, third review: hang-ups, the clock, and running out of room

No new bug was found. The code hasn't changed since the second review, so its bug was still open.

### What was tried
- 70 kills and shutdowns while four teams amended 100 of the largest flights each and the manager extended a closure, 40,000 commits in all. Every confirmed change was kept, and no series was split.
- 200 single bits flipped in the data files. The server either refused to start, or had every flight.
- A cancel or a small amendment sent just before its departure, ahead of large commits or between them. Each was saved and shown as soon as its turn came.
- Searches among moving traffic: all-day patrols, formations in three orders, and random days of up to 1,500 flights. A small `FETCH` or `SUGGEST` was answered at once beside 24 long searches.
- 30,000 flights of 200 waypoints. The largest commit took 40 s and was saved, and a restart took half a second.
- 60,000 lines sent together, a flood of blank lines, lines that arrive in pieces, odd tokens and `TOKENS`, and team names that begin alike.
- Memory limits of 32 to 128 MB, which filled at 2,900 to 13,000 flights of 200 waypoints. A commit then got `not_saved` or lost its connection, as did `FLIGHTS` after a restart. `CANCEL` and `EXTEND` still worked.

### For the owner to decide
Each of these was seen, the third in a simulation and the rest in the built server. The owner has since had 1, 2 and 5 changed, and kept the rest.
1. **A line that hadn't begun can run after a hang-up, and remove a flight that was confirmed since.** Red sent a `SUGGEST` that takes 6 s together with `CANCEL red/a`, and hung up. On a new connection it canceled `a`, which was still there, filed a new `a` and got `OK 1`. Over 5 s after the hang-up, the old `CANCEL` removed the new flight, and nobody was told. That happened in all three runs, on a field with two flights. README.md says that hanging up ends the session, and only warns of a commit that's already running. But NOTES.md says that lines sent together each run, and a client that only closes its sending side relies on that.
2. **A hang-up can also stop such lines halfway.** The manager sent `CLOSURES`, `REOPEN crane` and a `CLOSE crane` with a larger box together, and hung up without reading. In 50 runs of 50, the `REOPEN` ran and the `CLOSE` didn't, so the airspace was left open. When it closed only its sending side, all three ran each time. NOTES.md's rule doesn't give this exception.
3. **A clock that's set back lets a team cancel a flight that's in the air.** Ten seconds into a hover of 600 s, Red's `CANCEL red/a` got `ERR departed`. With the clock then set back by 130 s, it got `OK`, and Blue filed through the same spot. A step of 30 s did no harm, unless the server was restarted too. README.md takes the time as given, but its warning is only about the sweep at startup.
4. **A search can run out of time on an idle server.** The first review saw that only when searches competed. On file were 1,500 random walks of 200 waypoints at 8 m/s, over one day, a 4 km square and three heights. For 100 more, spread over three hours, `SUGGEST 86400` got `ERR busy` in all three tries. The answer is 84857: `SUGGEST 43200` gave `blocked`, and after `DELAY 43200` it gave 41657, which committed. The reply doesn't hint at a smaller window. With 1,000 such flights a search took 28 s, and with 300 up to 11 s.
5. **One team's idle connections can lock the manager out.** Once Red held every connection, the manager's `LOGIN` got `ERR busy`. That took 64 connections with 512 MB of memory, and 704 with 1,024 file descriptors. A script that leaks them would do it, since each lasts through an hour of silence. Strangers who hadn't logged in couldn't.
6. **Typing slowly loses the draft.** With a client that sends each key as it's pressed, a `FLIGHT` line that took over 30 s closed the connection, with no reply. NOTES.md has that rule, but README.md doesn't mention it.
