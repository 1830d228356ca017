# Reviews

## 2027-01-08

### What was tried
- The built server against a model in exact fractions, on 6,000 random fields, from centimeters to the whole field and up to the year 9998. Every commit, closure, suggestion and cursor line agreed.
- Odd numbers and times, README.md's example, 4,500 of the largest flights, and searches on busy days.
- Many commits and searches at once, lines sent together, a half-closed connection, a shutdown during a commit, a second server on the same folder, and a data file cut short.
- The gaps that README.md names. A search does give up after 30 s, its work stops, and the session goes on.

No run filed two conflicting flights, or part of a series.

### Bugs, all fixed
1. **`SUGGEST` gave up on a delay that exists.** With 950 back-to-back flights on a launch pad, named against their order in time, 50 overhead and a series of 100, the answer is 56991. It said `ERR busy` after 30 s, every time.
2. **Nothing expired in the first hour after a start.** After a day's stop, a flight's name should be free again. `COMMIT` said `ERR exists`, and a server that restarted more often than hourly would never free a name or its quota.
3. **A reply waited for the requests sent after it.** `CLOSURES` should be answered at once. Sent together with a `SUGGEST`, it took 9.7 s. A commit's `OK` was held back in the same way.
4. **`SUGGEST` refused a window that ran into the year 9999.** For a clear flight at 9998-12-31T12:00:00Z, `SUGGEST 86400` should give 0. It said `ERR bad_time`.

### For the owner to decide
Each of these was seen, and the spec doesn't settle it. The owner has since had 2, 5 and 6 changed and kept the rest, and NOTES.md has the rules.
1. **A wrong clock loses filings.** Started with its clock two days ahead, the server removed a flight that was still to come. It could refuse to sweep after a large jump, but then it would also refuse after a long stop.
2. **The manager can cancel a flight that's in the air.** Its team isn't told, and another team then filed a flight through the same spot. The airspace could be held until the landing instead.
3. **One team can hold up every write.** Against 4,500 of the largest flights, eight of the largest commits held a `CLOSE` for 80 s, and a `CANCEL` sent 20 s before its departure got `departed`. That's far beyond a real day's traffic. A limit for each team would stop someone doing it on purpose.
4. **A search can still run out of time.** With 2,500 flights of 200 waypoints in one day, a series of 100 took 9 to 17 s. When 16 searches of 10 s each ran on four cores, half got `busy`. The limit could be longer.
5. **A refused `DELAY` doesn't stop a `COMMIT` that was sent with it,** so the series is filed at its old times. It's still checked for conflicts. A refusal could block commits until the client acknowledges it.
6. **A mistyped command or a blank line ends the session,** and its draft is lost. After a login, it could just be refused.
7. **A flight that has landed blocks a closure that starts in the past.** The manager has to start the closure later, or cancel that flight. Only the time still to come could be checked instead.
