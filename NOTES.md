# Notes

## Rules that must always hold
1. My committed flight keeps its separation from every other, between waypoints as well as at them, even if both aircraft drift as far as they said they might.
2. My committed flight stays out of closed airspace.
3. Two conflicting drafts never both commit.
4. A series is filed whole or not at all. A refused series files no flights, and a confirmed one survives a crash.
5. A suggested delay is the smallest clear whole number of seconds in my search window, and I'm only told that there's none if there is none.
6. The cursor lists every conflict once, and nothing that isn't a conflict.
7. No other team can cancel or replace my flight, and only the manager closes or reopens airspace, or extends a closure.
8. While my flight is in the air, it stays on file unless the manager has said that it's grounded.
9. After one of my edits was refused, that draft is never filed unless I say `ANYWAY`.
10. Once I've logged in, a mistyped command never costs me my draft.
11. Amending never leaves me with neither plan: whatever is refused or crashes, either all of my originals are replaced, or none is touched.
12. My amendment never brings back a canceled flight, or overwrites a version that I didn't copy.
13. Only my team can alter my flight, only by committing an amendment, and nobody can once it has departed.
14. Extending a closure never opens airspace that was closed, even for a moment, and a confirmed extension survives a crash.
15. However long my commit's checks take, it never replaces a flight that departed during them.
16. No team ever holds more than 32 sessions.
17. Once my login is answered, no line that the server got from my team before that login changes what's on file, provided that the server had already read the `LOGIN` of that line's connection. For any other connection, the wait is only a best effort.

## Other rules
- Each flight states its own separation, of at least 1 m, and two flights keep the larger of theirs.
- A malformed `EXTEND` is refused first. Then it gets the first of `forbidden`, `missing`, `earlier` and `occupied`. The manager's `EXTEND` to the present end gets `OK`, and changes nothing.
- `EXTEND` doesn't look at the clock. A closure that has ended can be extended until a sweep removes it, even to a time that has passed, and its day on file counts from the new end.
- `EXTEND` leaves every draft, open cursor and doubt alone, whatever its reply.
- A flight is in the air from the second of its departure to the second of its landing, both included. The manager's plain `CANCEL` then gets `airborne`, even for the manager's own flight.
- `CANCEL … GROUNDED` removes a flight at any time. Anyone but the manager gets `forbidden`, though `missing` comes first.
- Nobody is notified of a cancel, and the airspace is free at once.
- Writes take turns, with no limit for each team, and each is judged when its turn comes. A commit that passes all of its checks still gets `departed` if the second of an original's departure has come by their end.
- A flight can't be committed if it departs before the current second, and a suggestion skips such delays. So a suggestion to leave at once goes stale in a second. For time to prepare, `DELAY` first.
- A suggestion is refused with `self_conflict` if the series' own flights conflict, since no delay would part them.
- A team can't have two flights of one name on file, so repeating a commit that was saved gets `exists`, or `stale` if it altered a flight. One that only has unchanged amendments can be repeated.
- Lines that are sent together each run, even if an earlier one was refused.
- Once a reply can't be delivered, or none of it has been read for a minute, the session runs the whole lines that it has read, without replies, and then ends. An overlong line or a shutdown still stops it.
- Of two logins that arrive together, one with no change sent behind it tries to wait for one that has. Two that both have go in the order that they're read.
- A login's wait has no time limit of its own. It may also cover a change that a busy teammate sent just after it. If its client hangs up, it keeps its place, and the lines that were read with it still run.
- A draft is in doubt after `unknown`, or after any refusal of a line whose command is `FLIGHT`, `AMEND`, `REPLAN`, `DROP`, `DELAY` or `ROLLBACK`, even if the draft was empty. Only a successful commit or `ROLLBACK` ends the doubt, which belongs to one connection.
- The doubt only affects a `COMMIT` without `ANYWAY`, which gets `unsure`. That comes after a malformed or wrong count, and before every other reason.
- A refused series stays in the draft, and a committed one leaves it.
- `AMEND` takes all of its names or none. A malformed name is refused first. Then the first name that fails decides, with the first of `missing`, `forbidden` (even for the manager), `departed`, `exists` and `too_many`.
- `REPLAN` keeps a flight's place in the draft, and its original if it has one. So it doesn't mend a stale amendment.
- An amendment locks nothing, and abandoning it never cancels its original. Only the draft that now holds it leaves that original out of `CHECK`, `SUGGEST` and `COMMIT`.
- An amendment takes over its original's name and share of the quota, and may be committed unchanged.
- An amendment is stale if what's filed under its name is gone or differs from what was copied. An identical flight that was filed again isn't stale.
- `CHECK`, `SUGGEST` and `COMMIT` get `stale` for the draft's first stale amendment, or else `departed` if the second of any original's departure has come. Those follow malformed arguments, `count` and `unsure`, and come before every other reason, even with `ANYWAY`.
- A flight or a closure stays on file, with its name and its share of the quota, until a day after it ends. A sweep then removes it, which runs at startup and each hour, and trusts the machine's clock.
- The cursor goes through the flights as they were drafted, and each one's conflicts by time. A conflict within the series is listed under the flight that was drafted later.
- The cursor rounds times down to a millisecond and distances down to a centimeter, and places to the nearest centimeter. If two approaches are as close to the centimeter, it gives the earlier.
- Any change to the draft closes the cursor. A refused one leaves it open.
- A search for a delay, or for one flight's conflicts, gives up with `busy` after 30 s.
- Every team can see every filed flight and closure.
- After the login, an unknown command or a line that isn't UTF-8 gets `unknown`. The connection, the draft and the cursor stay.
- After the login, a line that's empty or only white space, including Unicode's, gets no reply and changes nothing. Like any line, it ends a silence.
- A first line that isn't a valid login, or any line over 16,384 bytes, closes the connection. So does an hour of silence, a minute before the login, or a line that takes over 30 s to arrive.
