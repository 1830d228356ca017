# Notes

## Open questions
- **Who sets the required separation?** The spec doesn't say. Each flight states its own, of at least 1 m, and two flights keep the larger of theirs. If the field has a minimum, raise the lower limit of `Separation`.
- **What happens when airspace is closed over a committed flight?** The closure is refused, so that no team flies on a filing that was withdrawn without its knowledge. The manager has to cancel the flight first.
- **May a committed flight be withdrawn?** Its team may cancel it until it departs, and the manager at any time. The team isn't told, and the airspace is free at once, even if the aircraft is still in it.
- **Can the machine's clock be trusted?** The sweep trusts it. A clock that's days ahead, even just at startup, removes flights and closures that are still to come.
- **Should one team be able to hold up the others' writes?** Commits are checked one at a time, with no limit on how many a team sends. A cancel that waits behind them is judged by when its turn comes, so it may be too late.

## Rules that must always hold
1. My committed flight keeps its separation from every other, between waypoints as well as at them, even if both aircraft drift as far as they said they might.
2. My committed flight stays out of closed airspace.
3. Two conflicting drafts never both commit.
4. A series is filed whole or not at all. A refused series files no flights, and a confirmed one survives a crash.
5. A suggested delay is the smallest clear whole number of seconds in my search window, and I'm only told that there's none if there is none.
6. The cursor lists every conflict once, and nothing that isn't a conflict.
7. No other team can cancel or replace my flight, and only the manager closes or reopens airspace.

## Other rules
- A flight can't be committed if it departs before the current second, and a suggestion skips such delays. So a suggestion to leave at once goes stale in a second. For time to prepare, `DELAY` first.
- A suggestion is refused with `self_conflict` if the series' own flights conflict, since no delay would part them.
- A team can't have two flights of one name on file, so repeating a commit that was saved gets `exists`.
- Lines that are sent together each run, even if an earlier one was refused. So wait for the reply to a `DELAY` before sending `COMMIT`.
- A refused series stays in the draft, and a committed one leaves it.
- A flight or a closure stays on file, with its name and its share of the quota, until a day after it ends. A sweep then removes it, which runs at startup and each hour.
- The cursor goes through the flights as they were drafted, and each one's conflicts by time. A conflict within the series is listed under the flight that was drafted later.
- The cursor rounds times down to a millisecond and distances down to a centimeter, and places to the nearest centimeter. If two approaches are as close to the centimeter, it gives the earlier.
- Any change to the draft closes the cursor. A refused one leaves it open.
- A search for a delay, or for one flight's conflicts, gives up with `busy` after 30 s.
- Every team can see every filed flight and closure.
- A failed login, an unknown command, a blank line or a line over 16,384 bytes closes the connection. So does an hour of silence, a minute before the login, or a line that takes over 30 s to arrive.
