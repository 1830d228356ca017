# Notes

## Open questions
- **Who sets the required separation?** The spec doesn't say. Each flight states its own, of at least 1 m, and two flights keep the larger of theirs. If the field has a minimum, raise the lower limit of `Separation`.
- **What happens when airspace is closed over a committed flight?** The closure is refused, so that no team flies on a filing that was withdrawn without its knowledge. The manager has to cancel the flight first.
- **May a committed flight be withdrawn?** Its team may cancel it until it departs, and the manager at any time.

## Rules that must always hold
1. My committed flight keeps its separation from every other, between waypoints as well as at them, even if both aircraft drift as far as they said they might.
2. My committed flight stays out of closed airspace.
3. Two conflicting drafts never both commit.
4. A series is filed whole or not at all. A refused series files no flights, and a confirmed one survives a crash.
5. A suggested delay is the smallest clear whole number of seconds in my search window, and I'm only told that there's none if there is none.
6. The cursor lists every conflict once, and nothing that isn't a conflict.
7. No other team can cancel or replace my flight, and only the manager closes or reopens airspace.
