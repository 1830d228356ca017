# Notes

## Rules that must always hold
1. My committed flight keeps its separation from every other, between waypoints as well as at them, even if both aircraft drift as far as they said they might. So two conflicting drafts never both commit.
2. My committed flight stays out of closed airspace.
3. Whatever is refused or crashes, my series is filed whole or not at all. Either all of its originals are replaced or none is touched, so amending never leaves me with neither plan.
4. A confirmed series or extension survives a crash.
5. A suggested delay is the smallest clear whole number of seconds in my search window, and I'm only told that there's none if there is none.
6. The cursor lists every conflict once, and nothing that isn't a conflict.
7. Only my team can alter my flight, and only by committing an amendment. Nobody can once it has departed, even if it departs during that commit's checks.
8. My amendment never brings back a canceled flight, or overwrites a version that I didn't copy.
9. Only my team or the manager can cancel my flight. While it's in the air, it stays on file unless the manager has said that it's grounded.
10. Only the manager closes or reopens airspace, or extends a closure. Extending never opens airspace that was closed, even for a moment.
11. After one of my edits was refused, that draft is never filed unless I say `ANYWAY`.
12. Once I've logged in, a mistyped command never costs me my draft.
13. No team ever holds more than 32 sessions.
14. Once my login is answered, no line that the server got from my team before that login changes what's on file, provided that the server had already read the `LOGIN` of that line's connection. For any other connection, the wait is only a best effort.

## Other rules

### Drafts and commits
- A committed series leaves the draft.
- A doubt belongs to one connection, and starts even if the draft was empty. It only affects `COMMIT`.
- A team can't have two flights of one name on file, so repeating a commit that was saved gets `exists`, or `stale` if it altered a flight. One that only has unchanged amendments can be repeated.
- After `stale` and `departed`, a commit gets the first of `exists`, `too_many`, `past`, `self_conflict` and `conflict`.
- A flight is `past` if it departs before the current second. So a suggestion to leave at once goes stale in a second. For time to prepare, `DELAY` first.
- A suggestion is refused with `self_conflict` if the series' own flights conflict, since no delay would part them.
- Malformed arguments are refused before any other reason. Of a flight's, the separation comes first, and then the drift, the path, the name and the time.
- A flight is written back in UTC, without trailing zeros, and with `HOVER` for any step that stays put.

### Amendments
- In an `AMEND`, the first name that fails decides, with the first of `missing`, `forbidden`, `departed`, `exists` and `too_many`.
- `REPLAN` keeps an amendment's original, so it doesn't mend a stale one.
- An amendment is stale if what's filed under its name is gone or differs from what was copied. An identical flight that was filed again isn't stale.
- `CHECK`, `SUGGEST` and `COMMIT` name the draft's first stale amendment. `stale` and then `departed` come before their other reasons, apart from `count` and `unsure`.

### The cursor
- It goes through the flights as they were drafted, and each one's conflicts by time. A conflict within the series is listed under the flight that was drafted later.
- It rounds times down to a millisecond and distances down to a centimeter, and places to the nearest centimeter. If two approaches are as close to the centimeter, it gives the earlier.
- Any change to the draft closes it.
- A `FETCH` has 30 s for each flight's conflicts.

### Cancels, closures and expiry
- The manager's plain `CANCEL` gets `airborne` even for the manager's own flight.
- `CANCEL … GROUNDED` from anyone but the manager gets `forbidden`, though `missing` comes first.
- `EXTEND` gets the first of `forbidden`, `missing`, `earlier` and `occupied`. It doesn't look at the clock, so the new end may have passed.
- A flight or a closure keeps its name and its share of the quota until the sweep removes it.

### Connections
- Lines that are sent together each run, even if an earlier one was refused.
- Changes take turns, with no limit for each team.
- Once a reply can't be delivered, or none of it has been read for a minute, the session runs the whole lines that it has read, without replies, and then ends. An overlong line or a shutdown still stops it.
- Of two logins that arrive together, one with no change sent behind it tries to wait for one that has. Two that both have go in the order that they're read.
- A login's wait has no time limit of its own. It may also cover a change that a busy teammate sent just after it. If its client hangs up, it keeps its place, and the lines that were read with it still run.
- After the login, a line that isn't UTF-8 gets `unknown`. One that's only white space, including Unicode's, is blank. Like any line, it ends a silence.
- A first line that isn't a valid login closes the connection. So does an hour of silence, or a minute before the login.
