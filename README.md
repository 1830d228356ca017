# Drone Test Flight Filing

This TCP server lets several drone teams share one test field without their aircraft coming too close. A team drafts a *series* of flights as timed waypoints, lists its conflicts, asks for the earliest clear departure, and commits all of the flights together. The field's manager can close boxes of airspace.

## Trying it

Build and start the server:

    stet build
    TOKENS=red:red-example-token,blue:blue-example-token,manager:manager-example-token \
      tmp/main --listen 127.0.0.1:7400 --data data

In another terminal, connect with any client that sends lines, such as `nc 127.0.0.1 7400`. Send the lines that follow a `>`, and send the first within a minute. Red files a flight east across the field:

    > LOGIN red-example-token
    OK red
    > FLIGHT survey DEPART 2040-05-01T10:00:00Z SEPARATION 10 DRIFT 2 FROM -100,0,30 TO 100,0,30 AT 20
    OK
    > COMMIT 1
    OK 1

On another connection, Blue drafts two flights. One would cross Red's path between waypoints:

    > LOGIN blue-example-token
    OK blue
    > FLIGHT pass DEPART 2040-05-01T10:00:01Z SEPARATION 5 DRIFT 3 FROM 0,-100,30 TO 0,100,30 AT 20
    OK
    > FLIGHT camera DEPART 2040-05-01T09:59:50Z SEPARATION 5 DRIFT 1 FROM 40,60,0 TO 40,60,35 AT 10 HOVER 25 TO 40,60,0 AT 50
    OK
    > CHECK
    OK
    > FETCH 10
    OK 1 done
    pass 2040-05-01T10:00:10.500Z 0,-5,30 FLIGHT red/survey 5,0,30 DISTANCE 7.07 REQUIRED 15
    > COMMIT 2
    ERR conflict the draft conflicts with a filed flight or a closure
    > SUGGEST 600
    OK 2
    > DELAY 2
    OK
    > COMMIT 2
    OK 2
    > FLIGHTS
    OK 3
    blue/camera 2040-05-01T09:59:52Z 2040-05-01T10:00:42Z
    blue/pass 2040-05-01T10:00:03Z 2040-05-01T10:00:23Z
    red/survey 2040-05-01T10:00:00Z 2040-05-01T10:00:20Z

## For a team

### What counts as a conflict

An aircraft flies straight from one waypoint to the next at a steady speed. It's there from its first waypoint to its last, including both instants.

- **Two flights** conflict if their planned positions are ever nearer than the larger of their separations plus both of their drifts. Exactly that distance is clear. This applies within a series too.
- **A flight and a closure** conflict if the planned position touches the box while it's closed, after each face is moved out by the flight's drift.

### Commands

A time is RFC 3339 in whole seconds. A point is `east,north,up`, and lengths are in meters, with up to two decimals. A name is 1 to 64 of `a-z`, `0-9`, `-` and `_`.

| Request | What it does |
|-|-|
| `LOGIN token` | Opens a session. It has to be the first line. Hanging up discards the session's draft. |
| `FLIGHT name DEPART time SEPARATION meters DRIFT meters FROM point step…` | Adds a flight to the draft. A step is `TO point AT seconds`, counted from the departure, or `HOVER seconds`. |
| `AMEND team/name…` | Copies the team's own filed flights to the end of the draft, all of them or none, if they haven't departed. |
| `REPLAN name DEPART …` | Takes `FLIGHT`'s arguments, and replaces the draft's flight of that name in its place. |
| `DELAY seconds` | Puts back every departure in the draft. |
| `DROP name`, `ROLLBACK` | Removes one flight from the draft, or all of them. Nothing on file changes. |
| `DRAFT` | Lists the draft's flights. |
| `CHECK`, `FETCH count` | Opens a cursor on the draft's conflicts as the field is now, and lists up to that many more of them. |
| `SUGGEST window` | Gives the smallest delay from 0 to `window` seconds that makes the whole draft clear, or `ERR blocked`. It reserves nothing. |
| `COMMIT count` | Files all of the draft's flights, or none. `count` has to be how many there are. |
| `FLIGHTS`, `SHOW team/name`, `CLOSURES` | Lists every team's filed flights, shows one in full, or lists the closures. |
| `CANCEL team/name` | Removes one of the team's filed flights, until it departs. |

### After a mistake

A mistyped command gets `ERR unknown`, and the session goes on. After that, or after any `ERR` for a `FLIGHT`, `AMEND`, `REPLAN`, `DROP`, `DELAY` or `ROLLBACK`, the draft is *in doubt*, since it may not be what you meant to fly. `COMMIT` then gets `ERR unsure`. Check the draft, mend it and send `COMMIT count ANYWAY`, which skips no other check, or start again with `ROLLBACK`. Only a successful commit or `ROLLBACK` ends the doubt.

### Amending filed flights

Each copy that `AMEND` makes is an *amendment*, and the filed flight is its *original*. The original keeps its airspace until the commit replaces it, and nothing is locked meanwhile. Here Blue goes on to move its series back by 5 s, and to fly one flight higher:

    > AMEND blue/pass blue/camera
    OK
    > DELAY 5
    OK
    > REPLAN pass DEPART 2040-05-01T10:00:08Z SEPARATION 5 DRIFT 3 FROM 0,-100,40 TO 0,100,40 AT 20
    OK
    > SUGGEST 600
    OK 0
    > COMMIT 2
    OK 2

A draft's `CHECK`, `SUGGEST` and `COMMIT` leave out its own originals, so flights can swap slots. If an original has since been canceled or changed, the three get `ERR stale team/name`. `DROP` that amendment, and then `AMEND` the flight again, or draft it with `FLIGHT` if it's gone.

Once the second of any original's departure has come, they get `ERR departed`. A commit looks at the clock again when its checks end, but saving can still cross a departure, so don't leave an amendment to the last moment.

### Limits

- Coordinates reach 10 km from the origin. A separation is 1 to 1,000 m, and a drift is 0 to 1,000 m.
- A flight has up to 200 waypoints. A flight, a delay or a window lasts up to 86,400 s.
- A series has up to 100 flights, including its amendments. Each team may have 1,000 on file, where an amendment takes no more room.
- A `FETCH` takes up to 1,000 lines. It or a `SUGGEST` gives up with `ERR busy` if a search takes over 30 s. After a `SUGGEST` gets `busy`, try a smaller window.

## For the manager

The team named `manager` runs the field. It has these commands too, but like any team it can only amend its own flights.

| Request | What it does |
|-|-|
| `CLOSE name from until low-corner high-corner` | Closes a box of airspace between two times, under a name that's free. There's room for 1,000 closures. |
| `EXTEND name until` | Moves a closure's end to that time, without opening the box in between. A time before its present end gets `ERR earlier`. |
| `REOPEN name` | Removes a closure. |
| `CANCEL team/name` | Removes any team's flight, unless it's in the air. |
| `CANCEL team/name GROUNDED` | Removes a flight at any time, on your word that the aircraft is down or never left. |

**Canceling.** From the second of a flight's departure to the second of its landing, both included, a plain `CANCEL` gets `ERR airborne`. The server takes `GROUNDED` on trust, and frees the airspace at once. Nobody is notified of any cancel, so you have to tell the team.

**Extending.** An `EXTEND` waits its turn behind commits, so send it well before the closure ends. Giving the present end changes nothing, so the line is safe to repeat. A closure that has ended can be extended while it's on file, and then stays for a day after its new end. Flights that are already drafted have to clear the new end, though a cursor that's open won't show it.

**A flight in the way.** If filed flights would enter the box, `CLOSE` or `EXTEND` gets `ERR occupied`, and a closure that was being extended keeps its old end. The reply names the flight that would enter first, or of an exact tie the one that `FLIGHTS` lists first. Extend only up to that flight, or have it amended or canceled first. A flight that has landed is in the way too, and then you can `CLOSE` the box under a new name, from after that landing.

## For a client's author

**Lines.** A request is one line of words. One that's over 16,384 bytes, or takes over 30 s to arrive, ends the session and loses its draft. After the login, a blank line gets no reply.

**Replies.** A reply is `OK …` or `ERR reason explanation`, and src/refusal.stet lists the reasons. A listing is `OK n` followed by n lines. `FETCH` gives `OK n more` or `OK n done`, and then a line for each pair that conflicts. That has the drafted flight's name, and the time and its place at the closest approach, or where it first enters a closure:

    name time point FLIGHT team/name their-point DISTANCE meters REQUIRED meters
    name time point DRAFT name their-point DISTANCE meters REQUIRED meters
    name time point CLOSURE name

**Knowing what was saved.** A *change* is a `COMMIT`, `CANCEL`, `CLOSE`, `EXTEND` or `REOPEN`, and only its `OK` confirms it. After `ERR unconfirmed`, it may or may not have been saved, so look at `FLIGHTS`, `SHOW` or `CLOSURES`. Any other `ERR` changes nothing, though it may put the draft in doubt. After no reply, the line may still be running, so log in on a new connection before you look.

**Hanging up.** Every whole line that the server has read takes effect, in order, even if its reply can't be delivered. A line that was cut off doesn't run, and a hang-up can lose lines that the server hasn't read.

**Wait for your login's `OK` before you send a change.** A `LOGIN` is only answered once no whole line that had already arrived from its team can still change what's on file. But it's only sure to wait for connections whose own `LOGIN` the server had already read. So a change that's sent before that `OK` can take effect after a later login has looked for it.

**How long a login waits.** It waits for the team's changes, and may wait for its searches. A change that's behind unread replies waits until they're read, or until that client has read nothing for a minute. An idle connection, a half-sent line, a teammate who keeps polling or another team's work doesn't hold a login up.

**Sessions.** Each team, the manager too, may have 32, counting a login that's waiting and a session that's finishing its lines. A further valid `LOGIN` gets `ERR too_many` at once, and its connection closes. However a session ends, its place comes free.

## For whoever runs the server

- `TOKENS` names each team and its token, which in real use should be 16 random bytes in hex. There's no TLS, so keep the server on a network that you trust.
- Start it only once the machine's clock is right, since it removes what ended over a day ago as it starts, and then each hour. Setting the clock back can make a departed flight cancelable.
- Replacing or editing the data folder can lose confirmed flights.
- Give it room for every team's 32 sessions, at 8 MB of memory each, or logins can get `ERR busy`. It logs its number of slots as it starts.
- Checking the largest series takes 2 to 4 s for each 1,000 of the longest flights that are in the air with it. Other changes wait while such a commit runs.

## What's proved

The proofs take the store's tables on trust, and take who is asking and the time as given. They're about calls that return, since a panic would end that session and save nothing. A change is judged by the clock when its turn comes, and one that's allowed can still fail to be saved.

- **Safety.** At every instant, with no rounding, every two filed flights keep the required distance and none enters a closure. So two conflicting drafts are never both on file. That distance leaves each aircraft its separation, however both stray within their drifts, and checking it never overflows.
- **Commits.** A commit is refused first for a wrong count, then for a doubt, a stale amendment and a departed original. Otherwise it passes its checks exactly when its new flights have free names and fit the quota, and no flight departs in the past or conflicts once the originals are gone. It's then filed unless an original has departed by the end of those checks. Every flight is filed as it was drafted, and nothing else changes.
- **Amendments.** `AMEND` copies just the team's own flights that haven't departed, exactly as they're filed, if they fit in the draft. `REPLAN` changes just the named flight, and `DELAY` just the departures. Only a commit alters a flight that stays on file, and only if it's the team's own, hasn't departed and is still as it was copied. An amendment never brings back a flight that's gone.
- **Cancels and closures.** `CANCEL`, `CLOSE`, `EXTEND` and `REOPEN` are allowed exactly as described above, and change only the flight or the closure that they name. No cancel removes a flight that's in the air unless the manager said `GROUNDED`. No closure that stays on file shrinks. `ERR occupied` names the first flight to enter, or of a tie the first by team and name.
- **Refusals.** A refused change leaves the field as it was, and any refused line leaves the draft's flights and the cursor's place alone, unless it's over 16,384 bytes. Only an unknown command or a refused edit starts a doubt, and a draft in doubt is only filed with `ANYWAY`.
- **Suggestions.** The search gives the smallest delay in the window with which no flight conflicts or departs in the past, and says `blocked` only if there is none. If the field hasn't changed, the delayed series isn't refused for a conflict, and with any smaller delay it would be refused. It passes all of its checks in the second that the search began, if its new flights have free names and fit the quota. After that second, it may get `past` or `departed`.
- **The cursor.** Its pages list each conflicting pair once, and nothing else, among what it was opened on. The approach that's found for two flights is their closest, to the centimeter, and the time that's found for a closure is the first instant in it.
- **Sessions and expiry.** No team ever holds more than 32 places, and it's only refused one when it holds 32. Only the changes that a login waits for can alter what's on file. A sweep removes just what ended over a day ago.

## What's only tested

- Signing in, reading a line and telling whether it's an edit, the replies, the size of a draft, and when a connection is closed are only tested. So is that each command is given the right team, draft, flights, closure and time, and that the session keeps the draft that results. The running server is compared with a plain model, over generated requests and power failures.
- Tests show that changes made at the same moment take turns, and that a confirmed one survives a crash, a power failure or a bad disk, whole.
- The login's wait is only tested, as is that each session takes a place and gives it back, and that lines still run once their replies can't be delivered.
- Only tests cover the reason that a refused `AMEND` gives, and what `CHECK` and `SUGGEST` reply for a stale or departed original. The same goes for the order of `FLIGHTS`, for which flights and closures `CHECK` opens the cursor on, and for `EXTEND` and `SUGGEST` leaving a draft and its cursor alone.
- The order of the cursor's lines, and their times, places and distances, are compared with a model that samples the paths. That also checks how waypoints become legs, which the proofs share with the code, as they do a flight's landing time.
- Tests show that the sweep runs at startup and hourly, and that a search is quick on a busy day.

That a search finishes within its 30 s isn't proved, and the limit itself isn't tested. Only what a `FETCH` does once its time has run out is.
