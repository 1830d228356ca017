# Drone Test Flight Filing

A TCP server with which several teams share one test field. A team drafts a series of flights as timed waypoints, lists its conflicts with other flights and with closed airspace, asks for the earliest clear departure, and commits all of the flights together. Until they depart, it can amend them without giving up their slots.

## Running it

    stet build
    TOKENS=red:red-example-token,blue:blue-example-token,manager:manager-example-token \
      tmp/main --listen 127.0.0.1:7400 --data data

`TOKENS` names each team and its token, which in real use should be 16 random bytes in hex. The team named `manager` runs the field. There's no TLS, so keep the server on a network that you trust. Start it only once the machine's clock is right, since it begins by removing what ended over a day ago. Setting the clock back can make a departed flight cancelable. Replacing or editing the data folder can lose confirmed flights.

## An example

Connect to the port with any client that sends lines, and send those that follow a `>`. Red flies east across the field:

    > LOGIN red-example-token
    OK red
    > FLIGHT survey DEPART 2040-05-01T10:00:00Z SEPARATION 10 DRIFT 2 FROM -100,0,30 TO 100,0,30 AT 20
    OK
    > COMMIT 1
    OK 1

On another connection, Blue drafts two flights. One would cross Red's path between waypoints:

    > LOGIN blue-example-token
    OK blue
    > FLIGHT pass DEPART 2040-05-01T10:00:01Z SEPARATION 5 DRIFT 3 FROM 0,-100,30 TO 0,100,30 AT 20
    OK
    > FLIGHT camera DEPART 2040-05-01T09:59:50Z SEPARATION 5 DRIFT 1 FROM 40,60,0 TO 40,60,35 AT 10 HOVER 25 TO 40,60,0 AT 50
    OK
    > CHECK
    OK
    > FETCH 10
    OK 1 done
    pass 2040-05-01T10:00:10.500Z 0,-5,30 FLIGHT red/survey 5,0,30 DISTANCE 7.07 REQUIRED 15
    > COMMIT 2
    ERR conflict the draft conflicts with a filed flight or a closure
    > SUGGEST 600
    OK 2
    > DELAY 2
    OK
    > COMMIT 2
    OK 2
    > FLIGHTS
    OK 3
    blue/camera 2040-05-01T09:59:52Z 2040-05-01T10:00:42Z
    blue/pass 2040-05-01T10:00:03Z 2040-05-01T10:00:23Z
    red/survey 2040-05-01T10:00:00Z 2040-05-01T10:00:20Z

Later, Blue moves its series back by 5 s, and flies one of the flights higher. The filed flights keep their airspace until the commit replaces them:

    > AMEND blue/pass blue/camera
    OK
    > DELAY 5
    OK
    > REPLAN pass DEPART 2040-05-01T10:00:08Z SEPARATION 5 DRIFT 3 FROM 0,-100,40 TO 0,100,40 AT 20
    OK
    > SUGGEST 600
    OK 0
    > COMMIT 2
    OK 2
    > FLIGHTS
    OK 3
    blue/camera 2040-05-01T09:59:57Z 2040-05-01T10:00:47Z
    blue/pass 2040-05-01T10:00:08Z 2040-05-01T10:00:28Z
    red/survey 2040-05-01T10:00:00Z 2040-05-01T10:00:20Z

## What counts as a conflict

An aircraft flies straight from one waypoint to the next at a steady speed. It's there from its first waypoint to its last, including both instants.

- **Two flights** conflict if their planned positions are ever nearer than the larger of their separations plus both of their drifts. Exactly that distance is clear. This applies within a series too.
- **A flight and a closure** conflict if the planned position touches the box while it's closed, after each face is moved out by the flight's drift.

## The protocol

A request is one line of words, and one that takes over 30 s to arrive ends the session. The reply is `OK …` or `ERR reason explanation`, and a listing is `OK n` followed by n lines. A time is RFC 3339 in whole seconds. A point is `east,north,up`, and lengths are in meters, with up to two decimals. A name is 1 to 64 of `a-z`, `0-9`, `-` and `_`.

| Request | What it does |
|-|-|
| `LOGIN token` | Opens a session. It has to be the first line. Hanging up ends the session and discards its draft. |
| `FLIGHT name DEPART time SEPARATION meters DRIFT meters FROM point step…` | Adds a flight to the draft. A step is `TO point AT seconds`, counted from the departure, or `HOVER seconds`, which stays put for that long. |
| `AMEND team/name…` | Copies the team's own filed flights to the end of the draft, all of them or none, if they haven't departed. Each copy is an *amendment*, and the filed flight is its *original*. |
| `REPLAN name DEPART …` | Takes `FLIGHT`'s arguments, and replaces the draft's flight of that name in its place. An amendment stays an amendment. |
| `DRAFT` | Lists the draft's flights. |
| `DROP name`, `ROLLBACK` | Removes one flight from the draft, or all of them. An original stays on file. |
| `CHECK` | Opens a cursor on the draft's conflicts, as the field is now. |
| `FETCH count` | Lists up to that many more conflicts, under `OK n more` or `OK n done`. |
| `SUGGEST window` | Gives the smallest delay from 0 to `window` seconds that makes the whole draft clear, or `ERR blocked`. It changes and reserves nothing. |
| `DELAY seconds` | Puts back every departure in the draft. |
| `COMMIT count` | Files all of the draft's flights, or none. Each amendment replaces its original. `count` has to be how many there are, so that a refused `FLIGHT` can't go unnoticed. If the draft is in doubt, it gets `ERR unsure`. |
| `COMMIT count ANYWAY` | The same, with every other check, whether or not the draft is in doubt. |
| `FLIGHTS`, `SHOW team/name` | Lists the filed flights with their departures and landings, or shows one in full. |
| `CANCEL team/name` | Removes a filed flight. Its team may until it departs, and the manager unless it's in the air. |
| `CANCEL team/name GROUNDED` | Removes a filed flight at any time, on the manager's word that the aircraft is down or never left. Only the manager may. |
| `CLOSE name from until low-corner high-corner`, `REOPEN name` | Closes a box of airspace between two times, or removes the closure. Only the manager may. If filed flights are in the way, `ERR occupied` names the first. |
| `EXTEND name until` | Moves a closure's end to that time, and keeps its name, start and box. Only the manager may. A time before its present end gets `ERR earlier`. If filed flights are in the way, `ERR occupied` names the first. |
| `CLOSURES` | Lists the closures. |

The cursor has one line for each pair that conflicts. It gives the drafted flight's name, and the time and its place at the closest approach, or where it first enters a closure:

    name time point FLIGHT team/name their-point DISTANCE meters REQUIRED meters
    name time point DRAFT name their-point DISTANCE meters REQUIRED meters
    name time point CLOSURE name

After `ERR unconfirmed`, a change may or may not have been saved, so look at `FLIGHTS`, `SHOW` or `CLOSURES`. After no reply, log in afresh, and then look. The line may still be running, even if you've hung up, and the new login waits for it, provided that you had the `OK` for your first login before you sent it. Any other `ERR` changes nothing, though it may put the draft in doubt. src/refusal.stet lists the reasons.

**Hanging up.** Every whole line that the server has read takes effect, in order, even if its reply can't be delivered. A line that was cut off doesn't run. But a hang-up can lose lines that the server hasn't read, so only a reply confirms a change.

**Typos and refused edits.** After the login, an unknown command gets `ERR unknown`, a blank line gets no reply, and the session goes on. After `ERR unknown`, or any `ERR` for a `FLIGHT`, `AMEND`, `REPLAN`, `DROP`, `DELAY` or `ROLLBACK`, the draft is *in doubt*, since it may not be what you meant to fly. Check it with `DRAFT`, mend it and send `COMMIT count ANYWAY`, or start again with `ROLLBACK`. Only a successful commit or `ROLLBACK` ends the doubt.

**Amending.** Nothing on file changes or is locked until the commit. A draft's `CHECK`, `SUGGEST` and `COMMIT` leave out the originals of its own amendments, so flights can swap slots, but those originals still block every other draft and closure. If an original has since been canceled or changed, the three get `ERR stale team/name`. `DROP` that amendment, and then `AMEND` the flight again, or draft it with `FLIGHT` if it's gone. Otherwise, once the second of any original's departure has come, they get `ERR departed`, however late its amendment departs. A commit looks at the clock again when its checks end, but saving itself can still cross a departure, so don't leave an amendment to the last moment. Even the manager can only amend its own flights, and only until they depart.

**Flights in the air.** From the second of a flight's departure to the second of its landing, both included, the manager's plain `CANCEL` gets `ERR airborne`. The server can't know whether an aircraft is down, so it takes `GROUNDED` on trust, and frees the airspace at once. Nobody is notified of any cancel, so the manager has to tell the team.

**Work that overruns.** `EXTEND` keeps a box closed for longer, without opening it in between. Giving the present end changes nothing, so the line can be repeated after `ERR unconfirmed`. A closure that has ended can be extended while it's on file, and then stays for a day after its new end. Flights that are already drafted have to clear the new end, though a cursor that's open goes on as it was opened.

**A flight in the way.** `ERR occupied` names the flight whose first instant in the closure, drift included, is earliest. Of an exact tie, it names the one that `FLIGHTS` lists first. A closure that was being extended still has its old end. Extend it only up to that flight, or have the flight amended or canceled first. A flight that has landed is in the way too, and then the manager can `CLOSE` the box under a new name, from after that landing.

**Logging in again.** Wait for your login's `OK` before you send a change. A `LOGIN` gets its `OK` only once no whole line that had already reached the server from its team can still change what's on file, even on a connection that looks open. But that's only sure of connections whose own `LOGIN` the server had already read, so a change that's sent together with its `LOGIN` can be overtaken. So it waits for the team's changes, and may wait for its searches. A change that's behind unread replies waits until they're read, or until that client has read nothing for a minute. An idle connection, a half-sent line, a teammate who keeps polling or another team's work doesn't hold a login up.

**Sessions.** Each team, the manager too, may have 32, counting a login that's waiting and a session that's finishing its lines. A further valid `LOGIN` gets `ERR too_many` at once, and its connection closes. However a session ends, its place comes free. Give the server room for every team's 32, at 8 MB of memory each, or logins can still get `ERR busy`. It logs its number of slots as it starts.

**Limits.** Coordinates reach 10 km from the origin. A separation is 1 to 1,000 m, and a drift 0 to 1,000 m. A flight has up to 200 waypoints, and a flight, a delay or a window lasts up to 86,400 s. There's room for 100 flights in a series, 1,000 on file for each team, and 1,000 closures. An amendment counts in its series, but takes no more room on file, and nor does an extension. A `FETCH` takes up to 1,000 lines. Checking the largest series takes 2 to 4 s for each 1,000 of the longest flights that are in the air with it, and other writes wait while such a commit runs. Even `EXTEND` waits its turn behind commits, so send it well before the closure ends. A `SUGGEST` or a `FETCH` gives up with `ERR busy` if a search takes over 30 s. After a `SUGGEST` gets `busy`, try a smaller window.

## What's proved

"At every instant" covers any fraction of a second, with no rounding. The proofs take the store's tables on trust, and are about calls that return: a panic would end that session and save nothing. They also take who is asking and the time as given. Reading a line, handing it to the right rule, saving the outcome and reporting it truly are only tested.

**Safety**
- Every two filed flights keep the required distance at every instant, and none enters a closure. An empty field starts that way, and every change that the server makes keeps it so. So two conflicting drafts are never both on file.
- That distance leaves each aircraft its separation, whichever way both stray within their drifts.
- Checking a flight against another, or against a closure, never overflows.

**Changes.** "Departed", "in the air" and "in the past" go by the clock when a change's turn comes, not when it's saved. A change that's allowed can still fail to be saved.
- A `COMMIT` is refused for a wrong count first, and then for a doubt, unless it says `ANYWAY`. Next it's refused for a stale amendment, and then for an original that has departed.
- Otherwise, a series passes its checks exactly when its new flights have free names and fit the quota, and no flight departs in the past or conflicts once the originals are gone. It's only refused for a conflict if it has one.
- The clock is then read again, and the series is filed unless an original has departed by then. So however long the checks take, a commit never replaces a flight that departed during them. Filing puts every flight on file as it was drafted, in place of any original, and changes nothing else.
- A commit only alters a filed flight if it's the team's own, hasn't departed, and is still as `AMEND` copied it. An amendment never brings back a flight that's gone.
- A team can cancel its own flight until it departs, the manager can cancel any that isn't in the air, and nobody else can. With `GROUNDED`, only the manager can, at any time. That removes the named flight and changes nothing else.
- No cancel removes a flight that's in the air, unless the manager said `GROUNDED` of that flight.
- Only the manager can close or reopen airspace, which adds or removes that one closure and changes nothing else. A closure with a free name, within the quota, is only refused if a filed flight would enter it, and the refusal names the flight that would enter first.
- Only the manager can extend a closure. That moves its end to the time given, changes nothing else and takes no more room. Giving its present end is always allowed, and changes nothing.
- The manager's extension is only refused if the closure isn't on file, the time is before its present end, or a filed flight would enter it. In the last case, the refusal names the flight that would enter first.
- Of flights that would enter at the same instant, those refusals name the first by team and then by name. That `FLIGHTS` has that order is only tested.
- Extending never opens airspace that was closed, and no change shrinks a closure that stays on file.
- When a change is refused, the field stays as it was. Only a commit alters a flight that stays on file, and no change alters one that has departed.
- A sweep removes just the flights and closures that ended over a day ago.

**Drafting amendments.** Which reason a refused `AMEND` gives is only tested.
- `AMEND` succeeds exactly when each flight is on file, is the team's own, hasn't departed, isn't drafted already or named twice, and fits in the draft. It adds them in order, each just as it's filed and with that as its original.
- `REPLAN` changes just the named flight, which keeps its place. Neither it nor `DELAY` changes an amendment's original.

**Refused lines.** How a line's words are read, including whether it's an edit, is only tested. So is that the connection stays open. A line over 16,384 bytes is outside these rules: it ends the session, and the draft is lost.
- Any line that's refused leaves the draft's flights as they were, and the cursor with the same conflicts left to list.
- An unknown command or a refused edit puts the draft in doubt, and nothing else does. Only a successful commit or `ROLLBACK` ends the doubt, and the draft is then empty.
- A draft that's in doubt is only filed by a `COMMIT` that says `ANYWAY`.

**Sessions.** That each session takes a place, and gives it back when it ends, is only tested.
- No team ever holds more than 32 places, and it's only refused one when it holds 32.
- Only the requests that a login waits for can change what's on file: `COMMIT`, `CANCEL`, `CLOSE`, `EXTEND` and `REOPEN`. The waiting itself is only tested.

**Suggestions**
- The search gives the smallest delay in the window with which no flight conflicts or departs in the past, and says `blocked` only if there is none. That it finishes within its 30 s isn't proved. `SUGGEST` gives it the session's draft, and the field and the clock as it has just read them, leaving out the draft's originals and nothing else.
- `DELAY` moves every departure by just that much, and changes nothing else about the flights.
- If the field hasn't changed, a series that's given the suggested delay isn't refused for a conflict. If it's committed in the second that the search began, it passes its checks, provided that its new flights have free names and fit the quota and no doubt stops it. With any smaller delay it would be refused. After that second, it may get `past` or `departed`.

**The cursor**
- Its pages list each conflicting pair once, and nothing else, among the draft and the flights and closures that it was opened on. Every page but the last is full, and nothing is left after `done`. A `FETCH` that gives up loses nothing.
- The approach that's found for two flights is the closest of any two of their legs, and the earliest of those that are as close to the centimeter. The time that's found for a closure is the first instant in it.

## What's only tested

- That each change, `AMEND` and `REPLAN` is given the right team, draft, flights, closure and time, to the second, and that the sweep runs at startup and hourly, with the right time. The running server is also compared with a plain model, over generated requests from three teams, typos, power failures, and cancels, amendments and extensions as flights depart and land.
- That commits and extensions made at the same moment take turns, and that a confirmed series, amendment, cancel or extension survives a crash, a power failure or a bad disk, whole.
- That a login waits for its team's earlier changes and isn't held up by idle or polling teammates, and that lines which were read still run once their replies can't be delivered.
- That the session keeps the draft that `AMEND` or `REPLAN` made, and that a successful `EXTEND` or `SUGGEST` leaves the draft and an open cursor alone.
- That `CHECK` opens the cursor on each filed flight and closure once, under its own name, apart from the draft's originals. Also what `CHECK` and `SUGGEST` reply for a stale amendment or a departed original.
- The order of the cursor's lines, and turning what was found into their times, places and distances, without overflow. Those are compared with a plain model that samples the paths. That also checks how waypoints become legs, which the proofs share with the code, as they do a flight's landing time.
- That a search is quick on a day when the series has to wait hundreds of times.
- Signing in, parsing, skipping blank lines, replies, the size of a draft, and when a connection is closed.

A search's limit of 30 s isn't checked, since work takes no time in a simulation. Only what a `FETCH` does once its time has run out is tested.
