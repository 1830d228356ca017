// These tests run the real main on a simulated network, disk and clock.
import tasks
import server/scenarios {
  checkpoint, move_clock, send_sigterm, set_disk_fault, start, wait, write_bytes, write_bytes_until,
}
import ./model { Command, Label, Minute, Model, Spot, Team }
import ./scenes/helpers {
  add_sessions, aside, clock, clogging_lines, close, closure, crane_until, draft, eastward,
  expect_too_many, file, filed_names, flight, hover, lose_power, moment_at, post, reason_in,
  refusal_of, send, send_together, set_clock, sign_in, teams, token_of, tower,
}

with scenarios

// Starts the server, and signs each team in on a connection that has the team's name.
pub fn with_server(scenario: fn()) {
  tokens = teams.map(team => "{team}:{token_of(team)}").join(",")
  scenarios.run(
    main,
    settings: ["--listen", "127.0.0.1:8090", "--data", "data", "TOKENS={tokens}"],
    () => {
      set_clock("09:00:00")
      for team in teams { sign_in(team, team) }
      scenario()
    },
  )
}

fn is_closed(connection: Str) -> Bool { write_bytes(connection, "", 1s).is_closed() }

test "nothing runs before a valid login, and a token is never logged" {
  with_server(() => {
    since = checkpoint()
    first =
      each("LOGIN not-the-token-of-anyone", "LOGIN", "CLOSURES", "FLIGHTS", "HELLO", "", "   ")
    reply = write_bytes("stranger", "{first}\nLOGIN {token_of("manager")}\nCLOSE {tower}\n", 1s)
    expect reply.bytes() == "ERR login begin with LOGIN and a valid token\n"
    expect reply.is_closed()
    expect send("red", "CLOSURES") == "OK 0"
    expect not since.was_logged("token-of")
  })
}

test "the server won't start with a team's name that the protocol can't carry" {
  with_server(() => {
    send_sigterm()
    since = checkpoint()
    start(["TOKENS=red/one:{token_of("red")}"])
    expect since.exit_codes() == [2]
  })
}

test "a reply doesn't wait for the requests that were sent after it" {
  with_server(() => {
    draft("red", flight("one", "10:00:00", eastward))
    set_disk_fault(:slow(2s))
    expect write_bytes("red", "COMMIT 1\nCANCEL red/one\n", 3s).bytes() == "OK 1\n"
    expect write_bytes("red", "", 3s).bytes() == "OK\n"
  })
}

test "a blank line gets no reply, leaves the draft and the cursor alone, and ends a silence" {
  with_server(() => {
    draft("red", hover("a", "12:00:00", 600))
    expect send("red", "CHECK") == "OK"
    wait(59m)
    expect send("red", each("", "   ", "\r", " \t ", "\u{b}", "\u{a0}")) == ""
    wait(59m)
    expect send_together("red", ["FETCH 1", "COMMIT 1"]) == ["OK 0 done", "OK 1"]
  })
}

test "a line that's too long is refused" {
  with_server(() => {
    expect send("red", "CLOSURES".pad_end(16_384)) == "OK 0"
    reply = write_bytes("red", "{"CLOSURES".pad_end(16_385)}\n", 1s)
    expect reply.bytes() == "ERR too_long a line has at most 16384 bytes\n"
    expect reply.is_closed()
  })
}

test "a session lasts through an hour of silence, and a stranger's connection through a minute" {
  with_server(() => {
    (connection, limit) = each(("red", 1h), ("stranger", 1m))
    expect not is_closed(connection)
    wait(limit - 10s)
    expect not is_closed(connection)
    wait(10s)
    expect is_closed(connection)
  })
}

test "hanging up discards the draft, and a line that was cut off doesn't run" {
  with_server(() => {
    draft("red", flight("one", "10:00:00", eastward))
    expect write_bytes("red", "COMMIT 1", 1s).bytes().is_empty()
    scenarios.close("red")

    sign_in("red", "red")
    expect send("red", "DRAFT\nFLIGHTS") == "OK 0\nOK 0"
  })
}

test "lines that were sent together all run, though their sender has hung up" {
  with_server(() => {
    close(crane_until("10:30:00"))
    larger = closure("crane", "10:00:00", "10:30:00", "-9,-9,0 9,9,50")
    post("manager", "CLOSURES\nREOPEN crane\nCLOSE {larger}\n{each("", "REOPEN crane")}")
    scenarios.close("manager")

    sign_in("manager", "manager")
    expect send("manager", "CLOSURES") == "OK 1\n{larger}"
  })
}

test "whenever replies stop getting through, each whole line takes effect, in order" (
  commands: [Command; 8],
  has_logged_in: Bool,
  hangs_up: Bool,
) {
  with_server(() => {
    var expected = Model(), lines = ""
    if has_logged_in { sign_in("old", "manager") } else { lines = "LOGIN {token_of("manager")}\n" }
    if not hangs_up { lines.add(clogging_lines()) }
    last: List<Command> = [:reopen(:two), :close(:two, :east, 3)]
    for command in commands[..] + last {
      lines.add("{expected.request(:manager, command)}\n")
      _ = expected.apply(:manager, command)
    }

    post("old", "{lines}REOPEN two")
    if hangs_up { scenarios.close("old") }

    wait(70s)
    expect send("blue", "DRAFT\nFLIGHTS\nCLOSURES") == expected.listings(:blue)
  })
}

test "a team's thirty-third session is refused, which costs nobody a login or a draft" {
  with_server(() => {
    draft("red", flight("one", "10:00:00", eastward))
    add_sessions("red", 31)
    for _ in 0..3 { expect_too_many("red") }
    for team in ["blue", "manager"] { add_sessions(team, 1) }
    expect send("red", "COMMIT 1") == "OK 1"
  })
}

type Ending = hang_up | hang_up_unread | overlong_line | slow_line | not_reading | silence

test "however a session ends, just its place comes free" {
  with_server(() => {
    (team, ending) = (each("red", "manager"), each(Ending.all))
    if ending == :silence { wait(59m, jumps: 2) }
    add_sessions(team, 31)
    expect_too_many(team)
    match ending {
      :hang_up => scenarios.close(team)
      :hang_up_unread => {
        post(team, clogging_lines())
        scenarios.close(team)
      }
      :overlong_line => expect refusal_of(team, "X".repeat(16_385)) == "too_long"
      :slow_line => post(team, "COMM")
      :not_reading => post(team, clogging_lines())
      :silence => {}
    }

    if ending is :slow_line | :not_reading | :silence {
      wait(25s)
      expect_too_many(team)
      wait(if ending == :slow_line { 6s } else { 40s })
    }

    sign_in("next", team)
    expect_too_many(team)
  })
}

test "of logins that race for a team's last places, just as many get in" {
  with_server(() => {
    add_sessions("red", 29)
    replies = simulate(
      only: [],
      () => tasks.map_index(4, i => refusal_of("racer-{i}", "LOGIN {token_of("red")}")),
    )
    expect replies.sorted() == ["OK red", "OK red", "too_many", "too_many"]
  })
}

// One of Red's earlier connections, which reads no replies, and may cancel a flight.
data Leftover { has_logged_in: Bool, is_clogged: Bool, cancel: CancelSent, hangs_up: Bool }
type CancelSent = not_at_all | cut_off | together | later

fn Leftover.leave(self, name: Str) {
  var lines = if @has_logged_in { "CLOSURES\n" } else { "LOGIN {token_of("red")}\n" }
  if @is_clogged { lines.add(clogging_lines()) }
  if @cancel == :cut_off { lines.add("CANCEL red/{name}") }
  if @cancel == :together { lines.add("CANCEL red/{name}\r\n") }
  post(name, lines)
  wait(100ms)
  if @cancel == :later {
    post(name, "{"FLIGHTS\r\n".repeat(9)}CANCEL red/{name}\nFLIGHTS\n")
  }

  if @hangs_up { scenarios.close(name) }
}

test "once a login is answered, nothing that its team had sent changes what's on file" (
  leftovers: [Leftover; 3],
) {
  with_server(() => {
    for i, leftover in leftovers {
      file("red", flight("old-{i}", "1{i}:00:00", aside))
      if leftover.has_logged_in { sign_in("old-{i}", "red") }
    }

    for i, leftover in leftovers { leftover.leave("old-{i}") }
    expect_prompt_login("visitor", "blue")

    // Only a change that's stuck behind unread replies is a reason to wait.
    may_wait =
      leftovers.any(leftover => leftover.is_clogged and leftover.cancel is :together | :later)
    seen =
      write_bytes("new", "LOGIN {token_of("red")}\nFLIGHTS\n", if may_wait { 200s } else { 1s })
    wait(200s)
    expect seen.bytes().utf8_lossy() == "OK red\n{send("blue", "FLIGHTS")}\n"

    // Nor is that done by dropping lines, though a hang-up may lose one that wasn't read.
    for i, leftover in leftovers {
      if leftover.cancel == :later and leftover.hangs_up { continue }
      expect filed_names("blue").has("red/old-{i}") == (leftover.cancel is :not_at_all | :cut_off)
    }
  })
}

fn expect_prompt_login(connection: Str, team: Str) {
  expect write_bytes(connection, "LOGIN {token_of(team)}\n", 100ms).bytes() == "OK {team}\n"
}

test "a login doesn't wait for a teammate who is idle, has sent half a line or keeps polling" {
  with_server(() => {
    add_sessions("red", 2)
    post("red-0", "COMM")
    _ = tasks.all(
      () => {
        for _ in 0..200 {
          reply = write_bytes_until("red-1", "CLOSURES\n", 1s, so_far => so_far.bytes().has('\n'))
          expect reply.bytes() == "OK 0\n"
        }
      },
      () => expect_prompt_login("new", "red"),
    )
    expect refusal_of("red-0", "IT 1") == "count"
  })
}

fn leave_stuck_cancel() {
  file("red", flight("one", "10:00:00", eastward))
  post("red", "{clogging_lines()}CANCEL red/one\n")
  wait(1s)
}

test "a teammate who is slow to read gets every reply, and keeps its session" {
  with_server(() => {
    leave_stuck_cancel()
    first = write_bytes_until("red", "FLIGHTS\nCLOS", 0s, _ => true)
    wait(40s)
    expect send("new", "LOGIN {token_of("red")}\nFLIGHTS") == ""

    replies = concat([first.bytes(), write_bytes("red", "", 1s).bytes()]).utf8_lossy()
    expect replies.count("\nlong DEPART ") == 100 and replies.ends_with("\nOK\nOK\nOK 0\n")
    expect send("new", "") == "OK red\nOK 0"
    expect send("red", "URES") == "OK 0"
  })
}

test "a login that's waiting counts as a session, even once its client has hung up" {
  with_server(() => {
    leave_stuck_cancel()
    for i in 0..31 { post("waiting-{i}", "LOGIN {token_of("red")}\n") }
    scenarios.close("waiting-0")
    wait(1s)
    expect_too_many("red")

    wait(60s)
    expect send("waiting-30", "FLIGHTS") == "OK red\nOK 0"
    add_sessions("red", 2)
    expect_too_many("red")
  })
}

test "a shutdown doesn't answer a login that's still waiting" {
  with_server(() => {
    leave_stuck_cancel()
    expect send("new", "LOGIN {token_of("red")}") == ""
    send_sigterm()
    expect write_bytes("new", "", 1s).bytes().is_empty()
  })
}

test "a teammate's login doesn't prolong a silence, a slow line or an unread reply" {
  with_server(() => {
    (sent, limit): (Text, Duration) = each(("", 1h), ("COMM", 30s), (clogging_lines(), 60s))
    post("red", sent)
    wait(limit - 15s, jumps: 2)
    add_sessions("red", 31)
    expect_too_many("red")
    wait(15s)
    sign_in("next", "red")
  })
}

test "each line has its own 30 s to arrive, though it follows another without a gap" {
  with_server(() => {
    post("red", "CLOS")
    for i in 0..4 {
      wait(20s)
      if i % 2 == 1 { sign_in("teammate-{i}", "red") }
      expect write_bytes("red", "URES\nCLOS", 1s).bytes() == "OK 0\n"
    }
  })
}

test "the time that a session is held up doesn't count against the lines that it sends meanwhile" {
  with_server(() => {
    (held, ending, has_logins) = (each("red", "waiting"), each("", "CLOS"), each(true, false))
    file("red", flight("one", "10:00:00", eastward))
    post("red", "{clogging_lines().repeat(4)}CANCEL red/one\n")
    post("waiting", "LOGIN {token_of("red")}\n")
    post(held, ending)
    for i in 0..4 {
      wait(40s)
      if held != "red" { post("red", "\n") }
      post(held, "{"CLOSURES".trim_prefix(ending)}\n{ending}")
      if has_logins { post("new-{i}", "LOGIN {token_of("red")}\n") }
    }

    for connection in ["red", "waiting"] { _ = write_bytes(connection, "", 1s) }
    expect send(held, "CLOSURES".trim_prefix(ending)) == "OK 0"
    if has_logins { expect send("new-3", "FLIGHTS") == "OK red\nOK 0" }
  })
}

test "a shutdown doesn't wait for an idle client" {
  with_server(() => {
    expect send("red", "CLOSURES") == "OK 0"
    since = checkpoint()
    send_sigterm()
    expect since.exit_codes() == [0]
    expect checkpoint().at - since.at < 1000
  })
}

// `file` drafts a flight and commits at once, so that short runs fill the field too.
type Step =
  | send(Team, Command)
  | draft(Team, Label, Spot, Minute)
  | file(Team, Label, Spot, Minute)
  | lose_power

test "the server agrees with a plain model" (steps: [Step; 20]) {
  with_server(() => {
    var expected = Model()
    for step in steps {
      match step {
        :send(team, command) => compare(edit expected, team, command)
        :draft(team, label, spot, minute) =>
          compare(edit expected, team, :flight(label, spot, minute))
        :file(team, label, spot, minute) => {
          compare(edit expected, team, :flight(label, spot, minute))
          compare(edit expected, team, :commit)
          if expected.is_in_doubt(team) { compare(edit expected, team, :commit_anyway) }
        }
        :lose_power => {
          lose_power()
          expected.restart()
        }
      }
    }
  })
}

// With one team, a refusal and a commit often meet in the same draft.
test "the server agrees with the model on when a draft is in doubt" (commands: [Command; 12]) {
  with_server(() => {
    var expected = Model()
    compare(edit expected, :red, :flight(:one, :west, 0))
    for command in commands { compare(edit expected, :red, command) }
    compare(edit expected, :red, :flight(:two, :east, 3))
    compare(edit expected, :red, :commit)
  })
}

// What Red does with its filed flights, and what may happen to them meanwhile.
type Amending =
  | move(Label, Spot, Minute)
  | amend_both
  | add(Label, Spot, Minute)
  | drop(Label)
  | delay(Minute)
  | commit
  | ground(Label)
  | wait

test "the server agrees with the model on amendments, as originals are canceled and depart" (
  steps: [Amending; 10],
) {
  with_server(() => {
    var expected = Model()
    expected.now = 0
    compare(edit expected, :red, :flight(:one, :west, 1))
    compare(edit expected, :red, :flight(:two, :west, 3))
    compare(edit expected, :blue, :flight(:one, :east, 3))
    for team in Team.all { compare(edit expected, team, :commit) }

    for step in steps {
      match step {
        :move(label, spot, minute) => {
          compare(edit expected, :red, :amend(:red, label))
          compare(edit expected, :red, :replan(label, spot, minute))
        }
        :amend_both => compare(edit expected, :red, :amend_both(:two, :one))
        :add(label, spot, minute) => compare(edit expected, :red, :flight(label, spot, minute))
        :drop(label) => compare(edit expected, :red, :drop(label))
        :delay(minutes) => compare(edit expected, :red, :delay(minutes))
        :commit => compare(edit expected, :red, :commit_anyway)
        :ground(label) => compare(edit expected, :manager, :ground(:red, label))
        :wait => expected.now += 60
      }
    }

    compare(edit expected, :red, :commit)
    compare(edit expected, :red, :commit_anyway)
  })
}

type Cancel = (Team, Team, Bool)  // who asks, whose flight it is, and whether it's grounded

test "the server agrees with the model on cancels, as flights depart and land" (
  cancels: [Cancel; 9],
) {
  with_server(() => {
    var expected = Model()
    for minute, team in Team.all {
      compare(edit expected, team, :flight(:one, Spot.all[minute % 2], minute))
      compare(edit expected, team, :commit)
    }

    for index, (team, owner, is_grounded) in cancels {
      expected.now = 30 * (index - 1)
      command: Command = if is_grounded { :ground(owner, :one) } else { :cancel(owner, :one) }
      compare(edit expected, team, command)
    }
  })
}

// What happens at a spot that the manager has closed.
type Extending = extend(Minute) | extend_as(Team, Label, Minute) | file(Minute) | ground | wait

test "the server agrees with the model on extensions, as flights are filed, fly and are canceled" (
  steps: [Extending; 8],
) {
  with_server(() => {
    var expected = Model()
    expected.now = 0
    compare(edit expected, :manager, :close(:one, :west, 0))

    for step in steps {
      match step {
        :extend(until) => compare(edit expected, :manager, :extend(:one, until))
        :extend_as(team, label, until) => compare(edit expected, team, :extend(label, until))
        :file(minute) => {
          compare(edit expected, :red, :flight(:one, :west, minute))
          compare(edit expected, :red, :commit)
          compare(edit expected, :red, :rollback)
        }
        :ground => compare(edit expected, :manager, :ground(:red, :one))
        :wait => expected.now += 100
      }
    }
  })
}

test "the server agrees with the model on which of two flights is in a closure's way" (
  owners: [(Team, Label); 2],
) {
  with_server(() => {
    var expected = Model()
    for index, (team, label) in owners {
      compare(edit expected, team, :flight(label, :west, 2 * index))
      compare(edit expected, team, :commit)
    }

    for minute in 0..=3 {
      compare(edit expected, :manager, :close(:one, :west, minute))
    }
  })
}

// Runs the command on both the server and the model, and compares all that the team can then see.
fn compare(edit expected: Model, team: Team, command: Command) {
  move_clock(moment_at("10:00:00") + 1s * expected.now - clock())
  reply = send(team.name, expected.request(team, command))
  in_the_way = if reply.words().list() is ["ERR", "occupied", id, ..] { " {id}" } else { "" }
  expect reason_in(reply) + in_the_way == expected.apply(team, command)
  expect send(team.name, "DRAFT\nFLIGHTS\nCLOSURES") == expected.listings(team)
  expect refusal_of(team.name, "SUGGEST 121") == expected.suggestion(team, 121)

  if expected.hindrance(team) is some(reason) {
    expect refusal_of(team.name, "CHECK") == reason
    return
  }

  page = send(team.name, "CHECK\nFETCH 99")
  conflicts = page.lines()[2..].map(line => {
    [name, _, _, kind, other, ..] = line.words().list() else panic("{line} isn't a conflict")
    "{name} {kind} {other}"
  })

  expect conflicts.sorted() == expected.conflicts(team)
}
