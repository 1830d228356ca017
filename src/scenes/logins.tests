// Signing in, and the login's wait for its team's earlier lines.
import tasks
import server/scenarios { checkpoint, send_sigterm, wait, write_bytes, write_bytes_until }
import ../main { with_server }
import ./helpers {
  add_sessions, aside, clogging_lines, eastward, expect_too_many, file, filed_names, flight, post,
  refusal_of, send, sign_in, token_of, tower,
}

with scenarios

fn expect_prompt_login(connection: Str, team: Str) {
  expect write_bytes(connection, "LOGIN {token_of(team)}\n", 100ms).bytes() == "OK {team}\n"
}

fn leave_stuck_cancel() {
  file("red", flight("one", "10:00:00", eastward))
  post("red", "{clogging_lines()}CANCEL red/one\n")
  wait(1s)
}

test "nothing runs before a valid login, and a token is never logged" {
  with_server(() => {
    since = checkpoint()
    first =
      each("LOGIN not-the-token-of-anyone", "LOGIN", "CLOSURES", "FLIGHTS", "HELLO", "", "   ")
    reply = write_bytes("stranger", "{first}\nLOGIN {token_of("manager")}\nCLOSE {tower}\n", 1s)
    expect reply.bytes() == "ERR login begin with LOGIN and a valid token\n"
    expect reply.is_closed()
    expect send("red", "CLOSURES") == "OK 0"
    expect not since.was_logged("token-of")
  })
}

// One of Red's earlier connections, which reads no replies, and may cancel a flight.
data Leftover { has_logged_in: Bool, is_clogged: Bool, cancel: CancelSent, hangs_up: Bool }
type CancelSent = not_at_all | cut_off | together | later

fn Leftover.leave(self, name: Str) {
  var lines = if @has_logged_in { "CLOSURES\n" } else { "LOGIN {token_of("red")}\n" }
  if @is_clogged { lines.add(clogging_lines()) }
  if @cancel == :cut_off { lines.add("CANCEL red/{name}") }
  if @cancel == :together { lines.add("CANCEL red/{name}\r\n") }
  post(name, lines)
  wait(100ms)
  if @cancel == :later {
    post(name, "{"FLIGHTS\r\n".repeat(9)}CANCEL red/{name}\nFLIGHTS\n")
  }

  if @hangs_up { scenarios.close(name) }
}

test "once a login is answered, nothing that its team had sent changes what's on file" (
  leftovers: [Leftover; 3],
) {
  with_server(() => {
    for i, leftover in leftovers {
      file("red", flight("old-{i}", "1{i}:00:00", aside))
      if leftover.has_logged_in { sign_in("old-{i}", "red") }
    }

    for i, leftover in leftovers { leftover.leave("old-{i}") }
    expect_prompt_login("visitor", "blue")

    // Only a change that's stuck behind unread replies is a reason to wait.
    may_wait =
      leftovers.any(leftover => leftover.is_clogged and leftover.cancel is :together | :later)
    seen =
      write_bytes("new", "LOGIN {token_of("red")}\nFLIGHTS\n", if may_wait { 200s } else { 1s })
    wait(200s)
    expect seen.bytes().utf8_lossy() == "OK red\n{send("blue", "FLIGHTS")}\n"

    // Nor is that done by dropping lines, though a hang-up may lose one that wasn't read.
    for i, leftover in leftovers {
      if leftover.cancel == :later and leftover.hangs_up { continue }
      expect filed_names("blue").has("red/old-{i}") == (leftover.cancel is :not_at_all | :cut_off)
    }
  })
}

test "a login doesn't wait for a teammate who is idle, has sent half a line or keeps polling" {
  with_server(() => {
    add_sessions("red", 2)
    post("red-0", "COMM")
    _ = tasks.all(
      () => {
        for _ in 0..200 {
          reply = write_bytes_until("red-1", "CLOSURES\n", 1s, so_far => so_far.bytes().has('\n'))
          expect reply.bytes() == "OK 0\n"
        }
      },
      () => expect_prompt_login("new", "red"),
    )
    expect refusal_of("red-0", "IT 1") == "count"
  })
}

test "a teammate who is slow to read gets every reply, and keeps its session" {
  with_server(() => {
    leave_stuck_cancel()
    first = write_bytes_until("red", "FLIGHTS\nCLOS", 0s, _ => true)
    wait(40s)
    expect send("new", "LOGIN {token_of("red")}\nFLIGHTS") == ""

    replies = concat([first.bytes(), write_bytes("red", "", 1s).bytes()]).utf8_lossy()
    expect replies.count("\nlong DEPART ") == 100 and replies.ends_with("\nOK\nOK\nOK 0\n")
    expect send("new", "") == "OK red\nOK 0"
    expect send("red", "URES") == "OK 0"
  })
}

test "a login that's waiting counts as a session, even once its client has hung up" {
  with_server(() => {
    leave_stuck_cancel()
    for i in 0..31 { post("waiting-{i}", "LOGIN {token_of("red")}\n") }
    scenarios.close("waiting-0")
    wait(1s)
    expect_too_many("red")

    wait(60s)
    expect send("waiting-30", "FLIGHTS") == "OK red\nOK 0"
    add_sessions("red", 2)
    expect_too_many("red")
  })
}

test "a shutdown doesn't answer a login that's still waiting" {
  with_server(() => {
    leave_stuck_cancel()
    expect send("new", "LOGIN {token_of("red")}") == ""
    send_sigterm()
    expect write_bytes("new", "", 1s).bytes().is_empty()
  })
}

test "a teammate's login doesn't prolong a silence, a slow line or an unread reply" {
  with_server(() => {
    (sent, limit): (Text, Duration) = each(("", 1h), ("COMM", 30s), (clogging_lines(), 60s))
    post("red", sent)
    wait(limit - 15s, jumps: 2)
    add_sessions("red", 31)
    expect_too_many("red")
    wait(15s)
    sign_in("next", "red")
  })
}
