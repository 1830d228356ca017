// How lines and replies travel: their limits, slow clients and hang-ups.
import server/scenarios { set_disk_fault, wait, write_bytes }
import ../main { with_server }
import ../model { Command, Model }
import ./helpers {
  clogging_lines, close, closure, crane_until, draft, eastward, file, flight, hover, post, send,
  send_together, sign_in, token_of,
}

with scenarios

fn is_closed(connection: Str) -> Bool { write_bytes(connection, "", 1s).is_closed() }

test "a reply doesn't wait for the requests that were sent after it" {
  with_server(() => {
    draft("red", flight("one", "10:00:00", eastward))
    set_disk_fault(:slow(2s))
    expect write_bytes("red", "COMMIT 1\nCANCEL red/one\n", 3s).bytes() == "OK 1\n"
    expect write_bytes("red", "", 3s).bytes() == "OK\n"
  })
}

test "a blank line gets no reply, leaves the draft and the cursor alone, and ends a silence" {
  with_server(() => {
    draft("red", hover("a", "12:00:00", 600))
    expect send("red", "CHECK") == "OK"
    wait(59m)
    expect send("red", each("", "   ", "\r", " \t ", "\u{b}", "\u{a0}")) == ""
    wait(59m)
    expect send_together("red", ["FETCH 1", "COMMIT 1"]) == ["OK 0 done", "OK 1"]
  })
}

test "a line that's too long is refused" {
  with_server(() => {
    expect send("red", "CLOSURES".pad_end(16_384)) == "OK 0"
    reply = write_bytes("red", "{"CLOSURES".pad_end(16_385)}\n", 1s)
    expect reply.bytes() == "ERR too_long a line has at most 16384 bytes\n"
    expect reply.is_closed()
  })
}

test "a session lasts through an hour of silence, and a stranger's connection through a minute" {
  with_server(() => {
    (connection, limit) = each(("red", 1h), ("stranger", 1m))
    expect not is_closed(connection)
    wait(limit - 10s)
    expect not is_closed(connection)
    wait(10s)
    expect is_closed(connection)
  })
}

test "each line has its own 30 s to arrive, though it follows another without a gap" {
  with_server(() => {
    post("red", "CLOS")
    for i in 0..4 {
      wait(20s)
      if i % 2 == 1 { sign_in("teammate-{i}", "red") }
      expect write_bytes("red", "URES\nCLOS", 1s).bytes() == "OK 0\n"
    }
  })
}

test "the time that a session is held up doesn't count against the lines that it sends meanwhile" {
  with_server(() => {
    (held, ending, has_logins) = (each("red", "waiting"), each("", "CLOS"), each(true, false))
    file("red", flight("one", "10:00:00", eastward))
    post("red", "{clogging_lines().repeat(4)}CANCEL red/one\n")
    post("waiting", "LOGIN {token_of("red")}\n")
    post(held, ending)
    for i in 0..4 {
      wait(40s)
      if held != "red" { post("red", "\n") }
      post(held, "{"CLOSURES".trim_prefix(ending)}\n{ending}")
      if has_logins { post("new-{i}", "LOGIN {token_of("red")}\n") }
    }

    for connection in ["red", "waiting"] { _ = write_bytes(connection, "", 1s) }
    expect send(held, "CLOSURES".trim_prefix(ending)) == "OK 0"
    if has_logins { expect send("new-3", "FLIGHTS") == "OK red\nOK 0" }
  })
}

test "hanging up discards the draft, and a line that was cut off doesn't run" {
  with_server(() => {
    draft("red", flight("one", "10:00:00", eastward))
    expect write_bytes("red", "COMMIT 1", 1s).bytes().is_empty()
    scenarios.close("red")

    sign_in("red", "red")
    expect send("red", "DRAFT\nFLIGHTS") == "OK 0\nOK 0"
  })
}

test "lines that were sent together all run, though their sender has hung up" {
  with_server(() => {
    close(crane_until("10:30:00"))
    larger = closure("crane", "10:00:00", "10:30:00", "-9,-9,0 9,9,50")
    post("manager", "CLOSURES\nREOPEN crane\nCLOSE {larger}\n{each("", "REOPEN crane")}")
    scenarios.close("manager")

    sign_in("manager", "manager")
    expect send("manager", "CLOSURES") == "OK 1\n{larger}"
  })
}

test "whenever replies stop getting through, each whole line takes effect, in order" (
  commands: [Command; 8],
  has_logged_in: Bool,
  hangs_up: Bool,
) {
  with_server(() => {
    var expected = Model(), lines = ""
    if has_logged_in { sign_in("old", "manager") } else { lines = "LOGIN {token_of("manager")}\n" }
    if not hangs_up { lines.add(clogging_lines()) }
    last: List<Command> = [:reopen(:two), :close(:two, :east, 3)]
    for command in commands[..] + last {
      lines.add("{expected.request(:manager, command)}\n")
      _ = expected.apply(:manager, command)
    }

    post("old", "{lines}REOPEN two")
    if hangs_up { scenarios.close("old") }

    wait(70s)
    expect send("blue", "DRAFT\nFLIGHTS\nCLOSURES") == expected.listings(:blue)
  })
}
