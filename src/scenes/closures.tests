// Closing, reopening and extending airspace, and the flights that are in the way.
import tasks
import server/scenarios { set_disk_fault, write_bytes }
import ../main { with_server }
import ./helpers {
  at, close, closure, crane_until, draft, eastward, file, flight, hover, lose_power, moment_at,
  refusal_of, restart_at, send, send_together, set_clock, sign_in, token_of, tower,
}

with scenarios

fn extend(until: Str, name: Str = "crane") -> Text { "EXTEND {name} {at(until)}" }

fn expect_crane_until(until: Str) {
  expect send("blue", "CLOSURES") == "OK 1\n{crane_until(until)}"
}

fn expect_occupied(request: Str, name: Str) {
  expect send("manager", request) == "ERR occupied {name} is filed through that box"
}

fn file_behind_crane() {
  close(crane_until("10:30:00"))
  file("red", hover("a", "10:35:00", 60))
  file("blue", hover("a", "10:50:00", 60))
}

test "only the manager closes and reopens airspace" {
  with_server(() => {
    expect refusal_of("red", "CLOSE {tower}") == "forbidden"
    close(tower)
    expect refusal_of("red", "REOPEN tower") == "forbidden"
    expect send("manager", "REOPEN tower") == "OK"
    expect refusal_of("manager", "REOPEN tower") == "missing"
    file("red", flight("one", "10:00:00", eastward))
  })
}

test "a closure is listed, and survives a power failure" {
  with_server(() => {
    close(tower)
    expect refusal_of("manager", "CLOSE {tower}") == "exists"

    lose_power()
    expect send("red", "CLOSURES") == "OK 1\n{tower}"
  })
}

test "a flight has to clear each of two closures that overlap" {
  with_server(() => {
    close(crane_until("10:30:00"))
    close(closure("mast", "10:20:00", "10:40:00"))
    draft("red", hover("a", "10:19:30", 60))
    expect send_together("red", ["CHECK", "FETCH 5", "SUGGEST 3600"]) == [
      "OK",
      "OK 2 done",
      "a {at("10:19:30.000")} 0,0,30 CLOSURE crane",
      "a {at("10:20:00.000")} 0,0,30 CLOSURE mast",
      "OK 1231",
    ]
    expect send("manager", "REOPEN mast") == "OK"
    expect send("red", "SUGGEST 3600") == "OK 631"
  })
}

test "an extension moves just a closure's end, can be repeated, and survives a power failure" {
  with_server(() => {
    close(crane_until("10:30:00"))
    expect send_together("manager", [extend("11:00:00"), extend("11:00:00")]) == ["OK", "OK"]

    lose_power()
    expect_crane_until("11:00:00")
    expect send("manager", extend("10:59:59"))
      == "ERR earlier that's before the closure's present end, which CLOSURES lists"
    expect send("manager", "EXTEND crane 2040-05-01T13:00:01+02:00") == "OK"
    expect_crane_until("11:00:01")
    expect send_together("manager", ["REOPEN crane", "CLOSURES", extend("12:00:00")])
      == ["OK", "OK 0", "missing"]
  })
}

test "a flight that was drafted before an extension goes by it, though an open cursor doesn't" {
  with_server(() => {
    close(crane_until("10:30:00"))
    expect send_together("red", ["FLIGHT {hover("a", "10:45:00", 60)}", "CHECK", "SUGGEST 3600"])
      == ["OK", "OK", "OK 0"]
    expect send("manager", extend("11:00:00")) == "OK"
    expect send_together("red", ["FETCH 5", "COMMIT 1"]) == ["OK 0 done", "conflict"]
    expect send_together("red", ["CHECK", "FETCH 5"])
      == ["OK", "OK 1 done", "a {at("10:45:00.000")} 0,0,30 CLOSURE crane"]
    expect send_together("red", ["SUGGEST 900", "SUGGEST 3600", "DELAY 901", "COMMIT 1"])
      == ["blocked", "OK 901", "OK", "OK 1"]
  })
}

test "an extension is refused for its form, then its sender, its name and its time" {
  with_server(() => {
    close(crane_until("10:30:00"))
    refusals: List<(Text, Text, Text)> = [
      ("red", "EXTEND crane", "syntax"),
      ("red", "{extend("11:00:00")} NOW", "syntax"),
      ("red", "EXTEND Crane 1800", "bad_name"),
      ("red", "EXTEND crane 1800", "bad_time"),
      ("red", extend("11:00:00"), "forbidden"),
      ("red", extend("10:30:00"), "forbidden"),
      ("red", extend("10:29:59"), "forbidden"),
      ("red", extend("11:00:00", "zz"), "forbidden"),
      ("manager", "EXTEND crane 9999-01-01T00:00:01Z", "bad_time"),
      ("manager", extend("08:00:00", "zz"), "missing"),
      ("manager", extend("10:29:59"), "earlier"),
      ("manager", extend("08:00:00"), "earlier"),
    ]
    for (team, request, reason) in refusals { expect refusal_of(team, request) == reason }

    expect send("red", extend("11:00:00")).ends_with(", or extend a closure")
    expect_crane_until("10:30:00")
  })
}

test "whatever its reply, EXTEND leaves the sender's draft, cursor and doubt alone" {
  with_server(() => {
    close(crane_until("10:30:00"))
    own = "FLIGHT {flight("m", "10:15:00", "100,0,30 HOVER 60", drift: "2")}"
    expect send_together("manager", [own, "CHECK"]) == ["OK", "OK"]
    is_in_doubt = each(false, true)
    if is_in_doubt { expect refusal_of("manager", "DELYA 90") == "unknown" }

    expect send_together("manager", ["EXTEND", extend("10:00:00"), extend("11:00:00"), "FETCH 5"])
      == ["syntax", "earlier", "OK", "OK 0 done"]
    expect refusal_of("manager", "COMMIT 1") == if is_in_doubt { "unsure" } else { "OK 1" }
  })
}

test "a closure that has ended can be extended, and stays on file for a day after its new end" {
  with_server(() => {
    close(crane_until("10:30:00"))
    set_clock("10:40:00")
    expect send("manager", extend("12:00:00")) == "OK"

    restart_at(moment_at("12:00:00") + 24h)
    expect_crane_until("12:00:00")
    restart_at(moment_at("12:00:01") + 24h)
    expect send_together("manager", ["CLOSURES", "EXTEND crane 2040-05-02T13:00:00Z"])
      == ["OK 0", "missing"]
  })
}

test "an extension takes no more room in a full file, and leaves the other closures alone" {
  with_server(() => {
    close(crane_until("10:30:00"))
    others = List.filled_by(999, i => closure("other-{i.zero_pad(3)}", "10:00:00", "10:30:00"))
    for other in others { close(other) }
    expect refusal_of("manager", "CLOSE {closure("extra", "10:00:00", "10:30:00")}") == "too_many"
    expect send("manager", extend("11:00:00")) == "OK"
    expect send("blue", "CLOSURES") == "OK 1000\n{crane_until("11:00:00")}\n{others.join("\n")}"
  })
}

test "an extension over a filed flight is refused, whether it's waiting, in the air or has landed" {
  with_server(() => {
    close(crane_until("10:30:00"))
    file("red", hover("a", "10:45:00", 60))
    set_clock(each("09:00:00", "10:45:30", "10:50:00"))
    expect send("manager", extend(each("10:45:00", "11:00:00")))
      == "ERR occupied red/a is filed through that box"
    expect_crane_until("10:30:00")
    expect send("manager", extend("10:44:59")) == "OK"
    expect send("blue", "SHOW red/a") == "OK {hover("red/a", "10:45:00", 60)}"

    expect send_together("manager", ["CANCEL red/a GROUNDED", extend("11:00:00")]) == ["OK", "OK"]
    expect_crane_until("11:00:00")
  })
}

test "the first flight in the way is named, so a closure can be extended up to it" {
  with_server(() => {
    file_behind_crane()
    expect_occupied(extend("11:00:00"), "red/a")
    expect_occupied("CLOSE {closure("mast", "10:31:00", "11:00:00")}", "red/a")
    expect_occupied("CLOSE {closure("mast", "10:36:01", "11:00:00")}", "blue/a")
    expect send("manager", extend("10:34:59")) == "OK"
  })
}

test "the first flight to enter is named, whenever it departs, or of a tie the first listed" {
  with_server(() => {
    file_behind_crane()
    (path, first) = each(
      ("-107.01,0,10 HOVER 230 TO 92.99,0,10 AT 250", "red/a"),
      ("-107,0,10 HOVER 230 TO 93,0,10 AT 250", "blue/t"),
    )
    file("blue", flight("t", "10:31:00", path, drift: "2"))
    expect_occupied(extend("11:00:00"), first)
  })
}

test "an original stops an extension until its amendment is committed" {
  with_server(() => {
    close(crane_until("10:30:00"))
    owner = each("red", "manager")
    file(owner, hover("a", "10:45:00", 60))
    expect send_together(owner, ["AMEND {owner}/a", "DELAY 901"]) == ["OK", "OK"]
    expect refusal_of("manager", extend("11:00:00")) == "occupied"
    expect send(owner, "COMMIT 1") == "OK 1"
    expect send("manager", extend("11:00:00")) == "OK"
  })
}

test "a commit that races with an extension never gets the old time, and only one gets the new" {
  with_server(() => {
    close(crane_until("10:30:00"))
    draft("red", hover("a", "10:45:00", 60))
    draft("blue", hover("b", "10:15:00", 60))
    replies = simulate(
      only: [],
      () => tasks.all(
        () => refusal_of("manager", extend("11:00:00")),
        () => refusal_of("red", "COMMIT 1"),
        () => refusal_of("blue", "COMMIT 1"),
      ),
    )
    expect replies is ("OK", "conflict", "conflict") | ("occupied", "OK 1", "conflict")
    expect_crane_until(if replies.0 == "OK" { "11:00:00" } else { "10:30:00" })
  })
}

test "of extensions that are sent at once, the latest end stands" {
  with_server(() => {
    close(crane_until("10:30:00"))
    sign_in("deputy", "manager")
    replies = simulate(
      only: [],
      () => tasks.all(
        () => refusal_of("manager", extend("12:00:00")),
        () => refusal_of("deputy", extend("11:00:00")),
      ),
    )
    expect replies is ("OK", "OK" | "earlier")
    expect_crane_until("12:00:00")
  })
}

test "an extension that races with a REOPEN never brings the closure back" {
  with_server(() => {
    close(crane_until("10:30:00"))
    sign_in("deputy", "manager")
    replies = simulate(
      only: [],
      () => tasks.all(
        () => refusal_of("manager", extend("11:00:00")),
        () => send("deputy", "REOPEN crane"),
      ),
    )
    expect replies is ("OK" | "missing", "OK")
    expect send("blue", "CLOSURES") == "OK 0"
  })
}

test "whatever fails, a closure has its old end or its new one, and any OK means the new one" {
  with_server(() => {
    close(crane_until("10:30:00"))

    // A fault may end the connection, so the line is repeated on a new one.
    replies = simulate(() => ["first", "repeat"].map(connection => {
      greeting = write_bytes(connection, "LOGIN {token_of("manager")}\n", 10s)
      if greeting.is_closed() or greeting.bytes().is_empty() { return "" }
      refusal_of(connection, extend("11:00:00"))
    }))

    expect replies.all(reply => reply is "OK" | "not_saved" | "unconfirmed" | "")

    lose_power()
    listed = send("manager", "CLOSURES")
    (short, long) = ("OK 1\n{crane_until("10:30:00")}", "OK 1\n{crane_until("11:00:00")}")
    if replies.has("OK") {
      expect listed == long
    } else if replies == ["not_saved", "not_saved"] {
      expect listed == short
    } else {
      expect listed == short or listed == long
    }

    expect send("manager", "{extend("11:00:00")}\nCLOSURES") == "OK\n{long}"
  })
}

test "an extension that couldn't be saved leaves the old end, and can be sent again" {
  with_server(() => {
    close(crane_until("10:30:00"))
    set_disk_fault(:full)
    expect send_together("manager", [extend("10:30:00"), extend("11:00:00"), extend("10:30:00")])
      == ["OK", "not_saved", "OK"]
    expect_crane_until("10:30:00")
    set_disk_fault(:ok)
    expect send("manager", extend("11:00:00")) == "OK"
    expect_crane_until("11:00:00")
  })
}
