// Changing filed flights, which keep their slots until the commit.
import tasks
import server/scenarios { set_disk_fault }
import ../main { with_server }
import ./helpers {
  at, crane_until, draft, file, filed_names, fill_quota, hover, lose_power, refusal_of,
  schedule_row, send, send_together, set_clock, sign_in,
}

with scenarios

fn expect_stale(connection: Str, request: Str, name: Str = "red/a") {
  expect send(connection, request).starts_with("ERR stale {name} ")
}

test "a team slips a filed flight, which doesn't conflict with its own original" {
  with_server(() => {
    file("red", hover("a", "10:00:00", 600))
    file("blue", hover("b", "10:15:00", 60))
    expect send_together("red", ["AMEND red/a", "DRAFT", "SUGGEST 0"])
      == ["OK", "OK 1", hover("a", "10:00:00", 600), "OK 0"]
    expect send_together("red", ["DELAY 5", "CHECK", "FETCH 5"]) == ["OK", "OK", "OK 0 done"]
    expect send_together("red", ["DELAY 295", "CHECK"]) == ["OK", "OK"]
    expect send("red", "FETCH 5") == """
      OK 1 done
      a {at("10:15:00.000")} 0,0,30 FLIGHT blue/b 0,0,30 DISTANCE 0 REQUIRED 14
      """
    expect send_together("red", ["COMMIT 1", "SHOW red/a"])
      == ["conflict", "OK {hover("red/a", "10:00:00", 600)}"]
    expect send_together("red", ["SUGGEST 660", "SUGGEST 3600", "DELAY 661", "COMMIT 1"])
      == ["blocked", "OK 661", "OK", "OK 1"]

    lose_power()
    expect send_together("red", ["FLIGHTS"]) == [
      "OK 2",
      schedule_row("blue/b", "10:15:00", "10:16:00"),
      schedule_row("red/a", "10:16:01", "10:26:01"),
    ]
  })
}

test "an original keeps its slot against everyone else, until its amendment is committed" {
  with_server(() => {
    file("red", hover("a", "10:00:00", 600))
    expect send_together("red", ["AMEND red/a", "DELAY 3600"]) == ["OK", "OK"]
    sign_in("teammate", "red")
    for other in ["blue", "teammate"] {
      expect send_together(other, ["FLIGHT {hover("c", "10:05:00", 60)}", "COMMIT 1"])
        == ["OK", "conflict"]
    }

    expect send("manager", "CLOSE {crane_until("10:05:00")}").starts_with("ERR occupied red/a ")

    scenarios.close("red")
    sign_in("red", "red")
    expect send("red", "SHOW red/a") == "OK {hover("red/a", "10:00:00", 600)}"
    expect send_together("red", ["AMEND red/a", "DELAY 3600", "COMMIT 1"]) == ["OK", "OK", "OK 1"]
    expect send("blue", "COMMIT 1") == "OK 1"
  })
}

test "two flights swap slots, and a new one takes the time that's vacated" {
  with_server(() => {
    file("red", hover("a", "10:00:00", 600))
    file("red", hover("b", "10:15:00", 60))
    (a, b, c) =
      (hover("a", "10:15:00", 300), hover("b", "10:00:00", 60), hover("c", "10:05:00", 60))
    expect send_together("red", ["AMEND red/a red/b", "REPLAN {b}", "CHECK"]) == ["OK", "OK", "OK"]
    expect send("red", "FETCH 5") == """
      OK 1 done
      b {at("10:00:00.000")} 0,0,30 DRAFT a 0,0,30 DISTANCE 0 REQUIRED 14
      """
    expect send_together("red", ["COMMIT 2", "FLIGHT {c}", "REPLAN {a}", "DRAFT"])
      == ["self_conflict", "OK", "OK", "OK 3", a, b, c]
    expect send_together("red", ["COMMIT 1", "COMMIT 3"]) == ["count", "OK 3"]
    expect send_together("red", ["FLIGHTS"]) == [
      "OK 3",
      schedule_row("red/a", "10:15:00", "10:20:00"),
      schedule_row("red/b", "10:00:00", "10:01:00"),
      schedule_row("red/c", "10:05:00", "10:06:00"),
    ]
  })
}

test "once an amendment is dropped, its original is in the way again and keeps its name" {
  with_server(() => {
    file("red", hover("a", "10:00:00", 600))
    expect send_together("red", ["AMEND red/a", "DELAY 3600"]) == ["OK", "OK"]
    expect send_together("red", ["FLIGHT {hover("c", "10:05:00", 60)}", "CHECK", "FETCH 5"])
      == ["OK", "OK", "OK 0 done"]
    expect send_together("red", ["DROP a", "FETCH 5", "COMMIT 1", "SUGGEST 600"])
      == ["OK", "no_cursor", "conflict", "OK 301"]
    draft("red", hover("a", "11:00:00", 600))
    expect send_together("red", ["REPLAN {hover("a", "12:00:00", 600)}", "COMMIT 2", "SHOW red/a"])
      == ["OK", "exists", "OK {hover("red/a", "10:00:00", 600)}"]
  })
}

test "a refused AMEND copies none of its flights, and puts the draft in doubt" {
  with_server(() => {
    file("red", hover("a", "10:00:00", 600))
    file("blue", hover("b", "10:15:00", 60))
    expect send("manager", "AMEND red/a").starts_with("ERR forbidden only its own team may amend ")
    for (names, reason) in [
      ("", "syntax"),
      ("a", "syntax"),
      ("red/zz red/A", "bad_name"),
      ("red/a blue/zz blue/b", "missing"),
      ("red/a blue/b red/zz", "forbidden"),
      ("red/a red/a", "exists"),
      ("red/a red/a red/zz", "exists"),
    ] {
      expect refusal_of("red", "AMEND {names}") == reason
    }

    expect send_together("red", ["DRAFT", "AMEND red/a", "COMMIT 1", "COMMIT 1 ANYWAY"])
      == ["OK 0", "OK", "unsure", "OK 1"]
    expect send("red", "SHOW red/a") == "OK {hover("red/a", "10:00:00", 600)}"
    later = hover("a", "11:00:00", 600)
    expect send_together("red", ["REPLAN {later}", "AMEND red/a", "COMMIT 1", "FLIGHT {later}"])
      == ["missing", "OK", "unsure", "exists"]
  })
}

test "AMEND closes the cursor unless it's refused, and a rollback leaves the original on file" {
  with_server(() => {
    file("red", hover("a", "10:00:00", 600))
    expect send_together("red", [
      "CHECK", "AMEND red/a red/zz", "FETCH 1", "AMEND red/a", "FETCH 1",
    ]) == ["OK", "missing", "OK 0 done", "OK", "no_cursor"]
    expect send_together("red", ["ROLLBACK", "FLIGHT {hover("b", "10:05:00", 60)}", "COMMIT 1"])
      == ["OK", "OK", "conflict"]
  })
}

test "a draft holds a hundred amendments, which take no more of a full quota" {
  with_server(() => {
    fill_quota("red", seconds: 10, apart: 1m)
    hundred = List.filled_by(100, i => "red/f{i}").join(" ")
    expect send_together("red", ["AMEND {hundred} red/f100", "AMEND {hundred} red/f0", "DRAFT"])
      == ["too_many", "exists", "OK 0"]
    expect send_together("red", ["ROLLBACK", "AMEND {hundred}", "DELAY 50"]) == ["OK", "OK", "OK"]
    expect send_together("red", ["SUGGEST 60", "DELAY 21", "COMMIT 100"])
      == ["OK 21", "OK", "OK 100"]
    expect filed_names("red").size == 1000
    expect send_together("red", [
      "AMEND red/f0",
      "FLIGHT {hover("extra", "09:30:00", 10)}",
      "COMMIT 2",
    ]) == ["OK", "OK", "too_many"]
  })
}

test "an amendment is stale for just as long as what's filed isn't what it copied" {
  with_server(() => {
    file("red", hover("a", "10:00:00", 600))
    sign_in("teammate", "red")
    for session in ["red", "teammate"] { expect send(session, "AMEND red/a") == "OK" }
    expect send_together("teammate", ["DELAY 120", "CHECK"]) == ["OK", "OK"]
    expect send_together("red", ["DELAY 60", "COMMIT 1"]) == ["OK", "OK 1"]
    for request in ["CHECK", "SUGGEST 60", "COMMIT 1", "COMMIT 1 ANYWAY"] {
      expect_stale("teammate", request)
    }

    expect send("teammate", "CHECK").contains("send DROP a, and then AMEND it again")
    expect send_together("teammate", ["FETCH 5", "DROP a", "AMEND red/a", "DELAY 60"])
      == ["OK 0 done", "OK", "OK", "OK"]
    expect send("manager", "CANCEL red/a") == "OK"
    expect_stale("teammate", "COMMIT 1")
    expect send("teammate", "FLIGHTS") == "OK 0"

    file("red", hover("a", "10:01:00", 599))
    expect_stale("teammate", "COMMIT 1")
    expect send("red", "CANCEL red/a") == "OK"
    file("red", hover("a", "10:01:00", 600))
    expect send_together("teammate", ["COMMIT 1", "SHOW red/a"])
      == ["OK 1", "OK {hover("red/a", "10:02:00", 600)}"]
  })
}

test "the draft's first stale amendment comes after unsure, and before every other reason" {
  with_server(() => {
    file("red", hover("a", "10:00:00", 600))
    for hour, name in ["b", "c", "taken"] { file("red", hover(name, "1{hour + 1}:00:00", 60)) }
    draft("red", hover("taken", "09:30:00", 3600))
    expect send_together("red", ["AMEND red/a red/c red/b", "CANCEL red/b", "CANCEL red/c"])
      == ["OK", "OK", "OK"]
    expect send("red", "REPLAN {hover("c", "15:00:00", 60)}") == "OK"
    set_clock("10:00:00")
    expect send_together("red", ["CHECK x", "SUGGEST x", "DELAY", "COMMIT 3", "COMMIT 4"])
      == ["syntax", "bad_seconds", "syntax", "count", "unsure"]
    for request in ["CHECK", "SUGGEST 60", "COMMIT 4 ANYWAY"] {
      expect_stale("red", request, "red/c")
    }

    expect send_together("red", ["DROP b", "DROP c", "CHECK", "SUGGEST 60", "COMMIT 2 ANYWAY"])
      == ["OK", "OK", "departed", "departed", "departed"]
  })
}

test "nobody amends a flight once the second of its departure has come, not even the manager" {
  with_server(() => {
    owner = each("red", "manager")
    file(owner, hover("a", "10:00:00", 600))
    expect send(owner, "AMEND {owner}/a") == "OK"
    expect send_together(owner, ["REPLAN {hover("a", "08:59:59", 600)}", "COMMIT 1"])
      == ["OK", "past"]
    expect send_together(owner, ["REPLAN {hover("a", "11:00:00", 600)}", "CHECK"]) == ["OK", "OK"]
    is_in_time = each(true, false)
    if is_in_time {
      set_clock("09:59:59")
      expect send(owner, "COMMIT 1") == "OK 1"
      return
    }

    sign_in("teammate", owner)
    for time_of_day in ["10:00:00", "10:10:01"] {
      set_clock(time_of_day)
      expect send_together(owner, ["CHECK", "SUGGEST 60", "COMMIT 1 ANYWAY", "FETCH 5"])
        == ["departed", "departed", "departed", "OK 0 done"]
      expect send("teammate", "AMEND {owner}/a")
        .starts_with("ERR departed a filed flight has departed, so nobody may amend it ")
    }

    expect send("manager", "CANCEL {owner}/a") == "OK"
    expect_stale(owner, "COMMIT 1", "{owner}/a")
  })
}

test "an amendment that's sent before the departure is refused if its turn comes after" {
  with_server(() => {
    file("red", hover("a", "10:00:00", 600))
    file("red", hover("b", "12:00:00", 60))
    expect send("red", "AMEND red/a\nDELAY 3600") == "OK\nOK"
    set_clock("09:59:59")
    set_disk_fault(:slow(2s))
    expect send_together("red", ["CANCEL red/b", "COMMIT 1"]) == ["OK", "departed"]
    expect send("blue", "SHOW red/a") == "OK {hover("red/a", "10:00:00", 600)}"
  })
}

test "of amendments of one flight that are committed at once, one is filed and the rest are stale" {
  with_server(() => {
    file("red", hover("a", "10:00:00", 600))
    sessions = ["first", "second", "third"]
    for index, session in sessions {
      sign_in(session, "red")
      expect send(session, "AMEND red/a\nDELAY {3600 * (index + 1)}") == "OK\nOK"
    }

    replies =
      simulate(only: [], () => tasks.map(sessions, session => refusal_of(session, "COMMIT 1")))
    expect replies.sorted() == ["OK 1", "stale", "stale"]
    winner = replies.find("OK 1") else panic("one reply is OK")
    expect send("blue", "SHOW red/a") == "OK {hover("red/a", "1{winner + 1}:00:00", 600)}"
  })
}

test "an amendment that races with a cancel never brings the flight back" {
  with_server(() => {
    file("red", hover("a", "10:00:00", 600))
    expect send("red", "AMEND red/a\nDELAY 60") == "OK\nOK"
    replies = simulate(
      only: [],
      () => tasks.all(() => refusal_of("red", "COMMIT 1"), () => send("manager", "CANCEL red/a")),
    )
    expect replies is ("OK 1" | "stale", "OK")
    expect filed_names("blue").is_empty()
  })
}

test "a team that races another for a new slot either gets it or keeps its old one" {
  with_server(() => {
    file("red", hover("a", "10:00:00", 600))
    expect send("red", "AMEND red/a\nDELAY 3600") == "OK\nOK"
    draft("blue", hover("b", "11:00:00", 60))
    replies =
      simulate(only: [], () => tasks.map(["red", "blue"], team => refusal_of(team, "COMMIT 1")))
    expect replies.sorted() == ["OK 1", "conflict"]
    departs = if replies[0] == "OK 1" { "11:00:00" } else { "10:00:00" }
    expect send("blue", "SHOW red/a") == "OK {hover("red/a", departs, 600)}"
  })
}

test "whatever fails, all of the originals are replaced or none is, and a confirmed swap is kept" {
  with_server(() => {
    file("red", hover("a", "10:00:00", 600))
    file("red", hover("b", "10:15:00", 60))
    original = send_together("red", ["FLIGHTS"])
    expect send_together("red", [
      "AMEND red/a red/b",
      "REPLAN {hover("a", "10:15:00", 600)}",
      "REPLAN {hover("b", "10:00:00", 60)}",
      "FLIGHT {hover("c", "10:05:00", 60)}",
    ]) == ["OK", "OK", "OK", "OK"]
    reply = simulate(() => refusal_of("red", "COMMIT 3"))

    lose_power()
    filed = send_together("blue", ["FLIGHTS"])
    is_swapped = filed == [
      "OK 3",
      schedule_row("red/a", "10:15:00", "10:25:00"),
      schedule_row("red/b", "10:00:00", "10:01:00"),
      schedule_row("red/c", "10:05:00", "10:06:00"),
    ]
    match reply {
      "OK 3" => expect is_swapped
      "not_saved" => expect filed == original
      else => {
        expect reply is "" | "unconfirmed"
        expect is_swapped or filed == original
      }
    }
  })
}

test "an amendment that couldn't be saved leaves its original, and can be committed again" {
  with_server(() => {
    file("red", hover("a", "10:00:00", 600))
    set_disk_fault(:full)
    expect send_together("red", ["AMEND red/a", "DELAY 60", "COMMIT 1", "SHOW red/a"])
      == ["OK", "OK", "not_saved", "OK {hover("red/a", "10:00:00", 600)}"]
    set_disk_fault(:ok)
    expect send_together("red", ["COMMIT 1", "SHOW red/a"])
      == ["OK 1", "OK {hover("red/a", "10:01:00", 600)}"]
  })
}

test "an amendment that changes nothing still has to be saved" {
  with_server(() => {
    file("red", hover("a", "10:00:00", 600))
    set_disk_fault(:full)
    expect send_together("red", ["AMEND red/a", "COMMIT 1"]) == ["OK", "not_saved"]
  })
}
