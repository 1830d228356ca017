// Filing a series whole or not at all, through races and failures.
import tasks
import server/scenarios { set_disk_fault }
import ../main { with_server }
import ./helpers {
  aside, at, close, dated_hover, draft, eastward, file, filed_names, fill_quota, flight, lose_power,
  northward, refusal_of, send, send_together, sign_in, teams, tower,
}

with scenarios

test "a committed series leaves the draft, and every team sees it" {
  with_server(() => {
    draft("red", flight("one", "10:00:00", eastward))
    draft("red", flight("two", "10:00:00", aside))
    expect send("red", "COMMIT 2\nDRAFT") == "OK 2\nOK 0"
    times = "{at("10:00:00")} {at("10:00:20")}"
    expect send("blue", "FLIGHTS") == "OK 2\nred/one {times}\nred/two {times}"
    expect send("blue", "SHOW red/two") == "OK {flight("red/two", "10:00:00", aside)}"
    expect refusal_of("blue", "SHOW blue/two") == "missing"
  })
}

test "a refused series files no flights, and stays in the draft" {
  with_server(() => {
    file("red", flight("taken", "10:30:00", northward))
    close(tower)
    (name, departs, path, count, reason) = each(
      ("crossing", "10:30:00", eastward, 2, "conflict"),
      ("through-tower", "10:00:00", eastward, 2, "conflict"),
      ("twin", "12:00:20", aside, 2, "self_conflict"),
      ("taken", "11:00:00", aside, 2, "exists"),
      ("late", "08:59:59", aside, 2, "past"),
      ("miscounted", "11:00:00", aside, 3, "count"),
    )
    draft("red", flight("fine", "12:00:00", "500,500,0 HOVER 20"))
    draft("red", flight(name, departs, path))
    expect refusal_of("red", "COMMIT {count}") == reason
    expect filed_names("blue") == ["red/taken"]
    expect send("red", "DROP {name}\nCOMMIT 1") == "OK\nOK 1"
  })
}

test "a series is refused for a name that's taken, then for the quota, and then for being past" {
  with_server(() => {
    fill_quota("red", seconds: 60, apart: 2m)
    for name in ["f0", "extra"] { draft("red", dated_hover(name, "2020-01-01T00:00:00Z", 60)) }
    expect refusal_of("red", "COMMIT 2") == "exists"
    expect send_together("red", ["DROP f0", "COMMIT 1"]) == ["OK", "too_many"]
    expect send_together("red", ["CANCEL red/f0", "COMMIT 1"]) == ["OK", "past"]
  })
}

test "of conflicting drafts that are committed at once, exactly one is filed" {
  with_server(() => {
    for index, team in teams {
      draft(team, flight("apart", "1{index}:00:00", aside))
      draft(team, flight("crossing", "10:00:00", if index == 0 { eastward } else { northward }))
    }

    replies = simulate(only: [], () => tasks.map(teams, team => refusal_of(team, "COMMIT 2")))
    expect replies.sorted() == ["OK 2", "conflict", "conflict"]
    winner = teams[replies.find("OK 2") else panic("one reply is OK")]
    expect filed_names("red") == ["{winner}/apart", "{winner}/crossing"]
  })
}

test "of a team's two series that share a name, one is filed whole and the other not at all" {
  with_server(() => {
    sessions = ["red", "teammate"]
    sign_in("teammate", "red")
    for index, session in sessions {
      draft(session, flight("own-{index}", "1{index}:00:00", aside))
      draft(session, flight("shared", "1{index}:00:00", eastward))
    }

    replies =
      simulate(only: [], () => tasks.map(sessions, session => refusal_of(session, "COMMIT 2")))
    expect replies.sorted() == ["OK 2", "exists"]
    winner = replies.find("OK 2") else panic("one reply is OK")
    expect filed_names("blue") == ["red/own-{winner}", "red/shared"]
    expect send("blue", "SHOW red/shared")
      == "OK {flight("red/shared", "1{winner}:00:00", eastward)}"
  })
}

test "a closure and a flight through it aren't both accepted" {
  with_server(() => {
    draft("red", flight("one", "10:00:00", eastward))
    replies = simulate(
      only: [],
      () => tasks.all(() => refusal_of("red", "COMMIT 1"), () => send("manager", "CLOSE {tower}")),
    )
    expect replies is ("conflict", "OK")
      | ("OK 1", "ERR occupied red/one is filed through that box")
  })
}

test "whatever fails, a series is filed whole or not at all, and a confirmed one is kept" {
  with_server(() => {
    draft("red", flight("one", "10:00:00", eastward))
    draft("red", flight("two", "10:00:00", aside))
    reply = simulate(() => refusal_of("red", "COMMIT 2"))

    lose_power()
    filed = filed_names("blue")
    match reply {
      "OK 2" => expect filed == ["red/one", "red/two"]
      "not_saved" => expect filed.is_empty()
      else => {
        expect reply is "" | "unconfirmed"
        expect filed.is_empty() or filed == ["red/one", "red/two"]
      }
    }
  })
}

test "a series that couldn't be saved can be committed again" {
  with_server(() => {
    draft("red", flight("one", "10:00:00", eastward))
    set_disk_fault(:full)
    expect refusal_of("red", "COMMIT 1") == "not_saved"
    expect filed_names("blue").is_empty()
    set_disk_fault(:ok)
    expect send("red", "COMMIT 1") == "OK 1"
  })
}
