// Editing a draft, which nobody else sees and no refusal harms.
import server/scenarios
import ../main { with_server }
import ./helpers {
  aside, at, draft, eastward, file, flight, hover, northward, refusal_of, send, send_together,
  sign_in,
}

with scenarios

test "a session edits a draft that no other session sees" {
  with_server(() => {
    draft("red", flight("one", "10:00:00", eastward))
    draft("red", flight("two", "10:01:00", aside))
    expect refusal_of("red", "FLIGHT {flight("two", "11:00:00", aside)}") == "exists"
    expect send("red", "DROP one") == "OK"
    expect refusal_of("red", "DROP one") == "missing"
    expect send("red", "DELAY 61") == "OK"
    expect send("red", "DRAFT") == "OK 1\n{flight("two", "10:02:01", aside)}"

    sign_in("teammate", "red")
    expect send("teammate", "DRAFT") == "OK 0"
    expect send("red", "ROLLBACK\nDRAFT") == "OK\nOK 0"
  })
}

test "a flight that's replanned keeps its place in the draft, and may leave earlier or later" {
  with_server(() => {
    draft("red", flight("one", "10:00:00", eastward))
    draft("red", flight("two", "10:01:00", aside))
    replanned = flight("one", each("09:30:00", "11:00:00"), northward)
    expect send_together("red", ["REPLAN {replanned}", "DRAFT", "COMMIT 2"])
      == ["OK", "OK 2", replanned, flight("two", "10:01:00", aside), "OK 2"]
    expect refusal_of("red", "REPLAN {flight("one", "12:00:00", aside)}") == "missing"
    expect send("red", "SHOW red/one") == "OK red/{replanned}"
  })
}

test "a refused request leaves the draft alone, and the cursor where it was" {
  with_server(() => {
    for name in ["one", "two", "three"] { draft("red", flight(name, "10:00:00", aside)) }
    expect send("red", "FLIGHT last DEPART 9999-01-01T00:00:00Z SEPARATION 1 DRIFT 0 FROM {aside}")
      == "OK"
    drafted = send("red", "DRAFT")
    expect send("red", "CHECK\nFETCH 2").starts_with("OK\nOK 2 more\n")

    (request, reason): (Text, Str) = each(
      ("FLIGHT {flight("one", "11:00:00", aside)}", "exists"),
      ("FLIGHT {flight("four", "11:00:00", "0,0,0")}", "bad_path"),
      ("REPLAN {flight("four", "11:00:00", aside)}", "missing"),
      ("REPLAN {flight("one", "11:00:00", "0,0,0")}", "bad_path"),
      ("DROP four", "missing"),
      ("DELAY 1", "bad_time"),
      ("DELAY 86401", "bad_seconds"),
      ("ROLLBACK all", "syntax"),
      ("FETCH 0", "bad_count"),
      ("SUGGEST 0", "self_conflict"),
      ("COMMIT 3", "count"),
      ("COMMIT 4", "self_conflict"),
      ("CANCEL red/one", "missing"),
      ("DELYA 90", "unknown"),
    )
    expect refusal_of("red", request) == reason
    expect send("red", "DRAFT") == drafted
    expect send("red", "FETCH 9") == """
      OK 1 done
      three {at("10:00:00.000")} 500,500,0 DRAFT two 500,500,0 DISTANCE 0 REQUIRED 15
      """
  })
}

test "a flight is written back in one form" {
  with_server(() => {
    room = "SEPARATION 10.50 DRIFT 2.00"
    path = "0,0,30 TO 0,0,30 AT 5 HOVER 5 TO 1.10,0,30 AT 20"
    draft("red", "a DEPART 2040-05-01T12:00:00+02:00 {room} FROM {path}")
    expect send("red", "DRAFT") == """
      OK 1
      a DEPART {at("10:00:00")} SEPARATION 10.5 DRIFT 2 FROM 0,0,30 HOVER 5 HOVER 5 TO 1.1,0,30 AT 20
      """
  })
}

test "of several mistakes in a flight, the next is named as each is mended" {
  with_server(() => {
    var line = "FLIGHT A DEPART noon SEPARATION 0 DRIFT -1 FROM 0,0,-1 HOVER 60"
    mistakes: List<(Text, Text, Text)> = [
      ("bad_separation", "SEPARATION 0", "SEPARATION 10"),
      ("bad_drift", "DRIFT -1", "DRIFT 2"),
      ("bad_point", "0,0,-1", "0,0,30"),
      ("bad_name", " A ", " a "),
      ("bad_time", "noon", at("10:00:00")),
    ]
    for (reason, wrong, right) in mistakes {
      expect refusal_of("red", line) == reason
      line = line.replace(wrong, right)
    }

    expect send("red", line) == "OK"
  })
}

test "an empty draft can be delayed and checked, which doesn't affect the flights that follow" {
  with_server(() => {
    expect send_together("red", ["DELAY 60", "CHECK", "FETCH 5", "COMMIT 1"])
      == ["OK", "OK", "OK 0 done", "count"]
    file("red", hover("a", "10:00:00", 60))
    expect send("red", "SHOW red/a") == "OK {hover("red/a", "10:00:00", 60)}"
  })
}
