// Editing a draft, which nobody else sees and no refusal harms.
import server/scenarios
import ../main { with_server }
import ./helpers {
  aside, at, draft, eastward, flight, northward, refusal_of, send, send_together, sign_in,
}

with scenarios

test "a session edits a draft that no other session sees" {
  with_server(() => {
    draft("red", flight("one", "10:00:00", eastward))
    draft("red", flight("two", "10:01:00", aside))
    expect refusal_of("red", "FLIGHT {flight("two", "11:00:00", aside)}") == "exists"
    expect send("red", "DROP one") == "OK"
    expect refusal_of("red", "DROP one") == "missing"
    expect send("red", "DELAY 61") == "OK"
    expect send("red", "DRAFT") == "OK 1\n{flight("two", "10:02:01", aside)}"

    sign_in("teammate", "red")
    expect send("teammate", "DRAFT") == "OK 0"
    expect send("red", "ROLLBACK\nDRAFT") == "OK\nOK 0"
  })
}

test "a flight that's replanned keeps its place in the draft, and may leave earlier or later" {
  with_server(() => {
    draft("red", flight("one", "10:00:00", eastward))
    draft("red", flight("two", "10:01:00", aside))
    replanned = flight("one", each("09:30:00", "11:00:00"), northward)
    expect send_together("red", ["REPLAN {replanned}", "DRAFT", "COMMIT 2"])
      == ["OK", "OK 2", replanned, flight("two", "10:01:00", aside), "OK 2"]
    expect refusal_of("red", "REPLAN {flight("one", "12:00:00", aside)}") == "missing"
    expect send("red", "SHOW red/one") == "OK red/{replanned}"
  })
}

test "a refused request leaves the draft alone, and the cursor where it was" {
  with_server(() => {
    for name in ["one", "two", "three"] { draft("red", flight(name, "10:00:00", aside)) }
    expect send("red", "FLIGHT last DEPART 9999-01-01T00:00:00Z SEPARATION 1 DRIFT 0 FROM {aside}")
      == "OK"
    drafted = send("red", "DRAFT")
    expect send("red", "CHECK\nFETCH 2").starts_with("OK\nOK 2 more\n")

    (request, reason): (Text, Str) = each(
      ("FLIGHT {flight("one", "11:00:00", aside)}", "exists"),
      ("FLIGHT {flight("four", "11:00:00", "0,0,0")}", "bad_path"),
      ("REPLAN {flight("four", "11:00:00", aside)}", "missing"),
      ("REPLAN {flight("one", "11:00:00", "0,0,0")}", "bad_path"),
      ("DROP four", "missing"),
      ("DELAY 1", "bad_time"),
      ("DELAY 86401", "bad_seconds"),
      ("ROLLBACK all", "syntax"),
      ("FETCH 0", "bad_count"),
      ("SUGGEST 0", "self_conflict"),
      ("COMMIT 3", "count"),
      ("COMMIT 4", "self_conflict"),
      ("CANCEL red/one", "missing"),
      ("DELYA 90", "unknown"),
    )
    expect refusal_of("red", request) == reason
    expect send("red", "DRAFT") == drafted
    expect send("red", "FETCH 9") == """
      OK 1 done
      three {at("10:00:00.000")} 500,500,0 DRAFT two 500,500,0 DISTANCE 0 REQUIRED 15
      """
  })
}
