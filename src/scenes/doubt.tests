// Typos and refused edits, which put a draft in doubt.
import server/scenarios { set_disk_fault, write_bytes }
import ../main { with_server }
import ./helpers {
  aside, at, draft, eastward, file, filed_names, flight, hover, northward, refusal_of, schedule_row,
  send, send_together, sign_in, token_of,
}

with scenarios

const add_hover: Text = "FLIGHT {hover("a", "10:00:00", 600)}"

test "a refused delay stops the commits that were sent behind it, until a rollback" {
  with_server(() => {
    requests = [add_hover, "DELAY 90s", "COMMIT 1", "COMMIT 1", "COMMIT 2", "FLIGHTS"]
    expect send_together("red", requests)
      == ["OK", "bad_seconds", "unsure", "unsure", "count", "OK 0"]
    expect send_together("red", ["ROLLBACK", add_hover, "DELAY 90", "COMMIT 1"])
      == ["OK", "OK", "OK", "OK 1"]
    expect send("red", "FLIGHTS") == "OK 1\n{schedule_row("red/a", "10:01:30", "10:11:30")}"
  })
}

test "a draft in doubt is filed by ANYWAY, which ends the doubt" {
  with_server(() => {
    expect send_together("red", [add_hover, "DROP aa", "FLIGHT {hover("a", "11:00:00", 600)}"])
      == ["OK", "missing", "exists"]
    expect send("red", "COMMIT 1").contains("COMMIT count ANYWAY, or ROLLBACK")
    expect send_together("red", ["COMMIT 1", "COMMIT 1 PLEASE", "COMMIT 1 ANYWAY"])
      == ["unsure", "syntax", "OK 1"]
    expect send_together("red", ["FLIGHT {hover("b", "10:05:00", 60)}", "DELAY 301", "COMMIT 1"])
      == ["OK", "OK", "OK 1"]
  })
}

test "any refused edit puts even an empty draft in doubt, and later edits don't end that" {
  with_server(() => {
    (request, reason) = each(
      ("FLIGHT", "syntax"),
      ("AMEND", "syntax"),
      ("AMEND red/a", "missing"),
      ("REPLAN a", "syntax"),
      ("DROP a", "missing"),
      ("DROP A", "bad_name"),
      (" DELAY\t-1", "bad_seconds"),
      ("ROLLBACK all", "syntax"),
    )
    expect refusal_of("red", request) == reason
    expect send_together("red", [add_hover, "DROP a", add_hover, "DELAY 1", "COMMIT 1", "FLIGHTS"])
      == ["OK", "OK", "OK", "OK", "unsure", "OK 0"]
  })
}

test "unsure comes after the count and before other reasons, and ANYWAY skips no other check" {
  with_server(() => {
    file("red", flight("taken", "10:30:00", northward))
    (name, departs, path, reason) = each(
      ("crossing", "10:30:00", eastward, "conflict"),
      ("twin", "12:00:00", aside, "self_conflict"),
      ("taken", "11:00:00", aside, "exists"),
      ("late", "08:59:59", aside, "past"),
      ("unsaved", "11:00:00", aside, "not_saved"),
    )
    draft("red", flight("fine", "12:00:00", aside))
    draft("red", flight(name, departs, path))
    expect send_together("red", ["CHECK", "DELAY"]) == ["OK", "syntax"]
    if reason == "not_saved" { set_disk_fault(:full) }

    expect send_together("red", ["COMMIT x", "COMMIT 1", "COMMIT 1 ANYWAY", "COMMIT 2"])
      == ["bad_count", "count", "count", "unsure"]
    expect refusal_of("red", "COMMIT 2 ANYWAY") == reason
    expect refusal_of("red", "COMMIT 2") == "unsure"
    expect send("red", "FETCH 1").starts_with("OK ")
    expect filed_names("blue") == ["red/taken"]
  })
}

test "a line that isn't a command keeps the session, and puts its draft in doubt" {
  with_server(() => {
    expect send_together("red", [add_hover, "CHECK"]) == ["OK", "OK"]
    not_utf8: [u8] = [0xff]
    line: List<u8> = each(
      concat([each("HELLO", "commit 1", "GET / HTTP/1.1", "LOGIN {token_of("manager")}")]),
      concat([each("", " ", "DRAFT ", "DROP a"), not_utf8]),
    )
    expect write_bytes("red", concat([line, "\n"]), 1s).bytes()
      == "ERR unknown there is no such command\n"
    expect send_together("red", ["FETCH 1", "COMMIT 1", "FLIGHTS", "COMMIT 1 ANYWAY"])
      == ["OK 0 done", "unsure", "OK 0", "OK 1"]
  })
}

test "after a typo, a team goes on to fetch, search, delay and commit" {
  with_server(() => {
    file("red", hover("a", "10:00:00", 600))
    draft("blue", hover("b", "10:05:00", 60))
    expect send_together("blue", ["CHECK", "SUGEST 600", "", "   "]) == ["OK", "unknown"]
    expect send("blue", "FETCH 5") == """
      OK 1 done
      b {at("10:05:00.000")} 0,0,30 FLIGHT red/a 0,0,30 DISTANCE 0 REQUIRED 14
      """
    expect send_together("blue", ["COMMIT 1", "COMMIT 1 ANYWAY"]) == ["unsure", "conflict"]
    expect send_together("blue", ["SUGGEST 600", "DELAY 301"]) == ["OK 301", "OK"]
    expect send_together("blue", ["COMMIT 1", "COMMIT 1 ANYWAY"]) == ["unsure", "OK 1"]
  })
}

test "neither another connection's typo nor any other refusal puts a draft in doubt" {
  with_server(() => {
    sign_in("teammate", "red")
    expect refusal_of("teammate", "DELYA 90") == "unknown"
    expect send_together("red", [add_hover, "SUGGEST x", "FETCH 1", "SHOW red/zz", "COMMIT 2"])
      == ["OK", "bad_seconds", "no_cursor", "missing", "count"]
    expect send_together("red", ["FLIGHTS x", "COMMIT 1 PLEASE", "COMMIT 1"])
      == ["syntax", "syntax", "OK 1"]
  })
}
