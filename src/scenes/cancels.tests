// Who may cancel a flight, before it departs and once it's in the air.
import tasks
import server/scenarios { set_disk_fault }
import ../main { with_server }
import ./helpers {
  aside, draft, eastward, file, filed_names, flight, hover, lose_power, northward, refusal_of, send,
  set_clock, tower,
}

with scenarios

test "a canceled flight's airspace can be used again" {
  with_server(() => {
    file("red", flight("one", "10:00:00", eastward))
    expect refusal_of("blue", "CANCEL red/one") == "forbidden"
    expect send(each("red", "manager"), "CANCEL red/one") == "OK"
    file("blue", flight("one", "10:00:00", northward))
  })
}

test "whatever fails, a flight that takes a canceled one's place is never on file beside it" {
  with_server(() => {
    file("red", flight("one", "10:00:00", eastward))
    draft("blue", flight("one", "10:00:00", northward))
    (caller, cancel) = each(("red", "CANCEL red/one"), ("manager", "CANCEL red/one GROUNDED"))
    (canceled, committed) =
      simulate(() => tasks.all(() => send(caller, cancel), () => send("blue", "COMMIT 1")))

    lose_power()
    filed = filed_names("blue")
    expect filed.size <= 1
    expect canceled != "OK" or not filed.has("red/one")
    expect committed != "OK 1" or filed == ["blue/one"]
  })
}

test "a team can cancel in the second before it departs, and not in the next" {
  with_server(() => {
    file("red", flight("one", "09:05:00", eastward))
    file("red", flight("two", "09:05:01", aside))
    set_clock("09:05:00")
    expect refusal_of("red", "CANCEL red/one") == "departed"
    expect send("red", "CANCEL red/two") == "OK"
  })
}

test "a flight in the air keeps its airspace until the manager says that it's grounded" {
  with_server(() => {
    file("red", hover("a", "10:00:00", 600))
    set_clock("10:00:00")
    expect send("manager", "CANCEL red/a")
      == "ERR airborne the flight is in the air, so send CANCEL team/name GROUNDED once it's down"
    expect refusal_of("red", "CANCEL red/a") == "departed"
    expect refusal_of("red", "CANCEL red/a GROUNDED") == "forbidden"
    draft("blue", hover("b", "10:05:00", 60))
    expect refusal_of("blue", "COMMIT 1") == "conflict"

    expect send("manager", "CANCEL red/a GROUNDED") == "OK"
    expect send("blue", "COMMIT 1") == "OK 1"
  })
}

test "a flight is in the air through the second of its landing, even the manager's own" {
  with_server(() => {
    owner = each("red", "manager")
    file(owner, hover("a", "10:00:00", 600))
    (time_of_day, reply) = each(
      ("09:59:59", "OK"),
      ("10:00:00", "airborne"),
      ("10:10:00", "airborne"),
      ("10:10:00.900", "airborne"),
      ("10:10:01", "OK"),
    )
    set_clock(time_of_day)
    expect refusal_of("manager", "CANCEL {owner}/a") == reply
    expect filed_names("blue").is_empty() == (reply == "OK")
  })
}

test "only the manager can say that a flight never left" {
  with_server(() => {
    file("red", hover("a", "10:00:00", 600))
    expect refusal_of("red", "CANCEL red/a GROUNDED") == "forbidden"
    expect refusal_of("red", "CANCEL red/zz GROUNDED") == "missing"
    expect refusal_of("manager", "CANCEL red/a NOW") == "syntax"
    expect send("manager", "CANCEL red/a GROUNDED") == "OK"
    expect filed_names("blue").is_empty()
  })
}

test "a cancel that's sent before the departure is refused if its turn comes after" {
  with_server(() => {
    file("red", hover("a", "10:00:00", 600))
    set_clock("09:59:59")
    set_disk_fault(:slow(2s))
    expect send("manager", "CLOSE {tower}\nCANCEL red/a").starts_with("OK\nERR airborne ")
    expect filed_names("blue") == ["red/a"]
  })
}
