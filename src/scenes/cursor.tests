// Listing a draft's conflicts with CHECK and FETCH.
import server/scenarios
import ../main { with_server }
import ./helpers {
  aside, at, close, draft, eastward, file, flight, northward, refusal_of, send, tower,
}

with scenarios

test "a cursor pages through the conflicts as they were when it was opened" {
  with_server(() => {
    file("blue", flight("one", "10:00:01", northward))
    close(tower)
    draft("red", flight("east", "10:00:00", eastward))
    draft("red", flight("watch", "10:00:00", "100,3,34 HOVER 60"))
    expect send("red", "CHECK") == "OK"
    file("blue", flight("newer", "10:00:00", "-100,0,30 HOVER 5"))

    expect send("red", "FETCH 2") == """
      OK 2 more
      east {at("10:00:10.500")} 5,0,30 FLIGHT blue/one 0,-5,30 DISTANCE 7.07 REQUIRED 15
      east {at("10:00:13.750")} 37.5,0,30 CLOSURE tower
      """
    expect send("red", "FETCH 1") == """
      OK 1 done
      watch {at("10:00:20.000")} 100,3,34 DRAFT east 100,0,30 DISTANCE 5 REQUIRED 15
      """
    expect send("red", "FETCH 1") == "OK 0 done"
    expect send("red", "CHECK\nFETCH 9").starts_with("OK\nOK 4 done\n")
  })
}

test "a change to the draft closes the cursor" {
  with_server(() => {
    draft("red", flight("one", "10:00:00", eastward))
    expect send("red", "CHECK") == "OK"
    change = each(
      "DELAY 1",
      "DROP one",
      "ROLLBACK",
      "COMMIT 1",
      "FLIGHT {flight("two", "10:00:00", aside)}",
      "REPLAN {flight("one", "10:00:00", eastward)}",
    )
    expect send("red", change).starts_with("OK")
    expect refusal_of("red", "FETCH 1") == "no_cursor"
  })
}
