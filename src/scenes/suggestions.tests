// Asking for the earliest clear departure with SUGGEST.
import server/scenarios
import ../main { with_server }
import ./helpers { draft, eastward, file, flight, northward, refusal_of, send, set_clock }

with scenarios

test "a team takes the suggested delay and commits, and a second less wouldn't do" {
  with_server(() => {
    file("red", flight("one", "10:00:00", eastward))
    expect refusal_of("blue", "SUGGEST 60") == "empty"
    draft("blue", flight("one", "10:00:00", northward))
    expect refusal_of("blue", "SUGGEST 2") == "blocked"
    expect send("blue", "SUGGEST 60") == "OK 3"

    expect send("blue", "DELAY 2") == "OK"
    expect refusal_of("blue", "COMMIT 1") == "conflict"
    expect send("blue", "DELAY 1\nCOMMIT 1") == "OK\nOK 1"
  })
}

test "a suggestion puts a missed departure at the current second, and no earlier" {
  with_server(() => {
    draft("red", flight("one", "09:00:00", eastward))
    set_clock("09:05:00")

    // These are sent together, so that they all run within that second.
    expect send("red", "SUGGEST 299\nSUGGEST 300\nDELAY 299\nCOMMIT 1\nDELAY 1\nCOMMIT 1") == """
      ERR blocked no delay in the window is clear
      OK 300
      OK
      ERR past a departure is in the past
      OK
      OK 1
      """
  })
}

test "a suggestion reserves nothing" {
  with_server(() => {
    draft("blue", flight("one", "10:00:00", northward))
    expect send("blue", "SUGGEST 60") == "OK 0"
    file("red", flight("one", "10:00:00", eastward))
    expect refusal_of("blue", "COMMIT 1") == "conflict"
  })
}
