// How long a flight or a closure stays on file after it ends.
import server/scenarios { wait }
import ../main { with_server }
import ./helpers {
  aside, clock, close, closure, eastward, file, filed_names, flight, listed_names, moment_at,
  refusal_of, restart_at, send, sign_in, sign_in_again,
}

with scenarios

type Minutes = Int where 0 <= it <= 90
type Spell = running(Minutes) | stopped(Minutes)

test "a flight that has departed stays on file until the day after" {
  with_server(() => {
    file("red", flight("one", "09:01:00", eastward))
    wait(1m)
    expect refusal_of("red", "CANCEL red/one") == "departed"

    wait(26h)
    sign_in("later", "red")
    expect filed_names("later").is_empty()
  })
}

test "each hour's sweep removes what ended over a day ago, and keeps the rest" {
  with_server(() => {
    for (name, hour) in [("first", "01T09"), ("second", "01T10"), ("upcoming", "03T09")] {
      (from, until) = ("2040-05-{hour}:30:00Z", "2040-05-{hour}:31:00Z")
      expect send("red", "FLIGHT {name} DEPART {from} SEPARATION 1 DRIFT 0 FROM {aside}") == "OK"
      close("{name} {from} {until} 0,0,0 1,1,1")
    }

    expect send("red", "COMMIT 3") == "OK 3"

    // These waits end just after 09:00, 10:00 and 11:00 on the next day.
    stages: List<(Duration, List<Text>)> = [
      (24h, ["first", "second", "upcoming"]),
      (1h, ["second", "upcoming"]),
      (1h, ["upcoming"]),
    ]
    for index, (pause, kept) in stages {
      wait(pause)
      visitor = "visitor-{index}"
      sign_in(visitor, "blue")
      expect filed_names(visitor) == kept.map(name => "red/{name}")
      expect listed_names(visitor, "CLOSURES") == kept
    }
  })
}

test "a name is free again after its day, though the server was off until then" {
  with_server(() => {
    file("red", flight("daily", "09:30:00", eastward))
    restart_at(clock() + 25h)

    again = "FLIGHT daily DEPART 2040-05-02T10:30:00Z SEPARATION 1 DRIFT 0 FROM {eastward}"
    expect send("red", "{again}\nCOMMIT 1") == "OK\nOK 1"
  })
}

test "through any restarts, what has ended stays for a day and goes within the next hour" (
  spells: [Spell; 6],
) {
  with_server(() => {
    endings = ["09:30", "10:00", "10:30", "11:00"]
    for index, ending in endings {
      file("red", flight("{index}", "{ending}:00", "500,500,0 HOVER 1"))
      close(closure("{index}", "{ending}:00", "{ending}:01", "0,0,0 1,1,1"))
    }

    restart_at(clock() + 24h)
    for spell in spells {
      match spell {
        :running(minutes) => wait(1m * minutes, jumps: 10)
        :stopped(minutes) => restart_at(clock() + 1m * minutes)
      }

      sign_in_again()
      (flights, closures) = (filed_names("red"), listed_names("red", "CLOSURES"))
      for index, ending in endings {
        age = clock() - moment_at("{ending}:01")
        is_kept = (flights.has("red/{index}"), closures.has("{index}"))
        if age <= 24h { expect is_kept == (true, true) }
        if age > 25h { expect is_kept == (false, false) }
      }
    }
  })
}
