// Each team's 32 places, and how they come free.
import tasks
import server/scenarios { wait }
import ../main { with_server }
import ./helpers {
  add_sessions, clogging_lines, draft, eastward, expect_too_many, flight, post, refusal_of, send,
  sign_in, token_of,
}

with scenarios

type Ending = hang_up | hang_up_unread | overlong_line | slow_line | not_reading | silence

test "a team's thirty-third session is refused, which costs nobody a login or a draft" {
  with_server(() => {
    draft("red", flight("one", "10:00:00", eastward))
    add_sessions("red", 31)
    for _ in 0..3 { expect_too_many("red") }
    for team in ["blue", "manager"] { add_sessions(team, 1) }
    expect send("red", "COMMIT 1") == "OK 1"
  })
}

test "however a session ends, just its place comes free" {
  with_server(() => {
    (team, ending) = (each("red", "manager"), each(Ending.all))
    if ending == :silence { wait(59m, jumps: 2) }
    add_sessions(team, 31)
    expect_too_many(team)
    match ending {
      :hang_up => scenarios.close(team)
      :hang_up_unread => {
        post(team, clogging_lines())
        scenarios.close(team)
      }
      :overlong_line => expect refusal_of(team, "X".repeat(16_385)) == "too_long"
      :slow_line => post(team, "COMM")
      :not_reading => post(team, clogging_lines())
      :silence => {}
    }

    if ending is :slow_line | :not_reading | :silence {
      wait(25s)
      expect_too_many(team)
      wait(if ending == :slow_line { 6s } else { 40s })
    }

    sign_in("next", team)
    expect_too_many(team)
  })
}

test "of logins that race for a team's last places, just as many get in" {
  with_server(() => {
    add_sessions("red", 29)
    replies = simulate(
      only: [],
      () => tasks.map_index(4, i => refusal_of("racer-{i}", "LOGIN {token_of("red")}")),
    )
    expect replies.sorted() == ["OK red", "OK red", "too_many", "too_many"]
  })
}
