// A *scene* runs the real main on a simulated network, disk and clock. Those here are about its
// start and its shutdown, and scenes/ has a file for each other subject.
import server/scenarios { checkpoint, send_sigterm, start }
import ./scenes/helpers { send, set_clock, sign_in, teams, token_of }

with scenarios

// Starts the server, and signs each team in on a connection that has the team's name.
pub fn with_server(scenario: fn()) {
  tokens = teams.map(team => "{team}:{token_of(team)}").join(",")
  scenarios.run(
    main,
    settings: ["--listen", "127.0.0.1:8090", "--data", "data", "TOKENS={tokens}"],
    () => {
      set_clock("09:00:00")
      for team in teams { sign_in(team, team) }
      scenario()
    },
  )
}

test "the server won't start with a team's name that the protocol can't carry" {
  with_server(() => {
    send_sigterm()
    since = checkpoint()
    start(["TOKENS=red/one:{token_of("red")}"])
    expect since.exit_codes() == [2]
  })
}

test "a shutdown doesn't wait for an idle client" {
  with_server(() => {
    expect send("red", "CLOSURES") == "OK 0"
    since = checkpoint()
    send_sigterm()
    expect since.exit_codes() == [0]
    expect checkpoint().at - since.at < 1000
  })
}
