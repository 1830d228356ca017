// Starts and stops the built server, for the scripts.
import exec
import net
import settings

pub data Server { port: net.Port, process: exec.Child }

pub fn token_of(team: Str) -> Text { "the-secret-token-of-{team}" }

// Runs the script against a server on that data folder, which then has to stop cleanly.
pub fn with_server<E>(script: fn(Server) fails E, folder: Str = "data") {
  server = start_server(folder)
  script(server)
  if exec.stop(server.process, :term, 10s) is not :exited(0) {
    panic("the server didn't stop cleanly")
  }
}

pub fn start_server(folder: Str = "data") -> Server {
  port = settings.port("PORT") else panic("PORT isn't set")
  path = Env.get("PROGRAM") else panic("PROGRAM isn't set")
  command = exec.any_program(path, ["--listen", "127.0.0.1:{port}", "--data", folder])
  tokens = ["red", "blue", "manager"].map(team => "{team}:{token_of(team)}").join(",")
  how = exec.Start {
    output: :pipe,
    error: :inherit,
    env: [exec.Variable { name: "TOKENS", value: tokens }],
  }

  :started(process) = exec.start(command, how) else panic("the server didn't start")
  if Exec.stream(process, :output)?.next() is none { panic("the server didn't listen") }
  Server { port, process }
}
