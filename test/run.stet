// Runs the built server, for what a simulation can't show: real sockets, speed and memory.
import exec
import net
import settings

fn main() {
  program = Env.get("PROGRAM") else panic("PROGRAM isn't set")
  port = settings.port("PORT") else panic("PORT isn't set")
  command = exec.any_program(program, ["--listen", "127.0.0.1:{port}"])
  reviewers = exec.EnvVar { name: "REVIEWERS", value: "ann:ann-0123456789abcdef" }
  :started(server) = exec.start(command, exec.Start {
    output: :pipe,
    error: :inherit,
    settings: [reviewers],
  }) else panic("the server didn't start")

  if Exec.stream(server, :output)?.next() is none { panic("the server didn't start") }

  client = net.connect("127.0.0.1", port)
  client.add("LOGIN ann-0123456789abcdef\n".bytes)
  if (client.next() else []) != "OK \"ann\"\n" { panic("Ann couldn't sign in") }
  client.add("TRUST crm 50\n".bytes)
  if (client.next() else []) != "OK\n" { panic("the trust level wasn't saved") }

  if exec.stop(server, :term, 10s) is not :exited(0) { panic("the server didn't stop cleanly") }
}
