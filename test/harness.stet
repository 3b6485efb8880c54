// What the scripts share: starting the built server, and talking to it. A script runs in an empty
// folder, with the program's path in PROGRAM and a free port in PORT.
import exec
import net
import server/listener

pub const max_line_size = 4_096

pub fn stop_server(server: exec.Child) {
  if exec.stop(server, :term, 10s) is not :exited(0) { panic("the server didn't stop cleanly") }
}

pub fn start_server(
  port: net.Port,
  folder: Literal,
  variables: List<exec.EnvVar> = [],
) -> exec.Child {
  program = Env.get("PROGRAM") else panic("PROGRAM isn't set")
  command = exec.any_program(program, ["--listen", "127.0.0.1:{port}", "--data", folder])
  :started(server) = exec.start(command, exec.Start {
    output: :pipe,
    error: :inherit,
    settings: variables,
  }) else panic("the server didn't start")

  if Exec.stream(server, :output)?.next() is none { panic("the server didn't start") }
  server
}

pub fn visit(port: net.Port, talk: fn(edit listener.Connection) fails listener.EndReason) {
  socket = net.connect("127.0.0.1", port)
  var connection = listener.wrap_outgoing(socket.id(), 60s)
  talk(edit connection)
}

pub fn ask(edit connection: listener.Connection, line: Str) -> Text {
  connection.send("{line}\n")
  receive(edit connection)
}

pub fn receive(edit connection: listener.Connection) -> Text {
  connection.read_line(2 * max_line_size).utf8_lossy()
}

pub fn check(reply: Str, start: Str) {
  if not reply.starts_with(start) { panic("expected {start}, and got {reply}") }
}
