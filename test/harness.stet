// What the scripts share: starting the built server, and talking to it. A script runs in an empty
// folder, with the program's path in PROGRAM and a free port in PORT.
import exec
import io
import net
import settings
import tasks
import server/listener

pub const max_line_size = 4_096

pub fn stop_server(server: exec.Child) {
  if exec.stop(server, :term, 10s) is not :exited(0) { panic("the server didn't stop cleanly") }
}

// A script may use the few ports after the one that it's given.
pub fn free_port(offset: Size) -> net.Port {
  first = settings.port("PORT") else panic("PORT isn't set")
  net.Port(Int(first) + offset)
}

// Each port has its own folder. The log is discarded, since it has a line for each refusal.
pub fn start_limited(port: net.Port, memory: Setting) -> exec.Child {
  start_server(port, "data-{port}", [exec.EnvVar { name: "STET_MEMORY", value: memory }], :discard)
}

// Returns none if it exits with a failure instead of listening, and asks for more memory.
pub fn try_start(port: net.Port, memory: Setting) -> exec.Child? {
  variables: List<exec.EnvVar> = [exec.EnvVar { name: "STET_MEMORY", value: memory }]
  server = launch(port, "data-{port}", variables, :file("log-{port}", :truncate))
  if is_listening(server) { return server }

  if exec.wait_for_end(server) is not :exited(1..=255) { panic("it didn't exit with a failure") }
  log = io.read_text("log-{port}")
  if not log.contains("give it more memory") { panic("it didn't say what to do: {log}") }
  none
}

pub fn start_server(
  port: net.Port,
  folder: Str,
  variables: List<exec.EnvVar> = [],
  log: exec.Stdio = :inherit,
) -> exec.Child {
  server = launch(port, folder, variables, log)
  if not is_listening(server) { panic("the server didn't start") }
  server
}

fn launch(
  port: net.Port,
  folder: Str,
  variables: List<exec.EnvVar>,
  log: exec.Stdio,
) -> exec.Child {
  program = Env.get("PROGRAM") else panic("PROGRAM isn't set")
  command = exec.any_program(program, ["--listen", "127.0.0.1:{port}", "--data", folder])
  :started(server) = exec.start(command, exec.Start {
    output: :pipe,
    error: log,
    settings: variables,
  }) else panic("the server didn't start")

  server
}

fn is_listening(server: exec.Child) -> Bool { Exec.stream(server, :output)?.next() is not none }

pub fn visit(port: net.Port, talk: fn(edit listener.Connection) fails listener.EndReason) {
  socket = connect(port)
  var connection = listener.wrap_outgoing(socket.id(), 60s)
  talk(edit connection)
}

fn connect(port: net.Port) -> net.Conn {
  net.connect("127.0.0.1", port) catch _ { panic("a client couldn't connect") }
}

pub fn ask(edit connection: listener.Connection, line: Str) -> Text {
  connection.send("{line}\n")
  receive(edit connection)
}

pub fn receive(edit connection: listener.Connection) -> Text {
  connection.read_line(2 * max_line_size).utf8_lossy()
}

pub fn check(reply: Str, start: Str) {
  if not reply.starts_with(start) { panic("expected {start}, and got {reply}") }
}

// Clients who work at the same time, each sending one line at a time. They stay connected between
// jobs, since a small server has no room for new ones until it has noticed that the old have gone.
pub type Team { members: List<Member> }

type Member { socket: net.Conn, connection: listener.Connection, lines: List<Text> = [] }

pub fn Team.new(port: net.Port, size: Size) -> Team {
  Team {
    members: List.filled_by(size, _ => {
      socket = connect(port)
      connection = listener.wrap_outgoing(socket.id(), 60s)
      Member { socket, connection }
    }),
  }
}

// Has every member do the job, and returns all the lines that they give back.
pub fn Team.gather(
  edit self,
  job: concurrent fn(Int, edit listener.Connection) -> List<Text> fails listener.EndReason,
) -> List<Text> {
  tasks.each(edit @members, (i, member) => { member.lines = job(i, edit member.connection) })
  @members.flat_map(member => member.lines)
}

// Each member sends that ENTER until it's refused. Returns the new requests' numbers, in order.
pub fn Team.fill(edit self, line: Str) -> List<Int> {
  entered = @gather((_, clerk) => {
    var replies = List<Text>()
    while ask_unless_full(edit clerk, line) is some(reply) { replies.push(reply) }
    replies
  })

  entered.map(reply => number_in(reply)).sorted()
}

// Shares the lines among the members, and returns those that were refused.
pub fn Team.send_all(edit self, lines: [Text]) -> List<Text> {
  size = @members.size
  @gather((first, clerk) => {
    var refused = List<Text>()
    for i in first..lines.size by size {
      if ask_unless_full(edit clerk, lines[i]) is none { refused.push(lines[i]) }
    }

    refused
  })
}

pub fn Team.expect_no_refusal(edit self, lines: [Text]) {
  if @send_all(lines).first() is some(line) { panic("{line} was refused") }
}

// Returns none for `ERR unavailable`. Any other reply has to be `OK`.
fn ask_unless_full(edit connection: listener.Connection, line: Str) -> Text? {
  reply = ask(edit connection, line) catch _ { panic("{line} got no reply") }
  if reply == "ERR unavailable" { return none }
  check(reply, "OK ")
  reply
}

pub fn number_in(reply: Str) -> Int {
  reply.words().get(1)?.to_int() else panic("expected a request, and got {reply}")
}
