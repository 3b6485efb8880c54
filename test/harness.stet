// What the scripts share: starting the built server, and talking to it. A script runs in an empty
// folder, with the program's path in PROGRAM and a free port in PORT.
import exec
import io
import net
import settings
import tasks
import server/listener

pub const max_line_size = 4_096

const more_than_fits = 80_000_000  // This many bytes are over any limit that a script fills.

// ## Servers

// A script may use the few ports after the one that it's given.
pub fn free_port(offset: Size) -> net.Port {
  first = settings.port("PORT") else panic("PORT isn't set")
  net.Port(Int(first) + offset)
}

pub fn start_server(port: net.Port) -> exec.Child {
  once_listening(launch_on(port, none, :inherit))
}

// The log is discarded, since it has a line for each refusal.
pub fn start_limited(port: net.Port, memory: Setting) -> exec.Child {
  once_listening(launch_on(port, memory, :discard))
}

// Returns none if it exits with a failure instead of listening, and asks for more memory.
pub fn try_start(port: net.Port, memory: Setting) -> exec.Child? {
  server = launch_on(port, memory, :file("log-{port}", :truncate))
  if is_listening(server) { return server }

  if exec.wait_for_end(server) is not :exited(1..=255) { panic("it didn't exit with a failure") }
  log = io.read_text("log-{port}")
  if not log.contains("give it more memory") { panic("it didn't say what to do: {log}") }
  none
}

pub fn stop_server(server: exec.Child) {
  if exec.stop(server, :term, 10s) is not :exited(0) { panic("the server didn't stop cleanly") }
}

pub fn folder_for(port: net.Port) -> Path { "data-{port}" }

pub fn arguments_for(port: net.Port, folder: Path) -> List<Text> {
  ["--listen", "127.0.0.1:{port}", "--data", "{folder}"]
}

fn launch_on(port: net.Port, memory: Setting?, log: exec.Stdio) -> exec.Child {
  launch(arguments_for(port, folder_for(port)), memory, log)
}

pub fn launch(arguments: [Text], memory: Setting?, log: exec.Stdio) -> exec.Child {
  program = Env.get("PROGRAM") else panic("PROGRAM isn't set")
  command = exec.any_program(program, arguments)
  var start = exec.Start { output: :pipe, error: log }
  if memory is some(value) {
    start.settings.push(exec.EnvVar { name: "STET_MEMORY", value })
  }

  :started(server) = exec.start(command, start) else panic("the program couldn't be run")
  server
}

fn once_listening(take server: exec.Child) -> exec.Child {
  if not is_listening(server) { panic("the server didn't start") }
  server
}

pub fn is_listening(server: exec.Child) -> Bool { Exec.stream(server, :output)?.next() is not none }

// ## Clients

// It stays connected until it's dropped.
pub type Client { socket: net.Conn, pub connection: listener.Connection }

pub fn Client.new(port: net.Port) -> Client {
  socket = net.connect("127.0.0.1", port) catch _ { panic("a client couldn't connect") }
  connection = listener.wrap_outgoing(socket.id(), 60s)
  Client { socket, connection }
}

pub fn visit(port: net.Port, talk: fn(edit listener.Connection) fails listener.EndReason) {
  var client = Client(port)
  talk(edit client.connection)
}

pub fn ask(edit connection: listener.Connection, line: Str) -> Text {
  connection.send("{line}\n")
  receive(edit connection)
}

pub fn receive(edit connection: listener.Connection) -> Text {
  connection.read_line(2 * max_line_size).utf8_lossy()
}

// Returns none for `ERR unavailable`. Any other reply has to be `OK`.
fn ask_unless_full(edit connection: listener.Connection, line: Str) -> Text? {
  reply = ask(edit connection, line) catch _ { panic("{line} got no reply") }
  if reply == "ERR unavailable" { return none }
  check(reply, "OK ")
  reply
}

pub fn check(reply: Str, start: Str) {
  if not reply.starts_with(start) { panic("expected {start}, and got {reply}") }
}

pub fn number_in(reply: Str) -> Int {
  reply.words().get(1)?.to_int() else panic("expected a request, and got {reply}")
}

// Sends that ENTER until it's refused, and returns the replies to those that weren't.
pub fn fill_memory(edit clerk: listener.Connection, entry: Str) -> List<Text> {
  var replies = List<Text>()
  while ask_unless_full(edit clerk, entry) is some(reply) {
    replies.push(reply)
    if replies.size * entry.size > more_than_fits { panic("the memory limit refused nothing") }
  }

  replies
}

// Returns the replies to this caseworker's FINISHes. They return one in eight of those they take.
pub fn work_until_empty(edit worker: listener.Connection) -> List<Text> {
  var finished = List<Text>(), taken = 0
  loop {
    reply = ask(edit worker, "TAKE simple 0")
    if reply == "ERR empty" { return finished }
    number = number_in(reply)
    taken += 1
    if taken % 8 == 0 {
      check(ask(edit worker, "RETURN {number}"), "OK {number} ")
      check(ask(edit worker, "SHOW {number}"), "OK {number} ")
    } else {
      confirmation = ask(edit worker, "FINISH {number}")
      check(confirmation, "OK {number} ")
      finished.push(confirmation)
    }
  }
}

// ## Teams

// Clients who work at the same time, each sending one line at a time. They stay connected between
// jobs, since a small server takes no new ones until it has noticed that the old have gone.
pub type Team { members: List<Member> }

type Member { client: Client, lines: List<Text> = [] }

pub fn Team.new(port: net.Port, size: Size) -> Team {
  Team { members: List.filled_by(size, _ => Member { client: Client(port) }) }
}

// Has every member do the job, and returns all the lines that they give back.
pub fn Team.gather(
  edit self,
  job: concurrent fn(Int, edit listener.Connection) -> List<Text> fails listener.EndReason,
) -> List<Text> {
  tasks.each(edit @members, (i, member) => { member.lines = job(i, edit member.client.connection) })
  @members.flat_map(member => member.lines)
}

// Each member sends that ENTER until it's refused. Returns the new requests' numbers, in order.
pub fn Team.fill(edit self, entry: Str) -> List<Int> {
  @gather((_, clerk) => fill_memory(edit clerk, entry)).map(reply => number_in(reply)).sorted()
}

// Shares the lines among the members, and returns those that were refused.
pub fn Team.send_all(edit self, lines: [Text]) -> List<Text> {
  size = @members.size
  @gather((first, clerk) => {
    var refused = List<Text>()
    for i in first..lines.size by size {
      if ask_unless_full(edit clerk, lines[i]) is none { refused.push(lines[i]) }
    }

    refused
  })
}

pub fn Team.expect_no_refusal(edit self, lines: [Text]) {
  if @send_all(lines).first() is some(line) { panic("{line} was refused") }
}
