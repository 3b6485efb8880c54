// Checks the built server with real sockets and a real disk, under load, across a kill and when
// memory is short.
import exec
import net
import tasks
import server/listener
import ./harness {
  ask, check, free_port, max_line_size, number_in, receive, start_server, stop_server, visit,
}

const clients = 200
const requests_each = 50
const requests = clients * requests_each
const max_crowd = 800  // More than the memory holds, and within the usual limit on open files.

fn main() {
  port = free_port(0)
  check_load(port)
  check_short_memory(port)
  for crowd in Crowd.all { check_crowd(port, crowd) }
}

fn check_load(port: net.Port) {
  crashing = start_server(port, "busy")
  _ = tasks.map_index(clients, clerk => enter_requests(port, clerk))
  visit(port, ann => {
    check(ask(edit ann, "TAKE simple"), "OK ")
    _ = exec.stop(crashing, :kill, 10s)
  })

  server = start_server(port, "busy")
  visit(port, boss => check(ask(edit boss, "REPORT simple"), "OK length={requests} "))
  finished = tasks.map_index(clients, _ => work_until_empty(port)).flat_map(numbers => numbers)
  if finished.sorted() != List.filled_by(requests, i => i + 1) {
    panic("the requests weren't each finished once")
  }

  visit(port, clerk => {
    longest = "ENTER 2020-01-01 - {Int.max_value()} {Int.max_value()} ".pad_end(max_line_size, 'x')
    check(ask(edit clerk, longest), "OK {requests + 1} complex ")
    check(ask(edit clerk, "{longest}x"), "ERR long")
  })

  stop_server(server)
}

fn check_short_memory(port: net.Port) {
  server = start_server(port, "full", [exec.EnvVar { name: "STET_MEMORY", value: "32M" }])
  visit(port, ann => {
    check(ask(edit ann, "ENTER 2020-01-01 - 1 0 Maps"), "OK 1 ")
    entered = 1 + fill_memory(edit ann)
    if entered < 1_000 { panic("there was room for only {entered} requests") }

    check(ask(edit ann, "SHOW {entered + 1}"), "ERR missing")
    check(ask(edit ann, "PERFECT 1 2020-01-01"), "ERR unavailable")
    check(ask(edit ann, "SHOW 1"), "OK 1 simple standard incomplete")
    check(ask(edit ann, "EXPEDITE 3"), "OK 3 simple expedited queued")
    check(ask(edit ann, "TAKE simple"), "OK 3 simple expedited held")
    check(ask(edit ann, "RETURN 3"), "OK 3 simple expedited queued")
    check(ask(edit ann, "TAKE simple"), "OK 3 simple expedited held")
    check(ask(edit ann, "FINISH 3"), "OK 3 simple expedited finished")
    check(ask(edit ann, "REPORT simple"), "OK length={entered - 2} oldest=2 ")
  })

  stop_server(server)
}

// Each way that a client can tie up the server's memory: it sends a line that many times, and reads
// nothing. One that sends a backlog may itself be cut off when memory is short, so it's owed no
// reply.
table Crowd     | line: Str        | times: Size | reply: Str? {
  holding       | "TAKE simple"    | 1           | "OK "
  waiting       | "TAKE complex 2" | 1           | "ERR empty"
  sending_ahead | "TAKE complex"   | 6_000       | none
  not_reading   | "SHOW 2"         | 2_000       | none
}

// With its memory full, the server has to turn newcomers away before it harms anyone else.
fn check_crowd(port: net.Port, crowd: Crowd) {
  server = start_server(port, "crowded", [exec.EnvVar { name: "STET_MEMORY", value: "32M" }])
  visit(port, ann => {
    _ = fill_memory(edit ann)
    check(ask(edit ann, "TAKE simple"), "OK 1 simple standard held")

    var members = List<Member>()
    while members.size < max_crowd and join(port, crowd) is some(member) { members.push(member) }
    if members.size < 30 { panic("there was room for only {members.size} clients") }
    _ = tasks.sleep(1s)

    if crowd.reply is some(reply) {
      for edit member in members { check(receive(edit member.connection), reply) }
    }

    check(ask(edit ann, "RETURN 1"), "OK 1 simple standard queued")
  })

  stop_server(server)
}

type Member { socket: net.Conn, connection: listener.Connection }

// Returns none if the server says that it's full.
fn join(port: net.Port, crowd: Crowd) -> Member? {
  socket = net.connect("127.0.0.1", port) catch _ { panic("a newcomer couldn't connect") }
  var connection = listener.wrap_outgoing(socket.id(), 60s)
  reply = ask(edit connection, "SHOW 1") catch _ { panic("a newcomer got no reply") }
  if reply == "ERR busy" { return none }
  check(reply, "OK 1 simple standard held")

  connection.send("{crowd.line}\n".repeat(crowd.times))
  connection.flush()
  Member { socket, connection }
}

// Enters large requests until one is refused, and returns how many weren't.
fn fill_memory(edit clerk: listener.Connection) -> Int {
  line = "ENTER 2020-01-01 2020-01-02 1 0 ".pad_end(max_line_size, 'x')
  for entered in 0..20_000 {
    reply = ask(edit clerk, line)
    if reply == "ERR unavailable" { return entered }
    check(reply, "OK ")
  }

  panic("requests of twice the memory limit were all accepted")
}

fn enter_requests(port: net.Port, clerk: Int) {
  visit(port, connection => {
    for i in 0..requests_each {
      day = 1 + (clerk + i) % 28
      check(ask(edit connection, "ENTER 2020-01-01 2020-02-{day.zero_pad(2)} 1 0 Maps"), "OK ")
    }
  })
}

// Returns the numbers of the requests that this caseworker finished.
fn work_until_empty(port: net.Port) -> List<Int> {
  var finished = List<Int>()
  visit(
    port,
    connection => loop {
      reply = ask(edit connection, "TAKE simple 0")
      if reply == "ERR empty" { return }
      number = number_in(reply)
      check(ask(edit connection, "FINISH {number}"), "OK {number} simple standard finished")
      finished.push(number)
    },
  )
  finished
}
