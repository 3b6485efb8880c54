// With its memory full, the built server has to turn newcomers away before it harms anyone else.
import net
import tasks
import ./filling { longest_entry }
import ./harness {
  Client, ask, check, fill_memory, free_port, receive, start_limited, stop_server, visit,
}

const max_crowd = 800  // More than the memory holds, and within the usual limit on open files.

// Each way that a client can tie up the server's memory: it sends a line that many times, and reads
// nothing. One that sends a backlog may itself be cut off when memory is short, so it's owed no
// reply.
table Crowd     | line: Str        | times: Size | reply: Str? {
  holding       | "TAKE simple"    | 1           | "OK "
  waiting       | "TAKE complex 2" | 1           | "ERR empty"
  sending_ahead | "TAKE complex"   | 6_000       | none
  not_reading   | "SHOW 2"         | 2_000       | none
}

fn main() {
  for crowd in Crowd.all { check_crowd(free_port(0), crowd) }
}

fn check_crowd(port: net.Port, crowd: Crowd) {
  server = start_limited(port, "32M")
  visit(port, ann => {
    _ = fill_memory(edit ann, longest_entry)
    check(ask(edit ann, "TAKE simple"), "OK 1 simple standard held")

    var clients = List<Client>()
    while clients.size < max_crowd and join(port, crowd) is some(client) { clients.push(client) }
    if clients.size < 30 { panic("it let in only {clients.size} clients") }
    _ = tasks.sleep(1s)

    if crowd.reply is some(reply) {
      for edit client in clients { check(receive(edit client.connection), reply) }
    }

    check(ask(edit ann, "RETURN 1"), "OK 1 simple standard queued")
  })

  stop_server(server)
}

// Returns none if the server says that it's full.
fn join(port: net.Port, crowd: Crowd) -> Client? {
  var client = Client(port)
  reply = ask(edit client.connection, "SHOW 1") catch _ { panic("a newcomer got no reply") }
  if reply == "ERR busy" { return none }
  check(reply, "OK 1 simple standard held")

  client.connection.send("{crowd.line}\n".repeat(crowd.times))
  client.connection.flush()
  client
}
