// Checks the built server with real sockets and a real disk, under load and across a kill.
import exec
import net
import tasks
import ./harness {
  Client, ask, check, free_port, max_line_size, number_in, start_server, stop_server, visit,
  work_until_empty,
}

const clients = 200
const requests_each = 50
const requests = clients * requests_each

fn main() {
  port = free_port(0)
  crashing = start_server(port)
  _ = tasks.map_index(clients, clerk => enter_requests(port, clerk))
  visit(port, ann => {
    check(ask(edit ann, "TAKE simple"), "OK ")
    _ = exec.stop(crashing, :kill, 10s)
  })

  server = start_server(port)
  visit(port, boss => check(ask(edit boss, "REPORT simple"), "OK length={requests} "))
  finished = tasks.map_index(clients, _ => finish_requests(port)).flat_map(replies => replies)
  for reply in finished {
    check(reply, "OK {number_in(reply)} simple standard finished")
  }

  if finished.map(reply => number_in(reply)).sorted() != List.filled_by(requests, i => i + 1) {
    panic("the requests weren't each finished once")
  }

  visit(port, clerk => {
    longest = "ENTER 2020-01-01 - {Int.max_value()} {Int.max_value()} ".pad_end(max_line_size, 'x')
    check(ask(edit clerk, longest), "OK {requests + 1} complex ")
    check(ask(edit clerk, "{longest}x"), "ERR long")
  })

  stop_server(server)
}

fn enter_requests(port: net.Port, clerk: Int) {
  visit(port, connection => {
    for i in 0..requests_each {
      day = 1 + (clerk + i) % 28
      check(ask(edit connection, "ENTER 2020-01-01 2020-02-{day.zero_pad(2)} 1 0 Maps"), "OK ")
    }
  })
}

fn finish_requests(port: net.Port) -> List<Text> {
  var worker = Client(port)
  work_until_empty(edit worker.connection)
}
