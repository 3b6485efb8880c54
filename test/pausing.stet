// With the built server's memory full, many caseworkers stop partway through a line, as holders or
// behind a TAKE that's still waiting. None of them may be cut off.
import tasks
import ./harness { Team, ask, check, free_port, number_in, receive, start_limited, stop_server }

const holders = 14
const pause = 15s

fn main() {
  port = free_port(0)
  server = start_limited(port, "32M")
  var team = Team(port, 2 * holders)
  _ = team.fill("ENTER 2026-01-01 2026-01-02 5 0 ".pad_end(2_000, 'x'))
  _ = team.gather((i, worker) => {
    if i >= holders { check(ask(edit worker, "NAME w{i}"), "OK ") }
    number = number_in(ask(edit worker, "TAKE simple"))
    if i >= holders { worker.send("TAKE complex 10\n") }
    worker.send("FINISH".pad_end(4_000))
    worker.flush()
    _ = tasks.sleep(pause)

    if i >= holders { check(receive(edit worker), "ERR empty") }
    check(ask(edit worker, "{number}"), "OK {number} simple standard finished")
    []
  })

  stop_server(server)
}
