// Fills the built server's memory with the largest of requests, and checks what's then refused.
import ./filling { longest_entry }
import ./harness { ask, check, fill_memory, free_port, start_limited, stop_server, visit }

fn main() {
  port = free_port(0)
  server = start_limited(port, "32M")
  visit(port, ann => {
    check(ask(edit ann, "ENTER 2020-01-01 - 1 0 Maps"), "OK 1 ")
    entered = 1 + fill_memory(edit ann, longest_entry).size
    if entered < 1_000 { panic("the memory held only {entered} requests") }

    check(ask(edit ann, "SHOW {entered + 1}"), "ERR missing")
    check(ask(edit ann, "PERFECT 1 2020-01-01"), "ERR unavailable")
    check(ask(edit ann, "SHOW 1"), "OK 1 simple standard incomplete")
    check(ask(edit ann, "EXPEDITE 3"), "OK 3 simple expedited queued")
    check(ask(edit ann, "TAKE simple"), "OK 3 simple expedited held")
    check(ask(edit ann, "RETURN 3"), "OK 3 simple expedited queued")
    check(ask(edit ann, "TAKE simple"), "OK 3 simple expedited held")
    check(ask(edit ann, "FINISH 3"), "OK 3 simple expedited finished")
    check(ask(edit ann, "REPORT simple"), "OK length={entered - 2} oldest=2 ")
  })

  stop_server(server)
}
