// With the built server's memory full of small requests, this sends each kind of command about as
// many of them as it can. Whatever a command costs, it mustn't add up to anyone being cut off.
import net
import tasks
import ./harness {
  ask, check, fill, free_port, number_in, send_all, start_limited, stop_server, visit,
}

const clerks = 12

// The requests' table grows in steps, so the room that's left depends on the limit.
table Trial          | memory: Setting | perfected: Str {
  incomplete         | "17M"           | "-"
  queued             | "17M"           | "2026-01-03"
  queued_past_a_step | "18M"           | "2026-01-03"
}

fn main() {
  _ = tasks.map(Trial.all, trial => check_trial(free_port(Int(trial)), trial))
}

fn check_trial(port: net.Port, trial: Trial) {
  server = start_limited(port, trial.memory)
  visit(port, ann => {
    check(ask(edit ann, "ENTER 2026-01-01 2026-01-01 500 0 Emails"), "OK 1 ")
    check(ask(edit ann, "TAKE complex"), "OK 1 complex standard held")
    numbers = fill(port, clerks, "ENTER 2026-01-01 {trial.perfected} 5 0 Maps")
    if numbers.size < 30_000 { panic("there was room for only {numbers.size} requests") }

    incomplete = if trial.perfected == "-" { numbers } else { [] }
    refused = send_all(port, clerks, incomplete.map(number => "PERFECT {number} 2026-01-03"))
    queued = numbers.size - refused.size

    // Leaving one in seven behind keeps the most memory in use.
    expedites = numbers.filter(number => number % 7 != 0).map(number => "EXPEDITE {number}")
    if not send_all(port, clerks, expedites).is_empty() { panic("an EXPEDITE was refused") }
    visit(port, boss => check(ask(edit boss, "REPORT simple"), "OK length={queued} "))

    finished = tasks.map_index(clerks, _ => work_until_empty(port)).sum()
    if finished != queued { panic("{finished} of {queued} requests were finished") }
    check(ask(edit ann, "FINISH 1"), "OK 1 complex standard finished")
  })

  stop_server(server)
}

// Returns how many requests this caseworker finished. They return one in eight of those they take.
fn work_until_empty(port: net.Port) -> Int {
  var finished = 0, taken = 0
  visit(
    port,
    worker => loop {
      reply = ask(edit worker, "TAKE simple 0")
      if reply == "ERR empty" { return }
      number = number_in(reply)
      taken += 1
      if taken % 8 == 0 {
        check(ask(edit worker, "RETURN {number}"), "OK {number} ")
        check(ask(edit worker, "SHOW {number}"), "OK {number} ")
      } else {
        check(ask(edit worker, "FINISH {number}"), "OK {number} ")
        finished += 1
      }
    },
  )
  finished
}
