// With the built server's memory full of small requests, this sends each kind of command about as
// many of them as it can. Whatever a command costs, it mustn't add up to anyone being cut off.
import net
import tasks
import server/listener
import ./harness { Team, ask, check, free_port, number_in, start_limited, stop_server, visit }

const team_size = 12

// The requests' table grows in steps, so the room that's left depends on the limit.
table Trial          | memory: Setting | perfected: Str {
  incomplete         | "17M"           | "-"
  queued             | "17M"           | "2026-01-03"
  queued_past_a_step | "18M"           | "2026-01-03"
}

fn main() {
  _ = tasks.map(Trial.all, trial => check_trial(free_port(Int(trial)), trial))
}

fn check_trial(port: net.Port, trial: Trial) {
  server = start_limited(port, trial.memory)
  visit(port, ann => {
    check(ask(edit ann, "ENTER 2026-01-01 2026-01-01 500 0 Emails"), "OK 1 ")
    check(ask(edit ann, "TAKE complex"), "OK 1 complex standard held")
    var team = Team(port, team_size)
    numbers = team.fill("ENTER 2026-01-01 {trial.perfected} 5 0 Maps")
    if numbers.size < 30_000 { panic("there was room for only {numbers.size} requests") }

    incomplete = if trial.perfected == "-" { numbers } else { [] }
    refused = team.send_all(incomplete.map(number => "PERFECT {number} 2026-01-03"))
    queued = numbers.size - refused.size

    // Leaving one in seven behind keeps the most memory in use.
    expedites = numbers.filter(number => number % 7 != 0).map(number => "EXPEDITE {number}")
    if not team.send_all(expedites).is_empty() { panic("an EXPEDITE was refused") }
    visit(port, boss => check(ask(edit boss, "REPORT simple"), "OK length={queued} "))

    finished = team.gather((_, worker) => work_until_empty(edit worker)).size
    if finished != queued { panic("{finished} of {queued} requests were finished") }
    check(ask(edit ann, "FINISH 1"), "OK 1 complex standard finished")
  })

  stop_server(server)
}

// Returns the replies to this caseworker's FINISHes. They return one in eight of those they take.
fn work_until_empty(edit worker: listener.Connection) -> List<Text> {
  var finished = List<Text>(), taken = 0
  loop {
    reply = ask(edit worker, "TAKE simple 0")
    if reply == "ERR empty" { return finished }
    number = number_in(reply)
    taken += 1
    if taken % 8 == 0 {
      check(ask(edit worker, "RETURN {number}"), "OK {number} ")
      check(ask(edit worker, "SHOW {number}"), "OK {number} ")
    } else {
      confirmation = ask(edit worker, "FINISH {number}")
      check(confirmation, "OK {number} ")
      finished.push(confirmation)
    }
  }
}
