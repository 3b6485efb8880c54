// Named caseworkers take requests until the built server's memory refuses them. Nobody may be cut
// off, the supervisors' commands have to go on working, and a kill mustn't lose a hold.
import exec
import net
import tasks
import ./harness { Team, ask, check, free_port, number_in, start_limited, stop_server, visit }

const memory: Setting = "17M"
const team_size = 8
const entry = "ENTER 2026-01-01 2026-01-03 5 0 Maps"

// Either the requests fill the memory first, or it's the holds that fill it.
table Trial     | entries: Size? | each_takes: Size {
  filled_first  | none           | 1
  filled_by_use | 32_000         | 10
}

data Held { number: Int, name: Text }

fn main() {
  _ = tasks.map(Trial.all, trial => check_trial(free_port(Int(trial)), trial))
}

fn check_trial(port: net.Port, trial: Trial) {
  crashing = start_limited(port, memory)
  var clerks = Team(port, team_size)
  if trial.entries is some(count) {
    clerks.expect_no_refusal(List.filled(count, Text(entry)))
  } else {
    _ = clerks.fill(entry)
  }

  held = take_until_full(port, trial.each_takes)
  if held.size < 1_000 {
    panic("a TAKE was refused with only {held.size} requests held")
  }

  clerks.expect_no_refusal(List.filled(team_size, Text("HELD simple")))
  _ = exec.stop(crashing, :kill, 10s)

  server = start_limited(port, memory)
  var team = Team(port, team_size)
  _ = team.fill(entry)
  visit(port, boss => {
    check(ask(edit boss, "HELD simple"), "OK count={held.size} 1:{held[0].name}:")
    check(ask(edit boss, "TAKE simple"), "OK {held.size + 1} simple standard held")
    team.expect_no_refusal(held.map(hold => "RELEASE {hold.number} {hold.name}"))
    team.expect_no_refusal(held.map(hold => "EXPEDITE {hold.number}"))
    check(ask(edit boss, "FINISH {held.size + 1}"), "OK ")
    check(ask(edit boss, "HELD simple"), "OK count=0")
  })

  stop_server(server)
}

// One caseworker after another connects, gives the longest of names, takes that many and leaves.
fn take_until_full(port: net.Port, each_takes: Size) -> List<Held> {
  var held = List<Held>(), is_full = false
  while not is_full {
    name = "n{held.size.zero_pad(31)}"
    visit(port, worker => {
      // A small server takes no newcomer until it has noticed that the last have gone.
      greeting = ask(edit worker, "NAME {name}")
      if greeting == "ERR busy" { return }
      check(greeting, "OK name={name} holds=-")

      for _ in 0..each_takes {
        reply = ask(edit worker, "TAKE simple 0")
        is_full = reply == "ERR unavailable"
        if is_full { return }
        held.push(Held { number: number_in(reply), name })
      }
    })
  }

  held
}
