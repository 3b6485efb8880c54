// Clerks fill the built server's memory with incomplete requests, and then perfect them all.
import net
import tasks
import ./harness { Team, ask, check, free_port, start_limited, stop_server, visit }

const team_size = 20

// How much room is left when ENTER is first refused depends on the limit, and it's least at 30M.
const memory_limits: List<Setting> = ["32M", "30M"]

fn main() {
  _ = tasks.map_index(memory_limits.size, i => check_perfecting(free_port(i), memory_limits[i]))
}

fn check_perfecting(port: net.Port, memory: Setting) {
  var refused = List<Text>()
  full = start_limited(port, memory)
  visit(port, ann => {
    check(ask(edit ann, "ENTER 2026-01-01 2026-01-01 500 0 Emails"), "OK 1 ")
    check(ask(edit ann, "TAKE complex"), "OK 1 complex standard held")
    var team = Team(port, team_size)
    numbers = team.fill("ENTER 2026-01-01 - 5 0 Maps")

    refused = team.send_all(numbers.map(number => "PERFECT {number} 2026-01-03"))
    queued = numbers.size - refused.size
    visit(port, boss => check(ask(edit boss, "REPORT simple"), "OK length={queued} "))
    check(ask(edit ann, "FINISH 1"), "OK 1 complex standard finished")
  })

  stop_server(full)
  roomy = start_limited(port, "256M")
  var team = Team(port, team_size)
  if not team.send_all(refused).is_empty() { panic("more memory didn't help") }
  stop_server(roomy)
}
