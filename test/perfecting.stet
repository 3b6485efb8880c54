// Clerks fill the built server's memory with incomplete requests, and then perfect them all.
import net
import tasks
import ./filling { while_ann_holds }
import ./harness { Team, ask, check, free_port, start_limited, stop_server, visit }

const team_size = 20
const entry = "ENTER 2026-01-01 - 5 0 Maps"

// The memory that's left when ENTER is first refused depends on the limit, and it's least at 30M.
const memory_limits: List<Setting> = ["32M", "30M"]

fn main() {
  _ = tasks.map_index(memory_limits.size, i => check_perfecting(free_port(i), memory_limits[i]))
}

fn check_perfecting(port: net.Port, memory: Setting) {
  var refused = List<Text>()
  while_ann_holds(port, memory, team_size, entry, (_, team, numbers) => {
    refused = team.send_all(numbers.map(number => "PERFECT {number} 2026-01-03"))
    queued = numbers.size - refused.size
    visit(port, boss => check(ask(edit boss, "REPORT simple"), "OK length={queued} "))
  })

  larger = start_limited(port, "256M")
  var team = Team(port, team_size)
  team.expect_no_refusal(refused)
  stop_server(larger)
}
