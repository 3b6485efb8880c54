// Fills the built server's memory, and starts it again with less. It has to either answer, or exit
// and ask for more.
import ./harness { Team, ask, check, free_port, start_limited, stop_server, try_start, visit }

const maps = "ENTER 2026-01-01 2026-01-02 5 0 Flood maps"
const team_size = 12

const too_little: List<Setting> = ["32M", "24M"]
const enough: List<Setting> = ["40M", "48M", "64M"]

fn main() {
  port = free_port(0)
  server = start_limited(port, "64M")
  var clerks = Team(port, team_size)
  entered = clerks.fill(maps).size
  stop_server(server)

  for memory in too_little {
    if try_start(port, memory) is not none { panic("it listened with too little memory") }
  }

  for memory in enough {
    roomy = start_limited(port, memory)
    visit(port, boss => check(ask(edit boss, "REPORT simple"), "OK length={entered} "))
    stop_server(roomy)
  }
}
