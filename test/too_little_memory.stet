// Fills the built server's memory, and starts it again with less. It has to either answer, or exit
// and ask for more.
import net
import system
import tasks
import ./filling { six_in_seven }
import ./harness { Team, ask, check, free_port, start_limited, stop_server, try_start, visit }

const maps = "ENTER 2026-01-01 2026-01-02 5 0 Flood maps"
const team_size = 8

const too_little: List<Setting> = ["32M", "24M"]
const enough: List<Setting> = ["40M", "48M", "64M"]

// Each of these fills 32M, and then each limit up to that is tried.
table Trial      | perfected: Str | subject_size: Size {
  short_subjects | "2026-01-02"   | 4
  long_subjects  | "2026-01-02"   | 4_000
  incomplete     | "-"            | 4
}

fn main() {
  _ = tasks.all(
    () => check_restarts(free_port(0)),
    () => tasks.map(Trial.all, trial => check_each_limit(free_port(Int(trial) + 1), trial)),
  )
}

fn fill(port: net.Port, memory: Setting, entry: Str) -> List<Int> {
  server = start_limited(port, memory)
  var clerks = Team(port, team_size)
  numbers = clerks.fill(entry)
  stop_server(server)
  numbers
}

fn check_restarts(port: net.Port) {
  entered = fill(port, "64M", maps).size
  for memory in too_little {
    if try_start(port, memory) is some(mute) {
      stop_server(mute)
      panic("it listened with too little memory")
    }
  }

  for memory in enough {
    server = start_limited(port, memory)
    visit(port, boss => check(ask(edit boss, "REPORT simple"), "OK length={entered} "))
    stop_server(server)
  }
}

// Wherever it listens, it answers. At the lowest such limit, it goes on answering while commands
// use up what little memory it has.
fn check_each_limit(port: net.Port, trial: Trial) {
  entry = "ENTER 2026-01-01 {trial.perfected} 5 0 {"x".repeat(trial.subject_size)}"
  numbers = fill(port, "32M", entry)
  var is_lowest = true
  for kilobytes in 16_384..=32_768 by 256 {
    server = try_start(port, system.any_setting("{kilobytes}K")) else {
      if kilobytes == 32_768 { panic("it refused the limit that its data was entered with") }
      continue
    }

    var team = Team(port, team_size)
    if is_lowest {
      team.expect_no_refusal(["EXPEDITE 1"])
      _ = team.send_all(six_in_seven(numbers).map(number => "EXPEDITE {number}"))
      is_lowest = false
    }

    team.expect_no_refusal(List.filled(team_size, Text("SHOW {numbers.size}")))
    visit(port, boss => check(ask(edit boss, "REPORT simple"), "OK length="))
    stop_server(server)
  }
}
