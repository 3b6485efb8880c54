// With the built server's memory full of small requests, this sends each kind of command about as
// many of them as it can. Whatever a command costs, it mustn't add up to anyone being cut off.
import net
import tasks
import ./filling { six_in_seven, while_ann_holds }
import ./harness { ask, check, free_port, visit, work_until_empty }

const team_size = 12

// The requests' table grows in steps, so the memory that's left depends on the limit.
table Trial          | memory: Setting | perfected: Str {
  incomplete         | "17M"           | "-"
  queued             | "17M"           | "2026-01-03"
  queued_past_a_step | "18M"           | "2026-01-03"
}

fn main() {
  _ = tasks.map(Trial.all, trial => check_trial(free_port(Int(trial)), trial))
}

fn check_trial(port: net.Port, trial: Trial) {
  entry = "ENTER 2026-01-01 {trial.perfected} 5 0 Maps"
  while_ann_holds(port, trial.memory, team_size, entry, (_, team, numbers) => {
    incomplete = if trial.perfected == "-" { numbers } else { [] }
    refused = team.send_all(incomplete.map(number => "PERFECT {number} 2026-01-03"))
    queued = numbers.size - refused.size

    team.expect_no_refusal(six_in_seven(numbers).map(number => "EXPEDITE {number}"))
    visit(port, boss => check(ask(edit boss, "REPORT simple"), "OK length={queued} "))

    finished = team.gather((_, worker) => work_until_empty(edit worker)).size
    if finished != queued { panic("{finished} of {queued} requests were finished") }
  })
}
