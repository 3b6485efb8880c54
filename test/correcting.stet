// With the built server's memory full, clerks correct most of a queue again and again. Nobody may
// be refused or cut off.
import ./filling { six_in_seven, while_ann_holds }
import ./harness { ask, check, free_port }

const team_size = 12
const rounds = 7
const entry = "ENTER 2026-01-01 2026-01-01 5 0 Maps"

fn main() {
  while_ann_holds(free_port(0), "17M", team_size, entry, (ann, team, numbers) => {
    var moving = copy numbers
    for round in 1..=rounds {
      moving = six_in_seven(moving)
      team.expect_no_refusal(
        moving.map(number => "CORRECT {number} perfected 2026-02-{round.zero_pad(2)}")
      )
    }

    team.expect_no_refusal(six_in_seven(numbers).map(number => "EXPEDITE {number}"))
    check(ask(edit ann, "REPORT simple"), "OK length={numbers.size} oldest={numbers[0]} ")
    check(ask(edit ann, "CORRECT 1 received 2025-12-31"), "OK 1 complex standard held")
  })
}
