// With the built server's memory full, clerks correct most of a queue again and again. Each round
// leaves one in seven behind, which keeps the most memory in use. Nobody may be refused or cut off.
import ./harness { Team, ask, check, free_port, start_limited, stop_server, visit }

const team_size = 12
const rounds = 7

fn main() {
  port = free_port(0)
  server = start_limited(port, "17M")
  visit(port, ann => {
    check(ask(edit ann, "ENTER 2026-01-01 2026-01-01 500 0 Emails"), "OK 1 ")
    check(ask(edit ann, "TAKE complex"), "OK 1 complex standard held")
    var team = Team(port, team_size)
    numbers = team.fill("ENTER 2026-01-01 2026-01-01 5 0 Maps")
    if numbers.size < 30_000 { panic("there was room for only {numbers.size} requests") }

    var moving = numbers
    for round in 1..=rounds {
      moving = six_in_seven(moving)
      team.expect_no_refusal(
        moving.map(number => "CORRECT {number} perfected 2026-02-{round.zero_pad(2)}")
      )
    }

    team.expect_no_refusal(six_in_seven(numbers).map(number => "EXPEDITE {number}"))
    check(ask(edit ann, "REPORT simple"), "OK length={numbers.size} oldest={numbers[0]} ")
    check(ask(edit ann, "CORRECT 1 received 2025-12-31"), "OK 1 complex standard held")
    check(ask(edit ann, "FINISH 1"), "OK 1 complex standard finished")
  })

  stop_server(server)
}

fn six_in_seven(numbers: [Int]) -> List<Int> {
  numbers.chunks(7).list().flat_map(chunk => copy chunk[1..])
}
