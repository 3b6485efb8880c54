// What the scripts on full memory share.
import net
import server/listener
import ./harness { Team, ask, check, max_line_size, start_limited, stop_server, visit }

pub const longest_entry: Text = "ENTER 2020-01-01 2020-01-02 1 0 ".pad_end(max_line_size, 'x')

// Ann takes request 1 without a name, a team fills the memory by sending `entry`, and `scene` gets
// the numbers of their requests. She can finish hers afterward only if she was never cut off.
pub fn while_ann_holds(
  port: net.Port,
  memory: Setting,
  team_size: Size,
  entry: Str,
  scene: fn(edit listener.Connection, edit Team, [Int]) fails listener.EndReason,
) {
  server = start_limited(port, memory)
  visit(port, ann => {
    check(ask(edit ann, "ENTER 2026-01-01 2026-01-01 500 0 Emails"), "OK 1 ")
    check(ask(edit ann, "TAKE complex"), "OK 1 complex standard held")
    var team = Team(port, team_size)
    numbers = team.fill(entry)
    if numbers.size < 30_000 { panic("the memory held only {numbers.size} requests") }

    scene(edit ann, edit team, numbers)
    check(ask(edit ann, "FINISH 1"), "OK 1 complex standard finished")
  })

  stop_server(server)
}

// Moving these requests, and leaving the first of each seven behind, keeps the most memory in use.
// A queue's SortedMap frees a block only when it's down to about an eighth, so one in seven is the
// fewest that keeps every old block while the moved requests fill new ones.
pub fn six_in_seven(numbers: [Int]) -> List<Int> {
  numbers.chunks(7).list().flat_map(chunk => copy chunk[1..])
}
