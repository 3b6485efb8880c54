// What short memory refuses. Queries and sweeps always go on, and commands meet two shortages:
//
// - Memory is *full* when only a *reserve* is left, which is kept for work on the requests that are
//   already there. That refuses ENTER, PERFECT, and a named TAKE once 1,000 requests are held.
// - It's *exhausted* when there's only enough left to answer, which can happen once the limit has
//   been lowered. That refuses every change but FINISH, and the server won't start so close to it.
import error
import runtime
import serving
import server/config
import ./caseloads
import ./queue
import ./state { Command, Lengths }

const assured_holds = 1_000

// This is enough for about ten clients who connect and send a line at once.
const bytes_to_answer = 512 << 10

// The first few clients and saves use up about this much for good, in stacks and buffers.
const bytes_to_warm_up = 640 << 10

// The memory that a command may take.
type Need = beyond_reserve | from_reserve | nothing

pub fn fail_if_short(command: Command, lengths: Lengths) {
  need = need_of(command, lengths.held)
  if need is :beyond_reserve and not config.has_memory_for_growth(bytes_to_reserve(lengths)) {
    fail error.unavailable("memory is full")
  }

  if need is not :nothing and not has_free(bytes_to_answer) {
    fail error.unavailable("there's only enough memory left to answer")
  }
}

pub fn is_enough_to_start() -> Bool { has_free(bytes_to_answer + bytes_to_warm_up) }

fn need_of(command: Command, held: Int) -> Need {
  claim (result is :beyond_reserve) == match command {
    :enter(_) | :perfect(_, _) => true
    :take_next(hold, _) => hold.caseworker is :named(_) and held >= 1_000
    :expedite(_) | :finish(_, _) | :hand_back(_, _) | :release(_, _) | :correct(_, _, _) => false
  }

  claim (result is :nothing) == (command is :finish(_, _))

  if may_grow(command) { return :beyond_reserve }
  match command {
    // Unnamed holds are as few as the connections, but nothing else limits the named ones.
    :take_next(hold, _) if hold.caseworker is :named(_) and held >= assured_holds => :beyond_reserve
    :finish(_, _) => :nothing
    else => :from_reserve
  }
}

// Whether the command adds a request, or queues one for the first time. server/state_machine also
// refuses these by itself if memory is short when their turn comes. It knows nothing of the
// reserve, and would refuse every command if it weren't given this.
pub fn may_grow(command: Command) -> Bool { command is :enter(_) | :perfect(_, _) }

// Each queued request may be moved, by EXPEDITE or CORRECT. Each held one may get a place again,
// which takes no more, and then move too. The rest is for the holds that are assured.
fn bytes_to_reserve(lengths: Lengths) -> Int {
  places = lengths.simple + lengths.complex + 2 * lengths.held
  places * queue.bytes_to_move + max(assured_holds - lengths.held, 0) * caseloads.bytes_to_hold
}

// Beyond `Split.last`, the runtime stops every connection's task, and the one that accepts them.
fn has_free(bytes: Int) -> Bool {
  limit = runtime.read(:memory_limit) else return true
  data = runtime.read(:memory_long_lived) else return true
  code = runtime.read(:code_memory) else 0
  data + code + bytes <= serving.Split.last.of(limit)
}
