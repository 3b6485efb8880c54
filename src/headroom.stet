// Whether the requests leave enough memory to answer anyone. They always do under the limit that
// they were entered with, but they may not once that has been lowered.
import runtime
import serving

// This is enough for about ten clients who connect and send a line at once.
const bytes_to_answer = 512 << 10

// The first few clients and saves use up about this much for good, in stacks and buffers.
const bytes_to_warm_up = 640 << 10

pub fn is_enough_to_answer() -> Bool { has(bytes_to_answer) }

pub fn is_enough_to_start() -> Bool { has(bytes_to_answer + bytes_to_warm_up) }

// Beyond `Split.last`, the runtime stops every connection's task, and the one that accepts them.
fn has(bytes: Int) -> Bool {
  limit = runtime.read(:memory_limit) else return true
  data = runtime.read(:memory_long_lived) else return true
  code = runtime.read(:code_memory) else 0
  data + code + bytes <= serving.Split.last.of(limit)
}
