// A shutdown stops between lines, so that each one that was saved gets its reply.
import server/listener

// A change that has begun may wait for one save and then its own. This allows two seconds each.
pub const timeout = 5s

// Left to itself, the listener would go on with the lines that have arrived until its time ran out,
// which would be partway through a save.
pub fn fail_if_stopping() {
  if listener.is_stopping() { fail listener.EndReason.draining }
}
