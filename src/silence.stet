// How long a client may be silent.
//
// A caseworker may be silent for days while they work, even partway through a line, and
// keepalive.stet notices if their machine dies. So silence only counts while they hold nothing.
import server/listener
import ./engine
import ./request { Sender }

pub const limit_between_lines = 30m
pub const limit_within_line = 1m

// A supervisor or a namesake can change what a silent caseworker holds, so it's checked this often.
const recheck_interval = 1m

// Waits for more of a caseworker's input, and fails with :idle once they've held nothing and been
// silent for `limit`.
pub fn wait_for_input(edit connection: listener.Connection, sender: Sender, limit: Duration) {
  var time_left = limit
  while time_left > 0s {
    interval = min(recheck_interval, time_left)
    connection.idle_timeout = interval
    connection.mark_idle()
    return connection.fill_buffer() catch :idle {
      time_left = if is_excused(sender) { limit } else { time_left - interval }
      continue
    }
  }

  fail listener.EndReason.idle
}

// A holder's silence is excused, and so is anyone's while the engine can't say what they hold.
pub fn is_excused(sender: Sender) -> Bool {
  (engine.caseload_size(sender.caseworker()) > 0) catch _ { true }
}
