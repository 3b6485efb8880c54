// Notices a *dead* machine, which has dropped off the network without closing its connection.
//
// The protocol has no heartbeat, so this is left to TCP. The system probes a silent peer, sends an
// unacknowledged reply again at doubling intervals, and breaks the connection if neither is
// answered in time. So to be sure of outlasting an outage, a limit has to be over twice as long.
import net
import runtime
import sockets { Sockets }
import tasks
import server/listener

// A waiter who has died may yet be handed a request, so the two limits together have to be under
// four minutes.
pub table Patience | first_probe: Duration | between_probes: Duration | limit: Duration {
  waiting          | 5s                    | 2s                       | 22s
  holding          | 1m                    | 10s                      | 3m
}

// A wait's limit may count from its start, so the machine has to have been heard from this shortly
// before. Together they leave some of the 30 seconds for saving a hold.
const max_unheard_ms = 3_000

const acknowledgment_poll = 5ms

fn set_patience(socket: net.ConnId, patience: Patience) {
  // These only fail where there's nothing to notice, as on a closed connection or a Unix socket.
  _ = Sockets.set_option(socket, :keepalive_idle, :time(patience.first_probe))
  _ = Sockets.set_option(socket, :keepalive_interval, :time(patience.between_probes))
  _ = Sockets.set_option(socket, :user_timeout, :time(patience.limit))
}

// Until this is dropped, the connection breaks within 30 seconds of its machine's dying.
// Afterwards it has a holder's limit.
pub unique type Watch { socket: net.ConnId } cleanup set_patience(socket, :holding)

// Call this in the connection's own task, once its earlier replies have been flushed.
pub fn watch_waiter(socket: net.ConnId) -> Watch {
  // A TAKE that sat behind other lines is no sign of life, but an acknowledgment of their replies
  // is.
  if runtime.read(:since_received_ms) is some(ms) and ms > max_unheard_ms {
    while Net.unacked_bytes(socket) > 0 {
      fail_if_broken(socket)
      if listener.is_stopping() or tasks.sleep(acknowledgment_poll) is not :woke {
        fail listener.EndReason.draining
      }
    }
  }

  watch = Watch { socket }
  set_patience(socket, :waiting)
  watch
}

pub fn fail_if_broken(socket: net.ConnId) {
  if Net.peek(socket) is :broken { fail listener.EndReason.aborted }
}
