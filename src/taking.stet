// Carries out a TAKE: the caseworker waits for their turn, and then takes the next request.
import error
import net
import zone { Zone }
import server/listener
import server/waiters
import ./calendar
import ./engine
import ./keepalive
import ./lineup
import ./lobby { Lobby }
import ./office { Refusal }
import ./request { Caseworker, Hold, Request, Sender, Track }
import ./shutdown

// `wait_in_queue` can't pass a failure on, so one comes out as its result.
type Attempt = taken(Request) | refused(Refusal) | failed(error.Error) | ended(listener.EndReason)

pub fn wait_to_take(
  edit connection: listener.Connection,
  sender: Sender,
  track: Track,
  timeout: Duration,
  time_zone: Zone,
) -> Request {
  connection.flush()  // Otherwise `wait_in_queue` would wait for this before it joined.
  socket = connection.socket
  _watch = keepalive.watch_waiter(socket)

  attempt = try_from_doorway(socket, sender, track, time_zone) else waiters.wait_in_queue(
    edit connection,
    [lineup.key],
    timeout,
    waiters.WaitOptions {},
    query => Lobby.answer_waiter(track, query),
    _ => try_to_take(socket, sender, track, time_zone),
  )
  match attempt {
    some(:taken(request)) => request
    some(:refused(refusal)) => fail refusal
    some(:failed(failure)) => fail failure
    some(:ended(reason)) => fail reason
    none if listener.is_stopping() => fail listener.EndReason.draining
    none => fail Refusal.empty
  }
}

// Returns none if the caseworker has to join the waiters. Nothing may wait between this and that,
// or the next in the doorway could pass them.
fn try_from_doorway(socket: net.ConnId, sender: Sender, track: Track, time_zone: Zone) -> Attempt? {
  ticket = lobby.take_ticket(sender.connection, track)

  // Tell them now, and not after a wait that could only end in this refusal.
  caseworker = sender.caseworker()
  if engine.caseload_size(caseworker) >= caseworker.limit() { return :refused(:holding) }

  ticket.wait_for_turn()
  lobby.wait_for_sweep()  // A queue isn't empty if an abandoned request is on its way back.
  if Lobby.has_spare_request(track) { try_to_take(socket, sender, track, time_zone) } else { none }
}

// Returns none if another caseworker got there first, so that this one goes on waiting.
fn try_to_take(socket: net.ConnId, sender: Sender, track: Track, time_zone: Zone) -> Attempt? {
  request = take_next(socket, sender.caseworker(), track, time_zone) catch e {
    return match e {
      Refusal(:empty) => none
      Refusal(refusal) => :refused(refusal)
      error.Error(failure) => :failed(failure)
      listener.EndReason(reason) => :ended(reason)
    }
  }

  :taken(request)
}

// An abandoned request may belong ahead of all that are queued, so it has to go back first.
// That can take a while, so the checks on the server and the connection come after it.
fn take_next(socket: net.ConnId, caseworker: Caseworker, track: Track, time_zone: Zone) -> Request {
  // It looks again for each try, since a holder may have left while this caseworker waited.
  claim before engine.execute(_) { last Lobby.sweep_status() returned :done }

  // It's taken for that caseworker, on the day that the clock gave last.
  claim before engine.execute(command) {
    command is :take_next(hold, _)
      and hold.caseworker == caseworker
      and last calendar.today(_) returned day
      and hold.taken == day
  }

  lobby.wait_for_sweep()
  shutdown.fail_if_stopping()
  keepalive.fail_if_broken(socket)
  if caseworker is :unnamed(connection) { Lobby.note_taker(connection) }
  engine.execute(:take_next(Hold { caseworker, taken: calendar.today(time_zone) }, track))
}
