// Runs one connection from start to end: each line gets one reply, and some refusals close it.
import error
import net
import tasks
import zone { Zone }
import server/listener
import ./calendar
import ./commands
import ./engine
import ./lines
import ./lobby { Lobby }
import ./office { Refusal }
import ./protocol { BadLine }
import ./request { Sender }
import ./session { Session }
import ./shutdown
import ./silence

pub const options: listener.Options = listener.Options {
  idle_timeout: silence.limit_between_lines,
  read_timeout: silence.limit_within_line,
  shutdown_timeout: shutdown.timeout,
  files_per_connection: 0,

  // The listener shares half of the memory among its connections, but the requests may fill 70% of
  // it. So this is well over the 200 KB that one can use, and what's left is enough for them all.
  memory_per_connection: 512 << 10,
  limits: tasks.Limits { cpu: :per_slice(10s), memory: 1 << 20 },
}

pub fn handle_connection(edit connection: listener.Connection, time_zone: Zone) {
  // Nothing is taken while a sweep is owed, or by someone unnamed whose leaving wouldn't call for
  // one.
  claim before engine.execute(command) {
    if command is :take_next(hold, _) {
      last Lobby.sweep_status() returned :done
        and if hold.caseworker is :unnamed(taker) { Lobby.note_taker(taker) called }
    }
  }

  // Nor is anything taken for a connection that was last found broken, as a dead machine's is.
  claim before engine.execute(command) {
    if command is :take_next(_, _) { last Net.peek(_) returned state and state is not :broken }
  }

  // No change is begun unless it last found that the server wasn't stopping.
  claim before engine.execute(_) { last listener.is_stopping() returned false }

  // Once it has said OK, the only refusal that makes it hang up is a change that's in doubt.
  claim if succeeds {
    commands.respond never returned _ or any commands.respond failed problem {
      problem is error.Error(failure) and not failure.had_no_effect()
    }
  }

  visit = lobby.begin_visit()
  var session = Session { sender: Sender { connection: visit.connection } }
  var has_had_ok = false
  loop {
    connection.mark_idle()  // A shutdown doesn't wait for a connection that is between requests.
    line = lines.next_line(edit connection, session)
    shutdown.fail_if_stopping()
    today = calendar.today(time_zone)
    reply = {
      confirmation = commands.respond(edit connection, edit session, line, today, time_zone)
      has_had_ok = true
      confirmation
    } catch e {
      match e {
        // The client may be speaking another protocol, so its later lines mustn't run as commands.
        BadLine(:unknown) if not has_had_ok => return connection.send("ERR unknown\n")
        BadLine(reason) => "ERR {reason.name}"
        Refusal(reason) => "ERR {reason.name}"
        listener.EndReason(reason) => fail reason
        error.Error(failure) => {
          Log.line("the saved state is unavailable: {failure}")
          if not failure.had_no_effect() { return connection.send("ERR unconfirmed\n") }
          shutdown.fail_if_stopping()  // It may have been the shutdown that cut the call short.
          "ERR unavailable"
        }
      }
    }

    connection.send("{reply}\n")
  }
}

// The listener calls this when a connection ends, unless handle_connection returned normally.
pub fn send_goodbye(socket: net.Conn, reason: listener.EndReason) {
  match reason {
    :full => _ = Net.write(socket, "ERR busy\n")
    :too_long => _ = Net.write(socket, "ERR long\n")
    :draining => _ = Net.write(socket, "ERR stopping\n")
    :idle | :stopped(_) | :closed | :aborted => {}
  }
}
