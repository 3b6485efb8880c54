// Handles one connection: it reads each line, carries it out, and sends one line in reply.
import error
import net
import tasks
import time { Date }
import zone { Zone }
import server/listener
import ./calendar
import ./engine
import ./keepalive
import ./lines
import ./lobby { Lobby }
import ./office { Refusal }
import ./protocol { BadLine }
import ./request { Name, Request, Sender }
import ./session { Session }
import ./shutdown
import ./silence
import ./taking

pub const options: listener.Options = listener.Options {
  idle_timeout: silence.limit_between_lines,
  read_timeout: silence.limit_within_line,
  shutdown_timeout: shutdown.timeout,
  files_per_connection: 0,

  // The listener shares half of the memory among its connections, but the requests may fill 70% of
  // it. So this is well over the 200 KB that one can use, and what's left is enough for them all.
  memory_per_connection: 512 << 10,
  limits: tasks.Limits { cpu: :per_slice(10s), memory: 1 << 20 },
}

pub fn handle_connection(edit connection: listener.Connection, time_zone: Zone) {
  // Nothing is taken while a sweep is owed, or by someone unnamed whose leaving wouldn't call for
  // one.
  claim before engine.execute(command) {
    if command is :take_next(hold, _) {
      last Lobby.sweep_status() returned :done
        and if hold.caseworker is :unnamed(taker) { Lobby.note_taker(taker) called }
    }
  }

  // Nor is anything taken for a connection that was last found broken, as a dead machine's is.
  claim before engine.execute(command) {
    if command is :take_next(_, _) { last Net.peek(_) returned state and state is not :broken }
  }

  // No change is begun unless it last found that the server wasn't stopping.
  claim before engine.execute(_) { last listener.is_stopping() returned false }

  // Once it has said OK, the only refusal that makes it hang up is a change that's in doubt.
  claim if succeeds {
    respond never returned _ or any respond failed problem {
      problem is error.Error(failure) and not failure.had_no_effect()
    }
  }

  visit = lobby.begin_visit()
  var session = Session { sender: Sender { connection: visit.connection } }
  var has_had_ok = false
  loop {
    connection.mark_idle()  // A shutdown doesn't wait for a connection that is between requests.
    line = lines.next_line(edit connection, session)
    shutdown.fail_if_stopping()
    today = calendar.today(time_zone)
    reply = {
      confirmation = respond(edit connection, edit session, line, today, time_zone)
      has_had_ok = true
      confirmation
    } catch e {
      match e {
        // The client may be speaking another protocol, so its later lines mustn't run as commands.
        BadLine(:unknown) if not has_had_ok => return connection.send("ERR unknown\n")
        BadLine(reason) => "ERR {reason.name}"
        Refusal(reason) => "ERR {reason.name}"
        listener.EndReason(reason) => fail reason
        error.Error(failure) => {
          Log.line("the saved state is unavailable: {failure}")
          if not failure.had_no_effect() { return connection.send("ERR unconfirmed\n") }
          shutdown.fail_if_stopping()  // It may have been the shutdown that cut the call short.
          "ERR unavailable"
        }
      }
    }

    connection.send("{reply}\n")
  }
}

fn respond(
  edit connection: listener.Connection,
  edit session: Session,
  line: [u8],
  today: Date,
  time_zone: Zone,
) -> Text {
  // A line that can't be parsed is refused for that reason, and never reaches the requests.
  claim every protocol.parse failed fault { fails BadLine(reason) and reason == fault }
  claim before engine.call_all(_) { protocol.parse returned _ }

  // No date before 1900 or after today is newly recorded.
  claim before engine.execute(command) {
    match command {
      :enter(intake) => is_credible(intake.received, today)
        and if intake.perfected is some(date) { is_credible(date, today) }
      :perfect(_, date) | :correct(_, _, date) => is_credible(date, today)
      :expedite(_) | :take_next(_, _) | :finish(_, _) | :hand_back(_, _) | :release(_, _) => true
    }
  }

  // A line takes, finishes and returns requests only for the caseworker who sent it.
  claim before engine.execute(command) {
    match command {
      :take_next(hold, _) => hold.caseworker == (old session.sender).caseworker()
      :finish(asker, _) | :hand_back(asker, _) => asker == old session.sender
      :enter(_) | :perfect(_, _) | :correct(_, _, _) | :expedite(_) | :release(_, _) => true
    }
  }

  // A connection keeps the first name that it's given, and a refusal gives it none.
  claim session.sender.connection == old session.sender.connection
  claim if fails or old session.sender.name is not none {
    session.sender.name == old session.sender.name
  }

  match protocol.parse(line, today) {
    :enter(intake) => confirm(engine.execute(:enter(intake)))
    :perfect(number, date) => confirm(engine.execute(:perfect(number, date)))
    :correct(number, field, date) => confirm(engine.execute(:correct(number, field, date)))
    :expedite(number) => confirm(engine.execute(:expedite(number)))
    :give_name(name) => {
      reply = give_name(edit session.sender, name)
      treat_as_caseworker(edit connection, edit session)
      reply
    }
    :take_next(track, timeout) => {
      request = taking.wait_to_take(edit connection, session.sender, track, timeout, time_zone)
      treat_as_caseworker(edit connection, edit session)
      confirm(request)
    }
    :finish(number) => confirm(engine.execute(:finish(session.sender, number)))
    :hand_back(number) => confirm(engine.execute(:hand_back(session.sender, number)))
    :show(number) => confirm(engine.find_request(number))
    :report(track) => "OK {protocol.describe_report(engine.report(track), today)}"
    :held(track, after) => "OK {protocol.describe_listing(engine.list_held(track, after))}"
    :release(number, name) => confirm(engine.execute(:release(number, name)))
  }
}

fn treat_as_caseworker(edit connection: listener.Connection, edit session: Session) {
  session.role = :caseworker
  connection.write_timeout = keepalive.Patience.holding.limit
}

spec fn is_credible(date: Date, today: Date) -> Bool { date.year >= 1900 and date <= today }

fn give_name(edit sender: Sender, name: Name) -> Text {
  if sender.name is some(given) and given != name { fail Refusal.named }

  // Under a name, they could no longer finish a request that they took without one.
  if sender.name is none and engine.count_held(sender.caseworker()) > 0 { fail Refusal.holding }

  numbers = engine.caseload(name)
  sender.name = name
  "OK {protocol.describe_caseload(name, numbers)}"
}

fn confirm(request: Request) -> Text { "OK {protocol.describe(request)}" }

// The listener calls this when a connection ends, unless handle_connection returned normally.
pub fn send_goodbye(socket: net.Conn, reason: listener.EndReason) {
  match reason {
    :full => _ = Net.write(socket, "ERR busy\n")
    :too_long => _ = Net.write(socket, "ERR long\n")
    :draining => _ = Net.write(socket, "ERR stopping\n")
    :idle | :stopped(_) | :closed | :aborted => {}
  }
}
