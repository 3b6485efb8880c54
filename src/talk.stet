// Handles one connection: it reads each line, carries it out, and sends one line in reply.
import error
import net
import tasks
import time { Date }
import zone { Zone }
import server/listener
import ./calendar
import ./engine
import ./keepalive
import ./lobby { Lobby }
import ./office { Refusal }
import ./protocol { BadLine }
import ./request { Name, Request, Sender }
import ./shutdown
import ./taking

const max_line_size = 4_096

// How often to check whether a silent caseworker still holds a request.
const recheck_interval = 1m

pub const options: listener.Options = listener.Options {
  idle_timeout: 30m,
  read_timeout: 1m,
  shutdown_timeout: shutdown.timeout,
  files_per_connection: 0,

  // The listener shares half of the memory among its connections, but the requests may fill 70% of
  // it. So this is well over the 200 KB that one can use, and what's left is enough for them all.
  memory_per_connection: 512 << 10,
  limits: tasks.Limits { cpu: :per_slice(10s), memory: 1 << 20 },
}

pub fn handle_connection(edit connection: listener.Connection, time_zone: Zone) {
  // Nothing is taken while a sweep is owed, or by someone unnamed whose leaving wouldn't call for
  // one.
  claim before engine.execute(command) {
    if command is :take_next(hold, _) {
      last Lobby.sweep_status() returned :done
        and if hold.caseworker is :unnamed(taker) { Lobby.note_taker(taker) called }
    }
  }

  // Nor is anything taken for a connection that was last found broken, as a dead machine's is.
  claim before engine.execute(command) {
    if command is :take_next(_, _) { last Net.peek(_) returned state and state is not :broken }
  }

  // No change is begun unless it last found that the server wasn't stopping.
  claim before engine.execute(_) { last listener.is_stopping() returned false }

  // Once it has said OK, the only refusal that makes it hang up is a change that's in doubt.
  claim if succeeds {
    respond never returned _ or any respond failed problem {
      problem is error.Error(failure) and not failure.had_no_effect()
    }
  }

  visit = lobby.begin_visit()
  var sender = Sender { connection: visit.connection }
  var has_had_ok = false
  loop {
    connection.mark_idle()  // A shutdown doesn't wait for a connection that is between requests.
    line = next_line(edit connection, sender)
    shutdown.fail_if_stopping()
    today = calendar.today(time_zone)
    reply = {
      confirmation = respond(edit connection, edit sender, line, today, time_zone)
      has_had_ok = true
      confirmation
    } catch e {
      match e {
        // The client may be speaking another protocol, so its later lines mustn't run as commands.
        BadLine(:unknown) if not has_had_ok => return connection.send("ERR unknown\n")
        BadLine(reason) => "ERR {reason.name}"
        Refusal(reason) => "ERR {reason.name}"
        listener.EndReason(reason) => fail reason
        error.Error(failure) => {
          Log.line("the saved state is unavailable: {failure}")
          if not failure.had_no_effect() { return connection.send("ERR unconfirmed\n") }
          shutdown.fail_if_stopping()  // It may have been the shutdown that cut the call short.
          "ERR unavailable"
        }
      }
    }

    connection.send("{reply}\n")
  }
}

// A caseworker may be silent for days while they work, even partway through a line, and TCP drops a
// dead peer. So silence only counts while they hold nothing, which a supervisor or a namesake can
// change.
fn next_line(edit connection: listener.Connection, sender: Sender) -> List<u8> {
  var silence = 0s, typed = List<u8>()
  loop {
    return read_line(edit connection, edit typed) catch :idle {
      if may_be_holding(sender) {
        silence = 0s
        continue
      }

      is_mid_line = typed.size + connection.buffered_size() > 0
      silence += connection.idle_timeout
      if is_mid_line or silence >= options.idle_timeout { fail listener.EndReason.idle }
      continue
    }
  }
}

// When slots or memory are short, the listener drops clients that are slow partway through a line.
// So the start of a caseworker's line is moved to `typed`, which makes them look merely idle.
fn read_line(edit connection: listener.Connection, edit typed: List<u8>) -> List<u8> {
  if not is_caseworker(connection) { return connection.read_line(max_line_size) }

  loop {
    (piece, rest) = connection.buffered().cut('\n')
    is_whole = rest is not none
    typed.extend(piece)
    connection.skip(piece.size)

    line = typed.strip_suffix("\r") else typed
    if line.size > max_line_size { fail listener.EndReason.too_long }
    if is_whole {
      _ = connection.read_until('\n', 0)
      return line
    }

    connection.mark_idle()
    connection.fill_buffer()
  }
}

fn may_be_holding(sender: Sender) -> Bool {
  (engine.count_held(sender.caseworker()) > 0) catch _ { true }
}

fn respond(
  edit connection: listener.Connection,
  edit sender: Sender,
  line: [u8],
  today: Date,
  time_zone: Zone,
) -> Text {
  // A line that can't be parsed is refused for that reason, and never reaches the requests.
  claim every protocol.parse failed fault { fails BadLine(reason) and reason == fault }
  claim before engine.call_all(_) { protocol.parse returned _ }

  // No date before 1900 or after today is newly recorded.
  claim before engine.execute(command) {
    match command {
      :enter(intake) => is_credible(intake.received, today)
        and if intake.perfected is some(date) { is_credible(date, today) }
      :perfect(_, date) | :correct(_, _, date) => is_credible(date, today)
      :expedite(_) | :take_next(_, _) | :finish(_, _) | :hand_back(_, _) | :release(_, _) => true
    }
  }

  // A line takes, finishes and returns requests only for the caseworker who sent it.
  claim before engine.execute(command) {
    match command {
      :take_next(hold, _) => hold.caseworker == (old sender).caseworker()
      :finish(asker, _) | :hand_back(asker, _) => asker == old sender
      :enter(_) | :perfect(_, _) | :correct(_, _, _) | :expedite(_) | :release(_, _) => true
    }
  }

  // A connection keeps the first name that it's given, and a refusal gives it none.
  claim sender.connection == old sender.connection
  claim if fails or old sender.name is not none { sender.name == old sender.name }

  match protocol.parse(line, today) {
    :enter(intake) => confirm(engine.execute(:enter(intake)))
    :perfect(number, date) => confirm(engine.execute(:perfect(number, date)))
    :correct(number, field, date) => confirm(engine.execute(:correct(number, field, date)))
    :expedite(number) => confirm(engine.execute(:expedite(number)))
    :give_name(name) => {
      reply = give_name(edit sender, name)
      treat_as_caseworker(edit connection)
      reply
    }
    :take_next(track, timeout) => {
      request = taking.wait_to_take(edit connection, sender, track, timeout, time_zone)
      treat_as_caseworker(edit connection)
      confirm(request)
    }
    :finish(number) => confirm(engine.execute(:finish(sender, number)))
    :hand_back(number) => confirm(engine.execute(:hand_back(sender, number)))
    :show(number) => confirm(engine.find_request(number))
    :report(track) => "OK {protocol.describe_report(engine.report(track), today)}"
    :held(track, after) => "OK {protocol.describe_listing(engine.list_held(track, after))}"
    :release(number, name) => confirm(engine.execute(:release(number, name)))
  }
}

// From now on, this connection may have a request to lose.
fn treat_as_caseworker(edit connection: listener.Connection) {
  connection.idle_timeout = recheck_interval
  connection.write_timeout = keepalive.Patience.holding.limit
}

fn is_caseworker(connection: listener.Connection) -> Bool {
  connection.idle_timeout == recheck_interval
}

spec fn is_credible(date: Date, today: Date) -> Bool { date.year >= 1900 and date <= today }

fn give_name(edit sender: Sender, name: Name) -> Text {
  if sender.name is some(given) and given != name { fail Refusal.named }

  // Under a name, they could no longer finish a request that they took without one.
  if sender.name is none and engine.count_held(sender.caseworker()) > 0 { fail Refusal.holding }

  numbers = engine.caseload(name)
  sender.name = name
  "OK {protocol.describe_caseload(name, numbers)}"
}

fn confirm(request: Request) -> Text { "OK {protocol.describe(request)}" }

// The listener calls this when a connection ends, unless handle_connection returned normally.
pub fn send_goodbye(socket: net.Conn, reason: listener.EndReason) {
  match reason {
    :full => _ = Net.write(socket, "ERR busy\n")
    :too_long => _ = Net.write(socket, "ERR long\n")
    :draining => _ = Net.write(socket, "ERR stopping\n")
    :idle | :stopped(_) | :closed | :aborted => {}
  }
}
