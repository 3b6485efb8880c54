// Carries out one line's command, and words its OK.
import time { Date }
import zone { Zone }
import server/listener
import ./engine
import ./keepalive
import ./office { Refusal }
import ./protocol { BadLine }
import ./request { Name, Request, Sender }
import ./session { Session }
import ./taking

pub fn respond(
  edit connection: listener.Connection,
  edit session: Session,
  line: [u8],
  today: Date,
  time_zone: Zone,
) -> Text {
  // A line that can't be parsed is refused for that reason, and never reaches the requests.
  claim every protocol.parse failed fault { fails BadLine(reason) and reason == fault }
  claim before engine.call_all(_) { protocol.parse returned _ }

  // No date before 1900 or after today is newly recorded.
  claim before engine.execute(command) {
    match command {
      :enter(intake) => is_credible(intake.received, today)
        and if intake.perfected is some(date) { is_credible(date, today) }
      :perfect(_, date) | :correct(_, _, date) => is_credible(date, today)
      :expedite(_) | :take_next(_, _) | :finish(_, _) | :hand_back(_, _) | :release(_, _) => true
    }
  }

  // A line takes, finishes and returns requests only for the caseworker who sent it.
  claim before engine.execute(command) {
    match command {
      :take_next(hold, _) => hold.caseworker == (old session.sender).caseworker()
      :finish(asker, _) | :hand_back(asker, _) => asker == old session.sender
      :enter(_) | :perfect(_, _) | :correct(_, _, _) | :expedite(_) | :release(_, _) => true
    }
  }

  // A connection keeps the first name that it's given, and a refusal gives it none.
  claim session.sender.connection == old session.sender.connection
  claim if fails or old session.sender.name is not none {
    session.sender.name == old session.sender.name
  }

  match protocol.parse(line, today) {
    :enter(intake) => confirm(engine.execute(:enter(intake)))
    :perfect(number, date) => confirm(engine.execute(:perfect(number, date)))
    :correct(number, field, date) => confirm(engine.execute(:correct(number, field, date)))
    :expedite(number) => confirm(engine.execute(:expedite(number)))
    :give_name(name) => {
      reply = give_name(edit session.sender, name)
      treat_as_caseworker(edit connection, edit session)
      reply
    }
    :take_next(track, timeout) => {
      request = taking.wait_to_take(edit connection, session.sender, track, timeout, time_zone)
      treat_as_caseworker(edit connection, edit session)
      confirm(request)
    }
    :finish(number) => confirm(engine.execute(:finish(session.sender, number)))
    :hand_back(number) => confirm(engine.execute(:hand_back(session.sender, number)))
    :show(number) => confirm(engine.find_request(number))
    :report(track) => "OK {protocol.describe_report(engine.report(track), today)}"
    :held(track, after) => "OK {protocol.describe_listing(engine.list_held(track, after))}"
    :release(number, name) => confirm(engine.execute(:release(number, name)))
  }
}

spec fn is_credible(date: Date, today: Date) -> Bool { date.year >= 1900 and date <= today }

fn treat_as_caseworker(edit connection: listener.Connection, edit session: Session) {
  session.role = :caseworker
  connection.write_timeout = keepalive.Patience.holding.limit
}

fn give_name(edit sender: Sender, name: Name) -> Text {
  if sender.name is some(given) and given != name { fail Refusal.named }

  // Under a name, they could no longer finish a request that they took without one.
  if sender.name is none and engine.caseload_size(sender.caseworker()) > 0 { fail Refusal.holding }

  numbers = engine.caseload(name)
  sender.name = name
  "OK {protocol.describe_caseload(name, numbers)}"
}

fn confirm(request: Request) -> Text { "OK {protocol.describe(request)}" }
