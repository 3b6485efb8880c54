// The state that's saved, and the commands and queries that reach it. A restart runs the logged
// commands again, so nothing here may depend on the clock or on a connection. A panic here would
// end the whole server.
must only panic explicitly

import bytes { Bytes }
import time { Date }
import server/state_machine
import ./office { Office, Refusal, Report }
import ./request { Caseworker, Intake, Number, Request, Track }

pub type State { office: Office = Office() }

pub type Command =
  | enter(Intake)
  | perfect(Number, Date)
  | expedite(Number)
  | take_next(Caseworker, Track)
  | finish(Caseworker, Number)
  | hand_back(Caseworker, Number)

pub Command is Bytes

pub type Query = request(Number) | report(Track) | holds
pub type Finding = request(Request?) | report(Report) | holds(Map<Caseworker, Number>)

pub type Row = request(Request)
pub Row is Bytes

pub State is state_machine.InRows {
  Row = Row

  fn each_row(self, save: fn(take Row)) {
    for _, request in @office.requests { save(:request(request)) }
  }

  fn restore(edit self, row: Row) {
    match row {
      :request(request) => @office.restore(request)
    }
  }
}

pub fn State.new() -> State { State {} }

// Returns the request that the command changed, as it now is.
pub fn State.execute(edit self, command: Command) -> Request fails Refusal {
  match command {
    :enter(intake) => @office.enter(intake)
    :perfect(number, date) => @office.perfect(number, date)
    :expedite(number) => @office.expedite(number)
    :take_next(caseworker, track) => @office.take_next(caseworker, track)
    :finish(caseworker, number) => @office.finish(caseworker, number)
    :hand_back(caseworker, number) => @office.hand_back(caseworker, number)
  }
}

pub fn State.look_up(self, query: Query) -> Finding {
  match query {
    :request(number) => :request(@office.requests.get(number))
    :report(track) => :report(@office.report(track))
    :holds => :holds(@office.holds)
  }
}
