// The state that's saved, and the commands and queries that reach it. A restart runs the logged
// commands again, so nothing here may depend on the clock or on a connection. A panic here would
// end the whole server.
must only panic explicitly

import bytes { Bytes }
import time { Date }
import server/state_machine
import ./office { Office, Refusal, Report }
import ./request { Caseworker, Intake, Number, Request, Track }

pub type State { office: Office = Office(), commands_run: Int = 0 }

// The queues' lengths. `commands_run` tells which of two readings is the later.
pub data Lengths { simple: Size = 0, complex: Size = 0, commands_run: Int = 0 }

pub type Command =
  | enter(Intake)
  | perfect(Number, Date)
  | expedite(Number)
  | take_next(Caseworker, Track)
  | finish(Caseworker, Number)
  | hand_back(Caseworker, Number)

pub Command is Bytes

pub type Query = request(Number) | report(Track) | is_holding(Caseworker) | holds | lengths

pub type Finding =
  | request(Request?)
  | report(Report)
  | is_holding(Bool)
  | holds(Map<Caseworker, Number>)
  | lengths(Lengths)

pub type Row = commands_run(Int) | request(Request)
pub Row is Bytes

pub State is state_machine.InRows {
  Row = Row

  fn each_row(self, save: fn(take Row)) {
    save(:commands_run(@commands_run))
    for _, request in @office.requests { save(:request(request)) }
  }

  fn restore(edit self, row: Row) {
    match row {
      :commands_run(count) => @commands_run = count
      :request(request) => @office.restore(request)
    }
  }
}

pub fn State.new() -> State { State {} }

// Returns the request that the command changed, as it now is.
pub fn State.execute(edit self, command: Command) -> Request fails Refusal {
  @commands_run += 1
  match command {
    :enter(intake) => @office.enter(intake)
    :perfect(number, date) => @office.perfect(number, date)
    :expedite(number) => @office.expedite(number)
    :take_next(caseworker, track) => @office.take_next(caseworker, track)
    :finish(caseworker, number) => @office.finish(caseworker, number)
    :hand_back(caseworker, number) => @office.hand_back(caseworker, number)
  }
}

pub fn State.look_up(self, query: Query) -> Finding {
  match query {
    :request(number) => :request(@office.requests.get(number))
    :report(track) => :report(@office.report(track))
    :is_holding(caseworker) => :is_holding(@office.holds.has(caseworker))
    :holds => :holds(@office.holds)
    :lengths => :lengths(Lengths {
      simple: @office.length(:simple),
      complex: @office.length(:complex),
      commands_run: @commands_run,
    })
  }
}
