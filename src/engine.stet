// Runs commands and queries on the saved state, one at a time. Each call returns only once all that
// it changed or saw is on disk.
import error
import server/state_machine
import ./office { Refusal, Report }
import ./request { Number, Request, Track }
import ./state { Command, Finding, Query, State }

const mismatch = "a finding matches its query"

pub shared port Engine = state_machine.Machine<State, Command, Query, Request, Refusal, Finding>

// Loads the state from `folder`, and keeps it for as long as `serve` runs.
pub fn run(folder: Path, serve: concurrent fn() fails error.Error) {
  state_machine.run(
    Engine,
    folder,
    State.new,
    state_machine.Config<Command> {},
    (state, command) => state.execute(command),
    (state, query) => state.look_up(query),
    serve,
  )
}

pub fn execute(command: Command) -> Request { state_machine.execute(Engine, command) }

pub fn find_request(number: Number) -> Request {
  :request(found) = look_up(:request(number)) else panic(mismatch)
  found else fail Refusal.missing
}

pub fn report(track: Track) -> Report {
  :report(found) = look_up(:report(track)) else panic(mismatch)
  found
}

fn look_up(query: Query) -> Finding { state_machine.look_up(Engine, query) }
