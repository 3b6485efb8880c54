// Runs commands and queries on the saved state, one at a time. Each call returns only once all that
// it changed or saw is on disk.
import error
import server/state_machine
import ./lobby { Lobby }
import ./memory
import ./office { Listing, Refusal, Report }
import ./request { Caseworker, ConnectionId, Name, Number, Request, Track }
import ./state { Command, Finding, Query, State }

const mismatch = "a reply matches its call"

pub shared port Engine = state_machine.Machine<State, Command, Query, Request, Refusal, Finding>

pub type Call = state_machine.Call<Command, Query>
type Reply = state_machine.Reply<Request, Refusal, Finding>

// Loads the state from `folder`, and keeps it for as long as `serve` runs.
pub fn run(folder: Path, serve: concurrent fn() fails error.Error) {
  state_machine.run(
    Engine,
    folder,
    State.new,
    state_machine.Config<Command> { may_grow: memory.may_grow },
    (state, command) => state.execute(command),
    (state, query) => state.look_up(query),
    serve,
  )
}

pub fn execute(command: Command) -> Request {
  memory.fail_if_short(command, Lobby.latest_lengths())
  match call_all([:execute(command)])[0] {
    :answered(request) => request
    :refused(refusal) => fail refusal
    :failed(failure) => fail failure
    :looked_up(_) => panic(mismatch)
  }
}

pub fn find_request(number: Number) -> Request {
  :request(found) = look_up(:request(number)) else panic(mismatch)
  found else fail Refusal.missing
}

pub fn report(track: Track) -> Report {
  :report(found) = look_up(:report(track)) else panic(mismatch)
  found
}

pub fn list_held(track: Track, after: Number) -> Listing {
  :held(found) = look_up(:held(track, after)) else panic(mismatch)
  found
}

pub fn caseload_size(caseworker: Caseworker) -> Size {
  :caseload_size(found) = look_up(:caseload_size(caseworker)) else panic(mismatch)
  found
}

pub fn caseload(name: Name) -> List<Number> {
  :caseload(found) = look_up(:caseload(name)) else panic(mismatch)
  found
}

pub fn unnamed_holds() -> Map<ConnectionId, Number> {
  :unnamed_holds(found) = look_up(:unnamed_holds) else panic(mismatch)
  found
}

fn look_up(query: Query) -> Finding {
  match call_all([:look_up(query)])[0] {
    :looked_up(finding) => finding
    :failed(failure) => fail failure
    :answered(_) | :refused(_) => panic(mismatch)
  }
}

// Every trip to the engine also brings the queues' lengths back to the lobby. So the waiters know
// of a request before anyone is told that it's queued. Only a sweep should call this from outside,
// since it skips the check for short memory.
pub fn call_all(calls: [Call]) -> List<Reply> {
  var replies = state_machine.call_all(Engine, calls + [:look_up(:lengths)])
  if replies.pop() is some(:looked_up(:lengths(lengths))) { Lobby.note_lengths(lengths) }
  replies
}
