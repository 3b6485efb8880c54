// Runs commands and queries on the saved state, one at a time. Each call returns only once all that
// it changed or saw is on disk.
import error
import server/config
import server/state_machine
import ./caseloads
import ./headroom
import ./lobby { Lobby }
import ./office { Listing, Refusal, Report }
import ./queue
import ./request { Caseworker, ConnectionId, Name, Number, Request, Track }
import ./state { Command, Finding, Lengths, Query, State, may_grow }

const mismatch = "a reply matches its call"

const assured_holds = 1_000  // Full memory refuses no TAKE until this many requests are held.

pub shared port Engine = state_machine.Machine<State, Command, Query, Request, Refusal, Finding>

pub type Call = state_machine.Call<Command, Query>
type Reply = state_machine.Reply<Request, Refusal, Finding>

// Loads the state from `folder`, and keeps it for as long as `serve` runs.
pub fn run(folder: Path, serve: concurrent fn() fails error.Error) {
  state_machine.run(
    Engine,
    folder,
    State.new,
    state_machine.Config<Command> { may_grow },
    (state, command) => state.execute(command),
    (state, query) => state.look_up(query),
    serve,
  )
}

pub fn execute(command: Command) -> Request {
  lengths = Lobby.latest_lengths()
  if needs_room(command, lengths.held) and not config.has_memory_for_growth(room_to_keep(lengths)) {
    fail error.unavailable("memory is full")
  }

  // After a start with a lower limit, the room that was kept may not be there. Only finishing is
  // sure to take none.
  if command is not :finish(_, _) and not headroom.is_enough_to_answer() {
    fail error.unavailable("there's only enough memory left to answer")
  }

  match call_all([:execute(command)])[0] {
    :answered(request) => request
    :refused(refusal) => fail refusal
    :failed(failure) => fail failure
    :looked_up(_) => panic(mismatch)
  }
}

// Unnamed holds are as few as the connections, but nothing else limits the named ones.
fn needs_room(command: Command, held: Int) -> Bool {
  claim result == match command {
    :enter(_) | :perfect(_, _) => true
    :take_next(hold, _) => hold.caseworker is :named(_) and held >= 1_000
    :expedite(_) | :finish(_, _) | :hand_back(_, _) | :release(_, _) | :correct(_, _, _) => false
  }

  :take_next(hold, _) = command else return may_grow(command)
  hold.caseworker is :named(_) and held >= assured_holds
}

// The memory that's owed to commands which are never refused. Each queued request may be moved, by
// EXPEDITE or CORRECT. Each held one may get a place again, which takes no more, and then move too.
fn room_to_keep(lengths: Lengths) -> Int {
  places = lengths.simple + lengths.complex + 2 * lengths.held
  places * queue.bytes_to_move + max(assured_holds - lengths.held, 0) * caseloads.bytes_to_hold
}

pub fn find_request(number: Number) -> Request {
  :request(found) = look_up(:request(number)) else panic(mismatch)
  found else fail Refusal.missing
}

pub fn report(track: Track) -> Report {
  :report(found) = look_up(:report(track)) else panic(mismatch)
  found
}

pub fn list_held(track: Track, after: Number) -> Listing {
  :held(found) = look_up(:held(track, after)) else panic(mismatch)
  found
}

pub fn count_held(caseworker: Caseworker) -> Size {
  :count_held(found) = look_up(:count_held(caseworker)) else panic(mismatch)
  found
}

pub fn caseload(name: Name) -> List<Number> {
  :caseload(found) = look_up(:caseload(name)) else panic(mismatch)
  found
}

pub fn unnamed_holds() -> Map<ConnectionId, Number> {
  :unnamed_holds(found) = look_up(:unnamed_holds) else panic(mismatch)
  found
}

fn look_up(query: Query) -> Finding {
  match call_all([:look_up(query)])[0] {
    :looked_up(finding) => finding
    :failed(failure) => fail failure
    :answered(_) | :refused(_) => panic(mismatch)
  }
}

// Every trip to the engine also brings the queues' lengths back to the lobby. So the waiters know
// of a request before anyone is told that it's queued.
pub fn call_all(calls: [Call]) -> List<Reply> {
  var replies = state_machine.call_all(Engine, calls + [:look_up(:lengths)])
  if replies.pop() is some(:looked_up(:lengths(lengths))) { Lobby.note_lengths(lengths) }
  replies
}
