// Who is connected, and who is waiting for a request. None of this is saved, since no connection
// outlasts a restart.
must only panic explicitly

import tasks
import uuid
import server/waiters { Waiters }
import ./request { Caseworker, Track }
import ./state { Lengths }

const departure = tasks.Notify.new()

pub shared port Lobby = Room {
  arrive,
  depart,
  is_present,
  has_departure,
  clear_departure,
  note_lengths,
  answer_waiter,
}

pub type Room {
  present: Set<Caseworker> = Set(),
  someone_left: Bool = false,
  waiting: Waiters = Waiters.new(),  // Each track's name is the key of its line.

  // A waiter can't ask the engine whether its turn has come, since that would wait. So this is the
  // latest that the engine has said. It decides only who tries to take, and not what they get.
  lengths: Lengths = Lengths {},
}

pub fn Room.new() -> Room { Room {} }

// ## Waiting

fn Room.note_lengths(edit self, lengths: Lengths) {
  // The engine's callers may resume in any order.
  if lengths.commands_run < @lengths.commands_run { return }
  @lengths = lengths
  for track in Track.all { @waiting.wake(track.name, @available(track)) }
}

fn Room.answer_waiter(edit self, track: Track, query: waiters.Query) -> waiters.Reply {
  available = @available(track)
  @waiting.answer(query, _ => available)
}

fn Room.available(self, track: Track) -> Size {
  match track {
    :simple => @lengths.simple
    :complex => @lengths.complex
  }
}

// ## Coming and going

fn Room.arrive(edit self, caseworker: Caseworker) { @present.add(caseworker) }

fn Room.depart(edit self, caseworker: Caseworker) {
  @present.swap_remove(caseworker)
  @someone_left = true
  departure.wake_all()
}

fn Room.is_present(self, caseworker: Caseworker) -> Bool { @present.has(caseworker) }

fn Room.has_departure(self) -> Bool { @someone_left }

fn Room.clear_departure(edit self) { @someone_left = false }

// However a connection ends, even in a panic, its Visit is dropped, and that runs the cleanup.
pub unique type Visit { pub readonly caseworker: Caseworker } cleanup Lobby.depart(caseworker)

pub fn begin_visit() -> Visit {
  visit = Visit { caseworker: Caseworker(uuid.v4(Random.bytes(16))) }
  Lobby.arrive(visit.caseworker)
  visit
}

// Waits until someone has left since the last call, or until the time is up.
pub fn wait_for_departure(timeout: Duration) {
  _ = departure.wait_until(timeout, () => Lobby.has_departure())
  Lobby.clear_departure()
}
