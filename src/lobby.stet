// Who is connected. None of this is saved, since no connection outlasts a restart.
must only panic explicitly

import tasks
import uuid
import ./request { Caseworker }

const departure = tasks.Notify.new()

pub shared port Lobby = Room { arrive, depart, is_present, has_departure, clear_departure }

pub type Room { present: Set<Caseworker> = Set(), someone_left: Bool = false }

pub fn Room.new() -> Room { Room {} }

fn Room.arrive(edit self, caseworker: Caseworker) { @present.add(caseworker) }

fn Room.depart(edit self, caseworker: Caseworker) {
  @present.swap_remove(caseworker)
  @someone_left = true
  departure.wake_all()
}

fn Room.is_present(self, caseworker: Caseworker) -> Bool { @present.has(caseworker) }

fn Room.has_departure(self) -> Bool { @someone_left }

fn Room.clear_departure(edit self) { @someone_left = false }

// However a connection ends, even in a panic, its Visit is dropped, and that runs the cleanup.
pub unique type Visit { pub readonly caseworker: Caseworker } cleanup Lobby.depart(caseworker)

pub fn begin_visit() -> Visit {
  visit = Visit { caseworker: Caseworker(uuid.v4(Random.bytes(16))) }
  Lobby.arrive(visit.caseworker)
  visit
}

// Waits until someone has left since the last call, or until the time is up.
pub fn wait_for_departure(timeout: Duration) {
  _ = departure.wait_until(timeout, () => Lobby.has_departure())
  Lobby.clear_departure()
}
