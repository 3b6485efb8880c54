// Who is connected, who is waiting for a request, and whether one may have been abandoned. None of
// this is saved, since no connection outlasts a restart.
must only panic explicitly

import error
import tasks
import uuid
import server/waiters
import ./lineup { Lineups }
import ./request { ConnectionId, Track }
import ./state { Lengths }

const sweep_changed = tasks.Notify.new()

pub shared port Lobby = LobbyState {
  arrive,
  depart,
  is_present,
  note_taker,
  sweep_status,
  begin_sweep,
  end_sweep,
  retry_sweep,
  note_lengths,
  latest_lengths,
  enter_doorway,
  leave_doorway,
  is_turn_of,
  has_spare_request,
  answer_waiter,
}

// A sweep returns every abandoned request to its queue. Nothing may be taken unless it's done.
pub type SweepStatus = due | running | failed | done

pub type LobbyState {
  present: Set<ConnectionId> = Set(),

  // Those present who have ever tried to take a request without a name, and so may abandon one.
  // Nobody joins them while a sweep is owed, so no stream of departures can keep caseworkers
  // waiting for good.
  takers: Set<ConnectionId> = Set(),
  sweep: SweepStatus = :due,  // All of the last run's holders have gone.
  lineups: Lineups = Lineups(),

  // A waiter can't ask the engine whether its turn has come, since that would wait. So this is the
  // latest that the engine has said. It decides who tries to take, but never what they get.
  lengths: Lengths = Lengths {},
}
  // A sweep takes requests from those who aren't present, so nobody drops out except by leaving.
  claim every method except [depart] {
    every connection in old @present { @present.has(connection) }
  }

  // No taker leaves without a sweep coming due.
  claim every method {
    every connection in old @takers { @takers.has(connection) or @sweep is :due }
  }

  // Only a sweep's end lets caseworkers take again, and only a sweep that began since it came due.
  claim every method except [end_sweep] {
    if @sweep is :done { old @sweep is :done }
  }
  claim every method except [begin_sweep] {
    if @sweep is :running { old @sweep is :running }
  }

  // The waiters never go by an earlier reading than one that they've had.
  claim every method { @lengths.commands_run >= old @lengths.commands_run }

pub fn LobbyState.new() -> LobbyState {
  claim result.sweep is :due

  LobbyState {}
}

// ## Waiting

fn LobbyState.note_lengths(edit self, lengths: Lengths) {
  claim @lengths
    == if lengths.commands_run >= old @lengths.commands_run { lengths } else { old @lengths }

  // The engine's callers may resume in any order.
  if lengths.commands_run < @lengths.commands_run { return }
  @lengths = lengths
  for track in Track.all { @lineups.of(track).wake(@available(track)) }
}

fn LobbyState.latest_lengths(self) -> Lengths { @lengths }

fn LobbyState.enter_doorway(edit self, connection: ConnectionId, track: Track) {
  @lineups.of(track).enter_doorway(connection)
}

fn LobbyState.leave_doorway(edit self, connection: ConnectionId, track: Track) {
  @lineups.of(track).leave_doorway(connection)
}

fn LobbyState.is_turn_of(self, connection: ConnectionId, track: Track) -> Bool {
  @lineups.of(track).is_turn_of(connection, @available(track))
}

fn LobbyState.has_spare_request(self, track: Track) -> Bool {
  @lineups.of(track).has_spare(1, @available(track))
}

fn LobbyState.answer_waiter(edit self, track: Track, query: waiters.Query) -> waiters.Reply {
  @lineups.of(track).answer(query, @available(track))
}

fn LobbyState.available(self, track: Track) -> Size {
  match track {
    :simple => @lengths.simple
    :complex => @lengths.complex
  }
}

// A place in a track's doorway, which is kept until this is dropped.
pub unique type Ticket { connection: ConnectionId, track: Track }
  cleanup Lobby.leave_doorway(connection, track)

pub fn take_ticket(connection: ConnectionId, track: Track) -> Ticket {
  ticket = Ticket { connection, track }
  Lobby.enter_doorway(connection, track)
  ticket
}

pub fn Ticket.wait_for_turn(self) {
  _ = lineup.turn_of(@connection).wait_until(forever, () => Lobby.is_turn_of(@connection, @track))
}

// ## Coming and going

fn LobbyState.arrive(edit self, connection: ConnectionId) {
  claim @present.has(connection)

  @present.add(connection)
}

fn LobbyState.note_taker(edit self, connection: ConnectionId) {
  claim @takers.has(connection)

  @takers.add(connection)
}

fn LobbyState.depart(edit self, connection: ConnectionId) {
  claim not @present.has(connection) and not @takers.has(connection)
  claim every other in old @present { other == connection or @present.has(other) }

  @present.swap_remove(connection)
  if @takers.swap_remove(connection) { set_status(edit @sweep, :due) }
}

fn LobbyState.is_present(self, connection: ConnectionId) -> Bool { @present.has(connection) }

// However a connection ends, even in a panic, its Visit is dropped, and that runs the cleanup.
pub unique type Visit { pub readonly connection: ConnectionId } cleanup Lobby.depart(connection)

pub fn begin_visit() -> Visit {
  visit = Visit { connection: ConnectionId(uuid.v4(Random.bytes(16))) }
  Lobby.arrive(visit.connection)
  visit
}

// ## Sweeps

fn LobbyState.sweep_status(self) -> SweepStatus {
  claim result == @sweep

  @sweep
}

// A routine sweep, which no departure called for, holds nobody up.
fn LobbyState.begin_sweep(edit self) {
  if @sweep is not :done { set_status(edit @sweep, :running) }
}

// If a taker left partway through, the sweep may have missed their request, so another stays due.
fn LobbyState.end_sweep(edit self, is_saved: Bool) {
  claim (@sweep is :done) == (old @sweep is :done or (old @sweep is :running and is_saved))

  if @sweep is :running {
    set_status(edit @sweep, if is_saved { :done } else { :failed })
  }
}

fn LobbyState.retry_sweep(edit self) {
  if @sweep is :failed { set_status(edit @sweep, :due) }
}

fn set_status(edit sweep: SweepStatus, status: SweepStatus) {
  sweep = status
  sweep_changed.wake_all()
}

pub fn wait_until_sweep_is_due(timeout: Duration) {
  _ = sweep_changed.wait_until(timeout, () => Lobby.sweep_status() is :due)
}

// Waits until each request whose holder has gone is back in its queue, and fails if one can't be.
pub fn wait_for_sweep() {
  Lobby.retry_sweep()  // The disk may have recovered since the last one failed.
  _ = sweep_changed.wait_until(forever, () => Lobby.sweep_status() is :done | :failed)
  if Lobby.sweep_status() is not :done {
    fail error.unavailable("an abandoned request can't be returned to its queue")
  }
}
