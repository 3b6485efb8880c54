// The caseworkers who want a request from one track, in the order that they asked.
//
// A TAKE may have to wait for the disk before it knows whether to join the waiters, and such waits
// can end in any order. So it first takes a place in the *doorway*, which keeps the order
// meanwhile.
must only panic explicitly

import tasks
import server/waiters { Waiters }
import ./request { ConnectionId, Track }

pub const key = "lineup"  // Each Lineup has its own waiters, so one key does for all.

const turn_came = tasks.Notify.new()

pub type Lineup { doorway: List<ConnectionId> = [], waiting: Waiters = Waiters.new() }

pub type Lineups { simple: Lineup = Lineup {}, complex: Lineup = Lineup {} }

pub fn Lineups.new() -> Lineups { Lineups {} }

pub fn Lineups.of(self, track: Track) -> edit Lineup {
  match track {
    :simple => @simple
    :complex => @complex
  }
}

// ## The doorway

pub fn Lineup.enter_doorway(edit self, connection: ConnectionId) { @doorway.push(connection) }

pub fn Lineup.leave_doorway(edit self, connection: ConnectionId) {
  @doorway.retain(other => other != connection)
  if @doorway.first() is some(first) { turn_of(first).wake_all() }
}

// When there's a request for everyone, they needn't go one by one, and can share a save.
pub fn Lineup.is_turn_of(self, connection: ConnectionId, queued: Size) -> Bool {
  @doorway.first() == connection or @has_spare(@doorway.size, queued)
}

// Whether that many requests are left once each of the waiters has had one.
pub fn Lineup.has_spare(self, wanted: Size, queued: Size) -> Bool {
  queued >= wanted and queued - wanted >= @waiting.count()
}

// It's woken when that connection comes to the front of the doorway.
pub fn turn_of(connection: ConnectionId) -> tasks.Notify {
  turn_came.derive(Int.wrap(connection.value.low))
}

// ## The waiters

pub fn Lineup.wake(edit self, queued: Size) { @waiting.wake(key, queued) }

pub fn Lineup.answer(edit self, query: waiters.Query, queued: Size) -> waiters.Reply {
  @waiting.answer(query, _ => queued)
}
