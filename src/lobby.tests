import uuid { Uuid }

const ann = ConnectionId(Uuid { high: 0, low: 1 })

// Ann is connected, and the sweep that a start calls for is done.
fn open_lobby() -> LobbyState {
  var lobby = LobbyState()
  lobby.begin_sweep()
  lobby.end_sweep(true)
  lobby.arrive(ann)
  lobby
}

test "a reading that arrives late doesn't hide a request from the waiters" {
  var lobby = LobbyState()
  lobby.note_lengths(Lengths { simple: 1, complex: 2, commands_run: 5 })
  lobby.note_lengths(Lengths { simple: 0, complex: 2, commands_run: 4 })
  expect lobby.available(:simple) == 1 and lobby.available(:complex) == 2
}

test "a taker who leaves during a sweep needs another, even if that one was routine" {
  var lobby = if each(true, false) { open_lobby() } else { LobbyState() }
  lobby.note_taker(ann)
  lobby.begin_sweep()
  lobby.depart(ann)
  lobby.end_sweep(true)
  expect lobby.sweep_status() is :due
}

test "nobody is held up by a routine sweep, or when someone leaves who never took" {
  var lobby = open_lobby()
  lobby.depart(ann)
  lobby.begin_sweep()
  expect lobby.sweep_status() is :done
  lobby.end_sweep(false)
  expect lobby.sweep_status() is :done
}
