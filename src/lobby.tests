import uuid { Uuid }

const ann = ConnectionId(Uuid { high: 0, low: 1 })

// Ann is connected, and the sweep that a start calls for is done.
fn open_room() -> Room {
  var room = Room()
  room.begin_sweep()
  room.end_sweep(true)
  room.arrive(ann)
  room
}

test "a reading that arrives late doesn't hide a request from the waiters" {
  var room = Room()
  room.note_lengths(Lengths { simple: 1, complex: 2, commands_run: 5 })
  room.note_lengths(Lengths { simple: 0, complex: 2, commands_run: 4 })
  expect room.available(:simple) == 1 and room.available(:complex) == 2
}

test "a taker who leaves during a sweep needs another, even if that one was routine" {
  var room = if each(true, false) { open_room() } else { Room() }
  room.note_taker(ann)
  room.begin_sweep()
  room.depart(ann)
  room.end_sweep(true)
  expect room.sweep_status() is :due
}

test "nobody is held up by a routine sweep, or when someone leaves who never took" {
  var room = open_room()
  room.depart(ann)
  room.begin_sweep()
  expect room.sweep_status() is :done
  room.end_sweep(false)
  expect room.sweep_status() is :done
}
