// One track's queue, in the order that caseworkers take from it.
must only panic explicitly

import sorted { SortedMap }
import time { Date }
import ./request { Number }

// All that decides where a request stands. No two requests share a number, so none share a place.
pub data Place { is_expedited: Bool, perfected: Date, number: Number }

// The order in SPEC.md's own words. The code gets it from how the lanes are sorted.
pub spec fn is_ahead(a: Place, b: Place) -> Bool {
  if a.is_expedited != b.is_expedited { return a.is_expedited }
  if a.perfected != b.perfected { return a.perfected < b.perfected }
  a.number < b.number
}

pub proof fn order_is_total(a: Place, b: Place, c: Place) {
  claim if a.number != b.number { is_ahead(a, b) != is_ahead(b, a) }
  claim if is_ahead(a, b) and is_ahead(b, c) { is_ahead(a, c) }
}

// With a lane for each priority, both the next request and the oldest are at the front of one.
type Lane = SortedMap<(Date, Number), ()>

// A place that moves may free nothing in its old block. In the new one it takes 16 bytes of a block
// that may be half empty, and the allocator adds a little. Repacking keeps moves from adding up.
pub const bytes_to_move = 36

pub type Queue {
  expedited: Lane = SortedMap.new(),
  standard: Lane = SortedMap.new(),
  moves: Int = 0,  // Those since the lanes were last repacked.
}
  claim @expedited.is_valid() and @standard.is_valid()

pub fn Queue.new() -> Queue {
  claim result.length() == 0 and every place: Place { not result.has(place) }

  Queue {}
}

pub spec fn Queue.has(self, place: Place) -> Bool {
  key = (place.perfected, place.number)
  if place.is_expedited { @expedited.has(key) } else { @standard.has(key) }
}

pub fn Queue.length(self) -> Size { @expedited.size + @standard.size }

pub fn Queue.add(edit self, place: Place) {
  claim every other: Place { @has(other) == (other == place or (old self).has(other)) }
  claim @length() == (old self).length() + (if (old self).has(place) { 0 } else { 1 })

  edit lane = if place.is_expedited { @expedited } else { @standard }
  _ = lane.put((place.perfected, place.number), ())
}

pub fn Queue.remove(edit self, place: Place) {
  claim every other: Place { @has(other) == (other != place and (old self).has(other)) }
  claim @length() == (old self).length() - (if (old self).has(place) { 1 } else { 0 })

  edit lane = if place.is_expedited { @expedited } else { @standard }
  _ = lane.remove((place.perfected, place.number))
}

// A place that moves leaves a gap in its block, and a lane keeps blocks that are mostly gaps. A
// request can be corrected any number of times, so the gaps have to be closed now and then.
pub fn Queue.note_move(edit self) {
  claim every place: Place { @has(place) == (old self).has(place) }
  claim @length() == (old self).length()

  if @moves < @length() / 8 {
    @moves += 1
    return
  }

  @moves = 0
  repack(edit @expedited)
  repack(edit @standard)
}

// The old blocks are freed as the new ones fill, so this works on full memory.
fn repack(edit lane: Lane) {
  proved require lane.is_valid()
  claim lane.is_valid() and lane.size == old lane.size
  claim every key: (Date, Number) { lane.has(key) == (old lane).has(key) }

  var packed: Lane = SortedMap.new()
  while lane.pop_first() is some(entry) {
    invariant lane.is_valid() and packed.is_valid()
    invariant lane.size + packed.size == old lane.size
    invariant every other: (Date, Number) {
      (old lane).has(other) == (lane.has(other) or packed.has(other))
        and not (lane.has(other) and packed.has(other))
    }

    _ = packed.put(entry.key, ())
  }

  lane = packed
}

// Returns the place that's ahead of all the others.
pub fn Queue.first(self) -> Place? {
  claim if result is some(first) { @has(first) }
  claim every other: Place {
    if @has(other) {
      result is some(first) and (first == other or is_ahead(first, other))
    }
  }

  @front(true) else @front(false)
}

// Returns the first place of those with the earliest date, which may be behind expedited ones.
pub fn Queue.oldest(self) -> Place? {
  claim if result is some(oldest) { @has(oldest) }
  claim every other: Place {
    if @has(other) {
      result is some(oldest)
        and oldest.perfected <= other.perfected
        and not (oldest.perfected == other.perfected and is_ahead(other, oldest))
    }
  }

  expedited = @front(true) else return @front(false)
  standard = @front(false) else return expedited
  if standard.perfected < expedited.perfected { standard } else { expedited }
}

fn Queue.front(self, is_expedited: Bool) -> Place? {
  entry = try if is_expedited { @expedited.first() } else { @standard.first() }
  (perfected, number) = entry.key
  Place { is_expedited, perfected, number }
}
