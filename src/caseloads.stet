// The numbers of the requests that each caseworker holds.
must only panic explicitly

import sorted { SortedMap }
import ./request { Caseworker, ConnectionId, Name, Number }

// A hold takes the most memory when it's the only one under a long name: the Hold, two copies of
// the name, a Set, and entries here and in a roster, in blocks that may be half empty.
pub const bytes_to_hold = 500

pub type Caseloads {
  // These are kept apart, since each sweep copies them, and there's one for a connection at most.
  pub readonly unnamed: Map<ConnectionId, Number> = Map(),

  // There's no limit on names. A Map would double as it grew, which full memory can't afford.
  named: SortedMap<Name, Set<Number>> = SortedMap.new(),
}
  claim @named.is_valid()

pub fn Caseloads.new() -> Caseloads {
  claim every caseworker: Caseworker { result.count(caseworker) == 0 }
  claim every caseworker: Caseworker, number: Number { not result.has(caseworker, number) }

  Caseloads {}
}

pub spec fn Caseloads.has(self, caseworker: Caseworker, number: Number) -> Bool {
  match caseworker {
    :unnamed(connection) => @unnamed.get(connection) == number
    :named(name) => @named.get(name) is some(numbers) and numbers.has(number)
  }
}

pub fn Caseloads.count(self, caseworker: Caseworker) -> Size {
  match caseworker {
    :unnamed(connection) => if @unnamed.has(connection) { 1 } else { 0 }
    :named(name) => @named.get(name)?.size else 0
  }
}

pub fn Caseloads.of(self, name: Name) -> List<Number> {
  claim result.is_sorted() and result.size == @count(:named(name))
  claim every number: Number { result.has(number) == @has(:named(name), number) }

  numbers = @named.get(name) else return []
  numbers.keys().sorted()
}

pub fn Caseloads.add(edit self, caseworker: Caseworker, number: Number) {
  proved require not @has(caseworker, number) and @count(caseworker) < caseworker.limit()
  claim every other: Caseworker, held: Number {
    @has(other, held) == ((other, held) == (caseworker, number) or (old self).has(other, held))
  }

  claim every other: Caseworker {
    @count(other) == (old self).count(other) + (if other == caseworker { 1 } else { 0 })
  }

  match caseworker {
    :unnamed(connection) => @unnamed[connection] = number
    :named(name) => @named.get_or_insert(name, Set()).add(number)
  }
}

pub fn Caseloads.remove(edit self, caseworker: Caseworker, number: Number) {
  proved require @has(caseworker, number)
  claim every other: Caseworker, held: Number {
    @has(other, held) == ((other, held) != (caseworker, number) and (old self).has(other, held))
  }

  claim every other: Caseworker {
    @count(other) == (old self).count(other) - (if other == caseworker { 1 } else { 0 })
  }

  match caseworker {
    :unnamed(connection) => @unnamed.swap_remove(connection)
    :named(name) => {
      edit numbers = @named.get(name) else panic("they hold that request")
      numbers.swap_remove(number)

      // Otherwise each name that was ever used would take up memory.
      if numbers.is_empty() { _ = @named.remove(name) }
    }
  }
}
