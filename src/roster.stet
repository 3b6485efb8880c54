// The numbers of one track's held requests, in order.
must only panic explicitly

import sorted { SortedMap }
import ./request { Number }

const page_size = 50

pub type Roster { numbers: SortedMap<Number, ()> = SortedMap.new() }
  claim @numbers.is_valid()

pub fn Roster.new() -> Roster {
  claim result.count() == 0 and every number: Number { not result.has(number) }

  Roster {}
}

pub spec fn Roster.has(self, number: Number) -> Bool { @numbers.has(number) }

pub fn Roster.count(self) -> Size { @numbers.size }

pub fn Roster.add(edit self, number: Number) {
  claim every other: Number { @has(other) == (other == number or (old self).has(other)) }
  claim @count() == (old self).count() + (if (old self).has(number) { 0 } else { 1 })

  _ = @numbers.put(number, ())
}

pub fn Roster.remove(edit self, number: Number) {
  claim every other: Number { @has(other) == (other != number and (old self).has(other)) }
  claim @count() == (old self).count() - (if (old self).has(number) { 1 } else { 0 })

  _ = @numbers.remove(number)
}

// Returns the first 50 numbers that are above `after`.
pub fn Roster.page(self, after: Number) -> List<Number> {
  claim result.size <= 50 and every i in 1..result.size { result[i - 1] < result[i] }
  claim every number in result { @has(number) and number > after }
  claim every number: Number {
    if @has(number) and number > after {
      result.has(number) or (result.size == 50 and number > result[49])
    }
  }

  above = @numbers.iter().greater_than(after)
  spec entries = above.entries()
  var page = List<Number>()
  for entry in above {
    invariant _rest.entries() == entries[page.size..]
    invariant every i in 0..page.size { page[i] == entries[i].key }

    if page.size == page_size { break }
    page.push(entry.key)
  }

  prove page.size == min(entries.size, 50)

  page
}
