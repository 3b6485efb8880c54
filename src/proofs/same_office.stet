// Proves that an office's requests decide all else in it, so a snapshot need only save those.
part of office

// Whether two offices agree in all that they hold. The order of a Map's entries doesn't count.
pub spec fn Office.is_same_as(self, other: Office) -> Bool {
  @requests == other.requests
    and (every caseworker: Caseworker, number: Number {
      @caseloads.has(caseworker, number) == other.caseloads.has(caseworker, number)
    })
    and (every track: Track, number: Number {
      @roster(track).has(number) == other.roster(track).has(number)
    })
    and @last_number == other.last_number
    and every track: Track, place: Place {
      @queue(track).has(place) == other.queue(track).has(place)
    }
}

pub proof fn requests_decide_all(a: Office, b: Office) {
  require a.requests == b.requests
  claim a.is_same_as(b)

  prove a.last_number == b.last_number
  prove every track: Track, place: Place {
    a.queue(track).has(place) == b.queue(track).has(place)
  } by {
    queued_in_both(a, b, track, place)
    queued_in_both(b, a, track, place)
  }

  prove every caseworker: Caseworker, number: Number {
    a.caseloads.has(caseworker, number) == b.caseloads.has(caseworker, number)
  } by {
    held_by_in_both(a, b, caseworker, number)  // Neither has a hold that the other lacks.
    held_by_in_both(b, a, caseworker, number)
  }

  prove every track: Track, number: Number {
    a.roster(track).has(number) == b.roster(track).has(number)
  } by {
    listed_in_both(a, b, track, number)
    listed_in_both(b, a, track, number)
  }
}

proof fn held_by_in_both(a: Office, b: Office, caseworker: Caseworker, number: Number) {
  require a.requests == b.requests
  claim if a.caseloads.has(caseworker, number) { b.caseloads.has(caseworker, number) }

  if a.caseloads.has(caseworker, number) {
    prove a.requests.has(number)
    prove b.requests[number] == a.requests[number]
  }
}

proof fn listed_in_both(a: Office, b: Office, track: Track, number: Number) {
  require a.requests == b.requests
  claim if a.roster(track).has(number) { b.roster(track).has(number) }

  if a.roster(track).has(number) {
    prove a.requests.has(number)
    prove b.requests[number] == a.requests[number]
  }
}

proof fn queued_in_both(a: Office, b: Office, track: Track, place: Place) {
  require a.requests == b.requests
  claim if a.queue(track).has(place) { b.queue(track).has(place) }

  if a.queue(track).has(place) {
    prove a.requests.has(place.number)
    spec request = b.requests[place.number]
    prove request == a.requests[place.number]
  }
}
