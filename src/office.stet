// All of the office's requests, and the rules for changing them.
must only panic explicitly

part proofs/same_office

import time { Date }
import ./caseloads { Caseloads }
import ./queue { Place, Queue }
import ./request { Caseworker, DateField, Hold, Intake, Name, Number, Request, Track }
import ./roster { Roster }

pub type Refusal =
  | missing     // There's no request with that number.
  | early       // The request would be perfected before it was received.
  | perfected   // The request has been perfected already.
  | incomplete  // The request has no perfected date yet.
  | finished    // The request has been finished.
  | empty       // The track's queue is empty.
  | holding     // The caseworker already holds as many requests as they may.
  | named       // The connection has already given another name.
  | unheld      // The caseworker doesn't hold that request.

pub data Report { length: Size, oldest: Place? }

// How many requests are held in a track, and some of them.
pub data Listing { count: Size, page: List<(Number, Hold)> }

pub type Office {
  pub readonly requests: Map<Number, Request> = Map(),
  pub readonly caseloads: Caseloads = Caseloads(),
  last_number: Number = 0,
  simple: Queue = Queue(),
  complex: Queue = Queue(),
  held_simple: Roster = Roster(),
  held_complex: Roster = Roster(),
}
  claim every number, request in @requests { request.number == number and number <= @last_number }
  claim @last_number == 0 or @requests.has(@last_number)  // So a snapshot needn't save it.

  // Each queued request is at its own place in its own track's queue, and nothing else is queued.
  claim every _, request in @requests {
    if place_of(request) is some(place) { @queue(request.track()).has(place) }
  }
  claim every track: Track, place: Place {
    if @queue(track).has(place) {
      @requests.get(place.number) is some(request)
        and request.track() == track
        and place_of(request) == place
    }
  }
  claim every track: Track { @queue(track).length() == count_queued_in(@requests, track) }

  // A request's stage names its one holder, and `caseloads` is an index of those.
  claim every number, request in @requests {
    if request.holder() is some(caseworker) { @caseloads.has(caseworker, number) }
  }
  claim every caseworker: Caseworker, number: Number {
    if @caseloads.has(caseworker, number) { @requests.get(number)?.holder() == caseworker }
  }
  claim every caseworker: Caseworker {
    @caseloads.count(caseworker) == count_held_by(@requests, caseworker)
  }

  // Nobody holds more than ten requests, or more than one without a name.
  claim every caseworker: Caseworker {
    count_held_by(@requests, caseworker) <= most_for(caseworker)
  }

  // Each track's roster has just the requests that are held there.
  claim every number, request in @requests {
    if request.stage is :held(_) { @roster(request.track()).has(number) }
  }
  claim every track: Track, number: Number {
    if @roster(track).has(number) {
      @requests.get(number) is some(request) and request.is_held_in(track)
    }
  }
  claim every track: Track { @roster(track).count() == count_held_in(@requests, track) }

  // Whatever is done, no request is lost or comes to any harm.
  claim every pub method except [restore] {
    every number, was in old @requests {
      @requests.get(number) is some(now) and is_unharmed(was, now)
    }
  }

  // Only a correction changes a date that's been recorded.
  claim every pub method except [restore, correct] {
    every number, was in old @requests {
      @requests.get(number) is some(now) and keeps_dates(was, now)
    }
  }

pub fn Office.new() -> Office { Office {} }

// ## Clerks

pub fn Office.enter(edit self, intake: Intake) -> Request {
  // It's refused exactly when its dates are in the wrong order.
  claim fails == (intake.perfected is some(date) and date < intake.received)
  claim if fails { identical(self, old self) }

  // It records what the clerk gave, and queues the request if that includes a perfected date.
  claim if succeeds {
    (result.received, result.pages, result.offices)
        == (intake.received, intake.pages, intake.offices)
      and result.perfected == intake.perfected
      and result.subject == intake.subject
      and not result.is_expedited
      and (result.stage is :queued) == (intake.perfected is not none)
  }

  // It never takes another request's number.
  claim if succeeds {
    not (old @requests).has(result.number) and changed_only(old self, self, result)
  }

  Intake { received, perfected, pages, offices, subject } = intake
  if perfected is some(date) and date < received { fail Refusal.early }
  @store(Request {
    number: Number.of(@last_number + 1) else panic("memory runs out before the numbers do"),
    received,
    perfected,
    pages,
    offices,
    subject,
    stage: if perfected is none { :incomplete } else { :queued },
  })
}

// Records that the requester has supplied everything, which queues the request.
pub fn Office.perfect(edit self, number: Number, date: Date) -> Request {
  claim succeeds
    == ((old @requests).get(number) is some(was) and was.perfected is none and date >= was.received)
  claim if fails { identical(self, old self) }
  claim if succeeds {
    result == Request { ..(old @requests)[number], perfected: date, stage: :queued }
      and changed_only(old self, self, result)
  }

  request = @find(number)
  if request.perfected is not none { fail Refusal.perfected }
  if date < request.received { fail Refusal.early }
  @store(Request { ..request, perfected: date, stage: :queued })
}

pub fn Office.expedite(edit self, number: Number) -> Request {
  claim succeeds == ((old @requests).get(number) is some(was) and was.stage is not :finished)
  claim if fails { identical(self, old self) }
  claim if succeeds {
    result == Request { ..(old @requests)[number], is_expedited: true }
      and changed_only(old self, self, result)
  }

  request = @find(number)
  if request.stage is :finished { fail Refusal.finished }
  @store(Request { ..request, is_expedited: true })
}

// Replaces a mistyped date. The request keeps its stage, so a held one stays with its holder.
pub fn Office.correct(edit self, number: Number, field: DateField, date: Date) -> Request {
  claim succeeds
    == ((old @requests).get(number) is some(was) and was.stage is not :finished and match field {
      :received => if was.perfected is some(perfected) { date <= perfected }
      :perfected => was.perfected is not none and date >= was.received
    })

  claim if fails { identical(self, old self) }
  claim if succeeds {
    is_corrected((old @requests)[number], field, date, result)
      and changed_only(old self, self, result)
  }

  request = @find(number)
  if request.stage is :finished { fail Refusal.finished }
  match field {
    :received => {
      if request.perfected is some(perfected) and perfected < date { fail Refusal.early }
      @store(Request { ..request, received: date })
    }
    :perfected => {
      if request.perfected is none { fail Refusal.incomplete }
      if date < request.received { fail Refusal.early }
      @store(Request { ..request, perfected: date })
    }
  }
}

// ## Caseworkers

pub fn Office.is_under_limit(self, caseworker: Caseworker) -> Bool {
  claim result == (count_held_by(@requests, caseworker) < most_for(caseworker))

  @caseloads.count(caseworker) < caseworker.limit()
}

pub fn Office.take_next(edit self, hold: Hold, track: Track) -> Request {
  // A caseworker who's under their limit always gets a request if the track has one.
  claim succeeds
    == (count_held_by(old @requests, hold.caseworker) < most_for(hold.caseworker)
      and any _, request in old @requests { request.is_queued_in(track) })
  claim if fails { identical(self, old self) }
  claim if succeeds {
    (old @requests).get(result.number) is some(was)
      and was.is_queued_in(track)
      and result == Request { ..was, stage: :held(Box.of(hold)) }
      and changed_only(old self, self, result)
  }

  // Nobody jumps the queue: the request was ahead of all those that are left in its track.
  claim if succeeds {
    every _, other in @requests {
      if other.is_queued_in(track) { goes_before(result, other) }
    }
  }

  if not @is_under_limit(hold.caseworker) { fail Refusal.holding }
  first = @queue(track).first() else fail Refusal.empty
  prove every _, other in @requests {
    if other.is_queued_in(track) and other.number != first.number {
      goes_before(@requests[first.number], other)
    }
  }

  @store(Request { ..@requests[first.number], stage: :held(Box.of(hold)) })
}

pub fn Office.finish(edit self, caseworker: Caseworker, number: Number) -> Request {
  claim succeeds == ((old @requests).get(number)?.holder() == caseworker)
  claim if fails { identical(self, old self) }
  claim if succeeds {
    result == Request { ..(old @requests)[number], stage: :finished }
      and changed_only(old self, self, result)
  }

  @store(Request { ..@find_held(caseworker, number), stage: :finished })
}

// The request keeps all that decides its place, so it goes back to where it was.
pub fn Office.hand_back(edit self, caseworker: Caseworker, number: Number) -> Request {
  claim succeeds == ((old @requests).get(number)?.holder() == caseworker)
  claim if fails { identical(self, old self) }
  claim if succeeds {
    result == Request { ..(old @requests)[number], stage: :queued }
      and changed_only(old self, self, result)
  }

  @store(Request { ..@find_held(caseworker, number), stage: :queued })
}

fn Office.find_held(self, caseworker: Caseworker, number: Number) -> Request {
  request = @find(number)
  if request.holder() != caseworker { fail Refusal.unheld }
  request
}

// ## Supervisors

pub fn Office.length(self, track: Track) -> Size { @queue(track).length() }

pub fn Office.total_held(self) -> Int { @held_simple.count() + @held_complex.count() }

pub fn Office.report(self, track: Track) -> Report {
  claim result.length == count_queued_in(@requests, track)

  // The oldest is really in the queue, and nothing there was perfected earlier.
  claim if result.oldest is some(oldest) {
    @requests.get(oldest.number) is some(request)
      and request.is_queued_in(track)
      and request.perfected == oldest.perfected
  }

  claim every _, request in @requests {
    if request.is_queued_in(track) and request.perfected is some(perfected) {
      result.oldest is some(oldest) and oldest.perfected <= perfected
    }
  }

  // Of those that share its date, it's the one that would be taken first.
  claim if result.oldest is some(oldest) {
    every _, other in @requests {
      if other.is_queued_in(track) and other.perfected == oldest.perfected {
        not goes_before(other, @requests[oldest.number])
      }
    }
  }

  Report { length: @length(track), oldest: @queue(track).oldest() }
}

// Hands a request back for its holder, who has to have that name. None fits any unnamed holder.
pub fn Office.release(edit self, number: Number, name: Name?) -> Request {
  claim succeeds == ((old @requests).get(number) is some(was) and is_held_under(was, name))
  claim if fails { identical(self, old self) }
  claim if succeeds {
    result == Request { ..(old @requests)[number], stage: :queued }
      and changed_only(old self, self, result)
  }

  holder = @find(number).holder() else fail Refusal.unheld
  if holder.given_name() != name { fail Refusal.unheld }
  @hand_back(holder, number)
}

pub fn Office.list_held(self, track: Track, after: Number) -> Listing {
  claim result.count == count_held_in(@requests, track)

  // Each that it lists is held in that track, by that caseworker and since that day.
  claim every (number, hold) in result.page {
    @requests.get(number) is some(request)
      and request.track() == track
      and request.stage == :held(Box.of(hold))
      and number > after
  }

  // They're in order, and it leaves out only those that come after a full page.
  claim result.page.size <= 50
    and every i in 1..result.page.size { result.page[i - 1].0 < result.page[i].0 }
  claim every number, request in @requests {
    if request.is_held_in(track) and number > after {
      (any entry in result.page { entry.0 == number })
        or (result.page.size == 50 and number > result.page[49].0)
    }
  }

  page = @roster(track).page(after).map(number => (number, @hold_on(number)))
  Listing { count: @roster(track).count(), page }
}

fn Office.hold_on(self, number: Number) -> Hold {
  :held(hold) = @requests.get(number)?.stage else panic("a roster has only held requests")
  hold.value
}

// ## Storing requests

// Puts back a request from a snapshot.
pub fn Office.restore(edit self, request: Request) {
  proved require if request.holder() is some(caseworker) {
    count_held_by(@requests, caseworker) < most_for(caseworker)
  }

  claim changed_only(old self, self, request)
  claim if not (old @requests).has(request.number) {
    every caseworker: Caseworker {
      count_held_by(@requests, caseworker)
        == count_held_by(old @requests, caseworker)
          + (if request.holder() == caseworker { 1 } else { 0 })
    }
  }

  _ = @store(request)
}

fn Office.find(self, number: Number) -> Request { @requests.get(number) else fail Refusal.missing }

// Adds or replaces a request, and returns it. Every change goes through here.
fn Office.store(edit self, request: Request) -> Request {
  proved require if request.holder() is some(caseworker) {
    @is_under_limit(caseworker) or @requests.get(request.number)?.holder() == caseworker
  }

  claim result == request and changed_only(old self, self, request)

  if @requests.put(request.number, request) is some(was) {
    if place_of(was) is some(place) {
      // A move within a queue leaves a gap in its memory, so the queue has to know of each one.
      if place_of(request) is some(next) and next != place { @queue(was.track()).note_move() }
      @queue(was.track()).remove(place)
    }

    if was.holder() is some(caseworker) {
      @caseloads.remove(caseworker, was.number)
      @roster(was.track()).remove(was.number)
    }
  }

  if place_of(request) is some(place) { @queue(request.track()).add(place) }
  if request.holder() is some(caseworker) {
    @caseloads.add(caseworker, request.number)
    @roster(request.track()).add(request.number)
  }

  // The queues have this request's new place, and the others' places as they were.
  prove every track: Track, place: Place {
    @queue(track).has(place)
      == if place.number == request.number {
        request.track() == track and place_of(request) == place
      } else {
        (old self).queue(track).has(place)
      }
  } by {
    cases track
  }

  // Each count changes by this request alone.
  spec replaced = (old @requests).get(request.number)
  prove every track: Track {
    @queue(track).length() - (old self).queue(track).length()
      == one_if_queued_in(request, track) - one_if_queued_in(replaced, track)
  } by {
    cases track
  }

  prove every track: Track {
    @roster(track).count() - (old self).roster(track).count()
      == one_if_held_in(request, track) - one_if_held_in(replaced, track)
  } by {
    cases track
  }

  prove every track: Track {
    count_queued_in(@requests, track)
      == count_queued_in(old @requests, track)
        + one_if_queued_in(request, track)
        - one_if_queued_in(replaced, track)
  }

  prove every track: Track {
    count_held_in(@requests, track)
      == count_held_in(old @requests, track)
        + one_if_held_in(request, track)
        - one_if_held_in(replaced, track)
  }

  @last_number = max(@last_number, request.number)
  request
}

fn Office.queue(self, track: Track) -> edit Queue {
  match track {
    :simple => @simple
    :complex => @complex
  }
}

fn Office.roster(self, track: Track) -> edit Roster {
  match track {
    :simple => @held_simple
    :complex => @held_complex
  }
}

// Returns none unless the request is queued.
fn place_of(request: Request) -> Place? {
  if request.stage is not :queued { return none }
  Place {
    is_expedited: request.is_expedited,
    perfected: try request.perfected,
    number: request.number,
  }
}

// ## The terms of those claims

// Whether `after` has this request, and all of the others just as they were in `before`.
pub spec fn changed_only(before: Office, after: Office, request: Request) -> Bool {
  after.requests.get(request.number) == request and every other: Number {
    other == request.number or after.requests.get(other) == before.requests.get(other)
  }
}

// A request never changes track, loses its perfected date or its priority, passes straight from one
// caseworker to another, is finished without being held, or comes back once it's finished.
pub spec fn is_unharmed(was: Request, now: Request) -> Bool {
  now.track() == was.track()
    and (was.perfected is none or now.perfected is not none)
    and (now.is_expedited or not was.is_expedited)
    and match now.stage {
      :incomplete => was.stage is :incomplete
      :queued => was.stage is not :finished
      :held(_) => was.stage is :queued or was.stage == now.stage
      :finished => was.stage is :held(_) | :finished
    }
}

pub spec fn keeps_dates(was: Request, now: Request) -> Bool {
  now.received == was.received and (was.perfected is none or now.perfected == was.perfected)
}

// Whether `now` has that date in that field, and is otherwise just as it was.
pub spec fn is_corrected(was: Request, field: DateField, date: Date, now: Request) -> Bool {
  now.received == (if field is :received { date } else { was.received })
    and now.perfected == (if field is :perfected { date } else { was.perfected })
    and (now.number, now.pages, now.offices) == (was.number, was.pages, was.offices)
    and now.subject == was.subject
    and now.is_expedited == was.is_expedited
    and now.stage == was.stage
}

// The order, stated on requests so that it doesn't rely on `place_of`.
pub spec fn goes_before(a: Request, b: Request) -> Bool {
  a_date = a.perfected else return false
  b_date = b.perfected else return false
  (not a.is_expedited, a_date, a.number) < (not b.is_expedited, b_date, b.number)
}

pub spec fn is_held_under(request: Request, name: Name?) -> Bool {
  match request.holder() {
    some(:named(holder)) => name == holder
    some(:unnamed(_)) => name is none
    none => false
  }
}

pub spec fn most_for(caseworker: Caseworker) -> Int {
  if caseworker is :unnamed(_) { 1 } else { 10 }
}

pub spec fn count_queued_in(requests: Map<Number, Request>, track: Track) -> Int {
  requests.values().count(request => request.is_queued_in(track))
}

pub spec fn count_held_in(requests: Map<Number, Request>, track: Track) -> Int {
  requests.values().count(request => request.is_held_in(track))
}

pub spec fn count_held_by(requests: Map<Number, Request>, caseworker: Caseworker) -> Int {
  requests.values().count(request => request.holder() == caseworker)
}

spec fn one_if_queued_in(request: Request?, track: Track) -> Int {
  if request is some(known) and known.is_queued_in(track) { 1 } else { 0 }
}

spec fn one_if_held_in(request: Request?, track: Track) -> Int {
  if request is some(known) and known.is_held_in(track) { 1 } else { 0 }
}
