// The state that's saved, and the commands and queries that reach it. A restart runs the logged
// commands again, so nothing here may depend on the clock or on a connection. A panic here would
// end the whole server.
must only panic explicitly

part proofs/snapshot

import bytes { Bytes }
import time { Date }
import server/state_machine
import ./memory
import ./office {
  Listing, Office, Refusal, Report, changed_only, count_held_by, count_held_in, count_queued_in,
  goes_before, is_corrected, is_held_under, is_unharmed, keeps_dates, most_for,
}
import ./request {
  Caseworker, ConnectionId, DateField, Hold, Intake, Name, Number, Request, Sender, Track,
}

pub type State { office: Office = Office(), commands_run: Int = 0 }

// The queues' lengths, and how many requests are held. `commands_run` tells which of two readings
// is the later.
pub data Lengths { simple: Size = 0, complex: Size = 0, held: Int = 0, commands_run: Int = 0 }

pub type Command =
  | enter(Intake)
  | perfect(Number, Date)
  | expedite(Number)
  | take_next(Hold, Track)
  | finish(Sender, Number)
  | hand_back(Sender, Number)
  | release(Number, Name?)
  | correct(Number, DateField, Date)

pub Command is Bytes { is_saved = true }

pub type Query =
  | request(Number)
  | report(Track)
  | held(Track, after: Number)
  | caseload_size(Caseworker)
  | caseload(Name)
  | unnamed_holds
  | lengths

pub type Finding =
  | request(Request?)
  | report(Report)
  | held(Listing)
  | caseload_size(Size)
  | caseload(List<Number>)
  | unnamed_holds(Map<ConnectionId, Number>)
  | lengths(Lengths)

pub type Row = commands_run(Int) | request(Request)
pub Row is Bytes { is_saved = true }

pub State is state_machine.InRows {
  Row = Row

  fn each_row(self, save: fn(take Row)) {
    save(:commands_run(@commands_run))
    for _, request in @office.requests { save(:request(request)) }
  }

  // It's inline so that `through_rows` can prove that its own rows never make it panic.
  inline fn restore(edit self, row: Row) {
    match row {
      :commands_run(count) => @commands_run = count
      :request(request) => {
        if request.holder() is some(caseworker) and not @office.is_under_limit(caseworker) {
          panic("in a snapshot, no caseworker holds more than they may")
        }

        @office.restore(request)
      }
    }
  }
}

pub fn State.new() -> State { State {} }

// Returns the request that the command changed, as it now is.
pub fn State.execute(edit self, command: Command) -> Request fails Refusal {
  // It's refused exactly when it should be, for the right reason, and then changes no request.
  claim fails == (refusal_of(old @office, command) is not none)
  claim if fails refusal { refusal == refusal_of(old @office, command) }
  claim if fails { identical(@office, old @office) }

  // Otherwise it does what was asked, to that request alone.
  claim if succeeds { is_outcome(old @office, command, result) }
  claim if succeeds { changed_only(old @office, @office, result) }

  // No request is lost or comes to any harm, even by a command that's added later.
  claim every number, was in old @office.requests {
    @office.requests.get(number) is some(now) and is_unharmed(was, now)
  }

  // A date that's been recorded changes only by a correction to that request.
  claim every number, was in old @office.requests {
    keeps_dates(was, @office.requests[number])
      or (command is :correct(asked, _, _) and asked == number)
  }

  // A request stays with its holder until they finish or return it, or it's released from them.
  claim every number, was in old @office.requests {
    if was.stage is :held(_) and @office.requests[number].stage != was.stage {
      match command {
        :finish(sender, asked) | :hand_back(sender, asked) =>
          asked == number and is_held_by(was, sender)
        :release(asked, name) => asked == number and is_held_under(was, name)
        else => false
      }
    }
  }

  // `may_grow` names just the commands that leave more entries to keep.
  claim if succeeds {
    memory.may_grow(command)
      == (entries_for(result) > entries_for((old @office.requests).get(result.number)))
  }

  // The lobby relies on this to tell which of two readings is the later.
  claim @commands_run > old @commands_run

  @commands_run += 1
  match command {
    :enter(intake) => @office.enter(intake)
    :perfect(number, date) => @office.perfect(number, date)
    :expedite(number) => @office.expedite(number)
    :take_next(hold, track) => @office.take_next(hold, track)
    :finish(sender, number) => @office.finish(sender.caseworker(), number)
    :hand_back(sender, number) => @office.hand_back(sender.caseworker(), number)
    :release(number, name) => @office.release(number, name)
    :correct(number, field, date) => @office.correct(number, field, date)
  }
}

pub fn State.look_up(self, query: Query) -> Finding {
  claim match query {
    :request(number) => result is :request(found) and found == @office.requests.get(number)
    :report(track) => result is :report(found) and found == @office.report(track)
    :held(track, after) => result is :held(found) and found == @office.list_held(track, after)
    :caseload_size(caseworker) =>
      result is :caseload_size(found) and found == count_held_by(@office.requests, caseworker)
    :caseload(name) => result is :caseload(found)
      and found.is_sorted()
      and found.size == count_held_by(@office.requests, :named(name))
      and every number: Number {
        found.has(number) == (@office.requests.get(number)?.holder() == :named(name))
      }
    :unnamed_holds => result is :unnamed_holds(found)
      and every connection: ConnectionId, number: Number {
        (found.get(connection) == number)
          == (@office.requests.get(number)?.holder() == :unnamed(connection))
      }
    :lengths => result is :lengths(found)
      and found.simple == count_queued_in(@office.requests, :simple)
      and found.complex == count_queued_in(@office.requests, :complex)
      and found.held
        == count_held_in(@office.requests, :simple) + count_held_in(@office.requests, :complex)
      and found.commands_run == @commands_run
  }

  prove every connection: ConnectionId, number: Number {
    (@office.caseloads.unnamed.get(connection) == number)
      == @office.caseloads.has(:unnamed(connection), number)
  }

  match query {
    :request(number) => :request(@office.requests.get(number))
    :report(track) => :report(@office.report(track))
    :held(track, after) => :held(@office.list_held(track, after))
    :caseload_size(caseworker) => :caseload_size(@office.caseloads.count(caseworker))
    :caseload(name) => :caseload(@office.caseloads.of(name))
    :unnamed_holds => :unnamed_holds(@office.caseloads.unnamed)
    :lengths => :lengths(Lengths {
      simple: @office.length(:simple),
      complex: @office.length(:complex),
      held: @office.total_held(),
      commands_run: @commands_run,
    })
  }
}

// ## The terms of those claims

// These look only at the requests, and not at the queues or the caseloads that index them.
spec fn refusal_of(office: Office, command: Command) -> Refusal? {
  match command {
    :enter(intake) => if intake.perfected is some(date) and date < intake.received {
      :early
    } else {
      none
    }
    :perfect(number, date) => {
      was = office.requests.get(number) else return :missing
      if was.perfected is not none { return :perfected }
      if date < was.received { :early } else { none }
    }
    :expedite(number) => {
      was = office.requests.get(number) else return :missing
      if was.stage is :finished { :finished } else { none }
    }
    :take_next(hold, track) => {
      if is_at_limit(office, hold.caseworker) { return :holding }
      if any _, request in office.requests { request.is_queued_in(track) } { none } else { :empty }
    }
    :finish(sender, number) | :hand_back(sender, number) => {
      was = office.requests.get(number) else return :missing
      if is_held_by(was, sender) { none } else { :unheld }
    }
    :release(number, name) => {
      was = office.requests.get(number) else return :missing
      if is_held_under(was, name) { none } else { :unheld }
    }
    :correct(number, field, date) => {
      was = office.requests.get(number) else return :missing
      if was.stage is :finished { return :finished }
      if was.stage is :incomplete {
        return if field is :perfected { :incomplete } else { none }
      }

      is_early = match field {
        :received => was.perfected is some(perfected) and perfected < date
        :perfected => date < was.received
      }

      if is_early { :early } else { none }
    }
  }
}

// Whether `now` is what the command should make of a request, in that office.
spec fn is_outcome(office: Office, command: Command, now: Request) -> Bool {
  was = office.requests.get(now.number)
    else return command is :enter(intake)
      and (now.received, now.pages, now.offices) == (intake.received, intake.pages, intake.offices)
      and now.perfected == intake.perfected
      and now.subject == intake.subject
      and not now.is_expedited
      and now.stage is :incomplete | :queued
      and every number, _ in office.requests { number < now.number }

  match command {
    :enter(_) => false
    :perfect(number, date) => now.number == number
      and date >= was.received
      and now == Request { ..was, perfected: date, stage: :queued }
    :expedite(number) => now == Request { ..was, is_expedited: true } and now.number == number
    :take_next(hold, track) => was.is_queued_in(track)
      and now == Request { ..was, stage: :held(Box.of(hold)) }
      and every number, other in office.requests {
        if number != now.number and other.is_queued_in(track) { goes_before(was, other) }
      }
    :finish(_, number) =>
      was.stage is :held(_) and now == Request { ..was, stage: :finished } and now.number == number
    :hand_back(_, number) | :release(number, _) =>
      was.stage is :held(_) and now == Request { ..was, stage: :queued } and now.number == number
    :correct(number, field, date) => is_corrected(was, field, date, now) and now.number == number
  }
}

// How many entries the office keeps for a request: its own, and one in a queue or in the holds.
spec fn entries_for(request: Request?) -> Int {
  kept = request else return 0
  if kept.stage is :queued | :held(_) { 2 } else { 1 }
}

spec fn is_at_limit(office: Office, caseworker: Caseworker) -> Bool {
  count_held_by(office.requests, caseworker) >= most_for(caseworker)
}

spec fn is_held_by(request: Request, sender: Sender) -> Bool {
  match request.holder() {
    some(:named(name)) => sender.name == name
    some(:unnamed(connection)) => sender.name is none and sender.connection == connection
    none => false
  }
}
