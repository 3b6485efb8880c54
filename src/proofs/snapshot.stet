// Proves that a snapshot gives back the state that it was taken of. The server calls none of this.
part of state

// Saves the rows and restores them in order, as server/state_machine does.
pub fn through_rows(state: State) -> State {
  claim result.office.is_same_as(state.office) and result.commands_run == state.commands_run

  // It's never refused as damaged. The one exception is a queue too long for its size to count.
  claim never panics except [sorted.SortedMap.count_one_more]

  var restored = State()
  spec requests = state.office.requests.values()
  for at, row in rows_of(state) {
    invariant if at > 0 { restored.commands_run == state.commands_run }
    invariant every number, request in restored.office.requests {
      state.office.requests.get(number) == request
    }

    invariant every i in max(at, 1) - 1..requests.size {
      not restored.office.requests.has(requests[i].number)
    }

    invariant every i in 1..at { restored.office.requests.has(requests[i - 1].number) }
    invariant every caseworker: Caseworker {
      count_held_by(restored.office.requests, caseworker)
        == count_among(requests[..max(at, 1) - 1], caseworker)
    }

    prove if row is :request(request) { not restored.office.requests.has(request.number) }
    prove if row is :request(request) and request.holder() is some(caseworker) {
      count_held_by(restored.office.requests, caseworker) < most_for(caseworker)
    } by {
      one_of_theirs_is_left(requests, at - 1)
    }

    restored.restore(row)
    proof if at > 0 { counts_one_more(requests, at - 1) }
  }

  proof office.requests_decide_all(restored.office, state.office)
  restored
}

spec fn count_among(requests: [Request], caseworker: Caseworker) -> Int {
  requests.count(request => request.holder() == caseworker)
}

proof fn counts_one_more(requests: [Request], at: Int) {
  require 0 <= at < requests.size
  claim every caseworker: Caseworker {
    count_among(requests[..at + 1], caseworker)
      == count_among(requests[..at], caseworker)
        + (if requests[at].holder() == caseworker { 1 } else { 0 })
  }
}

proof fn one_of_theirs_is_left(requests: [Request], at: Int) {
  require 0 <= at < requests.size
  claim if requests[at].holder() is some(caseworker) {
    count_among(requests[..at], caseworker) < count_among(requests, caseworker)
  }
}

fn rows_of(state: State) -> List<Row> {
  claim result.size == state.office.requests.size + 1
  claim result[0] == :commands_run(state.commands_run)
  claim every i in 1..result.size { result[i] == :request(state.office.requests.values()[i - 1]) }

  var rows = List<Row>()
  state.each_row(row => rows.push(row))
  rows
}

pub proof fn row_reads_back(row: Row) { claim bytes.try_decode<Row>(bytes.encode(row)) == row }

pub proof fn command_reads_back(command: Command) {
  claim bytes.try_decode<Command>(bytes.encode(command)) == command
}
