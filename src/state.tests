// Compares the State with the plain model.
import uuid { Uuid }
import ./model { Day, Model, Step, Worker }

fn date(day: Day) -> Date { Date { year: 2027, month: 1, day } }

fn caseworker(worker: Worker) -> ConnectionId { ConnectionId(Uuid { high: 0, low: worker }) }

fn apply(edit state: State, step: Step) -> Int? {
  command: Command = match step {
    :enter(received, perfected, is_long, has_many_offices) => :enter(Intake {
      received: date(received),
      perfected: perfected.map(day => date(day)),
      pages: if is_long { 101 } else { 100 },
      offices: if has_many_offices { 2 } else { 1 },
      subject: "Maps",
    })
    :perfect(number, day) => :perfect(number, date(day))
    :expedite(number) => :expedite(number)
    :take_next(worker, track) => :take_next(caseworker(worker), track)
    :finish(worker, number) => :finish(caseworker(worker), number)
    :hand_back(worker, number) => :hand_back(caseworker(worker), number)
    :leave(worker) => :hand_back(caseworker(worker), try state.office.holds.get(caseworker(worker)))
    :mistype(_) => return none  // It never reaches the state.
    :restart => {
      state = through_snapshot(state)
      return none
    }
  }

  request = state.execute(command) catch _ { return none }
  request.number
}

fn through_snapshot(state: State) -> State {
  var restored = State()
  state.each_row(row => {
    restored.restore(bytes.try_decode<Row>(bytes.encode(row)) else panic("a row reads back"))
  })

  expect restored.office.requests == state.office.requests
  expect restored.commands_run == state.commands_run
  restored
}

test "the state agrees with a plain list of files" (steps: [Step; 60]) {
  var state = State(), model = Model {}
  for step in steps {
    expect apply(edit state, step) == model.apply(step)
    for track in Track.all {
      queue = model.queue(track)
      report = state.office.report(track)
      expect report.length == queue.size
      expect report.oldest?.perfected
        == queue.filter_map(file => file.perfected).min().map(day => date(day))
      expect report.oldest?.number == queue.sorted_by(file => file.perfected else 0).first()?.number
    }
  }
}
