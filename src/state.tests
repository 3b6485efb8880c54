// Compares the State with the plain model.
import codec
import uuid { Uuid }
import ./model { Alias, Day, Model, Step, Worker, head_start }

fn date(day: Day) -> Date { Date { year: 2027, month: 1, day } }

fn connection_of(worker: Worker) -> ConnectionId { ConnectionId(Uuid { high: 0, low: worker }) }

fn name_of(alias: Alias) -> Name { Name.of(alias.name) else panic("it's a name") }

// The state doesn't keep the names that connections have given, so those come from the model.
fn sender(model: Model, worker: Worker) -> Sender {
  name = model.aliases.get(worker).map(alias => name_of(alias))
  Sender { connection: connection_of(worker), name }
}

fn apply(edit state: State, model: Model, step: Step) -> Int? {
  command: Command = match step {
    :enter(received, perfected, is_long, has_many_offices) => :enter(Intake {
      received: date(received),
      perfected: perfected.map(day => date(day)),
      pages: if is_long { 101 } else { 100 },
      offices: if has_many_offices { 2 } else { 1 },
      subject: "Maps",
    })
    :perfect(number, day) => :perfect(number, date(day))
    :correct_received(number, day) => :correct(number, :received, date(day))
    :correct_perfected(number, day) => :correct(number, :perfected, date(day))
    :expedite(number) => :expedite(number)
    :take_next(worker, track) =>
      :take_next(Hold { caseworker: sender(model, worker).caseworker(), taken: date(3) }, track)
    :finish(worker, number) => :finish(sender(model, worker), number)
    :hand_back(worker, number) => :hand_back(sender(model, worker), number)
    :release(number, alias) => :release(number, alias.map(given => name_of(given)))
    :leave(worker) => {
      connection = connection_of(worker)
      :hand_back(Sender { connection }, try state.office.caseloads.unnamed.get(connection))
    }
    :give_name(_, _) | :mistype(_) => return none  // These never change the state.
    :restart => {
      state = through_snapshot(state)
      return none
    }
  }

  request = state.execute(command) catch _ { return none }
  request.number
}

fn through_snapshot(state: State) -> State {
  var restored = State()
  state.each_row(row => {
    restored.restore(bytes.try_decode<Row>(bytes.encode(row)) else panic("a row reads back"))
  })

  expect restored.office.requests == state.office.requests
  expect restored.commands_run == state.commands_run
  restored
}

test "the state agrees with a plain list of files" (steps: [Step; 60], is_busy: Bool) {
  var state = State(), model = Model {}
  for step in (if is_busy { head_start() } else { [] }) + steps {
    expect apply(edit state, model, step) == model.apply(step)
    for file in model.files {
      request = state.office.requests[file.number]
      expect request.received == date(file.received)
      expect request.perfected == file.perfected.map(day => date(day))
    }

    for worker, alias in model.aliases {
      expect state.office.caseloads.of(name_of(alias)).map(number => Int(number))
        == model.caseload(worker)
    }

    for track in Track.all {
      queue = model.queue(track)
      report = state.office.report(track)
      expect report.length == queue.size
      expect report.oldest?.perfected
        == queue.filter_map(file => file.perfected).min().map(day => date(day))
      expect report.oldest?.number == queue.sorted_by(file => file.perfected else 0).first()?.number

      listing = state.office.list_held(track, 0)
      expect listing.count == model.held(track).size
      expect listing.page.map(entry => Int(entry.0)) == model.held(track).map(file => file.number)
    }
  }
}

test "commands that were logged by the build from before names run as they did" {
  connection = "621fd14a6eb1f854a8fb1f0aaefa243d65bd80"
  enter = "c1f03c851e362f3e306c537749f519345105193751444d61707300"
  take_next = "c29862{connection}c01996"
  hand_back = "c2300f{connection}01"
  finish = "c2842d{connection}01"

  var state = State()
  expect state.execute(read_old<Command>(enter)).stage is :queued
  expect state.execute(read_old<Command>(take_next)).stage is :held(hold) and hold.taken is none
  expect state.execute(read_old<Command>(hand_back)).stage is :queued
  expect state.execute(read_old<Command>(take_next)).stage is :held(_)
  expect state.execute(read_old<Command>(finish)).stage is :finished
}

test "a held request that was saved by that build keeps its holder, and has no date" {
  row = read_old<Row>(
    [
      "c118378877121e362f3e766b306c537757dd49f5c10fa0621fc544a43043fe56e31f1870d3ff73209097",
      "1934510501193751444d6170730000",
    ].join("")
  )
  holder = ConnectionId(Uuid { high: 0xe356fe4330a444c5, low: 0x97902073ffd37018 })
  expect row is :request(request)
    and request.stage == :held(Box.of(Hold { caseworker: :unnamed(holder), taken: none }))
}

fn read_old<T: Bytes<bytes.Anywhere> + Owned>(hex: Str) -> T {
  saved = codec.from_hex(hex) else panic("it's hex")
  bytes.try_decode<T>(saved) else panic("old data reads back")
}
