// Compares the State with a plain list of files, which is written from SPEC.md and shares no code
// with it.
import uuid { Uuid }

// There are only a few of each, so that steps often meet and dates often tie.
type Day = Int where 1 <= it <= 3
type Worker = u64 where it <= 2
type Few = Int where 1 <= it <= 6

type Step =
  | enter(received: Day, perfected: Day?, is_long: Bool, has_many_offices: Bool)
  | perfect(Few, Day)
  | expedite(Few)
  | take_next(Worker, Track)
  | finish(Worker, Few)
  | hand_back(Worker, Few)
  | restart

data File {
  number: Int,
  track: Track,
  received: Day,
  perfected: Day?,
  is_expedited: Bool = false,
  holder: Worker? = none,
  is_finished: Bool = false,
}

type Model { files: List<File> = [] }

fn Model.queue(self, track: Track) -> List<File> {
  @files
    .filter(file => file.track == track and file.perfected is not none)
    .filter(file => file.holder is none and not file.is_finished)
    .sorted_by(file => (not file.is_expedited, file.perfected else 0, file.number))
}

// Returns the number of the request that the step changed, or none if it's refused.
fn Model.apply(edit self, step: Step) -> Int? {
  match step {
    :enter(received, perfected, is_long, has_many_offices) => {
      if perfected is some(day) and day < received { return none }
      track: Track = if is_long or has_many_offices { :complex } else { :simple }
      @files.push(File { number: @files.size + 1, track, received, perfected })
      @files.size
    }
    :perfect(number, day) => {
      edit file = @files.get(number - 1) else return none
      if file.perfected is not none or day < file.received { return none }
      file.perfected = day
      number
    }
    :expedite(number) => {
      edit file = @files.get(number - 1) else return none
      if file.is_finished { return none }
      file.is_expedited = true
      number
    }
    :take_next(worker, track) => {
      if @files.any(file => file.holder == worker) { return none }
      number = (try @queue(track).first()).number
      @files[number - 1].holder = worker
      number
    }
    :finish(worker, number) | :hand_back(worker, number) => {
      edit file = @files.get(number - 1) else return none
      if file.holder != worker { return none }
      file.holder = none
      file.is_finished = step is :finish(_, _)
      number
    }
    :restart => none
  }
}

fn date(day: Day) -> Date { Date { year: 2027, month: 1, day } }

fn caseworker(worker: Worker) -> Caseworker { Caseworker(Uuid { high: 0, low: worker }) }

fn apply(edit state: State, step: Step) -> Int? {
  command: Command = match step {
    :enter(received, perfected, is_long, has_many_offices) => :enter(Intake {
      received: date(received),
      perfected: perfected.map(day => date(day)),
      pages: if is_long { 101 } else { 100 },
      offices: if has_many_offices { 2 } else { 1 },
      subject: "Maps",
    })
    :perfect(number, day) => :perfect(number, date(day))
    :expedite(number) => :expedite(number)
    :take_next(worker, track) => :take_next(caseworker(worker), track)
    :finish(worker, number) => :finish(caseworker(worker), number)
    :hand_back(worker, number) => :hand_back(caseworker(worker), number)
    :restart => {
      state = through_snapshot(state)
      return none
    }
  }

  request = state.execute(command) catch _ { return none }
  request.number
}

fn through_snapshot(state: State) -> State {
  var restored = State()
  state.each_row(row => {
    restored.restore(bytes.try_decode<Row>(bytes.encode(row)) else panic("a row reads back"))
  })

  expect restored.office.requests == state.office.requests
  expect restored.commands_run == state.commands_run
  restored
}

test "the state agrees with a plain list of files" (steps: [Step; 60]) {
  var state = State(), model = Model {}
  for step in steps {
    expect apply(edit state, step) == model.apply(step)
    for track in Track.all {
      queue = model.queue(track)
      report = state.office.report(track)
      expect report.length == queue.size
      expect report.oldest?.perfected
        == queue.filter_map(file => file.perfected).min().map(day => date(day))
      expect report.oldest?.number == queue.sorted_by(file => file.perfected else 0).first()?.number
    }
  }
}
