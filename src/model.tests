// A plain list of files, to compare the state and the whole server with. It's written from SPEC.md
// and the tickets, and shares no code with either.
import ./request { Track }

// There are only a few of each, so that steps often meet and dates often tie.
pub type Day = Int where 1 <= it <= 3
pub type Worker = u64 where it <= 2
pub type Few = Int where 1 <= it <= 6
pub type Alias = ann | bo

pub type Holder = worker(Worker) | alias(Alias)

pub type Step =
  | enter(received: Day, perfected: Day?, is_long: Bool, has_many_offices: Bool)
  | perfect(Few, Day)
  | correct_received(Few, Day)
  | correct_perfected(Few, Day)
  | expedite(Few)
  | give_name(Worker, Alias)
  | take_next(Worker, Track)
  | finish(Worker, Few)
  | hand_back(Worker, Few)
  | release(Few, Alias?)
  | mistype(Worker)
  | leave(Worker)
  | restart

// Random steps seldom fill a caseload. These give Ann two connections and requests 4 to 12.
pub fn head_start() -> List<Step> {
  List.filled(3, Step.enter(1, none, false, false))
    + List.filled(9, Step.enter(1, 1, false, false))
    + [Step.give_name(0, :ann), Step.give_name(1, :ann)]
    + List.filled(9, Step.take_next(0, :simple))
}

pub data File {
  number: Int,
  track: Track,
  received: Day,
  perfected: Day?,
  is_expedited: Bool = false,
  holder: Holder? = none,
  is_finished: Bool = false,
}

pub data Model { files: List<File> = [], aliases: Map<Worker, Alias> = Map() }

pub fn Model.queue(self, track: Track) -> List<File> {
  @files
    .filter(file => file.track == track and file.perfected is not none)
    .filter(file => file.holder is none and not file.is_finished)
    .sorted_by(file => (not file.is_expedited, file.perfected else 0, file.number))
}

pub fn Model.held(self, track: Track) -> List<File> {
  @files.filter(file => file.track == track and file.holder is not none)
}

fn Model.holder_for(self, worker: Worker) -> Holder {
  if @aliases.get(worker) is some(alias) { :alias(alias) } else { :worker(worker) }
}

pub fn Model.caseload(self, worker: Worker) -> List<Int> {
  @files.filter(file => file.holder == @holder_for(worker)).map(file => file.number)
}

pub fn Model.is_full(self, worker: Worker) -> Bool {
  @caseload(worker).size == if @aliases.has(worker) { 10 } else { 1 }
}

pub fn File.alias(self) -> Alias? {
  if @holder is some(:alias(alias)) { alias } else { none }
}

// Returns the number of the request that the step changed, or none if it changed none.
pub fn Model.apply(edit self, step: Step) -> Int? {
  match step {
    :enter(received, perfected, is_long, has_many_offices) => {
      if perfected is some(day) and day < received { return none }
      track: Track = if is_long or has_many_offices { :complex } else { :simple }
      @files.push(File { number: @files.size + 1, track, received, perfected })
      @files.size
    }
    :perfect(number, day) => {
      edit file = @files.get(number - 1) else return none
      if file.perfected is not none or day < file.received { return none }
      file.perfected = day
      number
    }
    :correct_received(number, day) => {
      edit file = @files.get(number - 1) else return none
      if file.is_finished or day > (file.perfected else day) { return none }
      file.received = day
      number
    }
    :correct_perfected(number, day) => {
      edit file = @files.get(number - 1) else return none
      if file.is_finished or file.perfected is none or day < file.received { return none }
      file.perfected = day
      number
    }
    :expedite(number) => {
      edit file = @files.get(number - 1) else return none
      if file.is_finished { return none }
      file.is_expedited = true
      number
    }
    :give_name(worker, alias) => {
      if not @aliases.has(worker) and @caseload(worker).is_empty() { @aliases[worker] = alias }
      none
    }
    :take_next(worker, track) => {
      if @is_full(worker) { return none }
      number = (try @queue(track).first()).number
      @files[number - 1].holder = @holder_for(worker)
      number
    }
    :finish(worker, number) | :hand_back(worker, number) => {
      if not @caseload(worker).has(number) { return none }
      edit file = @files[number - 1]
      file.holder = none
      file.is_finished = step is :finish(_, _)
      number
    }
    :release(number, alias) => {
      edit file = @files.get(number - 1) else return none
      if file.holder is none or file.alias() != alias { return none }
      file.holder = none
      number
    }
    :leave(worker) => {
      @aliases.swap_remove(worker)
      edit file = try @files.first_where(file => file.holder == :worker(worker))
      file.holder = none
      file.number
    }
    :mistype(_) | :restart => none
  }
}
