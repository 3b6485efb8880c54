// A plain list of files, to compare the state and the whole server with. It's written from SPEC.md,
// and shares no code with either.
import ./request { Track }

// There are only a few of each, so that steps often meet and dates often tie.
pub type Day = Int where 1 <= it <= 3
pub type Worker = u64 where it <= 2
pub type Few = Int where 1 <= it <= 6

pub type Step =
  | enter(received: Day, perfected: Day?, is_long: Bool, has_many_offices: Bool)
  | perfect(Few, Day)
  | expedite(Few)
  | take_next(Worker, Track)
  | finish(Worker, Few)
  | hand_back(Worker, Few)
  | mistype(Worker)
  | leave(Worker)
  | restart

pub data File {
  number: Int,
  track: Track,
  received: Day,
  perfected: Day?,
  is_expedited: Bool = false,
  holder: Worker? = none,
  is_finished: Bool = false,
}

pub data Model { files: List<File> = [] }

pub fn Model.queue(self, track: Track) -> List<File> {
  @files
    .filter(file => file.track == track and file.perfected is not none)
    .filter(file => file.holder is none and not file.is_finished)
    .sorted_by(file => (not file.is_expedited, file.perfected else 0, file.number))
}

pub fn Model.held(self, track: Track) -> List<File> {
  @files.filter(file => file.track == track and file.holder is not none)
}

// Returns the number of the request that the step changed, or none if it's refused.
pub fn Model.apply(edit self, step: Step) -> Int? {
  match step {
    :enter(received, perfected, is_long, has_many_offices) => {
      if perfected is some(day) and day < received { return none }
      track: Track = if is_long or has_many_offices { :complex } else { :simple }
      @files.push(File { number: @files.size + 1, track, received, perfected })
      @files.size
    }
    :perfect(number, day) => {
      edit file = @files.get(number - 1) else return none
      if file.perfected is not none or day < file.received { return none }
      file.perfected = day
      number
    }
    :expedite(number) => {
      edit file = @files.get(number - 1) else return none
      if file.is_finished { return none }
      file.is_expedited = true
      number
    }
    :take_next(worker, track) => {
      if @files.any(file => file.holder == worker) { return none }
      number = (try @queue(track).first()).number
      @files[number - 1].holder = worker
      number
    }
    :finish(worker, number) | :hand_back(worker, number) => {
      edit file = @files.get(number - 1) else return none
      if file.holder != worker { return none }
      file.holder = none
      file.is_finished = step is :finish(_, _)
      number
    }
    :leave(worker) => {
      edit file = try @files.first_where(file => file.holder == worker)
      file.holder = none
      file.number
    }
    :mistype(_) | :restart => none
  }
}
