// Compares the whole server with the plain model.
import server/scenarios { close, power_loss, start, write_bytes }
import ../model { Alias, File, Model, Step, Worker, head_start }
import ../request { Track }
import ./helpers { ask, receive, with_server }

with scenarios

// The model, with who is connected, who has had an OK and who is waiting.
type Floor {
  model: Model = Model {},
  connected: Set<Worker> = Set(),
  had_ok: Set<Worker> = Set(),
  waiting: List<(Worker, Track)> = [],
}

test "the server agrees with the model, as caseworkers wait and leave and it restarts" (
  steps: [Step; 40],
  loses_power: Bool,
  is_busy: Bool,
) {
  with_server(() => {
    var floor = Floor {}
    if is_busy {
      for step in head_start() { floor.send(step) }
    }

    floor.send(:enter(1, 2, false, false))
    for step in steps {
      match step {
        :restart => {
          if loses_power { power_loss() }
          start([])
          for worker in floor.connected.keys() { floor.leave(worker) }
          close("clerk")
        }
        :leave(worker) => floor.leave(worker)
        else => floor.send(step)
      }

      floor.serve_waiters()
      for track in Track.all {
        expect ask("clerk", "REPORT {track.name}") == report_on(floor.model.queue(track))
        expect ask("clerk", "HELD {track.name}") == listing_of(floor.model.held(track))
      }
    }
  })
}

fn Floor.send(edit self, step: Step) {
  (sender, line) = line_for(step)
  if sender is some(worker) {
    // It would only run after the wait.
    if @waiting.any(((waiter, _)) => waiter == worker) { return }
    @connected.add(worker)
  }

  if step is :mistype(worker) {
    refusal = write_bytes("worker-{worker}", "{line}\n", 2s)
    expect refusal.bytes() == "ERR unknown\n" and refusal.is_closed() == not @had_ok.has(worker)
    if refusal.is_closed() { @leave(worker) }
    return
  }

  reply = ask(if sender is some(worker) { "worker-{worker}" } else { "clerk" }, line)
  if @model.apply(step) is some(number) {
    expect reply == confirmation(@model.files[number - 1])
    if sender is some(worker) { @had_ok.add(worker) }
  } else if step is :give_name(worker, alias) {
    expect reply == answer_to_name(@model, worker, alias)
    if reply.starts_with("OK ") { @had_ok.add(worker) }
  } else if step is :take_next(worker, track) and not @model.is_full(worker) {
    expect reply == ""
    @waiting.push((worker, track))
  } else if step is :correct_received(number, _) | :correct_perfected(number, _) {
    expect reply == refusal_to_correct(@model.files.get(number - 1))
  } else {
    expect reply is "ERR missing" | "ERR early" | "ERR perfected" | "ERR finished" | "ERR holding"
      | "ERR unheld"
  }
}

fn Floor.leave(edit self, worker: Worker) {
  if @connected.swap_remove(worker) { close("worker-{worker}") }
  @had_ok.swap_remove(worker)
  @waiting.retain(((waiter, _)) => waiter != worker)
  _ = @model.apply(:leave(worker))
}

fn Floor.serve_waiters(edit self) {
  for (worker, track) in replace(edit @waiting, []) {
    if @model.apply(:take_next(worker, track)) is some(number) {
      expect receive("worker-{worker}") == confirmation(@model.files[number - 1])
      @had_ok.add(worker)
    } else if not @model.queue(track).is_empty() {
      expect receive("worker-{worker}") == "ERR holding"
    } else {
      @waiting.push((worker, track))
    }
  }
}

// Returns the caseworker who sends it, or none for the clerk.
fn line_for(step: Step) -> (Worker?, Text) {
  match step {
    :enter(received, perfected, is_long, has_many_offices) => {
      date: Text = if perfected is some(day) { "2027-02-0{day}" } else { "-" }
      pages = if is_long { 101 } else { 100 }
      offices = if has_many_offices { 2 } else { 1 }
      (none, "ENTER 2027-02-0{received} {date} {pages} {offices} Maps")
    }
    :perfect(number, day) => (none, "PERFECT {number} 2027-02-0{day}")
    :correct_received(number, day) => (none, "CORRECT {number} received 2027-02-0{day}")
    :correct_perfected(number, day) => (none, "CORRECT {number} perfected 2027-02-0{day}")
    :expedite(number) => (none, "EXPEDITE {number}")
    :give_name(worker, alias) => (worker, "NAME {alias.name}")
    :take_next(worker, track) => (worker, "TAKE {track.name}")
    :finish(worker, number) => (worker, "FINISH {number}")
    :hand_back(worker, number) => (worker, "RETURN {number}")
    :release(number, alias) => (none, "RELEASE {number} {alias?.name else "-"}")
    :mistype(worker) => (worker, "finish 1")
    :leave(_) | :restart => panic("that step has no line")
  }
}

fn confirmation(file: File) -> Text {
  priority = if file.is_expedited { "expedited" } else { "standard" }
  "OK {file.number} {file.track.name} {priority} {stage_of(file)}"
}

fn stage_of(file: File) -> Text {
  if file.is_finished { return "finished" }
  if file.holder is not none { return "held" }
  if file.perfected is none { "incomplete" } else { "queued" }
}

fn report_on(queue: [File]) -> Text {
  oldest = queue.min_by(file => file.perfected else 0) else return "OK length=0 oldest=- age_days=-"
  "OK length={queue.size} oldest={oldest.number} age_days={29 - (oldest.perfected else 0)}"
}

fn answer_to_name(model: Model, worker: Worker, asked: Alias) -> Text {
  alias = model.aliases.get(worker) else return "ERR holding"
  if alias != asked { return "ERR named" }
  holds = model.caseload(worker).map(number => "{number}").join(",")
  "OK name={alias.name} holds={if holds.is_empty() { "-" } else { holds }}"
}

fn refusal_to_correct(found: File?) -> Text {
  file = found else return "ERR missing"
  if file.is_finished { return "ERR finished" }
  if file.perfected is none { "ERR incomplete" } else { "ERR early" }
}

fn listing_of(held: [File]) -> Text {
  entries = held.map(file => " {file.number}:{file.alias()?.name else "-"}:2027-03-01")
  "OK count={held.size}{entries.join("")}"
}
