// These tests run the real main on a simulated network, disk and clock. The date is 2027-03-01.
import codec
import tasks
import time { Date }
import server/scenarios {
  checkpoint, close, power_loss, send_sigterm, set_disk_fault, start, wait, write_bytes,
  write_bytes_until, write_file,
}
import ./model { Alias, File, Model, Step, Worker, head_start }
import ./request { Intake, Track }
import ./scenes/helpers {
  ask, brief, enter, expect_matches, give_name, receive, send, set_date, with_server,
  with_stopped_server,
}

with scenarios

test "a shutdown tells a waiting caseworker, and doesn't wait for them" {
  with_server(() => {
    expect ask("ann", "TAKE simple") == ""
    since = checkpoint()
    send_sigterm()
    expect since.exit_codes() == [0]
    expect checkpoint().at - since.at < 2_000
    expect receive("ann") == "ERR stopping"
  })
}

// Sends the lines all at once, and returns the replies that come before the connection ends.
fn pipe_in(connection: Str, lines: Str) -> List<Text> {
  replies = write_bytes_until(connection, lines, 1m, _ => false).bytes().utf8_lossy()
  replies.lines().map(reply => brief(reply))
}

fn send_sigterm_after(delay: Duration) {
  wait(delay)
  send_sigterm()
}

test "a shutdown confirms each line that it saved, and runs no later one" {
  with_server(() => {
    set_disk_fault(:slow(10ms))
    (replies, _) = tasks.all(
      () => pipe_in("clerk", "ENTER 2026-01-01 2026-01-02 5 0 Flood maps\n".repeat(1_000)),
      () => send_sigterm_after(500ms),
    )

    saved = replies.size - 1
    expect replies.last() == "ERR stopping" and saved > 0
    expect replies[..saved] == List.filled_by(saved, i => "OK {i + 1} simple standard queued")
    start([])
    expect ask("boss", "REPORT simple").starts_with("OK length={saved} ")
  })
}

// What a client has piped in when the server is stopped. Every line would get an OK in time.
type Batch = entries | entries_by_name | takes_by_name | one_take

table SyncTime | duration: Duration {
  ordinary     | 10ms
  slow         | 300ms
  very_slow    | 1.9s
}

test "whatever its clients are doing, a shutdown leaves none of them in doubt" (
  batches: [Batch; 6],
  sync: SyncTime,
  delay: u8,
) {
  with_server(() => {
    for _ in 0..5 { enter("2027-02-01") }
    expect ask("leaver", "TAKE simple") == "OK 1 simple standard held"
    set_disk_fault(:slow(sync.duration))
    entries = "ENTER 2027-01-01 2027-01-01 500 0 Emails\n".repeat(500)
    (heard, _) = tasks.all(
      () => tasks.map_index(batches.size, i => pipe_in("client-{i}", match batches[i] {
        :entries => entries
        :entries_by_name => "NAME w{i}\n{entries}"
        :takes_by_name => "NAME w{i}\n{"TAKE simple\n".repeat(10)}"
        :one_take => "TAKE simple\n"
      })),
      () => send_sigterm_after(50ms + sync.duration * Int(delay) / 64),
    )

    var entered = 0, held = 0
    for i, replies in heard {
      expect replies.last() == "ERR stopping"
      expect replies[..replies.size - 1].all(reply => reply.starts_with("OK "))
      entered += replies.count(reply => reply.ends_with(" queued"))
      if batches[i] is :takes_by_name { held += replies.count(reply => reply.ends_with(" held")) }
    }

    set_disk_fault(:ok)
    start([])
    expect ask("boss", "REPORT complex").starts_with("OK length={entered} ")
    expect ask("boss", "REPORT simple").starts_with("OK length={5 - held} ")
  })
}

test "requests outlast a shutdown and a power failure" {
  with_server(() => {
    first = send("a", "ENTER 2027-02-01 2027-02-03 40 2 Permits")
    since = checkpoint()
    send_sigterm()
    expect since.exit_codes() == [0]

    start([])
    second = send("b", "ENTER 2027-02-01 - 1 0 Maps")
    expect brief(second) == "OK 2 simple standard incomplete"
    power_loss()

    start([])
    expect send("c", "SHOW 1") == first
    expect send("c", "SHOW 2") == second
    expect send("c", "REPORT complex") == "OK length=1 oldest=1 age_days=26"
  })
}

// It saves requests as a build with no earliest date did, by giving them straight to the engine.
fn save_mistyped_request() {
  with Engine = state_machine.new(), Lobby = Room() {
    engine.run("data", () => {
      for (year, subject) in [(2026, "Maps"), (226, "Deeds")] {
        (received, perfected) = (Date { year, month: 12, day: 1 }, Date { year, month: 12, day: 4 })
        intake = Intake { received, perfected, pages: 5, offices: 0, subject }
        _ = engine.execute(:enter(intake)) catch _ { panic("the request wasn't saved") }
      }
    })
  }
}

test "a request that was saved with a date before 1900 keeps its dates and its place" {
  with_stopped_server(() => {
    scenarios.main_host().run_function(() => save_mistyped_request())
    start([])
    expect send("ann", "TAKE simple")
      == "OK 2 simple standard held received=0226-12-01 perfected=0226-12-04 pages=5 offices=0 subject=Deeds"
    expect ask("bo", "TAKE simple") == "OK 1 simple standard held"
  })
}

// Writes the files that the build from before names left, when it was stopped by SIGTERM after a
// caseworker took the request from `ENTER 2026-12-01 2026-12-04 5 0 Maps`.
fn write_old_data() {
  rows = codec.from_hex(
    [
      "31393038393438323636202332203133370a0a3432373933353832303920302052c1188b03c118378877121e362f",
      "3e766b306c537757dd49f5c0645a1934510501193751444d61707300000a0a323138343231333439362031200a",
    ].join("")
  ) else panic("it's hex")
  write_file("data/state_machine.0", "\n{"-".repeat(62)}\n")
  write_file("data/state_machine.1", concat(["\n".repeat(46), rows]))
}

test "data that was saved by the build from before names still opens" {
  with_stopped_server(() => {
    write_old_data()
    start([])
    set_date("2027-01-07")
    expect send("boss", "HELD simple") == "OK count=0"
    give_name("ann", "ann")
    expect send("ann", "TAKE simple")
      == "OK 1 simple standard held received=2026-12-01 perfected=2026-12-04 pages=5 offices=0 holder=ann taken=2027-01-07 subject=Maps"
  })
}

test "a request that can't be saved is refused, and lookups go on" {
  with_server(() => {
    expect ask("clerk", "ENTER 2027-02-01 - 1 0 Maps") == "OK 1 simple standard incomplete"
    set_disk_fault(:full)
    expect ask("clerk", "ENTER 2027-02-01 - 1 0 Deeds") == "ERR unavailable"
    expect ask("clerk", "SHOW 1") == "OK 1 simple standard incomplete"
    expect ask("clerk", "SHOW 2") == "ERR missing"
  })
}

test "a change whose sync fails is unconfirmed, and its connection is closed" {
  with_server(() => {
    enter("2027-02-01")
    set_disk_fault(:error)
    reply = write_bytes("ann", "TAKE simple\n", 2m)
    expect reply.bytes() == "ERR unconfirmed\n" and reply.is_closed()

    // Whether or not Ann took it, she has gone.
    set_disk_fault(:ok)
    wait(1m)
    expect ask("bo", "TAKE simple 0") == "OK 1 simple standard held"
  })
}

// `simulate` runs each of these many times, with a crash, a power loss, a full disk or a failed
// sync at each write in turn.
test "whatever fails, what a clerk was told is kept" {
  with_server(() => {
    expect ask("clerk", "ENTER 2027-02-01 - 1 0 Maps") == "OK 1 simple standard incomplete"
    lines = ["PERFECT 1 2027-02-02", "EXPEDITE 1", "ENTER 2027-02-01 - 500 0 Deeds"]
    replies = simulate(() => lines.map(line => ask(line, line)))

    (first, second) = (ask("boss", "SHOW 1"), ask("boss", "SHOW 2"))
    expect first.starts_with("OK 1 simple ")
    expect_matches(replies[0], first.ends_with(" queued"))
    expect_matches(replies[1], first.contains(" expedited "))
    expect_matches(replies[2], second == "OK 2 complex standard incomplete")
  })
}

test "whatever fails while a snapshot is saved or loaded, the office is as it was" {
  with_server(() => {
    for date in ["2027-02-01", "2027-02-02", "2027-02-03", "2027-02-04"] { enter(date) }
    expect ask("clerk", "ENTER 2027-02-01 - 500 0 Deeds") == "OK 5 complex standard incomplete"
    expect ask("clerk", "EXPEDITE 4") == "OK 4 simple expedited queued"
    expect ask("ann", "TAKE simple") == "OK 4 simple expedited held"
    expect ask("bo", "TAKE simple") == "OK 1 simple standard held"
    expect ask("bo", "FINISH 1") == "OK 1 simple standard finished"
    simulate(() => {
      send_sigterm()
      start([])
    })

    wait(5s)
    expect ask("cy", "TAKE simple 0") == "OK 4 simple expedited held"
    expect ask("di", "TAKE simple 0") == "OK 2 simple standard held"
    expect ask("boss", "REPORT simple") == "OK length=1 oldest=3 age_days=26"
    expect ask("boss", "SHOW 1") == "OK 1 simple standard finished"
    expect ask("boss", "SHOW 5") == "OK 5 complex standard incomplete"
    expect ask("boss", "ENTER 2027-02-01 - 1 0 Maps") == "OK 6 simple standard incomplete"
  })
}

// ## Names

// ## Corrections

test "a request that was saved with dates before 1900 can be corrected, a date at a time" {
  with_stopped_server(() => {
    scenarios.main_host().run_function(() => save_mistyped_request())
    start([])
    expect ask("clerk", "CORRECT 2 received 2026-12-01") == "ERR early"
    expect ask("clerk", "CORRECT 2 perfected 2026-12-04") == "OK 2 simple standard queued"
    expect send("clerk", "CORRECT 2 received 2026-12-01")
      == "OK 2 simple standard queued received=2026-12-01 perfected=2026-12-04 pages=5 offices=0 subject=Deeds"
    expect ask("ann", "TAKE simple") == "OK 1 simple standard held"
  })
}

// ## The order of the line

// ## Against the model

// The model, with who is connected, who has had an OK and who is waiting in line.
type Floor {
  model: Model = Model {},
  connected: Set<Worker> = Set(),
  had_ok: Set<Worker> = Set(),
  line: List<(Worker, Track)> = [],
}

test "the server agrees with the model, as caseworkers wait and leave and it restarts" (
  steps: [Step; 40],
  loses_power: Bool,
  is_busy: Bool,
) {
  with_server(() => {
    var floor = Floor {}
    if is_busy {
      for step in head_start() { floor.send(step) }
    }

    floor.send(:enter(1, 2, false, false))
    for step in steps {
      match step {
        :restart => {
          if loses_power { power_loss() }
          start([])
          for worker in floor.connected.keys() { floor.leave(worker) }
          close("clerk")
        }
        :leave(worker) => floor.leave(worker)
        else => floor.send(step)
      }

      floor.serve_line()
      for track in Track.all {
        expect ask("clerk", "REPORT {track.name}") == report_on(floor.model.queue(track))
        expect ask("clerk", "HELD {track.name}") == listing_of(floor.model.held(track))
      }
    }
  })
}

fn Floor.send(edit self, step: Step) {
  (sender, line) = line_for(step)
  if sender is some(worker) {
    if @line.any(((waiter, _)) => waiter == worker) { return }  // It would only run after the wait.
    @connected.add(worker)
  }

  if step is :mistype(worker) {
    refusal = write_bytes("worker-{worker}", "{line}\n", 2s)
    expect refusal.bytes() == "ERR unknown\n" and refusal.is_closed() == not @had_ok.has(worker)
    if refusal.is_closed() { @leave(worker) }
    return
  }

  reply = ask(if sender is some(worker) { "worker-{worker}" } else { "clerk" }, line)
  if @model.apply(step) is some(number) {
    expect reply == confirmation(@model.files[number - 1])
    if sender is some(worker) { @had_ok.add(worker) }
  } else if step is :give_name(worker, alias) {
    expect reply == answer_to_name(@model, worker, alias)
    if reply.starts_with("OK ") { @had_ok.add(worker) }
  } else if step is :take_next(worker, track) and not @model.is_full(worker) {
    expect reply == ""
    @line.push((worker, track))
  } else if step is :correct_received(number, _) | :correct_perfected(number, _) {
    expect reply == refusal_to_correct(@model.files.get(number - 1))
  } else {
    expect reply is "ERR missing" | "ERR early" | "ERR perfected" | "ERR finished" | "ERR holding"
      | "ERR unheld"
  }
}

fn Floor.leave(edit self, worker: Worker) {
  if @connected.swap_remove(worker) { close("worker-{worker}") }
  @had_ok.swap_remove(worker)
  @line.retain(((waiter, _)) => waiter != worker)
  _ = @model.apply(:leave(worker))
}

fn Floor.serve_line(edit self) {
  for (worker, track) in replace(edit @line, []) {
    if @model.apply(:take_next(worker, track)) is some(number) {
      expect receive("worker-{worker}") == confirmation(@model.files[number - 1])
      @had_ok.add(worker)
    } else if not @model.queue(track).is_empty() {
      expect receive("worker-{worker}") == "ERR holding"
    } else {
      @line.push((worker, track))
    }
  }
}

// Returns the caseworker who sends it, or none for the clerk.
fn line_for(step: Step) -> (Worker?, Text) {
  match step {
    :enter(received, perfected, is_long, has_many_offices) => {
      date: Text = if perfected is some(day) { "2027-02-0{day}" } else { "-" }
      pages = if is_long { 101 } else { 100 }
      offices = if has_many_offices { 2 } else { 1 }
      (none, "ENTER 2027-02-0{received} {date} {pages} {offices} Maps")
    }
    :perfect(number, day) => (none, "PERFECT {number} 2027-02-0{day}")
    :correct_received(number, day) => (none, "CORRECT {number} received 2027-02-0{day}")
    :correct_perfected(number, day) => (none, "CORRECT {number} perfected 2027-02-0{day}")
    :expedite(number) => (none, "EXPEDITE {number}")
    :give_name(worker, alias) => (worker, "NAME {alias.name}")
    :take_next(worker, track) => (worker, "TAKE {track.name}")
    :finish(worker, number) => (worker, "FINISH {number}")
    :hand_back(worker, number) => (worker, "RETURN {number}")
    :release(number, alias) => (none, "RELEASE {number} {alias?.name else "-"}")
    :mistype(worker) => (worker, "finish 1")
    :leave(_) | :restart => panic("that step has no line")
  }
}

fn confirmation(file: File) -> Text {
  priority = if file.is_expedited { "expedited" } else { "standard" }
  "OK {file.number} {file.track.name} {priority} {stage_of(file)}"
}

fn stage_of(file: File) -> Text {
  if file.is_finished { return "finished" }
  if file.holder is not none { return "held" }
  if file.perfected is none { "incomplete" } else { "queued" }
}

fn report_on(queue: [File]) -> Text {
  oldest = queue.min_by(file => file.perfected else 0) else return "OK length=0 oldest=- age_days=-"
  "OK length={queue.size} oldest={oldest.number} age_days={29 - (oldest.perfected else 0)}"
}

fn answer_to_name(model: Model, worker: Worker, asked: Alias) -> Text {
  alias = model.aliases.get(worker) else return "ERR holding"
  if alias != asked { return "ERR named" }
  holds = model.caseload(worker).map(number => "{number}").join(",")
  "OK name={alias.name} holds={if holds.is_empty() { "-" } else { holds }}"
}

fn refusal_to_correct(found: File?) -> Text {
  file = found else return "ERR missing"
  if file.is_finished { return "ERR finished" }
  if file.perfected is none { "ERR incomplete" } else { "ERR early" }
}

fn listing_of(held: [File]) -> Text {
  entries = held.map(file => " {file.number}:{file.alias()?.name else "-"}:2027-03-01")
  "OK count={held.size}{entries.join("")}"
}
