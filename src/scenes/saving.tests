// What was confirmed outlasts a restart, a bad disk and a new build.
import codec
import time { Date }
import server/scenarios {
  checkpoint, power_loss, send_sigterm, set_disk_fault, start, wait, write_bytes, write_file,
}
import server/state_machine
import ../engine { Engine }
import ../lobby { Lobby, LobbyState }
import ../request { Intake }
import ./helpers {
  ask, brief, enter, expect_matches, give_name, send, set_date, with_server, with_stopped_server,
}

with scenarios

test "requests outlast a shutdown and a power failure" {
  with_server(() => {
    first = send("a", "ENTER 2027-02-01 2027-02-03 40 2 Permits")
    since = checkpoint()
    send_sigterm()
    expect since.exit_codes() == [0]

    start([])
    second = send("b", "ENTER 2027-02-01 - 1 0 Maps")
    expect brief(second) == "OK 2 simple standard incomplete"
    power_loss()

    start([])
    expect send("c", "SHOW 1") == first
    expect send("c", "SHOW 2") == second
    expect send("c", "REPORT complex") == "OK length=1 oldest=1 age_days=26"
  })
}

// ## On a bad disk

test "a request that can't be saved is refused, and lookups go on" {
  with_server(() => {
    expect ask("clerk", "ENTER 2027-02-01 - 1 0 Maps") == "OK 1 simple standard incomplete"
    set_disk_fault(:full)
    expect ask("clerk", "ENTER 2027-02-01 - 1 0 Deeds") == "ERR unavailable"
    expect ask("clerk", "SHOW 1") == "OK 1 simple standard incomplete"
    expect ask("clerk", "SHOW 2") == "ERR missing"
  })
}

test "a change whose sync fails is unconfirmed, and its connection is closed" {
  with_server(() => {
    enter("2027-02-01")
    set_disk_fault(:error)
    reply = write_bytes("ann", "TAKE simple\n", 2m)
    expect reply.bytes() == "ERR unconfirmed\n" and reply.is_closed()

    // Whether or not Ann took it, she has gone.
    set_disk_fault(:ok)
    wait(1m)
    expect ask("bo", "TAKE simple 0") == "OK 1 simple standard held"
  })
}

// `simulate` runs each of these many times, with a crash, a power loss, a full disk or a failed
// sync at each write in turn.
test "whatever fails, what a clerk was told is kept" {
  with_server(() => {
    expect ask("clerk", "ENTER 2027-02-01 - 1 0 Maps") == "OK 1 simple standard incomplete"
    lines = ["PERFECT 1 2027-02-02", "EXPEDITE 1", "ENTER 2027-02-01 - 500 0 Deeds"]
    replies = simulate(() => lines.map(line => ask(line, line)))

    (first, second) = (ask("boss", "SHOW 1"), ask("boss", "SHOW 2"))
    expect first.starts_with("OK 1 simple ")
    expect_matches(replies[0], first.ends_with(" queued"))
    expect_matches(replies[1], first.contains(" expedited "))
    expect_matches(replies[2], second == "OK 2 complex standard incomplete")
  })
}

test "whatever fails while a snapshot is saved or loaded, the office is as it was" {
  with_server(() => {
    for date in ["2027-02-01", "2027-02-02", "2027-02-03", "2027-02-04"] { enter(date) }
    expect ask("clerk", "ENTER 2027-02-01 - 500 0 Deeds") == "OK 5 complex standard incomplete"
    expect ask("clerk", "EXPEDITE 4") == "OK 4 simple expedited queued"
    expect ask("ann", "TAKE simple") == "OK 4 simple expedited held"
    expect ask("bo", "TAKE simple") == "OK 1 simple standard held"
    expect ask("bo", "FINISH 1") == "OK 1 simple standard finished"
    simulate(() => {
      send_sigterm()
      start([])
    })

    wait(5s)
    expect ask("cy", "TAKE simple 0") == "OK 4 simple expedited held"
    expect ask("di", "TAKE simple 0") == "OK 2 simple standard held"
    expect ask("boss", "REPORT simple") == "OK length=1 oldest=3 age_days=26"
    expect ask("boss", "SHOW 1") == "OK 1 simple standard finished"
    expect ask("boss", "SHOW 5") == "OK 5 complex standard incomplete"
    expect ask("boss", "ENTER 2027-02-01 - 1 0 Maps") == "OK 6 simple standard incomplete"
  })
}

// ## Older builds' data

// It saves requests as a build with no earliest date did, by giving them straight to the engine.
fn save_mistyped_request() {
  with Engine = state_machine.new(), Lobby = LobbyState() {
    engine.run("data", () => {
      for (year, subject) in [(2026, "Maps"), (226, "Deeds")] {
        (received, perfected) = (Date { year, month: 12, day: 1 }, Date { year, month: 12, day: 4 })
        intake = Intake { received, perfected, pages: 5, offices: 0, subject }
        _ = engine.execute(:enter(intake)) catch _ { panic("the request wasn't saved") }
      }
    })
  }
}

test "a request that was saved with a date before 1900 keeps its dates and its place" {
  with_stopped_server(() => {
    scenarios.main_host().run_function(() => save_mistyped_request())
    start([])
    expect send("ann", "TAKE simple")
      == "OK 2 simple standard held received=0226-12-01 perfected=0226-12-04 pages=5 offices=0 subject=Deeds"
    expect ask("bo", "TAKE simple") == "OK 1 simple standard held"
  })
}

test "a request that was saved with dates before 1900 can be corrected, a date at a time" {
  with_stopped_server(() => {
    scenarios.main_host().run_function(() => save_mistyped_request())
    start([])
    expect ask("clerk", "CORRECT 2 received 2026-12-01") == "ERR early"
    expect ask("clerk", "CORRECT 2 perfected 2026-12-04") == "OK 2 simple standard queued"
    expect send("clerk", "CORRECT 2 received 2026-12-01")
      == "OK 2 simple standard queued received=2026-12-01 perfected=2026-12-04 pages=5 offices=0 subject=Deeds"
    expect ask("ann", "TAKE simple") == "OK 1 simple standard held"
  })
}

// Writes the files that the build from before names left, when it was stopped by SIGTERM after a
// caseworker took the request from `ENTER 2026-12-01 2026-12-04 5 0 Maps`.
fn write_old_data() {
  rows = codec.from_hex(
    [
      "31393038393438323636202332203133370a0a3432373933353832303920302052c1188b03c118378877121e362f",
      "3e766b306c537757dd49f5c0645a1934510501193751444d61707300000a0a323138343231333439362031200a",
    ].join("")
  ) else panic("it's hex")
  write_file("data/state_machine.0", "\n{"-".repeat(62)}\n")
  write_file("data/state_machine.1", concat(["\n".repeat(46), rows]))
}

test "data that was saved by the build from before names still opens" {
  with_stopped_server(() => {
    write_old_data()
    start([])
    set_date("2027-01-07")
    expect send("boss", "HELD simple") == "OK count=0"
    give_name("ann", "ann")
    expect send("ann", "TAKE simple")
      == "OK 1 simple standard held received=2026-12-01 perfected=2026-12-04 pages=5 offices=0 holder=ann taken=2027-01-07 subject=Maps"
  })
}
