// Supervisors report on the queues, list the held requests and release them.
import tasks
import server/scenarios { close, kill, move_clock, start, write_bytes }
import ./helpers { ask, enter, enter_and_take, give_name, post, send, set_date, with_server }

with scenarios

test "a report counts a track's perfected requests, and finds the oldest behind expedited ones" {
  with_server(() => {
    expect ask("boss", "REPORT simple") == "OK length=0 oldest=- age_days=-"
    for intake in [
      "2027-01-01 2027-02-27 100 1",
      "2027-01-02 2027-02-20 0 0",
      "2027-01-03 - 1 0",
      "2027-01-04 2027-03-01 101 1",
      "2027-01-05 2027-03-01 100 2",
    ] {
      expect ask("clerk", "ENTER {intake} Maps").starts_with("OK ")
    }

    expect ask("clerk", "EXPEDITE 1") == "OK 1 simple expedited queued"
    expect ask("boss", "REPORT simple") == "OK length=2 oldest=2 age_days=9"
    expect ask("boss", "REPORT complex") == "OK length=2 oldest=4 age_days=0"

    expect ask("clerk", "PERFECT 3 2027-01-31") == "OK 3 simple standard queued"
    move_clock(48h)
    expect ask("boss", "REPORT simple") == "OK length=3 oldest=3 age_days=31"
  })
}

test "if the clock is set back, a request's age is negative, and it can still be taken" {
  with_server(() => {
    set_date("2027-01-07")
    expect ask("clerk", "ENTER 2027-01-07 2027-01-07 5 0 Maps") == "OK 1 simple standard queued"
    set_date("2027-01-06")
    expect ask("boss", "REPORT simple") == "OK length=1 oldest=1 age_days=-1"
    expect ask("ann", "TAKE simple 0") == "OK 1 simple standard held"
  })
}

test "HELD lists a track's held requests in number order, each with the day that it was taken" {
  with_server(() => {
    for date in ["2027-02-03", "2027-02-02", "2027-02-01", "2027-02-04"] { enter(date) }
    expect ask("boss", "HELD simple") == "OK count=0"
    for holder in ["ann", "bo"] { expect ask(holder, "TAKE simple").ends_with(" held") }
    move_clock(24h)
    expect ask("cy", "TAKE simple") == "OK 1 simple standard held"
    expect ask("clerk", "EXPEDITE 3") == "OK 3 simple expedited held"

    expect ask("boss", "HELD simple") == "OK count=3 1:-:2027-03-02 2:-:2027-03-01 3:-:2027-03-01"
    expect ask("boss", "HELD simple 2") == "OK count=3 3:-:2027-03-01"
    expect ask("boss", "HELD simple 99") == "OK count=3"
    expect ask("boss", "HELD complex") == "OK count=0"

    expect ask("ann", "FINISH 3") == "OK 3 simple expedited finished"
    expect ask("bo", "RETURN 2") == "OK 2 simple standard queued"
    expect ask("boss", "HELD simple") == "OK count=1 1:-:2027-03-02"
  })
}

test "HELD lists 50 requests at a time" {
  with_server(() => {
    for i in 0..6 {
      give_name("w{i}", "w{i}")
      enter_and_take("w{i}", 10)
      close("w{i}")
    }

    entries = List.filled_by(60, i => "{i + 1}:w{i / 10}:2027-03-01")
    expect send("boss", "HELD simple") == "OK count=60 {entries[..50].join(" ")}"
    expect send("boss", "HELD simple 50") == "OK count=60 {entries[50..].join(" ")}"
    expect send("boss", "HELD complex") == "OK count=0"
  })
}

test "a released request goes back to its place, and its holder isn't told and may take another" {
  with_server(() => {
    (name, count) = each(("-", 1), ("ann", 10))
    if name != "-" { give_name("ann", name) }
    enter_and_take("ann", count)
    for date in ["2027-02-01", "2027-01-31"] { enter(date) }
    expect ask("boss", "RELEASE 1 {if name == "-" { "ann" } else { "-" }}") == "ERR unheld"
    expect ask("boss", "RELEASE 1 {name}") == "OK 1 simple standard queued"

    silence = write_bytes("ann", "", 1m)
    expect silence.bytes().is_empty() and not silence.is_closed()
    for line in ["FINISH 1", "RETURN 1"] { expect ask("ann", line) == "ERR unheld" }
    expect ask("ann", "TAKE simple") == "OK {count + 2} simple standard held"
    expect ask("bo", "TAKE simple") == "OK 1 simple standard held"
  })
}

test "of a FINISH and two RELEASEs that come at once, just one succeeds" {
  with_server(() => {
    for name in ["ann", "bo"] { give_name(name, name) }
    enter_and_take("ann", 1)
    post("bo", "TAKE simple")
    lines = [("ann", "FINISH 1"), ("boss", "RELEASE 1 ann"), ("deputy", "RELEASE 1 ann")]
    replies = simulate(only: [], () => tasks.map(lines, ((sender, line)) => ask(sender, line)))

    expect replies.count(reply => reply == "ERR unheld") == 2
    is_finished = replies[0] == "OK 1 simple standard finished"
    expect is_finished or replies.has("OK 1 simple standard queued")
    expect send("bo", "NAME bo").ends_with("OK name=bo holds=1") != is_finished
  })
}

test "a caseload outlasts its connection and a crash, and a supervisor sees and releases it" {
  with_server(() => {
    set_date("2027-01-07")
    for intake in [
      "2026-11-02 2026-11-05 900 3 Police contracts",
      "2026-11-01 2026-11-03 300 0 Budget emails",
      "2026-12-01 2026-12-04 40 1 Harbor permits",
      "2026-12-10 2026-12-10 150 0 Flood maps",
    ] {
      expect ask("clerk", "ENTER {intake}").ends_with(" queued")
    }

    police = "received=2026-11-02 perfected=2026-11-05 pages=900 offices=3"
    budget = "received=2026-11-01 perfected=2026-11-03 pages=300 offices=0"
    expect send("ann", "NAME ann") == "OK name=ann holds=-"
    expect ask("ann", "TAKE simple") == "OK 3 simple standard held"
    expect send("ann", "TAKE complex")
      == "OK 2 complex standard held {budget} holder=ann taken=2027-01-07 subject=Budget emails"
    expect send("ann", "NAME ann") == "OK name=ann holds=2,3"

    close("ann")
    expect send("guest", "TAKE complex")
      == "OK 1 complex standard held {police} subject=Police contracts"
    expect send("guest", "FINISH 2") == "ERR unheld"
    expect send("guest", "NAME bo") == "ERR holding"
    expect send("guest", "HELD complex") == "OK count=2 1:-:2027-01-07 2:ann:2027-01-07"
    expect send("guest", "HELD complex 1") == "OK count=2 2:ann:2027-01-07"
    expect send("guest", "HELD complex 2") == "OK count=2"
    expect send("guest", "REPORT complex") == "OK length=1 oldest=4 age_days=28"

    kill()
    start([])
    expect send("boss", "HELD complex") == "OK count=1 2:ann:2027-01-07"
    expect send("boss", "REPORT complex") == "OK length=2 oldest=1 age_days=63"
    expect send("laptop", "NAME Ann") == "ERR syntax"
    expect send("laptop", "NAME ann") == "OK name=ann holds=2,3"
    expect send("laptop", "NAME bo") == "ERR named"
    expect send("laptop", "FINISH 3")
      == "OK 3 simple standard finished received=2026-12-01 perfected=2026-12-04 pages=40 offices=1 subject=Harbor permits"

    for arguments in ["2 bo", "2 -", "3 ann", "4 -"] {
      expect send("boss", "RELEASE {arguments}") == "ERR unheld"
    }

    expect send("boss", "RELEASE 9 ann") == "ERR missing"
    expect send("boss", "RELEASE 2") == "ERR syntax"
    expect send("boss", "RELEASE 2 ann")
      == "OK 2 complex standard queued {budget} subject=Budget emails"
    give_name("bo", "bo")
    expect ask("bo", "TAKE complex") == "OK 2 complex standard held"
    expect send("boss", "RELEASE 2 ann") == "ERR unheld"
    expect send("laptop", "FINISH 2") == "ERR unheld"

    expect ask("stranger", "TAKE complex") == "OK 1 complex standard held"
    expect ask("laptop", "TAKE complex") == "OK 4 complex standard held"
    post("bo", "TAKE complex")
    expect ask("boss", "EXPEDITE 1") == "OK 1 complex expedited held"
    expect ask("boss", "RELEASE 1 -") == "OK 1 complex expedited queued"
    expect write_bytes("bo", "", 1s).bytes()
      == "OK 1 complex expedited held {police} holder=bo taken=2027-01-07 subject=Police contracts\n"
    expect send("stranger", "FINISH 1") == "ERR unheld"
    expect send("stranger", "TAKE simple 0") == "ERR empty"
  })
}
