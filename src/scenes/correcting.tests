// Clerks correct a request's dates.
import tasks
import server/scenarios { close, kill, move_clock, start, wait, write_bytes }
import ./helpers {
  ask, enter, enter_and_take, expect_matches, give_name, is_closed, receive, send, set_date,
  with_server,
}

with scenarios

test "a clerk corrects the dates of queued, held and incomplete requests, and that outlasts a crash" {
  with_server(() => {
    set_date("2027-01-07")
    for intake in [
      "2026-11-02 2026-11-05 40 1 Harbor permits",
      "2016-12-01 2016-12-04 5 0 Flood maps",
      "2026-11-20 2026-12-18 10 0 Bus contracts",
      "2026-12-10 - 8 0 Park leases",
    ] {
      expect ask("clerk", "ENTER {intake}").starts_with("OK ")
    }

    expect send("clerk", "REPORT simple") == "OK length=3 oldest=2 age_days=3686"
    expect send("clerk", "CORRECT 2 perfected 2026-12-04")
      == "OK 2 simple standard queued received=2016-12-01 perfected=2026-12-04 pages=5 offices=0 subject=Flood maps"
    for _ in 0..2 {
      expect send("clerk", "CORRECT 2 received 2026-12-01")
        == "OK 2 simple standard queued received=2026-12-01 perfected=2026-12-04 pages=5 offices=0 subject=Flood maps"
    }

    expect send("clerk", "REPORT simple") == "OK length=3 oldest=1 age_days=63"

    expect send("clerk", "CORRECT 3 perfected 2026-11-28")
      == "OK 3 simple standard queued received=2026-11-20 perfected=2026-11-28 pages=10 offices=0 subject=Bus contracts"
    give_name("ann", "ann")
    for number in [1, 3] {
      expect ask("ann", "TAKE simple") == "OK {number} simple standard held"
    }

    expect send("clerk", "CORRECT 3 perfected 2026-12-04")
      == "OK 3 simple standard held received=2026-11-20 perfected=2026-12-04 pages=10 offices=0 holder=ann taken=2027-01-07 subject=Bus contracts"
    expect ask("ann", "RETURN 3") == "OK 3 simple standard queued"
    expect ask("ann", "TAKE simple") == "OK 2 simple standard held"

    expect send("clerk", "CORRECT 4 received 2026-12-09")
      == "OK 4 simple standard incomplete received=2026-12-09 perfected=- pages=8 offices=0 subject=Park leases"
    expect send("clerk", "CORRECT 4 perfected 2026-12-15") == "ERR incomplete"
    expect send("clerk", "REPORT simple") == "OK length=1 oldest=3 age_days=34"

    expect ask("ann", "FINISH 1") == "OK 1 simple standard finished"
    for (arguments, refusal) in [
      ("1 received 2026-11-01", "finished"),
      ("9 received 2026-11-01", "missing"),
      ("3 perfected 2027-01-08", "future"),
      ("9 received 1899-12-31", "past"),
      ("3 perfected -", "syntax"),
      ("3 pages 20", "syntax"),
      ("3 received", "syntax"),
    ] {
      reply = write_bytes("clerk", "CORRECT {arguments}\n", 1s)
      expect reply.bytes() == "ERR {refusal}\n" and not reply.is_closed()
    }

    expect ask("clerk", "PERFECT 4 2026-12-15") == "OK 4 simple standard queued"
    expect ask("clerk", "EXPEDITE 4") == "OK 4 simple expedited queued"
    leases = "OK 4 simple expedited queued received=2026-12-09 perfected=2026-12-20 pages=8 offices=0 subject=Park leases"
    expect send("clerk", "CORRECT 4 perfected 2026-12-20") == leases

    kill()
    start([])
    expect send("bo", "SHOW 4") == leases
    expect send("bo", "REPORT simple") == "OK length=2 oldest=3 age_days=34"
    give_name("bo", "bo")
    expect ask("bo", "TAKE simple") == "OK 4 simple expedited held"
    expect ask("bo", "TAKE simple") == "OK 3 simple standard held"
  })
}

test "no correction leaves a request perfected before it was received" {
  with_server(() => {
    expect ask("clerk", "ENTER 2027-02-10 2027-02-12 1 0 Maps") == "OK 1 simple standard queued"
    if each(true, false) {
      expect ask("ann", "TAKE simple") == "OK 1 simple standard held"
    }

    before = send("clerk", "SHOW 1")
    for arguments in ["received 2027-02-13", "perfected 2027-02-09"] {
      reply = write_bytes("clerk", "CORRECT 1 {arguments}\n", 1s)
      expect reply.bytes() == "ERR early\n" and not reply.is_closed()
      expect send("clerk", "SHOW 1") == before
    }

    (field, date) = each(("received", "2027-02-12"), ("perfected", "2027-02-10"))
    expect send("clerk", "CORRECT 1 {field} {date}").contains(" received={date} perfected={date} ")
  })
}

test "a corrected request stays with its holder, who is told nothing, and goes back to its new place" {
  with_server(() => {
    name = each("-", "ann")
    if name != "-" { give_name("ann", name) }
    enter_and_take("ann", 1)
    for date in ["2027-02-02", "2027-02-04"] { enter(date) }
    move_clock(24h)
    expect ask("clerk", "CORRECT 1 perfected 2027-02-03") == "OK 1 simple standard held"
    expect receive("ann") == "" and not is_closed("ann")
    expect ask("boss", "HELD simple") == "OK count=1 1:{name}:2027-03-01"

    if name == "-" and each(true, false) {
      close("ann")
    } else {
      expect ask("boss", "RELEASE 1 {name}") == "OK 1 simple standard queued"
    }

    give_name("bo", "bo")
    for number in [2, 1, 3] {
      expect ask("bo", "TAKE simple") == "OK {number} simple standard held"
    }
  })
}

test "a held request's perfected date may be corrected to after the day that it was taken" {
  with_server(() => {
    set_date("2027-01-07")
    expect ask("clerk", "ENTER 2026-12-01 2026-12-04 5 0 Maps") == "OK 1 simple standard queued"
    give_name("ann", "ann")
    expect ask("ann", "TAKE simple") == "OK 1 simple standard held"
    set_date("2027-01-08")
    expect send("clerk", "CORRECT 1 perfected 2027-01-08")
      == "OK 1 simple standard held received=2026-12-01 perfected=2027-01-08 pages=5 offices=0 holder=ann taken=2027-01-07 subject=Maps"
  })
}

test "of two corrections that come at once and would cross a request's dates, just one succeeds" {
  with_server(() => {
    enter("2027-02-20")
    lines = ["CORRECT 1 received 2027-02-15", "CORRECT 1 perfected 2027-02-05", "TAKE simple"]
    replies = simulate(only: [], () => tasks.map(lines, line => ask(line, line)))

    expect replies.count(reply => reply == "ERR early") == 1
    expect replies[2] == "OK 1 simple standard held"
    dates = if replies[0] == "ERR early" {
      "received=2027-01-01 perfected=2027-02-05"
    } else {
      "received=2027-02-15 perfected=2027-02-20"
    }

    expect send("boss", "SHOW 1")
      == "OK 1 simple standard held {dates} pages=1 offices=0 subject=Maps"
  })
}

test "whatever fails, a confirmed correction lasts, and the request's place fits its date" {
  with_server(() => {
    for date in ["2027-02-01", "2027-02-02"] { enter(date) }
    reply = simulate(() => ask("clerk", "CORRECT 1 perfected 2027-02-03"))

    wait(5s)
    is_corrected = send("boss", "SHOW 1").contains(" perfected=2027-02-03 ")
    expect_matches(reply, is_corrected)
    expect ask("bo", "TAKE simple 0")
      == "OK {if is_corrected { 2 } else { 1 }} simple standard held"
  })
}
