// Clerks enter, perfect and expedite requests.
import tasks
import server/scenarios { write_bytes }
import ./helpers { ask, send, set_date, with_server }

with scenarios

test "a clerk enters a request, and anyone can look it up" {
  with_server(() => {
    details = "received=2027-02-01 perfected=2027-02-03 pages=40 offices=1 subject=Café permits"
    expect send("clerk", "ENTER 2027-02-01 2027-02-03 40 1 Café permits")
      == "OK 1 simple standard queued {details}"
    expect send("other", "SHOW 1") == "OK 1 simple standard queued {details}"
    expect ask("clerk", "ENTER 2027-02-01 - 101 0 Emails") == "OK 2 complex standard incomplete"
    expect ask("clerk", "ENTER 2027-02-02 2027-02-01 1 0 Maps") == "ERR early"
    expect ask("other", "SHOW 3") == "ERR missing"
  })
}

test "a subject can't change the direction of text, and a run of whitespace becomes one space" {
  with_server(() => {
    set_date("2027-01-07")
    expect send("clerk", "ENTER 2026-12-01 - 5 0 Flood\u{202e}maps") == "ERR syntax"
    expect send("clerk", "ENTER 2026-12-01 - 5 0 Flood\u{c}\rmaps")
      == "OK 1 simple standard incomplete received=2026-12-01 perfected=- pages=5 offices=0 subject=Flood maps"
  })
}

test "clerks who enter requests at once each get a different number" {
  with_server(() => {
    replies = simulate(
      only: [],
      () => tasks.map_index(3, i => ask("clerk-{i}", "ENTER 2027-02-01 - 1 0 Maps")),
    )
    expect replies.sorted() == List.filled_by(3, i => "OK {i + 1} simple standard incomplete")
  })
}

test "a request is perfected once, and not before it was received" {
  with_server(() => {
    expect ask("clerk", "ENTER 2027-02-10 - 1 0 Maps") == "OK 1 simple standard incomplete"
    expect ask("clerk", "PERFECT 1 2027-02-09") == "ERR early"
    expect ask("clerk", "PERFECT 1 2027-03-02") == "ERR future"
    expect ask("clerk", "PERFECT 2 2027-02-10") == "ERR missing"
    expect ask("clerk", "PERFECT 1 2027-02-10") == "OK 1 simple standard queued"
    expect ask("clerk", "PERFECT 1 2027-02-11") == "ERR perfected"
    expect send("clerk", "SHOW 1").contains(" perfected=2027-02-10 ")
  })
}

test "a request can be expedited before it's perfected, and more than once" {
  with_server(() => {
    expect ask("clerk", "EXPEDITE 1") == "ERR missing"
    expect ask("clerk", "ENTER 2027-02-10 - 1 0 Maps") == "OK 1 simple standard incomplete"
    expect ask("clerk", "EXPEDITE 1") == "OK 1 simple expedited incomplete"
    expect ask("clerk", "PERFECT 1 2027-02-12") == "OK 1 simple expedited queued"
    expect ask("clerk", "EXPEDITE 1") == "OK 1 simple expedited queued"
  })
}

test "a date before 1900 is refused ahead of the office's own refusals, and changes nothing" {
  with_server(() => {
    set_date("2027-01-07")
    for date in ["2026-12-04", "2026-12-10"] {
      expect ask("ann", "ENTER 2026-12-01 {date} 5 0 Maps").starts_with("OK ")
    }

    for line in [
      "ENTER 0226-12-01 0226-12-04 5 0 Maps",
      "ENTER 1899-12-31 - 5 0 Maps",
      "ENTER 2026-12-01 0226-12-04 5 0 Maps",
      "ENTER 0226-12-01 2099-01-01 5 0 Maps",
      "PERFECT 9 1899-12-31",
      "PERFECT 1 1899-12-31",
    ] {
      reply = write_bytes("ann", "{line}\n", 1s)
      expect reply.bytes() == "ERR past\n" and not reply.is_closed()
    }

    expect ask("ann", "ENTER 2099-01-01 0226-12-04 5 0 Maps") == "ERR future"
    expect send("ann", "ENTER 1900-01-01 - 200 0 Deeds")
      == "OK 3 complex standard incomplete received=1900-01-01 perfected=- pages=200 offices=0 subject=Deeds"
    expect ask("ann", "PERFECT 3 1899-12-31") == "ERR past"
    expect ask("ann", "PERFECT 3 1900-01-01") == "OK 3 complex standard queued"
    expect ask("ann", "REPORT complex") == "OK length=1 oldest=3 age_days=46392"
  })
}

test "today is the date in the server's time zone" {
  with_server(variables: ["TZ=HST10"], () => {
    expect ask("clerk", "ENTER 2027-03-01 - 1 0 Maps") == "ERR future"
    expect ask("clerk", "ENTER 2027-02-28 - 1 0 Maps") == "OK 1 simple standard incomplete"
  })
}
