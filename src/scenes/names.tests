// Caseworkers give a name, and keep up to ten requests under it.
import tasks
import server/scenarios { close, move_clock, power_loss, start, wait, write_bytes }
import ./helpers {
  ask, enter, enter_and_take, expect_matches, give_name, post, receive, send, set_date, too_long,
  with_server,
}

with scenarios

test "a refused NAME changes nothing, and an accepted one counts as an OK" {
  with_server(() => {
    enter_and_take("ann", 1)
    expect send("ann", "NAME ann") == "ERR holding"
    expect send("ann", "FINISH 1").contains(" offices=0 subject=")
    expect send("ann", "NAME bo") == "OK name=bo holds=-"
    expect send("ann", "NAME ann") == "ERR named"
    expect send("ann", "NAME bo") == "OK name=bo holds=-"
    expect send("cy", "NAME cy\nname cy\nNAME cy").lines()
      == ["OK name=cy holds=-", "ERR unknown", "OK name=cy holds=-"]
  })
}

test "a malformed name is a syntax error, ahead of any other refusal" {
  with_server(() => {
    set_date("2027-01-07")
    expect ask("clerk", "ENTER 2026-12-01 2026-12-04 5 0 Maps") == "OK 1 simple standard queued"
    expect ask("ann", "TAKE simple") == "OK 1 simple standard held"
    for line in ["NAME Ann", "RELEASE 9 Ann"] { expect ask("ann", line) == "ERR syntax" }
    expect ask("ann", "FINISH 1") == "OK 1 simple standard finished"
  })
}

test "a named caseworker's requests stay theirs however their connection or the server ends" {
  with_server(() => {
    give_name("ann", "ann")
    enter_and_take("ann", 2)
    held = send("ann", "SHOW 1")
    match each(0..5) {
      0 => close("ann")
      1 => { expect ask("ann", too_long()) == "ERR long" }
      2 => {
        _ = write_bytes("ann", "FINISH 1", 1s)
        close("ann")
      }
      3 => start([])
      else => {
        power_loss()
        start([])
      }
    }

    wait(2h)
    expect ask("bo", "TAKE simple 0") == "ERR empty"
    expect ask("bo", "FINISH 1") == "ERR unheld"
    expect send("bo", "SHOW 1") == held
    expect send("laptop", "NAME ann") == "OK name=ann holds=1,2"
    expect ask("laptop", "FINISH 1") == "OK 1 simple standard finished"
    expect send("laptop", "RETURN 2").ends_with(" offices=0 subject=Maps")
    expect send("laptop", "NAME ann") == "OK name=ann holds=-"
  })
}

test "a request is taken on the day that it's handed out, even if the wait began earlier" {
  with_server(() => {
    give_name("ann", "ann")
    post("ann", "TAKE simple")
    move_clock(48h)
    enter("2027-02-01")
    expect write_bytes("ann", "", 1s).bytes().ends_with(" taken=2027-03-03 subject=Maps\n")

    move_clock(24h)
    expect send("clerk", "EXPEDITE 1").ends_with(" holder=ann taken=2027-03-03 subject=Maps")
    expect ask("ann", "RETURN 1") == "OK 1 simple expedited queued"
    expect send("ann", "TAKE simple").ends_with(" holder=ann taken=2027-03-04 subject=Maps")
  })
}

test "whatever fails, a named caseworker holds what they were told, and a release lasts" {
  with_server(() => {
    give_name("ann", "ann")
    enter_and_take("ann", 2)
    enter("2027-02-01")
    (taken, released) = simulate(() => {
      replies = (ask("ann", "TAKE simple"), ask("boss", "RELEASE 2 ann"))
      close("ann")
      replies
    })

    wait(5s)
    holds = send("laptop", "NAME ann").trim_prefix("OK name=ann holds=")
    expect holds is "1" | "1,2" | "1,3" | "1,2,3"
    expect_matches(taken, holds.has('3'))
    expect_matches(released, not holds.has('2'))
  })
}

// ## The limit of ten

test "a waiter whose caseworker has reached ten is refused at its turn, and the next is served" {
  with_server(() => {
    for (connection, name) in [("ann", "ann"), ("laptop", "ann"), ("bo", "bo")] {
      give_name(connection, name)
    }

    enter_and_take("ann", 9)
    for waiter in ["ann", "laptop", "bo"] { post(waiter, "TAKE simple") }

    // The two requests come one after the other, or together.
    _ = write_bytes("other clerk", "ENTER 2027-01-01 2027-02-01 1 0 Maps\n", each(1s, 0s))
    enter("2027-02-01")

    expect ["ann", "laptop", "bo"].map(waiter => receive(waiter))
      == ["OK 10 simple standard held", "ERR holding", "OK 11 simple standard held"]
    expect ask("ann", "TAKE complex") == "ERR holding"
    expect ask("laptop", "FINISH 10") == "OK 10 simple standard finished"
    expect ask("laptop", "TAKE complex 0") == "ERR empty"
  })
}

test "a waiter keeps its place if its caseworker is under the limit again by its turn" {
  with_server(() => {
    for connection in ["ann", "laptop"] { give_name(connection, "ann") }
    enter_and_take("ann", 9)
    for waiter in ["laptop", "bo"] { post(waiter, "TAKE complex") }
    enter_and_take("ann", 1)
    expect receive("laptop") == ""

    expect ask("ann", "FINISH 1") == "OK 1 simple standard finished"
    expect ask("clerk", "ENTER 2027-01-01 2027-01-01 500 0 Emails").starts_with("OK 11 ")
    expect (receive("laptop"), receive("bo")) == ("OK 11 complex standard held", "")
  })
}

test "connections with one name that ask at once get no more than ten between them" {
  with_server(() => {
    for i in 0..4 { give_name("ann-{i}", "ann") }
    enter_and_take("ann-0", 8)
    for _ in 0..4 { enter("2027-02-01") }
    replies = simulate(only: [], () => tasks.map_index(4, i => ask("ann-{i}", "TAKE simple")))
    expect replies.sorted()
      == ["ERR holding", "ERR holding", "OK 10 simple standard held", "OK 9 simple standard held"]
  })
}
