// A request is abandoned when its unnamed holder's connection ends, or the server restarts.
import tasks
import server/scenarios {
  becomes_true, close, power_loss, send_sigterm, set_disk_fault, start, wait,
}
import ./helpers { ask, enter, expect_matches, post, receive, too_long, with_server }

with scenarios

test "an unnamed holder's request goes back to its place, whether they hang up or are cut off" {
  with_server(() => {
    for date in ["2027-02-01", "2027-02-02", "2027-02-03"] { enter(date) }
    expect ask("ann", "TAKE simple") == "OK 1 simple standard held"
    expect ask("bo", "TAKE simple") == "OK 2 simple standard held"
    if each(true, false) { close("ann") } else { expect ask("ann", too_long()) == "ERR long" }

    expect ask("cy", "TAKE simple") == "OK 1 simple standard held"
    expect ask("bo", "FINISH 2") == "OK 2 simple standard finished"
  })
}

test "a restart returns an unnamed holder's request, and not one that they finished" {
  with_server(() => {
    for date in ["2027-02-01", "2027-02-02", "2027-02-03"] { enter(date) }
    expect ask("ann", "TAKE simple") == "OK 1 simple standard held"
    expect ask("ann", "FINISH 1") == "OK 1 simple standard finished"
    expect ask("ann", "TAKE simple") == "OK 2 simple standard held"
    if each(true, false) { power_loss() } else { send_sigterm() }

    start([])
    expect ask("bo", "TAKE simple") == "OK 2 simple standard held"
    expect ask("cy", "TAKE simple") == "OK 3 simple standard held"
  })
}

test "after a restart, nobody can connect until an unnamed holder's request is back" {
  with_server(() => {
    enter("2027-02-01")
    expect ask("ann", "TAKE simple") == "OK 1 simple standard held"
    power_loss()
    set_disk_fault(:slow(500ms))
    start([])

    // Unless the return was saved by the time that it listened, this undoes it for good.
    power_loss()
    set_disk_fault(:full)
    start([])
    expect ask("boss", "REPORT simple") == "OK length=1 oldest=1 age_days=28"
  })
}

// ## On a bad disk

test "a request that's abandoned while the disk is full goes back once it can be saved" {
  with_server(() => {
    enter("2027-02-01")
    expect ask("ann", "TAKE simple") == "OK 1 simple standard held"
    set_disk_fault(:full)
    close("ann")
    wait(20s)
    expect ask("boss", "SHOW 1") == "OK 1 simple standard held"

    set_disk_fault(:ok)
    expect becomes_true(10s, () => ask("boss", "SHOW 1") == "OK 1 simple standard queued")
  })
}

test "until an abandoned request can be saved, nobody gets a later one or hears that there's none" {
  with_server(() => {
    enter("2027-02-01")
    if each(true, false) { enter("2027-02-02") }
    expect ask("ann", "TAKE simple") == "OK 1 simple standard held"
    set_disk_fault(:full)
    if each(true, false) {
      close("ann")
    } else {
      power_loss()
      start([])
    }

    wait(20s + 250ms * each(0..4))  // The disk recovers at each point between two sweeps.
    expect ask("bo", "TAKE simple") == "ERR unavailable"
    set_disk_fault(:ok)
    expect ask("bo", "TAKE simple 0") == "OK 1 simple standard held"
  })
}

test "a waiting caseworker gets an abandoned request, and not one that's entered before it's back" {
  with_server(() => {
    enter("2027-02-01")
    expect ask("ann", "TAKE simple") == "OK 1 simple standard held"
    expect ask("bo", "TAKE simple") == ""
    set_disk_fault(:full)
    close("ann")
    wait(20s + 250ms * each(0..4))
    set_disk_fault(:ok)

    enter("2027-02-02")
    expect receive("bo") == "OK 1 simple standard held"
  })
}

test "a caseworker who asks while an abandoned request is being saved doesn't pass an earlier one" {
  with_server(() => {
    enter("2027-02-01")
    expect ask("ann", "TAKE simple") == "OK 1 simple standard held"
    set_disk_fault(:slow(1s))
    post("clerk", "ENTER 2027-02-01 - 1 0 Deeds")  // The return has to wait for this to be saved.
    close("ann")
    post("bo", "TAKE simple")
    wait(1.5s)
    post("cy", "TAKE simple")

    wait(5s)
    expect (receive("bo"), receive("cy")) == ("OK 1 simple standard held", "")
  })
}

test "whatever fails, an unnamed holder's request is either finished or back at the front of its queue" {
  with_server(() => {
    for date in ["2027-02-01", "2027-02-02"] { enter(date) }
    reply = simulate(() => {
      _ = ask("ann", "TAKE simple")
      finished = ask("ann", "FINISH 1")
      close("ann")
      finished
    })

    wait(5s)
    is_finished = ask("boss", "SHOW 1") == "OK 1 simple standard finished"
    expect_matches(reply, is_finished)
    expect ask("bo", "TAKE simple 0") == "OK {if is_finished { 2 } else { 1 }} simple standard held"
  })
}

test "whatever fails, abandoned requests are the next to be taken" {
  with_server(() => {
    for date in ["2027-02-01", "2027-02-02", "2027-02-03"] { enter(date) }
    for holder in ["ann", "bo"] { expect ask(holder, "TAKE simple").ends_with(" held") }
    turns = simulate(() => tasks.map(["ann", "bo"], holder => {
      goodbye = ask(holder, too_long())
      (goodbye, ask("after {holder}", "TAKE simple 0"))
    }))

    // Each asks only once a holder has been sent away, so there's always one of those two for them.
    if turns.all(((goodbye, _)) => goodbye == "ERR long") {
      for (_, reply) in turns {
        expect reply is "OK 1 simple standard held" | "OK 2 simple standard held"
          or reply is "" | "ERR unavailable" | "ERR unconfirmed" | "ERR stopping"
      }
    }
  })
}
