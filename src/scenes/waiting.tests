// A TAKE waits for a request. src/talk.tests has the waits that depend on exact timing.
import server/scenarios { close, set_disk_fault, wait, write_bytes }
import ./helpers { ask, brief, enter, give_name, post, receive, with_server }

with scenarios

test "a waiting caseworker gets a request that's entered, perfected, returned or abandoned" {
  with_server(() => {
    expect ask("ann", "TAKE simple") == ""
    wait(1h)
    enter("2027-02-01")
    expect receive("ann") == "OK 1 simple standard held"

    expect ask("bo", "TAKE simple") == ""
    expect ask("clerk", "ENTER 2027-02-01 - 1 0 Deeds") == "OK 2 simple standard incomplete"
    expect receive("bo") == ""
    expect ask("clerk", "PERFECT 2 2027-02-02") == "OK 2 simple standard queued"
    expect receive("bo") == "OK 2 simple standard held"

    for waiter in ["cy", "di"] { expect ask(waiter, "TAKE simple") == "" }
    expect ask("bo", "RETURN 2") == "OK 2 simple standard queued"
    expect receive("cy") == "OK 2 simple standard held"
    close("ann")
    expect receive("di") == "OK 1 simple standard held"
  })
}

test "replies to earlier lines aren't held back by a wait, and later lines run after it" {
  with_server(() => {
    expect ask("ann", "SHOW 1\nTAKE simple\nSHOW 2") == "ERR missing"
    enter("2027-02-01")
    lines = write_bytes("ann", "", 1s).bytes().utf8_lossy()
    expect lines.lines().map(line => brief(line)) == ["OK 1 simple standard held", "ERR missing"]
  })
}

test "a named caseworker's wait ends with its connection" {
  with_server(() => {
    give_name("ann", "ann")
    for waiter in ["ann", "bo"] { post(waiter, "TAKE simple") }
    close("ann")
    enter("2027-02-01")
    expect receive("bo") == "OK 1 simple standard held"
  })
}

// ## The order of the waiters

type Event = ask | ask_and_leave | enter | holder_leaves | pause

test "however slow the disk, no caseworker is served while one who asked earlier still waits" (
  events: [Event; 8],
) {
  with_server(() => {
    var holders = ["ann", "bo"].map(name => "{name}"), askers = List<Text>()
    var queued = 0
    for holder in holders {
      enter("2027-02-01")
      expect ask(holder, "TAKE simple").ends_with(" held")
    }

    set_disk_fault(:slow(1s))
    simulate(only: [], () => {
      post("clerk", "ENTER 2027-02-01 - 1 0 Deeds")  // The disk is busy from the start.
      for i, event in events {
        match event {
          :ask => {
            askers.push("asker-{i}")
            post("asker-{i}", "TAKE simple")
          }
          :ask_and_leave => {
            post("leaver-{i}", "TAKE simple")
            close("leaver-{i}")
          }
          :enter => {
            post("clerk-{i}", "ENTER 2027-02-01 2027-02-01 1 0 Maps")
            queued += 1
          }
          :holder_leaves => if holders.pop() is some(holder) {
            close(holder)
            queued += 1
          }
          :pause => wait(600ms)
        }

        wait(300ms)
      }

      wait(30s)
    })

    // Each request has gone to the earliest asker left, and so does each that comes in now.
    set_disk_fault(:ok)
    for place, asker in askers {
      if place >= queued {
        expect receive(asker) == ""
        expect ask("late clerk", "ENTER 2027-02-01 2027-02-01 1 0 Maps").ends_with(" queued")
      }

      expect receive(asker).ends_with(" held")
    }
  })
}

test "caseworkers who ask together don't wait for each other's saves if there's enough for all" {
  with_server(() => {
    askers = ["ann", "bo", "cy", "di", "ed", "flo"]
    for _ in askers { enter("2027-02-01") }
    set_disk_fault(:slow(10s))
    post("clerk", "ENTER 2027-02-01 - 1 0 Deeds")
    for asker in askers { post(asker, "TAKE simple 0") }

    wait(31s)
    expect askers.all(asker => receive(asker).ends_with(" held"))
  })
}

test "a TAKE that's refused, or ends at once, holds up nobody behind it" {
  with_server(() => {
    expect ask("clerk", "ENTER 2027-01-01 2027-01-01 500 0 Emails").starts_with("OK 1 ")
    expect ask("ann", "TAKE complex") == "OK 1 complex standard held"
    set_disk_fault(:slow(1s))
    post("clerk", "ENTER 2027-02-01 - 1 0 Deeds")
    post("ann", "TAKE simple")
    post("bo", "TAKE simple 0")
    post("cy", "TAKE simple")
    post("di", "TAKE simple 1")

    wait(3s)
    expect ["ann", "bo", "cy", "di"].map(asker => receive(asker))
      == ["ERR holding", "ERR empty", "", "ERR empty"]
  })
}
