// When a silent client is disconnected.
import server/scenarios { send_sigterm, set_disk_fault, wait, write_bytes }
import ./helpers {
  ask, enter, enter_and_take, give_name, is_closed, post, receive, send, with_server,
}

with scenarios

// ## Between lines

test "a silent client is disconnected, unless it holds a request" {
  with_server(() => {
    enter("2027-02-01")
    expect ask("ann", "TAKE simple") == "OK 1 simple standard held"
    expect ask("ann", "RETURN 2") == "ERR missing"
    wait(24h)
    expect is_closed("clerk")
    expect ask("ann", "FINISH 1") == "OK 1 simple standard finished"
    wait(31m)
    expect is_closed("ann")
  })
}

test "silent connections stay while their name holds any request, and for 30 minutes after" {
  with_server(() => {
    for connection in ["ann", "laptop"] { give_name(connection, "ann") }
    give_name("bo", "bo")
    enter_and_take("ann", 2)
    expect ask("ann", "FINISH 1") == "OK 1 simple standard finished"
    wait(2h)
    expect not is_closed("ann") and not is_closed("laptop") and is_closed("bo")

    expect ask("laptop", "FINISH 2") == "OK 2 simple standard finished"
    wait(28m)
    expect not is_closed("ann") and not is_closed("laptop")
    wait(3m)
    expect is_closed("ann") and is_closed("laptop")
  })
}

test "a silent holder whose request is released stays connected for 30 minutes more" {
  with_server(() => {
    name = each("-", "ann")
    if name != "-" { give_name("ann", name) }
    enter_and_take("ann", 1)
    wait(each(29m, 2h))
    expect ask("new boss", "RELEASE 1 {name}") == "OK 1 simple standard queued"
    wait(28m)
    expect not is_closed("ann")
    wait(3m)
    expect is_closed("ann")
  })
}

test "a caseworker who has been silent can still wait for hours, and is told why they're cut off" {
  with_server(() => {
    give_name("ann", "ann")
    wait(5m)
    post("ann", "TAKE simple")
    wait(2h)
    enter("2027-02-01")
    expect receive("ann") == "OK 1 simple standard held"

    wait(5m)
    if each(true, false) {
      send_sigterm()
      expect receive("ann") == "ERR stopping"
    } else {
      set_disk_fault(:error)
      expect write_bytes("ann", "FINISH 1\n", 2m).bytes() == "ERR unconfirmed\n"
    }
  })
}

// ## Partway through a line

test "a holder may pause partway through a line, and a clerk gets a minute" {
  with_server(() => {
    expect ask("clerk", "ENTER 2026-01-01 2026-01-02 500 0 Big") == "OK 1 complex standard queued"
    if each(true, false) { give_name("ann", "ann") }
    expect ask("ann", "TAKE complex") == "OK 1 complex standard held"
    _ = write_bytes("ann", "FINI", 10ms)
    _ = write_bytes("clerk", "REPO", 10ms)
    wait(58s)
    expect not is_closed("clerk")
    wait(2s)
    expect is_closed("clerk")

    wait(39m)
    expect send("ann", "SH 1")
      == "OK 1 complex standard finished received=2026-01-01 perfected=2026-01-02 pages=500 offices=0 subject=Big"
  })
}

test "a caseworker who holds nothing, or no longer does, gets only a minute partway through a line" {
  with_server(() => {
    name = each("-", "ann")
    if name != "-" { give_name("ann", name) }
    enter_and_take("ann", 1)
    if each(true, false) {
      expect ask("ann", "FINISH 1") == "OK 1 simple standard finished"
      _ = write_bytes("ann", "TA", 10ms)
      wait(58s)
      expect not is_closed("ann")
      wait(2s)
    } else {
      _ = write_bytes("ann", "FINI", 10ms)
      wait(5m)
      expect not is_closed("ann")
      expect ask("boss", "RELEASE 1 {name}") == "OK 1 simple standard queued"
      wait(1m)
    }

    expect is_closed("ann")
  })
}

// Each way that the connection "ann" can come to hold request 1.
type Holding = unnamed | named | by_a_namesake | before_connecting | after_waiting

type Pause = seconds | a_minute | an_hour

test "a holder is never disconnected for silence, wherever it falls in a line" (
  holding: Holding,
  pieces: [(u8, Pause); 3],
) {
  with_server(() => {
    if holding is :named | :by_a_namesake { give_name("ann", "ann") }
    match holding {
      :unnamed | :named => enter_and_take("ann", 1)
      :by_a_namesake | :before_connecting => {
        give_name("laptop", "ann")
        enter_and_take("laptop", 1)
      }
      :after_waiting => post("ann", "TAKE simple")
    }

    if holding is :before_connecting { give_name("ann", "ann") }
    var untyped = "FINISH 1\r"
    for i, (size, pause) in pieces {
      piece = copy untyped.first_bytes(size % 10)
      untyped = untyped.trim_prefix(piece)
      _ = write_bytes("ann", piece, 10ms)
      wait(match pause {
        :seconds => 5s
        :a_minute => 61s
        :an_hour => 1h
      })

      if i == 0 and holding is :after_waiting {
        enter("2027-02-01")
        expect receive("ann") == "OK 1 simple standard held"
      }
    }

    expect ask("ann", untyped) == "OK 1 simple standard finished"
  })
}
