// Lines that aren't commands, are too long, or come in pieces.
import server/scenarios { wait, write_bytes }
import ./helpers { ask, enter, give_name, post, receive, send, set_date, too_long, with_server }

with scenarios

test "a first line that isn't a command, or is too long, closes the connection" {
  with_server(() => {
    (line, error) = each(("HELLO", "unknown"), (too_long(), "long"))
    reply = write_bytes("stranger", "{line}\nENTER 2027-02-01 - 1 0 Maps\n", 1s)
    expect reply.bytes() == "ERR {error}\n"
    expect reply.is_closed()
    expect ask("clerk", "SHOW 1") == "ERR missing"
  })
}

test "until a connection has had an OK, a line that isn't a command closes it" {
  with_server(() => {
    enter("2027-02-01")
    (line, error) = each(("SHOW 9", "missing"), ("SHOW", "syntax"), ("TAKE complex 0", "empty"))
    reply = write_bytes("stranger", "{line}\nHELLO\nEXPEDITE 1\n", 1s)
    expect reply.bytes() == "ERR {error}\nERR unknown\n"
    expect reply.is_closed()
    expect ask("clerk", "SHOW 1") == "OK 1 simple standard queued"
  })
}

test "after any OK, a line that isn't a command is refused, and later lines run" {
  with_server(() => {
    slip = each("", " \t\r", "finish 1", "GET / HTTP/1.1")
    expect send("boss", "REPORT simple\nSHOW 1\n{slip}\n{slip}\nSHOW 1").lines() == [
      "OK length=0 oldest=- age_days=-",
      "ERR missing",
      "ERR unknown",
      "ERR unknown",
      "ERR missing",
    ]
  })
}

test "whatever a holder sends that isn't a command, they keep their request as it was" (
  noise: List<u8>,
) {
  with_server(() => {
    enter("2027-02-01")
    held = send("ann", "TAKE simple")
    post("bo", "TAKE simple")

    // No command is in lower case.
    line = noise.first_items(4_096).filter(byte => byte != '\n').lower_ascii()
    for slip in [line, [0xff, 0xfe]] {
      expect write_bytes("ann", concat([slip, "\n"]), 1s).bytes() == "ERR unknown\n"
    }

    wait(24h)
    expect receive("bo") == ""
    expect send("ann", "SHOW 1") == held
    expect ask("ann", "FINISH 1") == "OK 1 simple standard finished"
  })
}

test "a slip costs neither a holder nor a waiting caseworker their request" {
  with_server(() => {
    permits = "received=2026-12-01 perfected=2026-12-04 pages=40 offices=1 subject=Harbor permits"
    expect ask("ann", "ENTER 2026-12-01 2026-12-04 40 1 Harbor permits").starts_with("OK 1 ")
    expect ask("ann", "TAKE simple") == "OK 1 simple standard held"
    post("bo", "TAKE simple")
    for slip in ["finish 1", ""] { expect send("ann", slip) == "ERR unknown" }
    expect receive("bo") == ""
    expect send("ann", "FINISH 1") == "OK 1 simple standard finished {permits}"

    maps = "received=2026-12-10 perfected=2026-12-10 pages=5 offices=0 subject=Flood maps"
    post("bo", "")
    expect ask("ann", "ENTER 2026-12-10 2026-12-10 5 0 Flood maps").starts_with("OK 2 ")
    expect write_bytes("bo", "", 1s).bytes() == "OK 2 simple standard held {maps}\nERR unknown\n"
    expect send("bo", "SHOW 2") == "OK 2 simple standard held {maps}"

    reply = write_bytes("stranger", "SHOW 9\nHELLO\nEXPEDITE 2\n", 1s)
    expect reply.bytes() == "ERR missing\nERR unknown\n" and reply.is_closed()
    expect ask("ann", "SHOW 2") == "OK 2 simple standard held"
  })
}

test "a line's limit is the same for a clerk and a caseworker, however the line is split" {
  with_server(() => {
    if each(true, false) { give_name("ann", "ann") }
    (size, reply) = each((4_096, "ERR missing"), (4_097, "ERR long"))
    line = "SHOW 1".pad_end(size) + each("\n", "\r\n")
    split = each(0, 10, 4_096, line.size - 1)
    early = write_bytes("ann", line[..split], 1s).bytes()
    late = if early.is_empty() { write_bytes("ann", line[split..], 1s).bytes() } else { [] }
    expect early + late == "{reply}\n"
  })
}

test "a caseworker's lines may come a byte at a time, even within a character or a line ending" {
  with_server(() => {
    set_date("2027-01-07")
    for _ in 0..2 {
      expect ask("clerk", "ENTER 2026-12-01 2026-12-04 5 0 Maps").ends_with(" queued")
    }

    give_name("ann", "ann")
    expect ask("ann", "TAKE simple") == "OK 1 simple standard held"

    var replies = List<u8>()
    for byte in "ENTER 2026-12-01 - 5 0 Café\r\nSHOW 9\n".bytes {
      replies.extend(write_bytes("ann", [byte], 1s).bytes())
    }

    expect replies
      == "OK 3 simple standard incomplete received=2026-12-01 perfected=- pages=5 offices=0 subject=Café\nERR missing\n"
  })
}
