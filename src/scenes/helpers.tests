// What the tests in this folder share. Each is a *scene*, which runs the real main on a simulated
// network, disk and clock. The date is 2027-03-01, unless the scene sets another.
import time { Date }
import zone { Zone }
import server/scenarios { checkpoint, move_clock, write_bytes }
import ../main

// ## The server

const arguments: List<Str> = ["--listen", "127.0.0.1:8090"]

pub fn with_server(variables: [Str] = [], scene: fn()) {
  scenarios.run(main.main, settings: arguments + variables, scene)
}

// The scene prepares the disk, and then calls `start`.
pub fn with_stopped_server(scene: fn()) {
  scenarios.run(main.main, autostart: false, settings: arguments, scene)
}

pub fn set_date(date: Str) {
  today = Zone.new_utc().to_local(Moment.from_ms(checkpoint().at)).date
  move_clock(24h * time.days_between(today, Date.parse(date) else panic("it's a date")))
}

// ## Talking to it

// Sends a line on the named connection, which stays open, and returns the reply. That's empty if
// none comes within two seconds.
pub fn send(connection: Str, line: Str) -> Text {
  write_bytes(connection, "{line}\n", 2s).bytes().utf8_lossy().trim_end()
}

// Sends a line, and returns the reply without its details, as in "OK 1 simple standard queued".
pub fn ask(connection: Str, line: Str) -> Text { brief(send(connection, line)) }

// Sends a line whose reply can't have come yet.
pub fn post(connection: Str, line: Str) {
  expect write_bytes(connection, "{line}\n", 10ms).bytes().is_empty()
}

// Returns the reply to an earlier line, as `ask` would.
pub fn receive(connection: Str) -> Text {
  brief(write_bytes(connection, "", 2s).bytes().utf8_lossy().trim_end())
}

pub fn brief(reply: Str) -> Text { reply.cut_text(" received=").0 }

pub fn is_closed(connection: Str) -> Bool { write_bytes(connection, "", 1s).is_closed() }

pub fn too_long() -> Text { "SHOW {"1".repeat(5_000)}" }

// ## Common steps

// Enters a simple request that was perfected on that date.
pub fn enter(perfected: Str) {
  expect ask("clerk", "ENTER 2027-01-01 {perfected} 1 0 Maps").ends_with(" simple standard queued")
}

// Enters that many simple requests, which the connection then takes.
pub fn enter_and_take(connection: Str, count: Int) {
  for _ in 0..count {
    enter("2027-02-01")
    expect ask(connection, "TAKE simple").ends_with(" held")
  }
}

pub fn give_name(connection: Str, name: Str) {
  expect send(connection, "NAME {name}").starts_with("OK name={name} holds=")
}

// After `ERR unconfirmed`, or no reply, a change may or may not have been made.
pub fn expect_matches(reply: Str, was_made: Bool) {
  if reply is not "" | "ERR unconfirmed" { expect was_made == reply.starts_with("OK ") }
}
