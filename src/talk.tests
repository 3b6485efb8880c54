// Scripted clerks and caseworkers, for what depends on exact timing or on how a connection ends.
import fake_net
import random
import system { FakeDisk }
import test_peers { Client, Step, with_peers }
import server/state_machine
import ./engine { Engine }
import ./lobby { LobbyState }
import ./sweeps

const port = 8090
const max_connections = 10  // That's all that the simulated machine's file descriptors allow.

with fake_net,
  Fs, Disk, FileInfo, FileControl = FakeDisk.new(),
  Engine = state_machine.new(),
  Lobby = LobbyState()

data Heard { at_ms: Int, peer: Text, reply: Text }

// A client that connects at that time, sends the line, and then takes the other steps.
fn client(name: Str, at_ms: Int, line: Str, then: List<Step> = []) -> Client {
  Client { name, steps: [Step { after_ms: at_ms, action: :dial(port) }, say(0, line)] + then }
}

fn say(after_ms: Int, line: Str) -> Step { test_peers.send(after_ms, "{line}\n") }

fn entry(day: Int) -> Text { "ENTER 1970-01-01 1970-01-{day.zero_pad(2)} 1 0 Maps" }

// Runs the server for 90 seconds with these clients, and returns the replies that the caseworkers
// got, without their details. `answer` gives a caseworker's response to each.
fn play(clients: [Client], answer: fn(Heard) -> List<Step>) -> List<Heard> {
  var heard = List<Heard>()
  outcome = with_peers(
    90s,
    [],
    clients,
    (event, received) => {
      var steps = List<Step>()
      while test_peers.read_line(edit received) is some(line) {
        if event.peer == "clerk" { continue }
        reply = Heard {
          at_ms: event.at_ms,
          peer: event.peer,
          reply: line.utf8_lossy().cut_text(" received=").0,
        }

        steps += answer(reply)
        heard.push(reply)
      }

      steps
    },
    () => engine.run("data", serve) catch e { panic("the server failed: {e}") },
  )
  expect outcome.unfinished_steps.is_empty()
  heard
}

fn serve() {
  _ = listener.serve(
    "127.0.0.1",
    port,
    options,
    _ => {},
    connection => handle_connection(edit connection, Zone.new_utc()),
    send_goodbye,
    background: sweeps.keep_sweeping,
  )
}

// Times are in tenths of a second, so that a waiter who's woken late gives a different line.
fn transcript(clients: [Client]) -> List<Text> {
  play(clients, _ => []).map(heard => "{heard.at_ms / 100} {heard.peer}: {heard.reply}")
}

test "waiting caseworkers are served at once, in the order that they asked, from their own track" {
  expect transcript([
    client("cy", 100, "TAKE simple"),
    client("di", 150, "TAKE complex"),
    client("ann", 200, "TAKE simple"),
    client("bo", 300, "TAKE simple"),
    client("clerk", 1_500, entry(3), [say(1_000, entry(2)), say(1_000, entry(1))]),
  ])
    == [
      "15 cy: OK 1 simple standard held",
      "25 ann: OK 2 simple standard held",
      "35 bo: OK 3 simple standard held",
    ]
}

test "a caseworker who asks just as a request comes in doesn't pass one who was waiting" {
  expect transcript([
    client("ann", 100, "TAKE simple"),
    client("clerk", 1_500, entry(1)),
    client("bo", 1_500 + each(-1, 0, 1), "TAKE simple"),
  ]) == ["15 ann: OK 1 simple standard held"]
}

test "a wait ends at its timeout, and the caseworker leaves the line" {
  expect transcript([
    client("ann", 100, "TAKE simple 2"),
    client("bo", 200, "TAKE simple 30"),
    client("clerk", 3_500, entry(1)),
  ]) == ["21 ann: ERR empty", "35 bo: OK 1 simple standard held"]
}

test "a caseworker who leaves while waiting is passed over" {
  leave = Step { after_ms: 500, action: each(test_peers.Action.close, :reset, :shutdown) }
  expect transcript([
    client("ann", 100, "TAKE simple", [leave]),
    client("bo", 200, "TAKE simple"),
    client("clerk", 1_500, entry(1)),
  ]) == ["15 bo: OK 1 simple standard held"]
}

test "the request of a caseworker who leaves goes at once to the next in line" {
  leave = Step { after_ms: 1_300, action: each(test_peers.Action.close, :reset, :shutdown) }
  expect transcript([
    client("clerk", 100, entry(1)),
    client("ann", 200, "TAKE simple", [leave]),
    client("bo", 300, "TAKE simple"),
  ]) == ["2 ann: OK 1 simple standard held", "15 bo: OK 1 simple standard held"]
}

test "a caseworker who asks just as a holder leaves gets that request, and not a later one or none" {
  leave = Step { after_ms: 1_300, action: each(test_peers.Action.close, :reset, :shutdown) }
  later_entries = each(List<Step>(), [say(0, entry(2))])
  expect transcript([
    client("clerk", 100, entry(1), later_entries),
    client("ann", 200, "TAKE simple", [leave]),
    client("bo", 300, "SHOW 9", [say(1_200, "TAKE simple 0")]),
  ])
    == ["2 ann: OK 1 simple standard held", "3 bo: ERR missing", "15 bo: OK 1 simple standard held"]
}

test "a full server tells a newcomer that it's busy, and drops no holder or waiter for them" {
  holder = client("ann", 200, "TAKE simple", [say(40_000, "RETURN 1")])
  waiting = List.filled_by(max_connections - 2, i => client("waiter-{i}", 300 + i, "TAKE simple"))
  expect transcript(
    [client("clerk", 100, entry(1)), holder, client("bo", 30_000, "SHOW 1")] + waiting
  )
    == [
      "2 ann: OK 1 simple standard held",
      "300 bo: ERR busy",
      "402 ann: OK 1 simple standard queued",
      "402 waiter-0: OK 1 simple standard held",
    ]
}

test "a full server drops no holder for a newcomer, however slowly they type" {
  pieces: List<Text> = each(["TURN 1\n"], ["T", "U", "R", "N 1\n"])
  typing = pieces.map(piece => test_peers.send(80_000 / pieces.size, piece))
  holder = client("ann", 200, "TAKE simple", [test_peers.send(100, "RE")] + typing)
  waiting = List.filled_by(max_connections - 2, i => client("waiter-{i}", 300 + i, "TAKE complex"))
  expect transcript(
    [client("clerk", 100, entry(1)), holder, client("bo", 75_000, "SHOW 1")] + waiting
  )
    == [
      "2 ann: OK 1 simple standard held",
      "750 bo: ERR busy",
      "803 ann: OK 1 simple standard queued",
    ]
}

test "in a busy office where caseworkers give up and drop out, each request is finished once" {
  var rng = random.new(each(0..20)), clients = List<Client>()
  for i in 0..4 { clients.push(client("worker-{i}", 100, "TAKE simple")) }
  entries = List.filled_by(11, _ => say(rng.below(40), entry(1)))
  clients.push(client("clerk", 100, entry(1), entries))

  heard = play(clients, reply => {
    [_, number, _, _, "held"] = reply.reply.words().list() else return [say(0, "TAKE simple")]
    delay = rng.below(100)
    match rng.below(4) {
      0 => [say(delay, "RETURN {number}")]
      1 => [Step { after_ms: delay, action: :dial(port) }, say(0, "TAKE simple")]
      else => [say(delay, "FINISH {number}")]
    }
  })

  replies = heard.map(each_heard => each_heard.reply)
  expect replies.all(reply => reply.starts_with("OK "))
  expect replies.filter(reply => reply.ends_with(" finished")).sorted()
    == List.filled_by(12, i => "OK {i + 1} simple standard finished").sorted()
}
