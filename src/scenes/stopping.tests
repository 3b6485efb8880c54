// A shutdown stops between lines, and leaves nobody in doubt.
import tasks
import server/scenarios { checkpoint, send_sigterm, set_disk_fault, start, wait, write_bytes_until }
import ./helpers { ask, brief, enter, receive, with_server }

with scenarios

// Sends the lines all at once, and returns the replies that come before the connection ends.
fn pipe_in(connection: Str, lines: Str) -> List<Text> {
  replies = write_bytes_until(connection, lines, 1m, _ => false).bytes().utf8_lossy()
  replies.lines().map(reply => brief(reply))
}

fn send_sigterm_after(delay: Duration) {
  wait(delay)
  send_sigterm()
}

test "a shutdown tells a waiting caseworker, and doesn't wait for them" {
  with_server(() => {
    expect ask("ann", "TAKE simple") == ""
    since = checkpoint()
    send_sigterm()
    expect since.exit_codes() == [0]
    expect checkpoint().at - since.at < 2_000
    expect receive("ann") == "ERR stopping"
  })
}

test "a shutdown confirms each line that it saved, and runs no later one" {
  with_server(() => {
    set_disk_fault(:slow(10ms))
    (replies, _) = tasks.all(
      () => pipe_in("clerk", "ENTER 2026-01-01 2026-01-02 5 0 Flood maps\n".repeat(1_000)),
      () => send_sigterm_after(500ms),
    )

    saved = replies.size - 1
    expect replies.last() == "ERR stopping" and saved > 0
    expect replies[..saved] == List.filled_by(saved, i => "OK {i + 1} simple standard queued")
    start([])
    expect ask("boss", "REPORT simple").starts_with("OK length={saved} ")
  })
}

// What a client has piped in when the server is stopped. Every line would get an OK in time.
type Batch = entries | entries_by_name | takes_by_name | one_take

table SyncTime | duration: Duration {
  ordinary     | 10ms
  slow         | 300ms
  very_slow    | 1.9s
}

test "whatever its clients are doing, a shutdown leaves none of them in doubt" (
  batches: [Batch; 6],
  sync: SyncTime,
  delay: u8,
) {
  with_server(() => {
    for _ in 0..5 { enter("2027-02-01") }
    expect ask("leaver", "TAKE simple") == "OK 1 simple standard held"
    set_disk_fault(:slow(sync.duration))
    entries = "ENTER 2027-01-01 2027-01-01 500 0 Emails\n".repeat(500)
    (heard, _) = tasks.all(
      () => tasks.map_index(batches.size, i => pipe_in("client-{i}", match batches[i] {
        :entries => entries
        :entries_by_name => "NAME w{i}\n{entries}"
        :takes_by_name => "NAME w{i}\n{"TAKE simple\n".repeat(10)}"
        :one_take => "TAKE simple\n"
      })),
      () => send_sigterm_after(50ms + sync.duration * Int(delay) / 64),
    )

    var entered = 0, held = 0
    for i, replies in heard {
      expect replies.last() == "ERR stopping"
      expect replies[..replies.size - 1].all(reply => reply.starts_with("OK "))
      entered += replies.count(reply => reply.ends_with(" queued"))
      if batches[i] is :takes_by_name { held += replies.count(reply => reply.ends_with(" held")) }
    }

    set_disk_fault(:ok)
    start([])
    expect ask("boss", "REPORT complex").starts_with("OK length={entered} ")
    expect ask("boss", "REPORT simple").starts_with("OK length={5 - held} ")
  })
}
