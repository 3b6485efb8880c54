// Gathers a client's bytes into lines.
import server/listener
import ./request { Sender }
import ./session { Session }
import ./silence

const max_line_size = 4_096

// Returns the next line, without its ending.
pub fn next_line(edit connection: listener.Connection, session: Session) -> List<u8> {
  match session.role {
    :clerk => read_from_clerk(edit connection, session.sender)
    :caseworker => read_from_caseworker(edit connection, session.sender)
  }
}

// The listener times a clerk's silences, by the limits in `talk.options`.
fn read_from_clerk(edit connection: listener.Connection, sender: Sender) -> List<u8> {
  loop {
    return connection.read_line(max_line_size) catch :idle {
      if silence.is_excused(sender) { continue }
      fail listener.EndReason.idle
    }
  }
}

// When slots or memory are short, the listener drops clients that are slow partway through a line.
// So the start of a caseworker's line is moved to `typed`, which makes them look merely idle.
fn read_from_caseworker(edit connection: listener.Connection, sender: Sender) -> List<u8> {
  var typed = List<u8>()
  loop {
    (piece, rest) = connection.buffered().cut('\n')
    is_whole = rest is not none
    typed.extend(piece)
    connection.skip(piece.size)

    line = typed.strip_suffix("\r") else typed
    if line.size > max_line_size { fail listener.EndReason.too_long }
    if is_whole {
      _ = connection.read_until('\n', 0)
      return line
    }

    limit = if typed.is_empty() { silence.limit_between_lines } else { silence.limit_within_line }
    silence.wait_for_input(edit connection, sender, limit)
  }
}
