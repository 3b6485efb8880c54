// The built server keeps its data private, and a second one that can't start doesn't disturb it.
import exec
import file_details
import io
import ./harness {
  arguments_for, ask, check, folder_for, free_port, is_listening, launch, start_server, stop_server,
  visit,
}

const maps = "OK 1 simple standard queued received=2026-12-01 perfected=2026-12-04 pages=5 offices=0 subject=Maps"

fn main() {
  port = free_port(0)
  folder = folder_for(port)
  server = start_server(port)
  visit(port, clerk => check(ask(edit clerk, "ENTER 2026-12-01 2026-12-04 5 0 Maps"), maps))

  check_mode(folder, 0o700)
  names = io.list_names(folder)
  if names.is_empty() { panic("it saved nothing") }
  for name in names { check_mode("{folder}/{name}", 0o600) }

  other_port = free_port(1)
  for arguments in [
    arguments_for(other_port, folder),
    arguments_for(port, folder_for(other_port)),
  ] {
    if exit_code(arguments) == 0 { panic("{arguments} didn't fail") }
  }

  if exit_code(["--data", "unused"]) != 2 { panic("it didn't insist on --listen") }
  visit(port, boss => check(ask(edit boss, "SHOW 1"), maps))
  stop_server(server)
}

fn check_mode(path: Path, mode: Int) {
  if file_details.metadata(path, follow: false)?.mode != mode { panic("{path} isn't private") }
}

// Runs a server that mustn't get as far as listening.
fn exit_code(arguments: [Text]) -> Int {
  server = launch(arguments, none, :discard)
  if is_listening(server) { panic("it listened with {arguments}") }
  :exited(code) = exec.wait_for_end(server) else panic("it didn't exit with {arguments}")
  code
}
