// caseworker-queue --listen HOST:PORT [--data FOLDER]
//
// Queues requests for public records, and hands them to caseworkers. README.md has the protocol.
import cli
import error
import net
import system
import zone { Zone }
import server/listener
import server/state_machine
import ./engine { Engine }
import ./lobby { Lobby, LobbyState }
import ./memory
import ./sweeps
import ./talk

data Options is cli.Cli {
  listen: net.Address,  // where clients connect
  data: cli.File?,      // the folder that holds the requests (data by default)
}

// The exit code is 2 for a bad option, and something other than 0 for any other failure.
fn main() {
  system.private_file_modes()  // so that this machine's other users can't read what it saves
  options = cli.read<Options>("caseworker-queue")
  folder: Path = options.data?.path() else "data"
  time_zone = zone.local(system.time_zone())
  with Engine = state_machine.new(), Lobby = LobbyState() {
    engine.run(folder, () => serve(options.listen, time_zone))
  }
}

fn serve(address: net.Address, time_zone: Zone) {
  // The last run's requests get their places back before anyone can look.
  claim before listener.serve(_, _, _, _, _, _, _) { sweeps.sweep returned _ }

  if not memory.is_enough_to_start() {
    fail error.other(
      "the saved requests leave the server too little memory to answer, so give it more memory, as by raising STET_MEMORY"
    )
  }

  sweeps.sweep()
  has_listened = listener.serve(
    address.host,
    address.port,
    talk.options,
    port => Console.line("listening on {address.line_with_port(port)}"),
    connection => talk.handle_connection(edit connection, time_zone),
    talk.send_goodbye,
    background: sweeps.keep_sweeping,
  )
  if not has_listened { fail error.other("can't listen for clients") }
}
