// mixing-tank --listen HOST:PORT --map FILE
//
// Plays a mixing tank over Modbus TCP.

import cli
import net
import settings
import tasks
import server/listener
import ./bit_map { BitMap }
import ./map_file { MapFile }
import ./register_map { RegisterMap }
import ./state { Shared }
import ./switches
import ./talk
import ./tank { Tank }

data Options is cli.Cli {
  listen: net.Address,  // where callers connect
  map: cli.File,        // the JSON file that describes the tank, its registers and its bits
}

// Only a request or the clock reaches the tank, and a command only comes from a whole write.
claim never uses Shared except [state.answer, state.keep_time]
claim never uses Tank.obey except [RegisterMap.write, BitMap.write]

// No tick passes without its switches being judged, and they're judged at no other time.
claim never uses Tank.tick except [state.State.tick]
claim never uses switches.judge except [state.State.new, state.State.tick]

// The exit code is 2 for a bad option or map file, and 1 for any other failure.
fn main() {
  Options { listen: address, map: map_path } = cli.read<Options>("mixing-tank")
  file = settings.json_file<MapFile>(map_path.path())
  map = file.device_map() catch bad_row { fail settings.invalid("--map", "{bad_row}") }
  with Shared = state.new(map) {
    has_listened = listener.serve(
      address.host,
      address.port,
      talk.options,
      port => Console.line("listening on {address.line_with_port(port)}"),
      connection => talk.handle_connection(edit connection),
      talk.send_goodbye,
      background: state.keep_time,
    )
    if not has_listened { tasks.quit(1) }
  }
}
