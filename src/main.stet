// alerts --udp HOST:PORT [--data DIR]
//
// Merges the emergency alerts that broadcasters send. README.md describes the protocol.
import cli
import net
import serving
import system
import tasks
import server/state_machine
import ./intake
import ./state { Engine }

data Options is cli.Cli {
  udp: net.Address,  // where broadcasters send alerts
  data: cli.File?,   // the folder that holds the alerts (data by default)
}

fn serve(options: Options) {
  _serving = serving.begin()
  socket = net.listen_udp(options.udp.host, options.udp.port)
  tasks.cancel_when(() => intake.serve(socket), () => { _ = Signal.wait_for_term() })
}

// The exit code is 2 for a bad option, 3 if the data is in use, 4 if it's damaged, and 1 for any
// other failure.
fn main() {
  system.private_file_modes()
  options = cli.read<Options>("alerts")
  folder: Path = options.data?.path() else "data"
  with Engine = state_machine.new() { state.run(folder, () => serve(options)) }
}
