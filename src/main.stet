// alerts --udp HOST:PORT --tcp HOST:PORT [--data DIR]
//
// Merges the emergency alerts that broadcasters send. README.md describes the protocol, and
// ARCHITECTURE.md says how the modules fit together.
import cli
import error
import logging
import net
import system
import tasks
import server/listener
import server/mailbox
import ./board { Board }
import ./engine { Engine }
import ./intake
import ./roll { Roll }
import ./storage
import ./talk
import ./timekeeper

data Options is cli.Cli {
  udp: net.Address,  // where broadcasters send alerts
  tcp: net.Address,  // where displays and operators connect
  data: cli.File?,   // the folder that holds the alerts (data by default)
}

fn serve(options: Options) {
  socket = net.listen_udp(options.udp.host, options.udp.port)
  has_listened = listener.serve(
    options.tcp.host,
    options.tcp.port,
    talk.options,
    port => Console.line("listening on {options.tcp.line_with_port(port)}"),
    connection => talk.handle_connection(edit connection),
    talk.send_goodbye,
    background: () => { _ = tasks.all(() => take_alerts(socket), timekeeper.run) },
  )
  if not has_listened { fail error.other("can't listen for displays") }
}

// A server that can't hear alerts stops, since its displays would take the silence for safety.
fn take_alerts(socket: net.Socket) {
  intake.serve(socket)
  if not tasks.is_canceled() {
    logging.error("the UDP socket failed")
    tasks.quit(1)
  }
}

// The exit code is 2 for a bad option, 3 if the data is in use, 4 if it's damaged, and 1 for any
// other failure.
fn main() { run() }

// test/clock.stet calls this too, with a clock that it can set.
pub fn run() {
  system.private_file_modes()
  options = cli.read<Options>("alerts")
  folder: Path = options.data?.path() else "data"
  with Engine = mailbox.new() {
    engine.run(folder, () => {
      (saved, noted) = storage.copy_roster()
      with Board = board.new(saved, noted, Clock.now()), Roll = roll.new(storage.copy_register()) {
        serve(options)
      }
    })
  }
}
