// Takes the broadcasters' datagrams, and tells each sender what became of its alert.
import logging
import net
import tasks
import ./board
import ./protocol
import ./storage { Receipt }

const max_datagram_size = 65_536    // UDP can't carry more, so none is dropped unseen.
const max_alerts_in_progress = 256  // They share the wait for the disk.

data Datagram { sender: net.Peer, bytes: List<u8> }

// Returns when it's canceled, or if the socket fails.
pub fn serve(socket: net.Socket) {
  tasks.workers<Datagram>(
    max_tasks: max_alerts_in_progress,
    limits: tasks.request_limits,
    () => next_datagram(socket),
    datagram => handle_datagram(socket, datagram),
  )
}

fn next_datagram(socket: net.Socket) -> tasks.Next<Datagram> {
  var bytes = List<u8>()
  match Udp.receive(socket, edit bytes, max_datagram_size) {
    :ok(_, sender) => :ok(Datagram { sender, bytes })
    :refused | :timed_out => :not_yet
    :closed | :canceled | :malformed => :done
  }
}

fn handle_datagram(socket: net.Socket, datagram: Datagram) {
  // Only alerts get a reply. Two servers that replied to each other's replies would never stop.
  text = datagram.bytes.strip_prefix("ALERT ") else return

  // If the reply is lost, the broadcaster can safely send the alert again.
  _ = Udp.reply(socket, datagram.sender, "{reply_to_alert(text)}\n")
}

fn reply_to_alert(text: [u8]) -> Text {
  alert = protocol.parse_alert(text) catch field {
    log_malformed(text, field)
    return "ERR {field.name}"
  }

  name = "{alert.id} {alert.revision}"
  Receipt { verdict, next_serial } = storage.save_alert(alert) catch e {
    logging.error("alert may not have been saved", [
      ("id", "{alert.id}"),
      ("revision", "{alert.revision}"),
      ("error", "{e}"),
    ])
    return "ERR down {name}"
  }

  // A broadcaster stops at an OK, so it only gets one when the displays no longer need the disk.
  if not board.wait_for(next_serial) { return "ERR down {name}" }

  if verdict is :refused(:full) {
    "ERR full {name}"
  } else {
    "OK {name} {protocol.verdict_text(verdict)}"
  }
}

fn log_malformed(text: [u8], field: protocol.BadAlert) {
  name = protocol.parse_name(text)
  var fields = List<(LogLine, LogLine)>()
  if name.0 is some(id) { fields.push(("id", "{id}")) }
  if name.1 is some(revision) { fields.push(("revision", "{revision}")) }
  fields.push(("field", "{field.name}"))
  logging.warn("alert is malformed", fields)
}
