// Sends the merged feed to a display that has no name. It only listens.
import server/listener
import ./board { Board, Edition, published }
import ./display { Display, Scope, Update }
import ./protocol

// Sends what there is to show, and then each change, until the connection ends.
pub fn follow(edit connection: listener.Connection, scope: Scope) {
  connection.idle_timeout = forever  // TCP keepalive drops a dead display.
  var display = Display.new(scope), is_first = true
  loop {
    Edition { number, picture, kept } = Board.latest()
    update = display.next_update(picture, kept)
    if is_first or update.size() > 0 {
      heading = if is_first { "OK" } else { "UPDATE" }
      each_line("{heading} {update.size()}", update, line => connection.send(line))
    }

    is_first = false
    connection.mark_idle()
    waited = connection.wait_for_input_or(published, forever, () => Board.latest().number != number)
    if waited is :input { return connection.send("ERR request\n") }
  }
}

pub fn each_line(heading: Str, update: Update, send: fn(Str) fails listener.EndReason) {
  send("{heading}\n")
  for _, alert in update.cleared { send("CLEAR {alert.id} {alert.revision}\n") }
  for _, alert in update.fresh { send("ALERT {protocol.alert_text(alert)}\n") }
  for _, alert in update.resumed { send("RESUME {protocol.alert_text(alert)}\n") }
}
