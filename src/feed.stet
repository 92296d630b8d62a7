// Sends the merged feed to the displays that have subscribed.
import server/listener
import ./board { Board, Edition, published }
import ./display { Display, Scope, Update }
import ./protocol

// Sends what there is to show, and then each change, until the connection ends.
pub fn follow(edit connection: listener.Connection, scope: Scope) {
  connection.idle_timeout = forever  // A display only listens. TCP keepalive drops a dead one.
  var display = Display.new(scope), is_first = true
  loop {
    Edition { number, picture, kept } = Board.latest()
    update = display.catch_up(picture, kept)
    if is_first or update.size() > 0 {
      send_update(edit connection, if is_first { "OK" } else { "UPDATE" }, update)
    }

    is_first = false
    connection.mark_idle()
    waited = connection.wait_for_input_or(published, forever, () => Board.latest().number != number)
    if waited is :input { return connection.send("ERR request\n") }
  }
}

fn send_update(edit connection: listener.Connection, heading: Str, update: Update) {
  connection.send("{heading} {update.size()}\n")
  for _, alert in update.cleared { connection.send("CLEAR {alert.id} {alert.revision}\n") }
  for _, alert in update.fresh { connection.send("ALERT {protocol.alert_text(alert)}\n") }
  for _, alert in update.resumed { connection.send("RESUME {protocol.alert_text(alert)}\n") }
}
