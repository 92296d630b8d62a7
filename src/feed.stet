// Sends the merged feed to the displays that have subscribed.
import server/listener
import ./board { Board, Edition, published }
import ./display { Display, Scope, Update }
import ./protocol { max_line_size }
import ./register { DisplayName }
import ./roll { Joined, Link, Roll, Round }
import ./session { Session }

// Sends what there is to show, and then each change, until the connection ends.
pub fn follow(edit connection: listener.Connection, scope: Scope) {
  connection.idle_timeout = forever  // A display only listens. TCP keepalive drops a dead one.
  var display = Display.new(scope), is_first = true
  loop {
    Edition { number, picture, kept } = Board.latest()
    update = display.catch_up(picture, kept)
    if is_first or update.size() > 0 {
      heading = if is_first { "OK" } else { "UPDATE" }
      send_update(edit connection, "{heading} {update.size()}", update)
    }

    is_first = false
    connection.mark_idle()
    waited = connection.wait_for_input_or(published, forever, () => Board.latest().number != number)
    if waited is :input { return connection.send("ERR request\n") }
  }
}

fn send_update(edit connection: listener.Connection, heading: Str, update: Update) {
  connection.send("{heading}\n")
  for _, alert in update.cleared { connection.send("CLEAR {alert.id} {alert.revision}\n") }
  for _, alert in update.fresh { connection.send("ALERT {protocol.alert_text(alert)}\n") }
  for _, alert in update.resumed { connection.send("RESUME {protocol.alert_text(alert)}\n") }
}

// ## Named displays

// A working disk has a new name or place before the display hears OK. A failing one only holds up
// its first batch for this long.
const max_wait_for_name = 250ms

// However the connection ends, its name goes offline.
unique type Attendance { link: Link } cleanup Roll.leave(link)

type Follower {
  link: Link,
  session: Session,
  edition: Int? = none,           // The number of the last one that it was brought up to.
  owed: Map<Round, Int> = Map(),  // For each round, the highest ACK that's waiting for it.
  input: List<u8> = [],           // The start of a line.
}

// Like `follow`, with numbered batches that the display acknowledges.
pub fn follow_named(edit connection: listener.Connection, name: DisplayName, place: Scope) {
  Joined { link, round } = Roll.join(name, place) else return connection.send("ERR full\n")
  attendance = Attendance { link }
  if round is some(saving) { _ = roll.wait_for(saving, name, max_wait_for_name) }

  _ = Board.publish(Clock.now())  // The clock may just have been set.
  connection.idle_timeout = forever
  var follower = Follower { link: attendance.link, session: Session.new(place) }
  loop {
    if not follower.send_news(edit connection) { return connection.send("ERR replaced\n") }

    connection.mark_idle()
    timeout = follower.session.heartbeat_at - Clock.monotonic()
    waited = connection.wait_for_input_or(roll.news_for(name), timeout, () => follower.has_news())
    if waited is :input and not follower.read_acks(edit connection) {
      return connection.send("ERR request\n")
    }
  }
}

fn Follower.has_news(self) -> Bool {
  saved = Roll.saved_round()
  @edition != Board.latest().number
    or @owed.any((round, _) => round <= saved)
    or Roll.acked_by(@link) is none
}

// Returns false if the connection has been replaced.
fn Follower.send_news(edit self, edit connection: listener.Connection) -> Bool {
  // These are read together, before a send can let other tasks change them.
  acked = Roll.acked_by(@link) else return false
  saved = Roll.saved_round()
  Edition { number, picture, kept } = Board.latest()

  now = Clock.monotonic()
  change = if @edition == number { none } else { @session.catch_up(picture, kept, acked, now) }
  if (change else @session.heartbeat(now)) is some(update) {
    Roll.expect_ack(@link, @session.silent_at())
    heading = if @session.sent == 1 { "OK" } else { "UPDATE" }
    send_update(edit connection, "{heading} {update.size()} {@session.sent}", update)
  }

  @edition = number
  highest = @owed.filter_map((round, ack) => if round <= saved { ack } else { none }).max()
  @owed.retain((round, _) => round > saved)
  if highest is some(ack) { connection.send("SAVED {ack}\n") }
  true
}

// Takes what has arrived, without waiting for the rest of a line. Returns false at a bad one.
fn Follower.read_acks(edit self, edit connection: listener.Connection) -> Bool {
  received = @input + connection.read_some(max_line_size)
  var rest = received[..]
  loop {
    (line, after) = rest.cut('\n')
    if (line.strip_suffix("\r") else line).size > max_line_size { return false }
    rest = after else break
    if not @acknowledge(protocol.parse_ack(line) else return false) { return false }
  }

  @input = copy rest
  true
}

// Returns false if no batch has had that number.
fn Follower.acknowledge(edit self, number: Int) -> Bool {
  match @session.acknowledge(number) {
    :covers(serials) => {
      Roll.expect_ack(@link, @session.silent_at())
      if Roll.acknowledge(@link, serials) is some(round) { @owed[round] = number }
    }
    :repeated => {}
    :unknown => return false
  }

  true
}
