// Sends the merged feed to the displays that have subscribed.
import net
import tasks
import server/listener
import ./board { Board, Edition, published }
import ./display { Display, Scope, Update }
import ./protocol { max_line_size }
import ./register { DisplayName }
import ./roll { Joined, ConnectionKey, Roll, Round }
import ./session { Session }

// A display that reads nothing for this long is disconnected.
pub const write_timeout = 60s

// Sends what there is to show, and then each change, until the connection ends.
pub fn follow(edit connection: listener.Connection, scope: Scope) {
  connection.idle_timeout = forever  // A display only listens. TCP keepalive drops a dead one.
  var display = Display.new(scope), is_first = true
  loop {
    Edition { number, picture, kept } = Board.latest()
    update = display.next_update(picture, kept)
    if is_first or update.size() > 0 {
      heading = if is_first { "OK" } else { "UPDATE" }
      each_line("{heading} {update.size()}", update, line => connection.send(line))
    }

    is_first = false
    connection.mark_idle()
    waited = connection.wait_for_input_or(published, forever, () => Board.latest().number != number)
    if waited is :input { return connection.send("ERR request\n") }
  }
}

fn each_line(heading: Str, update: Update, send: fn(Str) fails listener.EndReason) {
  send("{heading}\n")
  for _, alert in update.cleared { send("CLEAR {alert.id} {alert.revision}\n") }
  for _, alert in update.fresh { send("ALERT {protocol.alert_text(alert)}\n") }
  for _, alert in update.resumed { send("RESUME {protocol.alert_text(alert)}\n") }
}

// ## Named displays

// A working disk has a new name or place before the display hears OK. A failing one only holds up
// its first batch for this long.
const max_wait_for_name = 250ms

const max_unread = 64 << 10  // That's thousands of ACKs.

// However the connection ends, its name goes offline.
unique type Attendance { key: ConnectionKey } cleanup Roll.leave(key)

type Follower {
  key: ConnectionKey,
  session: Session,
  edition: Int? = none,           // The number of the last one that it was brought up to.
  owed: Map<Round, Int> = Map(),  // For each round, the highest ACK that's waiting for it.
  input: List<u8> = [],           // The start of a line.
  has_bad_line: Bool = false,     // Nothing counts after one.
}

// Like `follow`, with numbered batches that the display acknowledges.
pub fn follow_named(edit connection: listener.Connection, name: DisplayName, place: Scope) {
  Joined { key, round } = Roll.join(name, place) else return connection.send("ERR full\n")
  attendance = Attendance { key }
  if round is some(saving) { _ = roll.wait_for(saving, name, max_wait_for_name) }

  _ = Board.publish(Clock.now())  // The clock may just have been set.
  connection.idle_timeout = forever
  var follower = Follower { key: attendance.key, session: Session.new(place) }
  farewell = follower.follow(edit connection) catch reason {
    follower.read_what_has_arrived(edit connection)  // It's still there after a reset.
    fail reason
  }

  connection.send(farewell)
}

// Returns the line to end with.
fn Follower.follow(edit self, edit connection: listener.Connection) -> Literal {
  while not @has_bad_line {
    if not @send_news(edit connection) { return "ERR replaced\n" }

    // The wait below reads nothing for as long as there's news.
    @read_what_has_arrived(edit connection)
    if @has_bad_line { break }

    connection.mark_idle()
    timeout = @session.heartbeat_at - Clock.monotonic()
    waited = connection.wait_for_input_or(roll.news_for(@key.name), timeout, () => @has_news())
    if waited is :input { @take_input(connection.read_some(max_line_size)) }
  }

  "ERR request\n"
}

fn Follower.has_news(self) -> Bool {
  saved = Roll.saved_round()
  @edition != Board.latest().number
    or @owed.any((round, _) => round <= saved)
    or Roll.acked_by(@key) is none
}

// Returns false if the connection has been replaced.
fn Follower.send_news(edit self, edit connection: listener.Connection) -> Bool {
  // These are read together, before a send can let other tasks change them.
  acked = Roll.acked_by(@key) else return false
  saved = Roll.saved_round()
  Edition { number, picture, kept } = Board.latest()

  now = Clock.monotonic()
  change = if @edition == number { none } else { @session.next_batch(picture, kept, acked, now) }
  if (change else @session.heartbeat(now)) is some(update) {
    Roll.expect_ack(@key, @session.silent_at())
    heading = if @session.sent == 1 { "OK" } else { "UPDATE" }
    first_line = "{heading} {update.size()} {@session.sent}"
    @read_while(
      edit connection,
      socket => each_line(first_line, update, line => write(socket, line)),
    )
  }

  @edition = number
  highest = @owed.filter_map((round, ack) => if round <= saved { ack } else { none }).max()
  @owed.retain((round, _) => round > saved)
  if highest is some(ack) {
    @read_while(edit connection, socket => write(socket, "SAVED {ack}\n"))
  }

  true
}

// A connection can't be read during one of its own sends, which may take minutes. So these use its
// socket, and `send` has a task of its own.
fn Follower.read_while(
  edit self,
  edit connection: listener.Connection,
  send: concurrent fn(net.ConnId) fails listener.EndReason,
) {
  @take_buffered(edit connection)
  connection.send("")  // A shutdown now waits for the rest.
  connection.flush()
  socket = connection.socket
  (_, failure) = tasks.race(
    () => @read_until_canceled(socket),
    () => {
      send(socket) catch reason { return some(reason) }
      none
    },
  )
  if failure is some(reason) { fail reason }
}

fn write(socket: net.ConnId, line: Str) fails listener.EndReason {
  if tasks.idle_write_timeout(write_timeout, () => Net.write(socket, line)) is not :sent {
    fail :aborted
  }
}

fn Follower.read_until_canceled(edit self, socket: net.ConnId) {
  while not @has_bad_line {
    var bytes = List<u8>()
    if Net.read(socket, edit bytes, max_line_size) is not :ok(_) { break }
    @take_input(bytes)
  }

  _ = tasks.sleep(forever)  // A display that sends no more may still be reading.
}

// It never waits, so it has a limit, or one display could keep the server reading.
fn Follower.read_what_has_arrived(edit self, edit connection: listener.Connection) {
  @take_buffered(edit connection)
  var bytes = List<u8>()
  while Net.read_some(connection.socket, edit bytes, max_unread - bytes.size) is :ok(count)
    and count > 0 {}
  @take_input(bytes)
}

fn Follower.take_buffered(edit self, edit connection: listener.Connection) {
  @take_input(connection.buffered())
  connection.skip(connection.buffered_size())
}

// Acts on each whole line, and keeps the start of the next.
fn Follower.take_input(edit self, bytes: [u8]) {
  if not @has_bad_line { @has_bad_line = not @take_acks(@input + bytes) }
}

// Returns false at a bad line.
fn Follower.take_acks(edit self, received: [u8]) -> Bool {
  var rest = received
  loop {
    (line, after) = rest.cut('\n')
    if (line.strip_suffix("\r") else line).size > max_line_size { return false }
    rest = after else break
    if not @acknowledge(protocol.parse_ack(line) else return false) { return false }
  }

  @input = copy rest
  true
}

// Returns false if no batch has had that number.
fn Follower.acknowledge(edit self, number: Int) -> Bool {
  match @session.acknowledge(number) {
    :covers(serials) => {
      Roll.expect_ack(@key, @session.silent_at())
      if Roll.acknowledge(@key, serials) is some(round) { @owed[round] = number }
    }
    :repeated => {}
    :unknown => return false
  }

  true
}
