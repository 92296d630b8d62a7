// Sends the merged feed to a named display, in numbered batches, and acts on its ACKs.
//
// No ACK is lost, because duplex.stet does all the reading, and all that it reads goes to `hear`.
// That happens during each send, after each wait, and once more if the connection breaks.
import server/listener { Connection, EndReason }
import ./board { Board, Edition }
import ./display { Scope, Update }
import ./duplex { Output }
import ./feed
import ./picture { Serial }
import ./protocol { max_line_size }
import ./register { DisplayName }
import ./roll { ConnectionKey, Joined, Roll, Round }
import ./session { Session }

// A working disk has a new name or place before the display hears OK. A failing one only holds up
// its first batch for this long.
const max_wait_for_name = 250ms

// However the connection ends, its name goes offline.
unique type Attendance { key: ConnectionKey } cleanup Roll.leave(key)

type Follower {
  key: ConnectionKey,
  session: Session,
  edition: Int? = none,           // The number of the last one that it was brought up to.
  owed: Map<Round, Int> = Map(),  // For each round, the highest ACK that's waiting for it.
  input: List<u8> = [],           // The start of a line.
  has_bad_line: Bool = false,     // Nothing counts after one.
}

// Returns when the connection is to end.
pub fn follow(edit connection: Connection, name: DisplayName, place: Scope) {
  Joined { key, round } = Roll.join(name, place) else return connection.send("ERR full\n")
  attendance = Attendance { key }
  if round is some(saving) { _ = roll.wait_for(saving, name, max_wait_for_name) }

  _ = Board.publish(Clock.now())  // The clock may just have been set.
  connection.idle_timeout = forever
  var follower = Follower { key: attendance.key, session: Session.new(place) }
  follower.run(edit connection) catch reason {
    follower.hear(duplex.read_arrived(edit connection))
    fail reason
  }
}

fn Follower.run(edit self, edit connection: Connection) {
  while not @has_bad_line {
    // These are read along with the edition, before a send can let other tasks change them.
    acked = Roll.acked_by(@key) else return @send_line(edit connection, "ERR replaced")
    saved = Roll.saved_round()

    if @next_batch(acked) is some(update) { @send_batch(edit connection, update) }
    if @take_saved_ack(saved) is some(ack) { @send_line(edit connection, "SAVED {ack}") }
    if not @has_bad_line { @listen(edit connection) }
  }

  @send_line(edit connection, "ERR request")
}

// ## What to send

// Returns what has changed, or else a heartbeat if one is due.
fn Follower.next_batch(edit self, acked: Set<Serial>) -> Update? {
  Edition { number, picture, kept } = Board.latest()
  now = Clock.monotonic()
  change = if @edition == number { none } else { @session.next_batch(picture, kept, acked, now) }
  @edition = number
  change else @session.heartbeat(now)
}

// Returns the highest ACK that's on disk by that round, and hasn't had its SAVED.
fn Follower.take_saved_ack(edit self, saved: Round) -> Int? {
  highest = @owed.filter_map((round, ack) => if round <= saved { ack } else { none }).max()
  @owed.retain((round, _) => round > saved)
  highest
}

fn Follower.has_news(self) -> Bool {
  saved = Roll.saved_round()
  @edition != Board.latest().number
    or @owed.any((round, _) => round <= saved)
    or Roll.acked_by(@key) is none
}

// ## Sending

fn Follower.send_batch(edit self, edit connection: Connection, update: Update) {
  Roll.expect_ack(@key, @session.silent_at())
  word = if @session.sent == 1 { "OK" } else { "UPDATE" }
  heading = "{word} {update.size()} {@session.sent}"
  @send(edit connection, output => feed.each_line(heading, update, line => output.write(line)))
}

fn Follower.send_line(edit self, edit connection: Connection, line: Str) {
  @send(edit connection, output => output.write("{line}\n"))
}

fn Follower.send(
  edit self,
  edit connection: Connection,
  write_all: concurrent fn(Output) fails EndReason,
) {
  duplex.send(edit connection, write_all, bytes => {
    @hear(bytes)
    not @has_bad_line
  })
}

// ## Hearing

// Returns when there's input or news, or when a heartbeat is due.
fn Follower.listen(edit self, edit connection: Connection) {
  connection.mark_idle()
  (news, timeout) = (roll.news_for(@key.name), @session.heartbeat_at - Clock.monotonic())
  bytes = duplex.read_after_wait(edit connection, news, timeout, () => @has_news())
  @hear(bytes)
}

// Acts on each whole line, and keeps the start of the next.
fn Follower.hear(edit self, bytes: [u8]) {
  received = @input + bytes
  var rest = received[..]
  while not @has_bad_line {
    (line, after) = rest.cut('\n')
    if (line.strip_suffix("\r") else line).size > max_line_size {
      @has_bad_line = true
    } else {
      rest = after else break
      @acknowledge(line)
    }
  }

  @input = copy rest
}

// It's a bad line unless it's an ACK with the number of a batch.
fn Follower.acknowledge(edit self, line: [u8]) {
  number = protocol.parse_ack(line) else {
    @has_bad_line = true
    return
  }

  match @session.acknowledge(number) {
    :covers(serials) => {
      Roll.expect_ack(@key, @session.silent_at())
      if Roll.acknowledge(@key, serials) is some(round) { @owed[round] = number }
    }
    :repeated => {}
    :unknown => @has_bad_line = true
  }
}
