// Reads a connection even while it's being sent to. The listener's own methods can't, and a send
// may take minutes, so these use its socket.
//
// They keep no input of their own, so none is lost between them. What the listener has buffered
// comes first, and every byte that they take is handed over before they return or fail.
import net
import tasks
import server/listener { Connection, EndReason }

// A peer that reads nothing for this long is disconnected.
pub const write_timeout = 60s

const max_read_while_sending = 1_024
const max_read_at_once = 64 << 10  // Without a limit, one peer could keep the server reading.

// Waits like `Connection.wait_for_input_or`, and returns what has arrived.
pub fn read_after_wait(
  edit connection: Connection,
  news: tasks.Notify,
  timeout: Duration,
  has_news: concurrent nonblocking fn() -> Bool,
) -> List<u8> {
  if connection.wait_for_input_or(news, timeout, has_news) is :input {
    // This read lets other tasks run now and then, so a peer that never pauses holds up nobody.
    connection.read_some(max_read_at_once)
  } else {
    read_arrived(edit connection)  // The wait reads nothing for as long as there's news.
  }
}

// Returns what has arrived, without waiting. That's still there after a reset.
pub fn read_arrived(edit connection: Connection) -> List<u8> {
  var bytes = take_buffered(edit connection)
  limit = bytes.size + max_read_at_once
  while Net.read_some(connection.socket, edit bytes, limit - bytes.size) is :ok(count)
    and count > 0 {}
  bytes
}

// Sends all that `write_all` writes. Meanwhile `hear` gets what arrives, until it returns false.
pub fn send(
  edit connection: Connection,
  write_all: concurrent fn(Output) fails EndReason,
  hear: fn([u8]) -> Bool,
) {
  is_hearing = hear(take_buffered(edit connection))
  begin_reply(edit connection)
  socket = connection.socket
  (_, failure) = tasks.race(
    () => {
      if is_hearing { keep_reading(socket, hear) }
      _ = tasks.sleep(forever)  // A peer that sends no more may still be reading.
    },
    () => {
      write_all(Output { socket }) catch reason { return some(reason) }
      none
    },
  )
  if failure is some(reason) { fail reason }
}

pub type Output { socket: net.ConnId }

pub fn Output.write(self, text: Str) fails EndReason {
  if tasks.idle_write_timeout(write_timeout, () => Net.write(@socket, text)) is not :sent {
    fail :aborted
  }
}

// The listener doesn't see writes to the socket. An empty send tells it that a reply has begun, so
// that a shutdown waits for the rest. Any earlier reply that it has held back has to go first.
fn begin_reply(edit connection: Connection) {
  connection.send("")
  connection.flush()
}

fn take_buffered(edit connection: Connection) -> List<u8> {
  bytes = copy connection.buffered()
  connection.skip(bytes.size)
  bytes
}

fn keep_reading(socket: net.ConnId, hear: fn([u8]) -> Bool) {
  loop {
    var bytes = List<u8>()
    if Net.read(socket, edit bytes, max_read_while_sending) is not :ok(_) { return }
    if not hear(bytes) { return }
  }
}
