// Handles one TCP connection, from an operator or a display.
import cores
import error
import logging
import net
import server/listener
import ./board { Board }
import ./duplex
import ./feed
import ./named_feed
import ./picture { Picture }
import ./protocol { Question, max_line_size }
import ./register { DisplayName }
import ./reports
import ./roll { Listing, Roll }
import ./storage

const max_wait_to_forget = 3s

pub const options: listener.Options = listener.Options {
  idle_timeout: 5m,
  request_read_timeout: 30s,
  write_timeout: duplex.write_timeout,
  shutdown_timeout: 4s,
  files_per_connection: 0,
  memory_per_connection: 256 << 10,  // A display has an entry for each alert that it shows.

  // Every display reconnects at once after a restart. In a line, that can take ten seconds more.
  queues_new_callers: false,
}

pub fn handle_connection(edit connection: listener.Connection) {
  loop {
    connection.mark_idle()  // A shutdown doesn't wait for a connection that is between requests.
    line = connection.read_line(max_line_size)

    // A bad line closes the connection, since the client may be speaking some other protocol.
    request = protocol.parse_request(line) else return connection.send("ERR request\n")
    question = match request {
      :ask(asked) => asked
      :subscribe(scope) => return feed.follow(edit connection, scope)
      :display(name, place) => return named_feed.follow(edit connection, name, place)
    }

    lines = answer(question) catch e {
      match e {
        StillOnline(_) => return connection.send("ERR online\n")
        error.Error(why) => {
          logging.error("can't answer a request", [("error", "{why}")])
          return connection.send("ERR down\n")
        }
      }
    }

    connection.send("OK {lines.size}\n")
    for each_line in lines { connection.send("{each_line}\n") }
  }
}

fn answer(question: Question) -> List<Text> {
  match question {
    :why(id) => storage.history(id).map(note => protocol.note_text(note))
    :active => reports.active_everywhere(Board.publish(Clock.now()))
    :active_at(point) => reports.active_at(Board.publish(Clock.now()), point)
    :displays => survey((picture, listings) => reports.displays(picture, listings))
    :reach(id) => survey((picture, listings) => reports.reach(picture, listings, id))
    :forget(name) => {
      forget(name)
      []
    }
  }
}

// Working out what every name should show can take a second, and the feed mustn't wait for that.
fn survey(report: pure fn(Picture, [Listing]) -> List<Text>) -> List<Text> {
  (picture, listings) = (Board.publish(Clock.now()), Roll.list())
  cores.compute(() => report(picture, listings)) else fail error.other("the server is too busy")
}

type StillOnline {}

fn forget(name: DisplayName) {
  round = Roll.forget(name) else fail StillOnline {}
  if not roll.wait_for(round, name, max_wait_to_forget) {
    fail error.other("a forgotten name hasn't been saved yet")
  }
}

pub fn send_goodbye(socket: net.Conn, reason: listener.EndReason) {
  match reason {
    :full => _ = Net.write(socket, "ERR full\n")
    :too_long => _ = Net.write(socket, "ERR request\n")
    :draining | :idle | :stopped(_) | :closed | :aborted => {}
  }
}
