// What the scenes share. A scene is a test that runs the real main on a simulated network, disk and
// clock.
import net
import time
import server/scenarios {
  checkpoint, close, kill, move_clock, power_loss, send_sigterm, start, udp_connect_to, wait,
  write_bytes,
}
import ../main
import ../samples { region }

with scenarios

// ## The server

const udp_port: net.Port = 8091

// The scene begins at noon, on an empty server.
pub fn with_server(scenario: fn()) {
  settings: [Str] = ["--udp", "127.0.0.1:{udp_port}", "--tcp", "127.0.0.1:8090"]
  scenarios.run(main.main, settings: settings, () => {
    set_clock(noon)
    scenario()
  })
}

pub type Stop = kill | power_loss | sigterm

// If there's a time, the clock is set to that while the server is down.
pub fn restart(stop: Stop, at: Moment? = none) {
  match stop {
    :kill => kill()
    :power_loss => power_loss()
    :sigterm => send_sigterm()
  }

  if at is some(moment) { set_clock(moment) }
  start([])

  // The next `ask` needs a new connection, and only one that has been used can be closed.
  _ = receive("operator", 1ms)
  close("operator")
}

// ## The clock

// A time on the day that these tests take place, such as "12:00:10".
pub fn today(clock: Str) -> Moment { time.parse("2030-06-01T{clock}Z") else panic("it's a time") }

pub const noon = today("12:00:00")

// What the server's clock says.
pub fn now() -> Moment { Moment.from_ms(checkpoint().at) }

pub fn set_clock(to: Moment) { move_clock(to - now()) }

pub fn wait_until(moment: Moment) { wait(moment - now(), jumps: 4) }

// ## Broadcasters

// The text of an alert. `head` is its ID, revision, priority and hazard.
pub fn alert(
  head: Str,
  area: Str = region,
  issued: Moment = today("11:00:00"),
  expires: Moment = today("18:00:00"),
) -> Text {
  "{head} {issued} {expires} {area}"
}

// `simulate` may move the date, so this one is active for years on each side of it.
pub fn lasting_alert(head: Str) -> Text {
  alert(head, issued: noon - 24h * 3_650, expires: noon + 24h * 3_650)
}

// Returns the reply, which is empty if there wasn't one.
pub fn send_datagram(sender: Str, bytes: [u8]) -> Text {
  udp_connect_to(sender, udp_port)
  write_bytes(sender, bytes, 5s).bytes().utf8_lossy().trim_end()
}

pub fn broadcast(alert: Str, sender: Str = "radio") -> Text {
  send_datagram(sender, "ALERT {alert}")
}

// ## Displays

// Sends text on the named TCP connection, which stays open. Returns what arrives within `timeout`.
pub fn send(connection: Str, text: Str, timeout: Duration = 1s) -> List<Text> {
  write_bytes(connection, text, timeout).bytes().utf8_lossy().lines().map(line => copy line)
}

pub fn receive(connection: Str, timeout: Duration = 1s) -> List<Text> {
  send(connection, "", timeout)
}

// What a display hears, with ALERT and RESUME cut to three words.
pub fn say(display: Str, line: Str, timeout: Duration = 1s) -> List<Text> {
  brief(send(display, "{line}\n", timeout))
}

pub fn hear(display: Str, timeout: Duration = 1s) -> List<Text> { brief(receive(display, timeout)) }

fn brief(lines: [Text]) -> List<Text> {
  lines.map(line => line.words().list().first_items(3).join(" "))
}

// Whether that's the last line on the connection.
pub fn ends_with_error(connection: Str, text: Str, error: Str) -> Bool {
  reply = write_bytes(connection, text, 5s)
  reply.bytes() == "ERR {error}\n" and reply.is_closed()
}

// On a connection called s1, `s1` at 5,5 has acknowledged `a 1`.
pub fn with_acknowledged_alert(scenario: fn()) {
  with_server(() => {
    expect broadcast(alert("a 1 5 flood")) == "OK a 1 forwarded"
    expect say("s1", "DISPLAY s1 5,5") == ["OK 1 1", "ALERT a 1"]
    expect ask("DISPLAYS") == ["OK 1", "s1 5,5 online 1"]
    expect ask("REACH a") == ["OK 1", "s1 1 unacked"]
    expect say("s1", "ACK 1") == ["SAVED 1"]
    scenario()
  })
}

// A display, which holds the server to what ALERT, RESUME and CLEAR mean.
pub type Screen { connection: Text, showing: Set<Text> = Set(), has_had: Set<Text> = Set() }

pub fn Screen.new(request: Str) -> Screen {
  var screen = Screen { connection: request }
  screen.apply(send(request, "{request}\n"))
  screen
}

fn Screen.apply(edit self, lines: [Text]) {
  for line in lines {
    words = line.words().list()
    name = words[1..].first_items(2).join(" ")
    match words[0] {
      "ALERT" => expect @has_had.add(name) and @showing.add(name)
      "RESUME" => expect @has_had.has(name) and @showing.add(name)
      "CLEAR" => expect @showing.swap_remove(name)
      else => expect words[0] is "OK" | "UPDATE"
    }
  }
}

// After a restart.
pub fn Screen.reconnect(edit self) {
  close(@connection)
  self = Screen(@connection)
}

pub fn Screen.names(edit self) -> List<Text> {
  @apply(receive(@connection, 200ms))
  @showing.keys().sorted()
}

// ## Operators

pub fn ask(request: Str) -> List<Text> { send("operator", "{request}\n") }

// The lines after the OK.
pub fn answer_to(request: Str) -> List<Text> {
  var lines = ask(request)
  heading = lines.remove(0)
  expect heading == "OK {lines.size}"
  lines
}

// The lines of ACTIVE, with just each alert's name and verdict.
pub fn active_verdicts(request: Str = "ACTIVE") -> List<Text> {
  answer_to(request).map(line => {
    words = line.words().list()
    "{words[0]} {words[1]} {words[6..].join(" ")}"
  })
}

// What WHY says of an ID, without the times.
pub fn story(id: Str) -> List<Text> {
  answer_to("WHY {id}").map(line => copy (line.cut(' ').1 else ""))
}

// The states that the log has for s1.
pub fn states_logged(since: scenarios.Checkpoint) -> List<Text> {
  since.log_lines().filter_map(line => {
    copy (try line.cut_text(`display changed state name="s1" state=`).1).trim_chars("\"")
  })
}
