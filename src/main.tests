// These tests run the real main on a simulated network, disk and clock.
import time
import server/scenarios { checkpoint, power_loss, start, udp_connect_to, write_bytes }
import ./samples { region, town }

with scenarios

const udp_port: net.Port = 8090

fn with_server(scenario: fn()) {
  scenarios.run(main, settings: ["--udp", "127.0.0.1:{udp_port}"], scenario)
}

fn from_now(delay: Duration) -> Text { time.format(Moment.from_ms(checkpoint().at) + delay) }

// The text of an alert that's issued now. `head` is its ID, revision, priority and hazard.
fn alert(head: Str, area: Str, lasts: Duration = 1h) -> Text {
  "{head} {from_now(0s)} {from_now(lasts)} {area}"
}

// Returns the reply, which is empty if there wasn't one.
fn send_datagram(sender: Str, text: Str) -> Text {
  udp_connect_to(sender, udp_port)
  write_bytes(sender, text, 5s).bytes().utf8_lossy().trim_end()
}

fn broadcast(alert: Str, sender: Str = "radio") -> Text { send_datagram(sender, "ALERT {alert}") }

test "the revisions that were seen outlast a power failure" {
  with_server(() => {
    expect broadcast(alert("a 2 1 flood", town)) == "OK a 2 forwarded"
    power_loss()
    start([])
    expect broadcast(alert("a 2 1 flood", town), "tv") == "OK a 2 duplicate"
    expect broadcast(alert("a 1 1 flood", town)) == "OK a 1 stale"
    expect broadcast(alert("a 3 1 flood", town)) == "OK a 3 forwarded"
  })
}

test "a malformed alert is refused, and any other datagram is ignored" {
  with_server(() => {
    expect broadcast(alert("a 1 1 flood", "0,0 1,1")) == "ERR polygon"
    expect send_datagram("radio", "ERR polygon") == ""
    expect broadcast(alert("a 1 1 flood", town)) == "OK a 1 forwarded"
  })
}

test "the log says why each alert was forwarded or dropped" {
  with_server(() => {
    since = checkpoint()
    expect broadcast(alert("big 1 2 flood", region)) == "OK big 1 forwarded"
    for reply in ["superseded by big 1", "duplicate"] {
      expect broadcast(alert("small 1 1 flood", town)) == "OK small 1 {reply}"
    }

    expect since.log_lines() == [
      `info: alert forwarded id="big" revision=1 why="active, and not superseded"`,
      `info: alert dropped id="small" revision=1 why="superseded by big 1"`,
      `info: alert dropped id="small" revision=1 why="duplicate"`,
    ]
  })
}
