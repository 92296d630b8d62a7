// These tests run the real main beside scripted peers, and note the millisecond at which each line
// reaches a display. A peer of test_peers only speaks TCP, so the broadcasters are plain tasks.
import fake_net
import system { FakeDisk, FakeEnv }
import tasks
import test_peers { Client, Step, with_peers }
import ./main
import ./samples { coast, region, town }

with fake_net, Fs, Disk, FileInfo, FileControl = FakeDisk.new()

with Env = FakeEnv {
  arguments: ["--udp", "127.0.0.1:8091", "--tcp", "127.0.0.1:8090"],
  trusts_arguments: true,
}

// A broadcaster sends its alerts a second apart.
fn broadcast(alerts: [Text]) {
  :ok(socket) = Udp.connect("127.0.0.1", 8091) else panic("there's no socket")
  for alert in alerts {
    _ = tasks.sleep(1s)
    _ = Udp.write(socket, "ALERT {alert}")
  }
}

fn subscriber(name: Str, request: Str) -> Client {
  Client {
    name,
    steps: [Step { after_ms: 500, action: :dial(8090) }, test_peers.send(0, "{request}\n")],
  }
}

// A line's first three words, which are enough to name an alert.
data Heard { display: Text, at_ms: Int, words: Text }

// Runs everything for a minute.
fn play(broadcasters: [List<Text>], displays: [Client]) -> List<Heard> {
  var heard = List<Heard>()
  outcome = with_peers(
    1m,
    [],
    displays,
    (event, received) => {
      while test_peers.read_line(edit received) is some(line) {
        words = line.utf8_lossy().words().list().first_items(3).join(" ")
        if not words.starts_with("UPDATE") and not words.starts_with("OK") {
          heard.push(Heard { display: event.peer, at_ms: event.at_ms, words })
        }
      }

      []
    },
    () => {
      _ = tasks.all(() => main.main(), () => tasks.map(broadcasters, alerts => broadcast(alerts)))
    },
  )
  expect outcome.unfinished_steps.is_empty()
  heard
}

fn lines_of(heard: [Heard], display: Str) -> List<Text> {
  heard.filter(line => line.display == display).map(line => "{line.at_ms} {line.words}")
}

test "overlapping alerts from several broadcasters reach each display once, and on time" {
  fake_net.Network.set_faults(fake_net.Faults {
    ..fake_net.no_faults,
    duplicates_per_1000: 500,
    max_datagram_delay_ms: 900,
  })

  start = Clock.now()
  small = "small 1 1 flood {start + 10s} {start + 40s} {town}"
  shore = "shore 1 1 flood {start + 11s} {start + 41s} {coast}"
  big = "big 1 2 flood {start + 20s} {start + 50s} {region}"
  shorter = "big 2 2 flood {start + 25s} {start + 30s} {region}"

  heard = play(
    [[small, shore, big, shorter], [shorter, big, shore, small], [big, big, small, shorter]],
    [subscriber("gateway", "SUBSCRIBE"), subscriber("siren", "SUBSCRIBE 95,15")],
  )
  expect lines_of(heard, "gateway") == [
    "10000 ALERT small 1",
    "11000 ALERT shore 1",
    "20000 CLEAR small 1",
    "20000 ALERT big 1",
    "25000 CLEAR big 1",
    "25000 ALERT big 2",
    "30000 CLEAR big 2",
    "30000 RESUME small 1",
    "40000 CLEAR small 1",
    "41000 CLEAR shore 1",
  ]
  expect lines_of(heard, "siren") == [
    "11000 ALERT shore 1",
    "20000 CLEAR shore 1",
    "20000 ALERT big 1",
    "25000 CLEAR big 1",
    "25000 ALERT big 2",
    "30000 CLEAR big 2",
    "30000 RESUME shore 1",
    "41000 CLEAR shore 1",
  ]
}

test "a display that stops reading delays nobody, and skips to the present when it reads again" {
  fake_net.Network.set_faults(fake_net.Faults { ..fake_net.no_faults, buffer_bytes: 64 })
  start = Clock.now()
  updates = List.filled_by(9, i => "a {i + 1} 1 flood {start} {start + 1h} {town}")
  var stuck = subscriber("stuck", "SUBSCRIBE")
  stuck.steps.push(Step { after_ms: 100, action: :limit_reads(0, 1) })
  stuck.steps.push(Step { after_ms: 20_000, action: :limit_reads(1_000, 1) })

  heard = play([updates], [stuck, subscriber("quick", "SUBSCRIBE")])
  sent = heard.filter(line => line.words.starts_with("ALERT"))
  expect sent.filter(line => line.display == "quick").map(line => line.at_ms / 1_000)
    == [1, 2, 3, 4, 5, 6, 7, 8, 9]
  expect sent.filter(line => line.display == "stuck").map(line => line.words)
    == ["ALERT a 1", "ALERT a 9"]
}

type Pace = stopped | slow | quick
type Ending = stays | half_closes | closes
type Delay = Int where 0 <= it <= 3_000

// From 2 s on, a large batch comes each second. The gateway reads its first one, and then slows.
test "an ACK takes effect within a second, whatever the display does with what it's sent" (
  pace: Pace,
  ending: Ending,
  delay_ms: Delay,
  is_split: Bool,
) {
  fake_net.Network.set_faults(fake_net.Faults { ..fake_net.no_faults, buffer_bytes: 256 })
  start = Clock.now()
  border = List.filled_by(256, i => "{i},{i * i}").join(" ")
  alerts = List.filled_by(
    6,
    i => "a{i} 1 1 h{i} {start} {start + 1h} {if i == 0 { town[..] } else { border[..] }}",
  )

  bytes_per_ms = match pace {
    :stopped => 0
    :slow => 1
    :quick => 1_000
  }

  var steps: List<Step> = [
    Step { after_ms: 1_500, action: :dial(8090) },
    test_peers.send(0, "DISPLAY g\n"),
    Step { after_ms: 100, action: :limit_reads(bytes_per_ms, 1) },
    test_peers.send(0, if is_split { "AC" } else { "" }),
    test_peers.send(delay_ms, if is_split { "K 1\n" } else { "ACK 1\n" }),
  ]
  match ending {
    :stays => {}
    :half_closes => steps.push(Step { action: :shutdown })

    // Unlike Linux, this network loses what has arrived at a reset. A display that closes at once
    // is in test/acks_while_sending.py.
    :closes => steps.push(Step { after_ms: 5, action: :close })
  }

  operator = Client {
    name: "operator",
    steps: [
      Step { after_ms: 2_600 + delay_ms, action: :dial(8090) },
      test_peers.send(0, "REACH a0\n"),
    ],
  }

  heard = play([alerts], [Client { name: "g", steps }, operator])
  expect heard.filter(line => line.display == "operator").map(line => line.words) == ["g 1 acked"]
}

test "an ACK ends a silence in the middle of a batch, and SAVED waits for the batch to end" {
  fake_net.Network.set_faults(fake_net.Faults { ..fake_net.no_faults, buffer_bytes: 256 })
  start = Clock.now()
  border = List.filled_by(256, i => "{i},{i * i}").join(" ")
  alerts = List.filled_by(3, i => "a{i} 1 1 h{i} {start + 35s} {start + 1h} {border}")
  var gateway = subscriber("g", "DISPLAY g")
  gateway.steps += [
    Step { after_ms: 34_000, action: :limit_reads(5, 10) },
    test_peers.send(1_000, "ACK 4\n"),
  ]
  operator = Client {
    name: "operator",
    steps: [
      Step { after_ms: 35_400, action: :dial(8090) },
      test_peers.send(0, "DISPLAYS\n"),
      test_peers.send(1_000, "DISPLAYS\n"),
    ],
  }

  expect play([alerts], [gateway, operator]).map(line => line.words) == [
    "g gateway silent",
    "g gateway online",
    "ALERT a0 1",
    "ALERT a1 1",
    "ALERT a2 1",
    "SAVED 4",
  ]
}
