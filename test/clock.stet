// Times the server on real sockets while its clock is set. The machine's own clock can't be, so
// this script starts itself as the server, on a clock that's off by whatever its standard input
// last said.
import error
import exec
import io
import math { tau }
import net
import random
import settings
import streams
import tasks
import /src/main as program

const max_delay = 5s
const day = 24h
const square = "0,0 100,0 100,100 0,100"

// ## The server

shared port Dial = Offset { get, set }

type Offset { by: Duration = 0s }

fn Offset.get(self) -> Duration { @by }

fn Offset.set(edit self, by: Duration) { @by = by }

data OffsetClock {}

OffsetClock is Clock {
  fn now(self) -> Moment { Clock.now() + Dial.get() }
  fn monotonic(self) -> MonotonicTime { Clock.monotonic() }
  fn monotonic_micros(self) -> Int { Clock.monotonic_micros() }
}

fn follow_input() {
  while (io.read_stdin_line(100) catch _ { none }) is some(line) {
    Dial.set(Duration.from_seconds(line.to_int() else panic("it's a number")))
    Console.line("set")
  }
}

fn serve() {
  with Dial = Offset {} {
    with Clock = OffsetClock {} { tasks.cancel_when(program.run, follow_input) }
  }
}

// ## Its callers

unique type Server { process: exec.Child, port: net.Port, radio: net.Socket }

fn Server.new(folder: Str) -> Server {
  port = settings.port("PORT") else panic("PORT isn't set")
  address = "127.0.0.1:{port}"
  command =
    exec.any_program("/proc/self/exe", ["--udp", address, "--tcp", address, "--data", folder])
  start = exec.Start { input: :pipe, output: :pipe, input_permit: exec.any_input() }
  :started(process) = exec.start(command, start) else panic("it didn't start")
  :ok(radio) = Udp.connect("127.0.0.1", port) else panic("there's no socket")
  server = Server { process, port, radio }
  server.wait_for_output()
  server
}

fn Server.wait_for_output(self) {
  if Exec.stream(@process, :output)?.next() is none { panic("the server has ended") }
}

fn Server.set_clock(self, offset: Duration) {
  (Exec.stream(@process, :input) else panic("it's a pipe")).add("{offset.seconds()}\n")
  @wait_for_output()
}

// Returns the verdict.
fn Server.broadcast(self, head: Str, area: Str, issued: Moment, lasts: Duration = 7h) -> Text {
  _ = Udp.write(@radio, "ALERT {head} {issued} {issued + lasts} {area}")
  var reply = List<u8>()
  check("a reply to {head}", Udp.receive(@radio, edit reply, 1_024) is :ok(_, _))
  reply.utf8_lossy().words().list()[3..].join(" ")
}

unique type Client { socket: net.Conn, lines: streams.LineReader }

fn Server.ask(self, request: Str) -> Client {
  socket = net.connect("127.0.0.1", @port)
  socket.add("{request}\n")
  Client { socket, lines: streams.LineReader.new(1 << 20) }
}

fn Client.next_line(edit self) -> Text {
  if not @socket.next_line(edit @lines) { panic("the server closed a connection") }
  @lines.line().utf8_lossy()
}

fn Client.next_batch(edit self) -> List<Text> {
  size = @next_line().words().get(1)?.to_int() else panic("it has a size")
  var lines = List<Text>()
  for _ in 0..size { lines.push(@next_line()) }
  lines
}

// The lines of the next batch, cut to three words.
fn Client.hear(edit self) -> List<Text> {
  @next_batch().map(line => line.words().list()[..3].join(" "))
}

fn check(what: Str, holds: Bool) {
  if holds { return }
  Log.line("failed: {what}")
  panic("a check failed")
}

fn in_time(what: Str, work: fn() fails error.Error) {
  start = Clock.monotonic()
  tasks.limit_waits(max_delay, work) catch e { check("{what}: {e}", false) }
  took = Clock.monotonic() - start
  check("{what} took {took}", took < max_delay)
  Console.line("{what}: {took}")
}

// A circle with as many corners as there may be, like the outline of a county.
fn outline(radius: Int = 1_000_000) -> Text {
  corners = List.filled_by(256, i => {
    angle = tau * F64(i) / 256.0
    x = (F64(radius) * angle.cos()).to_int_clamped(-radius, radius)
    y = (F64(radius) * angle.sin()).to_int_clamped(-radius, radius)
    "{x},{y}"
  })

  corners.join(" ")
}

// ## The cases

fn past_floods_do_not_hold_up_a_tornado() {
  server = Server("past")
  now = Clock.now()
  check("fire", server.broadcast("fire 1 5 fire", square, now - 1h) == "forwarded")
  for i in 1..2_000 {
    verdict = server.broadcast("f{i} 1 {i % 3} flood", outline(), now - 6h * (2_000 - i), lasts: 1h)
    check("a past flood", verdict == "expired")
  }

  var gateway = server.ask("DISPLAY g")
  check("the first batch", gateway.hear() == ["ALERT fire 1"])
  in_time("two years back", () => {
    server.set_clock(-day * 730)
    check("the fire waits", gateway.hear() == ["CLEAR fire 1"])
  })

  in_time("a tornado", () => {
    _ = tasks.sleep(1s)
    server.set_clock(0s)
    check("tornado", server.broadcast("t 1 5 tornado", square, now - 1h) == "forwarded")
    var heard = gateway.hear()
    if heard.size == 1 { heard += gateway.hear() }
    check("no flood", heard.sorted() == ["ALERT t 1", "RESUME fire 1"])
  })
}

fn floods_that_seemed_to_expire_resume() {
  server = Server("live")
  issued = Clock.now() - 1h
  for i in 1..=500 {
    _ = server.broadcast("f{i.zero_pad(3)} 1 {i % 5} flood", outline(), issued)
  }

  var sign = server.ask("SUBSCRIBE 5,5")
  check("the first batch", sign.hear() == ["ALERT f004 1"])
  in_time("a day ahead", () => {
    server.set_clock(day)
    check("the flood ends", sign.hear() == ["CLEAR f004 1"])
  })

  _ = tasks.sleep(1s)
  in_time("500 floods resume", () => {
    server.set_clock(0s)
    _ = tasks.sleep(1s)
    var operator = server.ask("ACTIVE")
    active = operator.next_batch()
    check("ACTIVE", active.size == 500 and active.count(line => line.ends_with("forwarded")) == 100)
    check("the flood resumes", sign.hear() == ["RESUME f004 1"])
  })
}

// Large floods, which are drawn to be nested, and so slow to compare. Each lasts for up to
// `longest`, within the last 100 days. An update counts as issued whatever the clock says.
fn any_floods_come_back_in_time(seed: u64, outlines: Int, priorities: Int, longest: Duration) {
  server = Server("drawn-{seed}")
  now = Clock.now()
  var rng = random.new(seed)

  // The gate's build isn't optimized, and is 20 times slower. slow/clock.sh fills the server.
  floods = Env.get("FLOODS")?.to_int() else 200
  for i in 0..floods {
    id = if rng.below(4) == 0 { "drill:{i}" } else { "f{i}" }
    area = outline(1_000_000 + 100 * rng.below(outlines))
    lasts = longest * (1 + rng.below(100)) / 100
    issued = now - lasts - (day * 100 - lasts) * rng.below(1_000) / 1_000
    if rng.below(10) == 0 {
      _ = server.broadcast("{id} 0 0 flood", square, issued, lasts)
    }

    verdict = server.broadcast("{id} 1 {rng.below(priorities)} flood", area, issued, lasts)
    check("a past flood", verdict == "expired")
  }

  for n, days_back in [50, 0, 200, 30, 70, 0] {
    in_time("seed {seed}, {days_back} days back", () => {
      server.set_clock(-day * days_back)
      verdict = server.broadcast("t{n} 1 5 tornado", square, now - day * 300, lasts: day * 301)
      var sign = server.ask("SUBSCRIBE 5,5")
      check("tornado", verdict == "forwarded" and sign.hear().has("ALERT t0 1"))
    })
  }
}

fn main() {
  if not Env.args().is_empty() { return serve() }

  past_floods_do_not_hold_up_a_tornado()
  floods_that_seemed_to_expire_resume()
  any_floods_come_back_in_time(1, outlines: 2, priorities: 3, longest: day * 100)
  any_floods_come_back_in_time(2, outlines: 2_000, priorities: 3, longest: 1h)
  any_floods_come_back_in_time(3, outlines: 2_000, priorities: 2_000, longest: day * 100)
}
