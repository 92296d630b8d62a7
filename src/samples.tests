// Alerts and times for tests.
import ./alert { Alert }
import ./book { Book }
import ./display { Update }
import ./picture { Picture }
import ./protocol

pub const region = "0,0 100,0 100,100 0,100"
pub const town = "10,10 20,10 20,20 10,20"     // This is inside the region.
pub const coast = "90,10 120,10 120,20 90,20"  // This is partly outside it.

pub fn at(seconds: Int) -> Moment { Moment.from_seconds(seconds) }

// `head` is the alert's ID, revision, priority and hazard.
pub fn sample(head: Str, area: Str = town, issued: Int = 0, expires: Int = 100) -> Alert {
  protocol.parse_alert("{head} {at(issued)} {at(expires)} {area}") catch field {
    panic("a sample has a bad {field.name}")
  }
}

// Where the alerts stand at a time, if they all arrived at time 0. Any that are refused are left
// out.
pub fn picture_of(alerts: [Alert], seconds: Int) -> Picture {
  var all = Book.new()
  for each_alert in alerts {
    all.admit(each_alert, at(0)) catch _ {}
  }

  all.roster.picture_at(at(seconds))
}

// An update in a few words, such as "clear a, show b".
pub fn in_words(update: Update) -> Text {
  words = update.cleared.map((_, alert) => "clear {alert.id}")
    + update.fresh.map((_, alert) => "show {alert.id}")
    + update.resumed.map((_, alert) => "resume {alert.id}")
  words.join(", ")
}

// ## Generated alerts
// They have so few IDs, revisions, times and places that they often clash.

pub type Few = Int where 0 <= it <= 3

// What a clock may read, from before the first of them starts until the last has ended.
pub type Reading = Int where -1 <= it <= 14

// They're in byte order.
pub const sketch_ids: List<Text> = ["DRILL:a", "a1", "a2", "a3", "a4", "drill:a"]

// Its area is a rectangle on the x axis, from `left` to `right()`.
pub data Sketch {
  id: Int where 0 <= it <= 5,  // Its place in `sketch_ids`.
  revision: Few,
  priority: Few,
  is_fire: Bool,
  issued: Few,
  lasts: Few,
  left: Few,
  width: Few,
}

pub fn Sketch.right(self) -> Int { @left + 1 + 2 * @width }

pub fn Sketch.starts(self) -> Int { 2 * @issued }

pub fn Sketch.ends(self) -> Int { @starts() + 3 * @lasts - 1 }

pub fn Sketch.name(self) -> Text { "{sketch_ids[@id]} {@revision}" }

pub fn Sketch.is_drill(self) -> Bool { @id is 0 | 5 }

pub fn Sketch.head(self) -> Text {
  "{@name()} {@priority} {if @is_fire { "fire" } else { "flood" }}"
}

pub fn Sketch.area(self) -> Text { "{@left},0 {@right()},0 {@right()},1 {@left},1" }

pub fn Sketch.alert(self) -> Alert { sample(@head(), @area(), @starts(), @ends()) }

// As a broadcaster writes it. Its times count in `unit`s from `base`, and `tag` follows its ID.
pub fn Sketch.text(self, base: Moment, unit: Duration, tag: Str = "") -> Text {
  head = "{sketch_ids[@id]}{tag} {@head().cut(' ').1 else ""}"
  "{head} {base + unit * @starts()} {base + unit * @ends()} {@area()}"
}

// ## A plain model
// It keeps the first copy of every alert for good, and works everything out from those.

pub fn active_in(seen: [Sketch], now: Int) -> List<Sketch> {
  seen.filter(
    a => a.starts() <= now < a.ends()
      and not seen.any(b => b.id == a.id and b.revision > a.revision and b.starts() <= now)
  )
}

pub fn hides(b: Sketch, a: Sketch) -> Bool {
  if b.is_drill() and not a.is_drill() { return false }
  b.is_fire == a.is_fire and b.priority > a.priority and b.left <= a.left and a.right() <= b.right()
}

// Any one of the alerts that hide it may be named.
pub fn verdicts_on(sketch: Sketch, active: [Sketch]) -> List<Text> {
  hiders = active.filter(other => hides(other, sketch))
  if hiders.is_empty() {
    ["forwarded"]
  } else {
    hiders.map(other => "superseded by {other.name()}")
  }
}

// ## A plain model, for a clock that may be set

pub type Model {
  room: Int,
  waiting_room: Int,
  now: Int = 0,
  held: List<Sketch> = [],  // Oldest first, and with the expired ones.
  gone: List<Sketch> = [],  // Those that were replaced, let go or stale.
  taken_over: List<Sketch> = [],
}

pub fn Model.new(room: Int, waiting_room: Int) -> Model { Model { room, waiting_room } }

fn is_update(b: Sketch, a: Sketch) -> Bool { b.id == a.id and b.revision > a.revision }

fn Model.is_issued(self, a: Sketch) -> Bool { a.starts() <= @now or @taken_over.has(a) }

fn Model.is_expired(self, a: Sketch) -> Bool {
  @is_issued(a) and (a.ends() <= @now or a.ends() <= a.starts())
}

pub fn Model.active(self) -> List<Sketch> {
  @held.filter(a => @is_issued(a) and not @is_expired(a))
}

pub fn Model.set_clock(edit self, now: Int) {
  @now = now
  @taken_over += @held.filter(b => b.starts() <= now and (@held + @gone).any(a => is_update(b, a)))
  @gone += @held.filter(a => @taken_over.any(b => is_update(b, a)))
  @held = @held.filter(a => not @taken_over.any(b => is_update(b, a)))
}

// Returns the verdicts that would be right.
pub fn Model.receive(edit self, a: Sketch) -> List<Text> {
  if (@gone + @held.filter(b => @is_issued(b))).any(b => is_update(b, a)) {
    @gone.push(a)
    @set_clock(@now)
    return ["stale"]
  }

  if (@held + @gone).any(b => b.name() == a.name()) { return ["duplicate"] }
  if not @is_issued(a) and @held.count(b => not @is_issued(b)) >= @waiting_room { return ["full"] }
  live = @held.filter(b => not @is_expired(b))
  if live.size >= @room and not (@is_issued(a) and live.any(b => is_update(a, b))) {
    return ["full"]
  }

  @held.push(a)
  @set_clock(@now)
  if @held.size > @room {
    first = @held.filter(b => @is_expired(b)).min_by(b => b.ends()) else panic("there was room")
    @held.retain(b => b != first)
    @gone.push(first)
  }

  if not @is_issued(a) { return ["waiting"] }
  if @is_expired(a) { ["expired"] } else { verdicts_on(a, @active()) }
}
