// Alerts and times for tests.
import ./alert { Alert }
import ./book { Book }
import ./protocol
import ./roster { Picture }

pub const region = "0,0 100,0 100,100 0,100"
pub const town = "10,10 20,10 20,20 10,20"     // This is inside the region.
pub const coast = "90,10 120,10 120,20 90,20"  // This is partly outside it.

pub fn at(seconds: Int) -> Moment { Moment.from_seconds(seconds) }

// `head` is the alert's ID, revision, priority and hazard.
pub fn sample(head: Str, area: Str = town, issued: Int = 0, expires: Int = 100) -> Alert {
  protocol.parse_alert("{head} {at(issued)} {at(expires)} {area}") catch field {
    panic("a sample has a bad {field.name}")
  }
}

// ## Generated alerts
// They have so few IDs, revisions, times and places that they often clash.

pub type Few = Int where 0 <= it <= 3

// Its area is a rectangle on the x axis, from `left` to `right()`.
pub data Sketch {
  id: Few,
  revision: Few,
  priority: Few,
  is_fire: Bool,
  issued: Few,
  lasts: Few,
  left: Few,
  width: Few,
}

pub fn Sketch.right(self) -> Int { @left + 1 + 2 * @width }

pub fn Sketch.starts(self) -> Int { 2 * @issued }

pub fn Sketch.ends(self) -> Int { @starts() + 3 * @lasts - 1 }

pub fn Sketch.name(self) -> Text { "a{@id} {@revision}" }

pub fn Sketch.head(self) -> Text {
  "{@name()} {@priority} {if @is_fire { "fire" } else { "flood" }}"
}

pub fn Sketch.area(self) -> Text { "{@left},0 {@right()},0 {@right()},1 {@left},1" }

pub fn Sketch.alert(self) -> Alert { sample(@head(), @area(), @starts(), @ends()) }

// Where the alerts stand at a time, if they all arrived at time 0. Any that are refused are left
// out.
pub fn picture_of(alerts: [Alert], seconds: Int) -> Picture {
  var all = Book.new()
  for each_alert in alerts {
    all.admit(each_alert, at(0)) catch _ {}
  }

  all.roster.picture_at(at(seconds))
}

// ## A plain model
// It keeps the first copy of every alert for good, and works everything out from those.

pub fn active_in(seen: [Sketch], now: Int) -> List<Sketch> {
  seen.filter(
    a => a.starts() <= now < a.ends()
      and not seen.any(b => b.id == a.id and b.revision > a.revision and b.starts() <= now)
  )
}

pub fn hides(b: Sketch, a: Sketch) -> Bool {
  b.is_fire == a.is_fire and b.priority > a.priority and b.left <= a.left and a.right() <= b.right()
}
