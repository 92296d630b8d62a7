// Alerts and times for tests.
import ./alert { Alert }
import ./book { Book }
import ./protocol
import ./roster { Picture }

pub const region = "0,0 100,0 100,100 0,100"
pub const town = "10,10 20,10 20,20 10,20"     // This is inside the region.
pub const coast = "90,10 120,10 120,20 90,20"  // This is partly outside it.

pub fn at(seconds: Int) -> Moment { Moment.from_seconds(seconds) }

// `head` is the alert's ID, revision, priority and hazard.
pub fn sample(head: Str, area: Str = town, issued: Int = 0, expires: Int = 100) -> Alert {
  protocol.parse_alert("{head} {at(issued)} {at(expires)} {area}") catch field {
    panic("a sample has a bad {field.name}")
  }
}

// ## Generated alerts
// They have so few IDs, revisions, times and places that they often clash.

type Few = Int where 0 <= it <= 3

// Its area is a rectangle on the x axis, from `left` to `right()`.
pub data Sketch {
  id: Few,
  revision: Few,
  priority: Few,
  is_fire: Bool,
  issued: Few,
  lasts: Few,
  left: Few,
  width: Few,
}

pub fn Sketch.right(self) -> Int { @left + 1 + 2 * @width }

pub fn Sketch.starts(self) -> Int { 2 * @issued }

pub fn Sketch.ends(self) -> Int { @starts() + 3 * @lasts - 1 }

pub fn Sketch.alert(self) -> Alert {
  head = "a{@id} {@revision} {@priority} {if @is_fire { "fire" } else { "flood" }}"
  sample(head, "{@left},0 {@right()},0 {@right()},1 {@left},1", @starts(), @ends())
}

// Where the alerts stand at a time, if they all arrived at time 0. Any that are refused are left
// out.
pub fn picture_of(alerts: [Alert], seconds: Int) -> Picture {
  var all = Book.new()
  for each_alert in alerts {
    all.admit(each_alert, at(0)) catch _ {}
  }

  all.roster.picture_at(at(seconds))
}
