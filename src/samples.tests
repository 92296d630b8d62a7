// Alerts and times for tests.
import ./alert { Alert, AlertId, Hazard }
import ./protocol

pub const region = "0,0 100,0 100,100 0,100"
pub const town = "10,10 20,10 20,20 10,20"     // This is inside the region.
pub const coast = "90,10 120,10 120,20 90,20"  // This is partly outside it.

pub fn at(seconds: Int) -> Moment { Moment.from_seconds(seconds) }

// `head` is the alert's ID, revision, priority and hazard.
pub fn sample(head: Str, area: Str = town, issued: Int = 0, expires: Int = 100) -> Alert {
  protocol.parse_alert("{head} {at(issued)} {at(expires)} {area}") catch field {
    panic("a sample has a bad {field.name}")
  }
}
