// The text that goes over the wire. README.md describes it.
import time
import ./alert { Alert, AlertId, Hazard, Priority, Revision }
import ./display { Scope }
import ./journal { Note, Verdict }
import ./polygon { Point, Polygon }
import ./register { DisplayName }

// ## Reading

pub const max_line_size = 1_024

// The part of an alert that's wrong, or `fields` if there are too few.
pub type BadAlert = fields | id | revision | priority | hazard | issued | expires | polygon

// Reads what follows the word ALERT.
pub fn parse_alert(text: [u8]) -> Alert fails BadAlert {
  words = (text.utf8() else fail :fields).words().list()
  [id, revision, priority, hazard, issued, expires, ..] = words[..] else fail :fields
  Alert {
    id: AlertId.of(id) else fail :id,
    revision: revision.parse_digits(10) else fail :revision,
    priority: priority.parse_digits(10) else fail :priority,
    hazard: Hazard.of(hazard.lower_ascii()) else fail :hazard,
    issued: time.parse(issued) else fail :issued,
    expires: time.parse(expires) else fail :expires,
    area: parse_polygon(words[6..]) else fail :polygon,
  }
}

// As much of an alert's name as can be read, however wrong the rest of it is.
pub fn parse_name(text: [u8]) -> (AlertId?, Revision?) {
  words = text.words().list()
  id = words.get(0)?.utf8()
  (if id is some(word) { AlertId.of(word) } else { none }, words.get(1)?.parse_digits(10))
}

pub fn parse_polygon(words: [Str]) -> Polygon? {
  var corners = List<Point>()
  for word in words { corners.push(try parse_point(word)) }
  Polygon.of(corners)
}

fn parse_point(word: Str) -> Point? {
  (x, y) = word.cut(',')
  Point { x: try i32.of(try x.to_int()), y: try i32.of(try (try y).to_int()) }
}

// A line from an operator or a display.
pub type Request = ask(Question) | subscribe(Scope) | display(DisplayName, Scope)

pub type Question =
  | why(AlertId)
  | active
  | active_at(Point)
  | displays
  | reach(AlertId)
  | forget(DisplayName)

pub fn parse_request(line: [u8]) -> Request? {
  match (try line.utf8()).words().list() {
    ["WHY", id] => :ask(:why(try AlertId.of(id)))
    ["ACTIVE"] => :ask(:active)
    ["ACTIVE", point] => :ask(:active_at(try parse_point(point)))
    ["DISPLAYS"] => :ask(:displays)
    ["REACH", id] => :ask(:reach(try AlertId.of(id)))
    ["FORGET", name] => :ask(:forget(try DisplayName.of(name)))
    ["SUBSCRIBE"] => :subscribe(:everywhere)
    ["SUBSCRIBE", point] => :subscribe(:at(try parse_point(point)))
    ["DISPLAY", name] => :display(try DisplayName.of(name), :everywhere)
    ["DISPLAY", name, point] => :display(try DisplayName.of(name), :at(try parse_point(point)))
    else => none
  }
}

// Returns the number of the batch.
pub fn parse_ack(line: [u8]) -> Int? {
  if (try line.utf8()).words().list() is ["ACK", number] { number.parse_digits(10) } else { none }
}

// ## Writing

pub fn alert_text(alert: Alert) -> Text {
  var text = summary_text(alert)
  for corner in alert.area.corners { text.add(" {corner.x},{corner.y}") }
  text
}

// All of an alert but its polygon.
pub fn summary_text(alert: Alert) -> Text {
  "{alert.id} {alert.revision} {alert.priority} {alert.hazard} {alert.issued} {alert.expires}"
}

pub fn place_text(place: Scope) -> Text {
  match place {
    :everywhere => "gateway"
    :at(point) => "{point.x},{point.y}"
  }
}

pub fn note_text(note: Note) -> Text { "{note.at} {note.revision} {verdict_text(note.verdict)}" }

pub fn verdict_text(verdict: Verdict) -> Text {
  match verdict {
    :held(:waiting) => "waiting"
    :held(:shown) => "forwarded"
    :held(:superseded(by)) => "superseded by {by.id} {by.revision}"
    :held(:replaced) => "replaced"
    :held(:expired) => "expired"
    :refused(refusal) => refusal.name
  }
}
