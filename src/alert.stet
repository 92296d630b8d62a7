// One revision of an alert, as a broadcaster sent it.
must not panic

import bytes { Bytes }
import ./polygon { Polygon }

pub type AlertId = Text where is_word(it)
pub type Hazard = Text where is_word(it)
pub type Revision = Int where 0 <= it
pub type Priority = Int where 0 <= it  // A higher one is stronger.

fn is_word(text: Str) -> Bool {
  1 <= text.size <= 128 and text.bytes.all(c => c is '!'..='~')
}

pub data Alert {
  id: AlertId,
  revision: Revision,
  priority: Priority,
  hazard: Hazard,
  issued: Moment,
  expires: Moment,
  area: Polygon,
}

// Two alerts with the same name are copies of each other, whoever sent them.
pub data Name { id: AlertId, revision: Revision }

pub Alert is Bytes
pub Name is Bytes

pub fn Alert.name(self) -> Name { Name { id: @id, revision: @revision } }

// An update takes over at its issue time, even if it has already expired. That's how an alert is
// canceled.
pub fn Alert.replaces(self, other: Alert, now: Moment) -> Bool {
  @id == other.id and @revision > other.revision and @issued <= now
}

// Whether this alert leaves nothing for `other` to say, for as long as it's active.
pub fn Alert.supersedes(self, other: Alert) -> Bool {
  @priority > other.priority and @hazard == other.hazard and @area.covers(other.area)
}
