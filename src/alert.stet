// One revision of an alert, as a broadcaster sent it.
must not panic

import bytes { Bytes }
import ./polygon { Polygon }

pub type AlertId = Text where is_word(it)
pub type Hazard = Text where is_word(it)
pub type Revision = Int where 0 <= it
pub type Priority = Int where 0 <= it  // A higher one is stronger.

fn is_word(text: Str) -> Bool {
  1 <= text.size <= 128 and text.bytes.all(c => c is '!'..='~')
}

pub data Alert {
  id: AlertId,
  revision: Revision,
  priority: Priority,
  hazard: Hazard,
  issued: Moment,
  expires: Moment,
  area: Polygon,
}

// Two alerts with the same name are copies of each other, whoever sent them.
pub data AlertName { id: AlertId, revision: Revision }

pub Alert is Bytes
pub AlertName is Bytes

pub fn Alert.name(self) -> AlertName { AlertName { id: @id, revision: @revision } }

pub fn Alert.is_named(self, name: AlertName) -> Bool {
  @revision == name.revision and @id == name.id
}

pub fn Alert.is_update_of(self, other: Alert) -> Bool {
  @revision > other.revision and @id == other.id
}

// One that expires by its issue time is over as soon as it counts as issued, however early that is.
pub fn Alert.has_expired(self, now: Moment) -> Bool { @expires <= max(now, @issued) }

// A drill tests the signs and sirens, and is kept from the gateways.
pub fn Alert.is_drill(self) -> Bool {
  claim result
    == (@id.size >= 6
      and @id[0] is 'd' | 'D'
      and @id[1] is 'r' | 'R'
      and @id[2] is 'i' | 'I'
      and @id[3] is 'l' | 'L'
      and @id[4] is 'l' | 'L'
      and @id[5] == ':')

  @id.bytes.first_items(6).equals_no_case_ascii("drill:")
}

// Whether this alert is stronger than `other`, for the same hazard and over all of its area.
pub fn Alert.overshadows(self, other: Alert) -> Bool {
  @priority > other.priority and @hazard == other.hazard and @area.covers(other.area)
}

// An active alert is superseded by an active one that overshadows it, if it gives way to that.
// Gateways don't get drills, so a real alert that gave way to one would leave them with no warning.
pub fn Alert.gives_way_to(self, other: Alert) -> Bool { @is_drill() or not other.is_drill() }
