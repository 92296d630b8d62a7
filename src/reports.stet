// The answers to an operator's questions about the present.
import ./alert { AlertId }
import ./display
import ./picture { Entry, Picture }
import ./polygon { Point }
import ./protocol
import ./roll { Listing }
import ./view

// ## ACTIVE
// Its lines are sorted by hazard, and then strongest first.

pub fn active_everywhere(picture: Picture) -> List<Text> {
  in_order(picture)
    .filter(entry => entry.standing.is_active())
    .map(
      entry => "{protocol.summary_text(entry.alert)} {protocol.verdict_text(:held(entry.standing))}"
    )
}

pub fn active_at(picture: Picture, point: Point) -> List<Text> {
  strongest = view.strongest_at(picture, point)
  in_order(picture).filter(entry => view.applies_at(entry, point)).map(entry => {
    best = picture[strongest[entry.alert.hazard]].alert.name()
    status = if best == entry.alert.name() {
      "shown"
    } else {
      "suppressed by {best.id} {best.revision}"
    }

    "{protocol.summary_text(entry.alert)} {status}"
  })
}

fn in_order(picture: Picture) -> List<Entry> {
  picture.values()
    .sorted_by(entry => (entry.alert.hazard[..], -entry.alert.priority, entry.alert.id[..]))
}

// ## Named displays

pub fn displays(picture: Picture, listings: [Listing]) -> List<Text> {
  listings.map(listing => {
    Listing { name, record, status } = listing
    unacked =
      display.to_show(picture, record.place).count((serial, _) => not record.acked.has(serial))
    "{name} {protocol.place_text(record.place)} {status.name} {unacked}"
  })
}

pub fn reach(picture: Picture, listings: [Listing], id: AlertId) -> List<Text> {
  var lines = List<Text>()
  for listing in listings {
    for serial, alert in display.to_show(picture, listing.record.place) {
      if alert.id != id { continue }
      word = if listing.record.acked.has(serial) { "acked" } else { "unacked" }
      lines.push("{listing.name} {alert.revision} {word}")
    }
  }

  lines
}
