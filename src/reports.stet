// The answers to an operator's ACTIVE. They're sorted by hazard, and then strongest first.
import ./polygon { Point }
import ./protocol
import ./roster { Picture }
import ./view

pub fn active_everywhere(picture: Picture) -> List<Text> {
  in_order(picture)
    .filter(entry => entry.standing.is_active())
    .map(
      entry => "{protocol.summary_text(entry.alert)} {protocol.verdict_text(:held(entry.standing))}"
    )
}

pub fn active_at(picture: Picture, point: Point) -> List<Text> {
  strongest = view.strongest_at(picture, point)
  in_order(picture).filter(entry => view.applies_at(entry, point)).map(entry => {
    best = picture[strongest[entry.alert.hazard]].alert.name()
    status = if best == entry.alert.name() {
      "shown"
    } else {
      "suppressed by {best.id} {best.revision}"
    }

    "{protocol.summary_text(entry.alert)} {status}"
  })
}

fn in_order(picture: Picture) -> List<roster.Entry> {
  picture.values()
    .sorted_by(entry => (entry.alert.hazard[..], -entry.alert.priority, entry.alert.id[..]))
}
