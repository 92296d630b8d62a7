// What the displays are fed from. It's a copy of what was last saved, so the feed goes on keeping
// time while the engine waits for a slow or failing disk.
import tasks
import ./roster { Picture, Roster, Serial }

pub const roster_copied = tasks.Notify.new()
pub const published = tasks.Notify.new()

pub shared port Board = Contents { set_roster, roster, publish, latest }

// A picture, with a number that changes whenever the picture does.
pub data Edition { number: Int, picture: Frozen<Picture> }

pub type Contents { saved: Frozen<Roster>, edition: Edition }

pub fn new(take saved: Roster, now: Moment) -> Contents {
  edition = Edition { number: 0, picture: Frozen.of(saved.picture_at(now)) }
  Contents { saved: Frozen.of(saved), edition }
}

fn Contents.set_roster(edit self, take saved: Roster) {
  @saved = Frozen.of(saved)
  roster_copied.wake_all()
}

fn Contents.roster(self) -> Frozen<Roster> { @saved }

fn Contents.publish(edit self, take picture: Picture) {
  if picture == @edition.picture.value { return }
  @edition = Edition { number: @edition.number +% 1, picture: Frozen.of(picture) }
  published.wake_all()
}

fn Contents.latest(self) -> Edition { @edition }

// Waits until the board has been given every alert below that serial. Returns false if it's
// canceled.
pub fn wait_for(next_serial: Serial) -> Bool {
  roster_copied.wait_until(forever, () => Board.roster().next_serial >= next_serial)
}
