// What the displays and ACTIVE are fed from. It's a copy of what was last saved, so the feed goes
// on keeping time while the engine waits for a slow or failing disk.
import tasks
import ./alert { Name }
import ./roster { Picture, Roster, Serial }

pub const roster_copied = tasks.Notify.new()
pub const published = tasks.Notify.new()

pub shared port Board = Contents { set_roster, next_serial, publish, latest, unsaved_takeovers }

// A picture, with a number that changes whenever the picture does. The alerts that are `kept` are
// out of the picture, but may come back.
pub data Edition { number: Int, picture: Frozen<Picture>, kept: Frozen<Set<Serial>> }

pub type Contents {
  roster: Roster,
  edition: Edition,

  // The revisions that have taken over here, but not yet in what's saved. The engine has to be told
  // of them, since the clock may be set back before it gets to look.
  unsaved: List<Name> = [],
}

pub fn new(take saved: Roster, now: Moment) -> Contents {
  blank = Edition { number: 0, picture: Frozen.of(Map()), kept: Frozen.of(Set()) }
  var board = Contents { roster: saved, edition: blank }
  _ = board.publish(now)
  board
}

fn Contents.set_roster(edit self, take saved: Roster) {
  @roster = saved
  for name in replace(edit @unsaved, []) { @take_over(name) }
  roster_copied.wake_all()
}

fn Contents.take_over(edit self, name: Name) {
  if @roster.take_over(name) { @unsaved.push(name) }
}

fn Contents.next_serial(self) -> Serial { @roster.next_serial }

fn Contents.unsaved_takeovers(self) -> List<Name> { @unsaved }

// Brings the latest edition up to `now`, and returns its picture.
fn Contents.publish(edit self, now: Moment) -> Frozen<Picture> {
  @roster.recall(now)
  picture = @roster.picture_at(now)
  for name in @roster.takeovers_in(picture, retired: Map()) { @take_over(name) }
  if picture != @edition.picture.value {
    kept = Frozen.of(Set.of(@roster.kept.map((_, each) => each.serial)))
    @edition = Edition { number: @edition.number +% 1, picture: Frozen.of(picture), kept }
    published.wake_all()
  }

  @edition.picture
}

fn Contents.latest(self) -> Edition { @edition }

// Waits until the board has been given every alert below that serial. Returns false if it's
// canceled.
pub fn wait_for(next_serial: Serial) -> Bool {
  roster_copied.wait_until(forever, () => Board.next_serial() >= next_serial)
}
