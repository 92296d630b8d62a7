// What the displays and ACTIVE are fed from. It's a copy of what was last saved, so the feed goes
// on keeping time while the engine waits for a slow or failing disk.
import tasks
import ./alert { Alert, AlertName }
import ./backlog { Backlog }
import ./journal { Noted, Sighting }
import ./picture { Picture, Serial, has_no_gaps, next_change }
import ./roster { Roster }

pub const roster_copied = tasks.Notify.new()
pub const published = tasks.Notify.new()

pub shared port Board = BoardState {
  set_roster,
  next_serial,
  publish,
  latest,
  serials,
  sightings_up_to,
  confirm_sighting,
}

// A picture, with a number that changes whenever the picture does. The alerts that are `kept` are
// out of the picture, but may come back.
pub data Edition { number: Int, picture: Frozen<Picture>, kept: Frozen<Set<Serial>> }

pub type BoardState {
  roster: Roster,
  edition: Edition,
  as_of: Moment,  // When the edition was last brought up to date.
  backlog: Backlog,

  // The revisions that have taken over here, but not yet in what's saved. They mustn't be undone by
  // a copy from before the engine got the sighting, if the clock has been set back since.
  unsaved: List<AlertName> = [],
}
  claim every method except [set_roster] {
    if (old @roster).is_linked() { @roster.is_linked() }
  }

  // Only a new copy changes which alerts there are.
  claim every method except [set_roster] { has_same_alerts(@roster, old @roster) }

spec fn has_same_alerts(roster: Roster, other: Roster) -> Bool {
  every alert: Alert { roster.stores(alert) == other.stores(alert) }
}

pub fn new(take saved: Roster, noted: Noted, now: Moment) -> BoardState {
  claim has_same_alerts(result.roster, old saved)
  claim if (old saved).is_linked() { result.roster.is_linked() }

  blank = Edition { number: 0, picture: Frozen.of(Map()), kept: Frozen.of(Set()) }
  var board = BoardState { roster: saved, edition: blank, as_of: now, backlog: Backlog(noted) }
  _ = board.publish(now)
  board
}

fn BoardState.set_roster(edit self, take saved: Roster, noted: Noted) {
  claim has_same_alerts(@roster, old saved)
  claim if (old saved).is_linked() { @roster.is_linked() }

  // The only takeovers are those that were saved, or that were seen here.
  claim every name: AlertName {
    @roster.taken_over.has(name)
      == ((old saved).taken_over.has(name) or ((old @unsaved).has(name) and @roster.has(name)))
  }

  @roster = saved
  @backlog.rebase(noted)
  @unsaved = @roster.take_over(@unsaved)
  roster_copied.wake_all()
}

fn BoardState.next_serial(self) -> Serial { @roster.next_serial }

// What the engine has to be told, before it does anything at `now`.
fn BoardState.sightings_up_to(edit self, now: Moment) -> List<Frozen<Sighting>> {
  if now < @as_of or (next_change(@edition.picture, @as_of) is some(due) and due <= now) {
    _ = @publish(now)
  }

  @backlog.unlogged()
}

fn BoardState.confirm_sighting(edit self, number: Int) -> Bool { @backlog.confirm(number) }

// Brings the latest edition up to `now`, and returns its picture.
fn BoardState.publish(edit self, now: Moment) -> Frozen<Picture> {
  // **ACTIVE** is answered from this. It has every held alert, and any that's only kept has ended.
  claim every serial: Serial { result.get(serial)?.alert == @roster.held.get(serial)?.alert }
  claim @roster.is_recalled(now)

  // Each has its true standing, and none comes to count as issued before its time.
  spec is_sound = (old @roster).is_linked() and (old @roster).has_distinct_names()
  claim if is_sound {
    has_no_gaps(result)
      and every _, entry in result { @roster.bears_out(entry.alert, entry.standing, now) }
  }

  claim if is_sound { @roster.has_same_issued(old @roster, now) }

  // The displays are fed from the same picture.
  claim @edition.picture == result

  @roster.recall(now)
  @roster.link(now)
  spec recalled = @roster
  prove has_same_alerts(recalled, old @roster)
  picture = @roster.picture_at(now)
  @unsaved += @roster.note_takeovers(picture, retired: Map(), now: now)
  prove if is_sound {
    every _, entry in picture { @roster.bears_out(entry.alert, entry.standing, now) }
  }

  @as_of = now
  @backlog.observe(picture, now)
  spec drawn = picture
  if picture != @edition.picture.value {
    kept = Frozen.of(Set.of(@roster.kept.map((_, each) => each.serial)))
    @edition = Edition { number: @edition.number +% 1, picture: Frozen.of(picture), kept }
    published.wake_all()
  }

  proof if is_sound { same_gaps(drawn, @edition.picture) }
  @edition.picture
}

fn BoardState.latest(self) -> Edition { @edition }

// Of the alerts so far, only these can be in the latest edition or in a later one.
fn BoardState.serials(self) -> Set<Serial> {
  claim every serial, _ in @edition.picture.value { result.has(serial) }
  claim every serial, _ in @roster.held { result.has(serial) }
  claim every _, kept in @roster.kept { result.has(kept.serial) }

  @roster.serials().union(Set.of(@edition.picture.keys()))
}

// Waits until the board has been given every alert below that serial. Returns false if it's
// canceled.
pub fn wait_for(next_serial: Serial) -> Bool {
  roster_copied.wait_until(forever, () => Board.next_serial() >= next_serial)
}

proof fn same_gaps(picture: Picture, other: Picture) {
  require has_no_gaps(picture), every serial: Serial { other.get(serial) == picture.get(serial) }
  claim has_no_gaps(other)
}
