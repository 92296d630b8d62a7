// What time has changed in the feed, and the journal has yet to be told. The feed doesn't wait for
// the disk, so an alert can come and go before any of that is saved.
must only panic explicitly

import tasks
import ./journal { Change, Noted, Sighting }
import ./picture { Picture, Serial, Standing }

pub const added = tasks.Notify.new()

pub type Backlog {
  standings: Map<Serial, Standing> = Map(),  // What the journal will have, after these sightings.
  sightings: List<Frozen<Sighting>> = [],    // Oldest first.
  latest: Int,                               // The number of the latest sighting.
  logged: Int,                               // Those up to this one are on disk, and in the log.
}
  // No sighting is dropped until it's on disk and in the log.
  claim every method {
    every sighting in old @sightings { sighting.number <= @logged or @sightings.has(sighting) }
  }
  claim every method except [confirm] { @logged == old @logged }

pub fn Backlog.new(noted: Noted) -> Backlog {
  Backlog { standings: noted.standings, latest: noted.last_sighting, logged: noted.last_sighting }
}

// Takes in a newer copy of the journal, which may still lack some of the sightings.
pub fn Backlog.rebase(edit self, noted: Noted) {
  @sightings.retain(sighting => sighting.number > min(noted.last_sighting, @logged))
  @standings = noted.standings
  for sighting in @sightings {
    if sighting.number <= noted.last_sighting { continue }
    for serial, change in sighting.changes { @standings[serial] = change.standing }
  }
}

pub fn Backlog.observe(edit self, picture: Picture, now: Moment) {
  // Whatever the journal wouldn't have of the picture goes into a new sighting, with its time.
  claim every serial, entry in picture {
    ((old @standings).get(serial) is some(was)
        and (was == entry.standing or (was.is_over() and entry.standing.is_over())))
      or (@sightings.last() is some(sighting)
        and sighting.number == old @latest + 1
        and sighting.at == now
        and sighting.changes.get(serial) is some(change)
        and change.is_of(entry))
  }

  var changes = Map<Serial, Change>()
  for serial, entry in picture {
    invariant every other, done in picture {
      if _rest.has(other) {
        @standings.get(other) == (old @standings).get(other)
      } else {
        ((old @standings).get(other) is some(was) and not done.standing.is_news_after(was))
          or (changes.get(other) is some(change) and change.is_of(done))
      }
    }

    if @standings.get(serial) is some(was) and not entry.standing.is_news_after(was) { continue }
    changes[serial] = Change { name: entry.alert.name(), standing: entry.standing }
    @standings[serial] = entry.standing
  }

  if changes.is_empty() { return }

  @latest += 1
  @sightings.push(Frozen.of(Sighting { number: @latest, at: now, changes }))
  added.wake_all()
}

// Some of them may be on disk already, after a save whose outcome wasn't known.
pub fn Backlog.unlogged(self) -> List<Frozen<Sighting>> {
  @sightings.filter(sighting => sighting.number > @logged)
}

// That sighting is on disk. Returns true for just the first caller to say so, which has to log it.
pub fn Backlog.confirm(edit self, number: Int) -> Bool {
  is_first = number > @logged
  if is_first { @logged = number }
  is_first
}
