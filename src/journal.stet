// The record of what became of each alert and why, which operators can ask for.
must only panic explicitly

import bytes { Bytes }
import ./alert { AlertId, AlertName, Revision }
import ./book { Refusal }
import ./picture { Entry, Picture, Serial, Standing }

const max_notes_per_id = 100

pub type Verdict = held(Standing) | refused(Refusal)

pub data Note { at: Moment, revision: Revision, verdict: Verdict }

// An alert's new standing.
pub data Change { name: AlertName, standing: Standing }

pub spec fn Change.is_of(self, entry: Entry) -> Bool {
  @name.id == entry.alert.id
    and @name.revision == entry.alert.revision
    and @standing == entry.standing
}

// What the feed found changed when it looked at the clock. They're numbered in turn, so that one
// can be sent again without being noted twice.
pub data Sighting { number: Int, at: Moment, changes: Map<Serial, Change> }

// What the feed has to know of the journal, to tell what's missing from it.
pub data Noted { standings: Map<Serial, Standing>, last_sighting: Int }

pub type Journal {
  notes: Map<AlertId, List<Note>> = Map(),

  // What was last noted of each alert that's held.
  pub readonly standings: Map<Serial, Standing> = Map(),
  pub readonly last_sighting: Int = 0,
}
  claim every method except [note_standings, restore] { identical(@standings, old @standings) }

pub Journal is Bytes

pub fn Journal.new() -> Journal {
  claim result.standings.is_empty()

  Journal {}
}

// The latest notes on all of an ID's revisions, oldest first.
pub fn Journal.history(self, id: AlertId) -> List<Note> { @notes.get(id) else [] }

pub fn Journal.noted(self) -> Noted {
  Noted { standings: @standings, last_sighting: @last_sighting }
}

// Notes each standing that has changed, and returns those.
pub fn Journal.note_standings(edit self, picture: Picture, now: Moment) -> List<Change> {
  spec was = old @standings
  claim every change in result {
    any serial, entry in picture { change.is_of(entry) and was.get(serial) != entry.standing }
  }

  claim every serial, entry in picture {
    was.get(serial) == entry.standing or any change in result { change.is_of(entry) }
  }

  // A standing that's over is the last, so it isn't kept.
  claim every serial, standing in @standings {
    if picture.get(serial) is some(entry) {
      standing == entry.standing and (not standing.is_over() or was.get(serial) == standing)
    } else {
      was.get(serial) == standing
    }
  }

  claim every serial, entry in picture { entry.standing.is_over() or @standings.has(serial) }

  var changes = List<Change>()
  for serial, entry in picture {
    invariant every change in changes {
      any other, done in picture { change.is_of(done) and was.get(other) != done.standing }
    }

    invariant every other, done in picture {
      _rest.has(other)
        or was.get(other) == done.standing
        or any change in changes { change.is_of(done) }
    }

    invariant every other: Serial {
      @standings.get(other)
        == if picture.get(other) is some(done)
            and not _rest.has(other)
            and was.get(other) != done.standing {
              if done.standing.is_over() { none } else { done.standing }
            } else {
              was.get(other)
            }
    }

    if @standings.get(serial) == entry.standing { continue }
    changes.push(Change { name: entry.alert.name(), standing: entry.standing })
    if entry.standing.is_over() {
      _ = @standings.swap_remove(serial)
    } else {
      @standings[serial] = entry.standing
    }
  }

  // An old revision's end is noted before the start of the update that caused it.
  changes.sort_by(change => change.name.revision)
  spec noted = @standings
  for change in changes {
    invariant identical(@standings, noted)

    @add(change.name, :held(change.standing), now)
  }

  changes
}

// Settling at the sighting's time has noted `changes`. Those are the sighting's own, unless there
// was an alert here that the feed didn't have yet. Then what the feed really did is noted as well.
pub fn Journal.note_sighting(edit self, sighting: Sighting, changes: [Change]) {
  @last_sighting = sighting.number
  noted = Set.of(changes)
  for _, change in sighting.changes {
    if noted.has(change) { continue }

    last = @last_standing(change.name)
    @add(change.name, :held(change.standing), sighting.at)
    if last is some(standing) and change.standing.is_news_after(standing) {
      @add(change.name, :held(standing), sighting.at)
    }
  }
}

fn Journal.last_standing(self, name: AlertName) -> Standing? {
  for note in reverse (try @notes.get(name.id)) {
    if note.revision == name.revision and note.verdict is :held(standing) { return standing }
  }

  none
}

// Only the first of a kind is noted, so that repeats don't crowd out the other notes.
pub fn Journal.note_refusal(edit self, name: AlertName, refusal: Refusal, now: Moment) {
  verdict = Verdict.refused(refusal)
  if @history(name.id).any(note => note.revision == name.revision and note.verdict == verdict) {
    return
  }

  @add(name, verdict, now)
}

fn Journal.add(edit self, name: AlertName, verdict: Verdict, now: Moment) {
  edit notes = @notes.get_or_insert(name.id, [])
  if notes.size >= max_notes_per_id { _ = notes.remove(0) }
  notes.push(Note { at: now, revision: name.revision, verdict })
}

// ## Snapshots

pub type Row = notes(AlertId, List<Note>) | standing(Serial, Standing) | last_sighting(Int)

pub Row is Bytes

pub fn Journal.each_row(self, save: fn(take Row)) {
  for id, notes in @notes { save(:notes(id, notes)) }
  for serial, standing in @standings { save(:standing(serial, standing)) }
  save(:last_sighting(@last_sighting))
}

pub fn Journal.restore(edit self, row: Row) {
  match row {
    :notes(id, notes) => @notes[id] = notes
    :standing(serial, standing) => @standings[serial] = standing
    :last_sighting(number) => @last_sighting = number
  }
}
