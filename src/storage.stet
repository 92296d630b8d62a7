// How the rest of the server saves things and reads them back. Each of these calls the engine, so
// it waits for the disk, and fails if that does.
import error
import logging
import ./alert { Alert, AlertId, AlertName }
import ./board { Board }
import ./book { usual_limits }
import ./engine { Call, Reply, changes_in, result_in, wrong_reply }
import ./journal { Change, Note, Noted, Sighting, Verdict }
import ./picture { Serial }
import ./protocol
import ./register { Edits, Register }
import ./roster { Roster }
import ./state { Command }

// ## Saving

// A copy of the roster bears the verdict out once it has reached `next_serial`.
pub data Receipt { verdict: Verdict, next_serial: Serial }

// Returns what became of the alert, once that's on disk.
pub fn save_alert(alert: Alert) -> Receipt {
  now = Clock.now()
  command = Command.receive_within(usual_limits, alert, now)

  // The look-up also has the engine refuse, from now on, any folder that lacks this alert.
  var replies = call_at(now, [:execute(command), :look_up(:next_serial)])
  (executed, looked_up) = (replies.remove(0), replies.remove(0))
  verdict: Verdict = if executed is :refused(refusal) {
    log_verdict(alert.name(), :refused(refusal))
    :refused(refusal)
  } else {
    changes = changes_in(executed)
    log_changes(changes)
    own = changes.first_where(change => change.name == alert.name())
      else panic("an alert's first standing is a change")
    :held(own.standing)
  }

  :next_serial(next_serial) = result_in(looked_up) else wrong_reply()
  Receipt { verdict, next_serial }
}

// Returns once they're on disk.
pub fn save_edits(edits: Edits) {
  now = Clock.now()
  reply = call_at(now, [:execute(:edit_register(edits, now))]).remove(0)
  log_changes(changes_in(reply))
}

// Returns once all that the feed has done is on disk, and in the log.
pub fn save_sightings() {
  sightings = Board.sightings_up_to(Clock.now())
  if sightings.is_empty() { return }

  replies = engine.call_all(calls_for(sightings))
  if log_sightings(sightings, replies) is some(e) { fail e }
}

// ## Reading

pub fn history(id: AlertId) -> List<Note> {
  reply = call_at(Clock.now(), [:look_up(:history(id))]).remove(0)
  :history(notes) = result_in(reply) else wrong_reply()
  notes
}

pub fn copy_roster() -> (Roster, Frozen<Noted>) {
  :roster(found, noted) = engine.look_up(:roster) else wrong_reply()
  (found.into_owned(), noted)
}

pub fn copy_register() -> Register {
  :register(found) = engine.look_up(:register) else wrong_reply()
  found
}

// ## Sightings

// The feed's sightings go first, or the journal would skip from before them to `now`.
fn call_at(now: Moment, calls: List<Call>) -> List<Reply> {
  sightings = Board.sightings_up_to(now)
  var replies = engine.call_all(calls_for(sightings) + calls)
  _ = log_sightings(sightings, replies)  // `save_sightings` tries again.
  replies.split_off(sightings.size)
}

fn calls_for(sightings: [Frozen<Sighting>]) -> List<Call> {
  sightings.map(sighting => Call.execute(:record_sighting(sighting)))
}

// Logs those that are saved, and returns why the rest may not be. The lines come from the sighting,
// since the engine's answer is lost if a sync fails, though the command may be saved in the end.
fn log_sightings(sightings: [Frozen<Sighting>], replies: [Reply]) -> error.Error? {
  for at, sighting in sightings {
    if replies[at] is :failed(e) { return e }
    if Board.confirm_sighting(sighting.number) {
      log_changes(sighting.changes.values().sorted_by(change => change.name.revision))
    }

    if replies[at] is :answered(changes) {
      seen = Set.of(sighting.changes.values())
      log_changes(changes.filter(change => not seen.has(change)))
    }
  }

  none
}

// ## The log

fn log_changes(changes: [Change]) {
  for change in changes { log_verdict(change.name, :held(change.standing)) }
}

fn log_verdict(name: AlertName, verdict: Verdict) {
  why = protocol.verdict_text(verdict)
  match verdict {
    :held(:shown) => log(:info, "alert forwarded", name, "active, and not superseded")
    :held(:waiting) => log(:info, "alert held", name, "not issued yet")
    :refused(:full) => log(:error, "alert dropped", name, why)
    :held(:superseded(_) | :replaced | :expired) => log(:info, "alert dropped", name, why)
    :refused(:duplicate | :stale) => log(:info, "alert dropped", name, why)
  }
}

fn log(level: logging.Level, message: LogLine, name: AlertName, why: Str) {
  logging.log(level, message, [
    ("id", "{name.id}"),
    ("revision", "{name.revision}"),
    ("why", "{why}"),
  ])
}
