// The named displays as they are now, and which of them are connected. Like the board, it never
// waits for the disk. Its edits are saved behind it, in numbered rounds, one round at a time.
must only panic explicitly

import logging
import tasks
import ./display { Scope }
import ./picture { Serial }
import ./register { DisplayName, Edits, Record, Register }

const max_names = 1_000

pub const edited = tasks.Notify.new()
const news = tasks.Notify.new()

// It's woken when that name is taken over, when its edits are saved, and for each new edition.
pub fn news_for(name: Str) -> tasks.Notify { news.derive_from_text(name) }

pub shared port Roll = RollState {
  join,
  leave,
  acked_by,
  acknowledge,
  expect_ack,
  log_silences,
  wake_connected,
  list,
  forget,
  saved_round,
  begin_save,
  end_save,
}

pub type Round = Int

// One connection under a name. Once another has taken over, it can't read or change anything.
pub data ConnectionKey { name: DisplayName, number: Int }

pub type Status = online | silent | offline

data Presence { key_number: Int, silent_at: MonotonicTime? = none }

pub type RollState {
  // A new name or place is here at once, but an acknowledgment only when it's on disk.
  register: Register,
  connected: Map<DisplayName, Presence> = Map(),
  logged: Map<DisplayName, Status> = Map(),  // The log's last word on each that isn't offline.
  keys_made: Int = 0,
  saved: Size = 0,            // The latest round that's on disk.
  saving: Edits? = none,      // The round after that. It's tried until it succeeds.
  unsaved: Edits = Edits {},  // The round that hasn't begun.
}
  // Only a save that has succeeded makes an acknowledgment count.
  claim every method except [end_save] {
    @saved == old @saved and every name: DisplayName {
      every serial: Serial {
        if @register.has_acked(name, serial) { (old @register).has_acked(name, serial) }
      }
    }
  }
  claim every method { @keys_made >= old @keys_made }
  claim every method except [join, forget, end_save] { identical(@register, old @register) }
  claim every method {
    @register.records.size <= max(old @register.records.size, max_names)
  }

pub fn new(take saved: Register) -> RollState { RollState { register: saved } }

// ## Connections

// `round` is the one that saves the name, if it's new or has moved.
pub data Joined { key: ConnectionKey, round: Round? }

// Returns none if there's no room for another name.
fn RollState.join(edit self, name: DisplayName, place: Scope) -> Joined? {
  spec was = old @register
  claim (result is none) == (not was.records.has(name) and was.records.size >= 1_000)
  claim if result is some(joined) {
    @is_current(joined.key)
      and joined.key.name == name
      and @register.records.get(name)?.place == place
  }

  // No earlier connection had its number, so none can pass for it.
  claim if result is some(joined) { old @keys_made < joined.key.number <= @keys_made }

  // A name keeps its acknowledgments unless it moves. Then it has none, even on their way to disk.
  claim @register.is_same_but_for(was, name)
  claim if result is none or was.records.get(name)?.place == place {
    identical(@register, was) and identical(@unsaved, old @unsaved)
  } else {
    @register.records[name].acked.is_empty()
      and @unsaved.placed.get(name) == place
      and not @unsaved.acked.has(name)
  }

  if not @register.records.has(name) and @register.records.size >= max_names { return none }

  var round: Round? = none
  if @register.records.get(name)?.place != place {
    @register.place(name, place)
    @unsaved.place(name, place)
    round = @round_for(name)
    edited.wake_all()
  }

  @keys_made += 1
  @set_presence(name, Presence { key_number: @keys_made })
  news_for(name).wake_all()
  Joined { key: ConnectionKey { name, number: @keys_made }, round }
}

fn RollState.is_current(self, key: ConnectionKey) -> Bool {
  @connected.get(key.name)?.key_number == key.number
}

fn RollState.leave(edit self, key: ConnectionKey) {
  if @is_current(key) { @set_presence(key.name, none) }
}

// Returns none if the connection has been replaced.
fn RollState.acked_by(self, key: ConnectionKey) -> Frozen<Set<Serial>>? {
  if @is_current(key) { @register.records.get(key.name)?.acked } else { none }
}

// Returns the round after which they count, or none if the connection has been replaced.
fn RollState.acknowledge(edit self, key: ConnectionKey, serials: Set<Serial>) -> Round? {
  claim (result is none) == not @is_current(key)
  claim every name: DisplayName {
    every serial: Serial {
      @unsaved.has_acked(name, serial)
        == ((old @unsaved).has_acked(name, serial)
          or (@is_current(key) and name == key.name and serials.has(serial)))
    }
  }

  claim if result is some(round) and not serials.is_empty() {
    round == @saved + if @saving is none { 1 } else { 2 }
  }

  if not @is_current(key) { return none }
  if not serials.is_empty() {
    @unsaved.acknowledge(key.name, serials)
    edited.wake_all()
  }

  @round_for(key.name)
}

fn RollState.wake_connected(self) {
  for name, _ in @connected { news_for(name).wake_all() }
}

// ## Online, silent and offline
// They're kept here, since a connection's own task may be stuck in a send.

fn RollState.expect_ack(edit self, key: ConnectionKey, silent_at: MonotonicTime?) {
  if @is_current(key) {
    @set_presence(key.name, Presence { key_number: key.number, silent_at })
  }
}

fn RollState.status_of(self, name: DisplayName, now: MonotonicTime) -> Status {
  presence = @connected.get(name) else return :offline
  if presence.silent_at is some(time) and time <= now { :silent } else { :online }
}

fn RollState.set_presence(edit self, name: DisplayName, presence: Presence?) {
  now = Clock.monotonic()
  @log_status(name, now)  // It may only just have fallen silent.
  if presence is some(latest) {
    @connected[name] = latest
  } else {
    _ = @connected.swap_remove(name)
  }

  @log_status(name, now)
}

fn RollState.log_silences(edit self) {
  now = Clock.monotonic()
  for name in @connected.keys() { @log_status(name, now) }
}

fn RollState.log_status(edit self, name: DisplayName, now: MonotonicTime) {
  status = @status_of(name, now)
  if status == (@logged.get(name) else :offline) { return }
  if status is :offline { _ = @logged.swap_remove(name) } else { @logged[name] = status }
  level: logging.Level = if status is :online { :info } else { :warn }
  logging.log(level, "display changed state", [("name", "{name}"), ("state", "{status.name}")])
}

// ## Operators

pub data Listing { name: DisplayName, record: Record, status: Status }

// In byte order of the names.
fn RollState.list(self) -> List<Listing> {
  now = Clock.monotonic()
  @register.records
    .map((name, record) => Listing { name, record, status: @status_of(name, now) })
    .sorted_by(listing => listing.name[..])
}

// Returns the round after which it's gone for good, or none if it's connected. Even an unknown name
// may have to wait, for an earlier FORGET.
fn RollState.forget(edit self, name: DisplayName) -> Round? {
  claim (result is none) == @connected.has(name)
  claim if result is none {
    identical(@register, old @register)
  } else {
    not @register.records.has(name)
  }

  claim @register.is_same_but_for(old @register, name)

  if @connected.has(name) { return none }
  if @register.records.has(name) {
    @register.forget(name)
    @unsaved.forget(name)
    edited.wake_all()
  }

  @round_for(name)
}

// ## Saving

fn RollState.saved_round(self) -> Round { @saved }

// The round after which all that has happened to that name is on disk.
fn RollState.round_for(self, name: DisplayName) -> Round {
  if @unsaved.mentions(name) {
    return @saved + if @saving is none { 1 } else { 2 }
  }

  if @saving is some(edits) and edits.mentions(name) { @saved + 1 } else { @saved }
}

// Returns the edits to save next, if there are any.
fn RollState.begin_save(edit self) -> Edits? {
  if @saving is none and not @unsaved.is_empty() { @saving = replace(edit @unsaved, Edits {}) }
  @saving
}

// The edits that `begin_save` gave are on disk. Only the `stored` alerts can still be shown.
fn RollState.end_save(edit self, stored: Set<Serial>) {
  spec was = old @register
  claim every name: DisplayName {
    @register.records.get(name)?.place == was.records.get(name)?.place
  }

  // What was saved now counts, unless the name has moved or been forgotten since.
  claim every name: DisplayName {
    every serial: Serial {
      is_owed = was.has_acked(name, serial)
        or (old @saving is some(edits)
          and edits.has_acked(name, serial)
          and was.records.has(name)
          and not @unsaved.placed.has(name))
      if @register.has_acked(name, serial) { is_owed } else { not (is_owed and stored.has(serial)) }
    }
  }

  edits = @saving.take() else return
  @saved += 1
  for name, serials in edits.acked {
    invariant every other: DisplayName {
      every serial: Serial {
        @register.has_acked(other, serial)
          == if edits.acked.has(other) and not _rest.has(other) and not @unsaved.placed.has(other) {
            was.records.has(other)
              and stored.has(serial)
              and (was.has_acked(other, serial) or edits.has_acked(other, serial))
          } else {
            was.has_acked(other, serial)
          }
      }
    }

    if not @unsaved.placed.has(name) { @register.acknowledge(name, serials, stored) }
  }

  for name in edits.names() { news_for(name).wake_all() }
}

// Returns false if that round hasn't been saved in time.
pub fn wait_for(round: Round, name: Str, timeout: Duration) -> Bool {
  news_for(name).wait_until(timeout, () => Roll.saved_round() >= round)
}
