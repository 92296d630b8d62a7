// What the server saves, and the commands that change it. Each command is on disk before it's
// answered, and a restart runs it again. The rest of the server gets at it through storage.stet.
import bytes { Bytes }
import server/state_machine
import ./alert { Alert, AlertId, AlertName }
import ./book { Book, Limits, Refusal, max_held }
import ./journal { Change, Journal, Note, Noted, Sighting }
import ./picture { Serial }
import ./register { Edits, Register }
import ./roster { Roster }

pub type State {
  book: Book = Book.new(),
  journal: Journal = Journal.new(),
  register: Register = Register.new(),
}
  // Like `Roster.is_linked`, this would be too slow to test whenever a snapshot is read.
  claim every method except [restore, restore_whole] {
    if (old self).is_sound() { @is_sound() }
  }
  claim every method except [restore, restore_whole] { @book.roster.follows(old @book.roster) }

// Each of these also settles the alerts as of its time, unless it's refused.
pub type Command =
  | receive_within(limits: Limits, alert: Alert, now: Moment)
  | edit_register(edits: Edits, now: Moment)
  | record_sighting(Frozen<Sighting>)

  // Nothing sends these any more. They're in the logs of older builds, which may be run again.
  | old_receive(alert: Alert, now: Moment)
  | old_settle(now: Moment)
  // That build's feed had seen these take over.
  | old_take_over(names: List<AlertName>, now: Moment)

pub type Query =
  | history(AlertId)
  | roster
  | next_serial  // How far the saved alerts go. The engine remembers each answer.
  | register

pub type QueryResult =
  | history(List<Note>)
  | roster(Frozen<Roster>, Frozen<Noted>)  // Anything else is copied on each step of its way.
  | next_serial(Serial)
  | register(Register)

// These are their names on disk.
pub Command is Bytes {
  record_sighting as "catch_up"
  old_receive as "receive"
  old_settle as "settle"
  old_take_over as "take_over"
}

// Older builds logged no limits, and let any of the held alerts wait. A lower limit would lose
// alerts that they had confirmed, when their commands are run again.
const old_limits = Limits { held: max_held, waiting: max_held }

fn Command.time(self) -> Moment {
  match self {
    :receive_within(_, _, now) | :old_receive(_, now) => now
    :old_settle(now) | :old_take_over(_, now) | :edit_register(_, now) => now
    :record_sighting(sighting) => sighting.at
  }
}

// ## The rules, for the claims

// Whether every `stronger` is right, and the journal is only following alerts that are still held.
spec fn State.is_sound(self) -> Bool {
  @book.roster.is_linked() and every serial, standing in @journal.standings {
    @book.roster.held.has(serial) and not standing.is_over()
  }
}

// Whether the journal has the true standing of each held alert, and none of them is over.
spec fn State.is_settled(self, now: Moment) -> Bool {
  every serial, held in @book.roster.held {
    @journal.standings.get(serial) is some(standing)
      and not standing.is_over()
      and @book.roster.bears_out(held.alert, standing, now)
  }
}

// Whether an alert that's reported as over has left, and any other has the standing that's
// reported.
spec fn is_true(change: Change, roster: Roster, now: Moment) -> Bool {
  if change.standing.is_over() {
    every _, held in roster.held { held.alert.name() != change.name }
  } else {
    any _, held in roster.held {
      held.alert.name() == change.name and roster.bears_out(held.alert, change.standing, now)
    }
  }
}

spec fn Command.alert(self) -> Alert? {
  match self {
    :receive_within(_, alert, _) | :old_receive(alert, _) => alert
    :old_settle(_) | :old_take_over(_, _) | :edit_register(_, _) | :record_sighting(_) => none
  }
}

spec fn Command.limits(self) -> Limits {
  if self is :receive_within(limits, _, _) { limits } else { old_limits }
}

// Whether a higher revision has taken over from that one, by the time that this command has run.
spec fn Command.overtakes(self, was: Book, name: AlertName) -> Bool {
  was.has_overtaken(name, @time())
    or (@alert() is some(alert) and was.roster.takes_over(alert, name, @time()))
    or (self is :old_take_over(names, _)
      and any update in names { update.id == name.id and update.revision > name.revision })
}

// Whether it reports a takeover whose time hasn't come, since the clock has been set back.
spec fn Command.is_early(self, roster: Roster) -> Bool {
  self is :old_take_over(names, now) and not roster.have_issued(names, now)
}

// Whether there's no room left, and no alert that's kept expired earlier than this one.
spec fn gave_way(alert: Alert, roster: Roster, limits: Limits) -> Bool {
  roster.room_used() >= limits.held
    and every _, kept in roster.kept { alert.expires <= kept.alert.expires }
}

spec fn has_kept_takeovers(was: Roster, roster: Roster) -> Bool {
  every alert: Alert {
    if roster.stores(alert) and was.taken_over.has(alert.name()) {
      roster.taken_over.has(alert.name())
    }
  }
}

// Whether each update whose time has come has ended its lower revisions, and counts as issued.
spec fn has_no_way_back(was: Roster, roster: Roster, now: Moment) -> Bool {
  every lower: Alert {
    every update: Alert {
      if was.stores(lower)
          and roster.stores(update)
          and update.is_update_of(lower)
          and roster.has_issued(update, now) {
        not roster.stores(lower) and roster.taken_over.has(update.name())
      }
    }
  }
}

// ## Inside the engine

pub fn State.new() -> State {
  claim result.is_sound() and result.book.roster.room_used() == 0
  claim every name: AlertName { not result.book.has_seen(name) }

  State {}
}

pub fn State.execute(edit self, command: Command) -> List<Change> fails Refusal {
  spec was = old @book
  spec time = command.time()

  // **Copies.** An alert is refused exactly if it's a copy, is stale or has no room. Those that
  // come back take up their room first, and then `Book.admit` has the same rule.
  spec is_old = command.alert() is some(alert)
    and (was.has_seen(alert.name()) or was.has_overtaken(alert.name(), time))
  claim (fails :duplicate | :stale) == is_old
  claim if was.roster.is_recalled(time) {
    fails
      == (is_old
        or (command.alert() is some(alert) and not was.has_room_for(alert, time, command.limits())))
  }

  claim if fails {
    command.alert() is not none
      and every alert: Alert { @book.roster.stores(alert) == was.roster.stores(alert) }
  }

  // Nothing is forgotten. Nothing else counts as seen, unless a higher revision has taken over.
  claim every name: AlertName {
    if was.has_seen(name)
        or (succeeds and command.alert() is some(alert) and alert.name() == name) {
      @book.has_seen(name)
    }
  }

  claim every name: AlertName {
    if @book.has_seen(name) {
      was.has_seen(name)
        or (succeeds
          and (command.overtakes(was, name)
            or (command.alert() is some(alert) and alert.name() == name)))
    }
  }

  // **Time and revisions.** From now on, the new alert is active for just as long as it says, or
  // until an update. The others are as they would have been, except for the lower revisions of it.
  claim every later: Moment {
    every other: Alert {
      if later >= time and not command.is_early(was.roster) {
        @book.roster.warns_of(other, later)
          == if succeeds and command.alert() is some(alert) {
            was.roster.would_warn_of(other, later, alert)
          } else {
            was.roster.warns_of(other, later)
          }
      }
    }
  }

  // **A clock that jumps ahead.** No alert is lost, unless it's replaced, or is the first to have
  // expired on a server that's full. Any that hasn't ended by this command's time is held again.
  claim every alert: Alert {
    if was.roster.stores(alert) or (succeeds and command.alert() == alert) {
      @book.roster.stores(alert)
        or command.overtakes(was, alert.name())
        or (command.alert() is not none
          and was.roster.has_ended(alert, time)
          and gave_way(alert, @book.roster, command.limits()))
    }
  }

  claim @book.roster.is_recalled(time)

  // **A clock that's set back.** Once an update's time has come, the lower revision is gone, and
  // the update counts as issued at any time, for as long as it's held or kept.
  claim if succeeds { has_no_way_back(was.roster, @book.roster, time) }
  claim has_kept_takeovers(was.roster, @book.roster)

  // What's noted and reported is true, and a broadcaster always has a verdict.
  claim if succeeds and (old self).is_sound() {
    @is_settled(time) and every change in result { is_true(change, @book.roster, time) }
  }

  claim if succeeds and (old self).is_sound() and command.alert() is some(alert) {
    any change in result { change.name == alert.name() }
  }

  claim if (old self).is_sound() and was.roster.room_used() <= max_held {
    @book.roster.room_used() <= max_held
  }

  // **Named displays.** Only their own edits change the register. An acknowledgment stays for as
  // long as its alert is held or kept, whatever the time.
  claim if command is :edit_register(edits, _) {
    @register.follows(old @register, edits, was.roster.serials())
  } else {
    identical(@register, old @register)
  }

  if command is :edit_register(edits, _) { @register.apply(edits, @book.roster.serials()) }
  @book.recall(command.time())
  spec recalled = @book.roster

  match command {
    :receive_within(limits, alert, now) => @receive(alert, now, limits)
    :old_receive(alert, now) => @receive(alert, now, old_limits)
    :old_settle(now) | :edit_register(_, now) => @settle(now)
    :record_sighting(sighting) => {
      changes = @settle(sighting.at)
      @journal.note_sighting(sighting, changes)
      changes
    }
    :old_take_over(names, now) => {
      @book.take_over(names)
      prove if (old self).is_sound() { @is_sound() }
      prove every name: AlertName {
        if @book.roster.has_overtaken(name, now) {
          recalled.has_overtaken(name, now)
            or any update in names { update.id == name.id and update.revision > name.revision }
        }
      }

      @settle(now)
    }
  }
}

// Every call brings the sightings that aren't confirmed yet, so most of them are copies.
pub fn State.precheck(self, command: Command) fails Refusal {
  if command is :record_sighting(sighting) and sighting.number <= @journal.last_sighting {
    fail :duplicate
  }
}

fn State.receive(edit self, alert: Alert, now: Moment, limits: Limits) -> List<Change>
    fails Refusal {
  spec was = old @book
  spec is_old = was.has_seen(alert.name()) or was.has_overtaken(alert.name(), now)
  proved require @book.roster.is_recalled(now)
  claim (fails :duplicate | :stale) == is_old
  claim fails == (is_old or not was.has_room_for(alert, now, limits))
  claim if fails {
    identical(@book.roster.held, was.roster.held)
      and identical(@book.roster.kept, was.roster.kept)
      and @book.roster.is_like(was.roster, now)
  }

  claim every name: AlertName {
    if was.has_seen(name) or (succeeds and alert.name() == name) { @book.has_seen(name) }
  }

  claim every name: AlertName {
    if @book.has_seen(name) {
      was.has_seen(name)
        or (succeeds
          and (alert.name() == name
            or was.has_overtaken(name, now)
            or was.roster.takes_over(alert, name, now)))
    }
  }

  claim every later: Moment {
    every other: Alert {
      if succeeds and later >= now {
        @book.roster.warns_of(other, later) == was.roster.would_warn_of(other, later, alert)
      }
    }
  }

  claim every other: Alert {
    if was.roster.stores(other) or (succeeds and other == alert) {
      @book.roster.stores(other)
        or was.has_overtaken(other.name(), now)
        or was.roster.takes_over(alert, other.name(), now)
        or (was.roster.has_ended(other, now) and gave_way(other, @book.roster, limits))
    }
  }

  claim @book.roster.is_recalled(now) and has_kept_takeovers(was.roster, @book.roster)
  claim if succeeds { has_no_way_back(was.roster, @book.roster, now) }
  claim if succeeds and (old self).is_sound() {
    @is_settled(now)
      and (every change in result { is_true(change, @book.roster, now) })
      and any change in result { change.name == alert.name() }
  }

  claim if (old self).is_sound() and was.roster.room_used() <= max_held {
    @book.roster.room_used() <= max_held
  }

  @book.admit(alert, now, limits) catch refusal {
    @journal.note_refusal(alert.name(), refusal, now)

    // It comes to the same as if the two revisions had arrived in order.
    if refusal is :stale { @book.take_over(@book.roster.updates_of(alert, now)) }
    fail refusal
  }

  spec admitted = @book
  prove every other: Alert {
    admitted.roster.stores(other) == (other == alert or was.roster.stores(other))
  }

  prove every name: AlertName {
    admitted.has_overtaken(name, now)
      == (was.has_overtaken(name, now) or was.roster.takes_over(alert, name, now))
  }

  changes = @settle(now)
  spec settled = @book
  prove every _, kept in settled.roster.kept {
    admitted.roster.stores(kept.alert) and admitted.roster.has_ended(kept.alert, now)
  }

  prove every name: AlertName {
    if settled.keeps_update_of(name) { admitted.has_overtaken(name, now) }
  }

  @book.make_room(limits)
  changes
}

fn State.settle(edit self, now: Moment) -> List<Change> {
  spec was = old @book.roster

  claim every alert: Alert {
    @book.roster.stores(alert) == (was.stores(alert) and not was.has_update_of(alert, now))
  }

  claim has_no_way_back(was, @book.roster, now) and has_kept_takeovers(was, @book.roster)
  claim every alert: Alert {
    if @book.roster.stores(alert) {
      @book.roster.has_issued(alert, now) == was.has_issued(alert, now)
    }
  }

  claim if was.is_recalled(now) { @book.roster.is_recalled(now) }

  // It makes no difference to what's active, now or later.
  claim @book.roster.is_like(was, now)

  claim every name: AlertName {
    if (old @book).has_seen(name) { @book.has_seen(name) }
  }

  claim every name: AlertName {
    if @book.has_seen(name) { (old @book).has_seen(name) or was.has_overtaken(name, now) }
  }

  claim if (old self).is_sound() { @is_settled(now) }
  claim if (old self).is_sound() {
    every change in result { is_true(change, @book.roster, now) }
  }

  claim every serial, held in was.held {
    (old @journal).standings.has(serial)
      or any change in result { change.name == held.alert.name() }
  }

  claim @book.roster.held.size <= was.held.size and @book.roster.room_used() <= was.room_used()
  claim every _, held in was.held {
    if (old self).is_sound() and was.is_done_with(held.alert, now) {
      @book.roster.held.size < was.held.size
    }
  }

  picture = @book.retire(now)
  changes = @journal.note_standings(picture, now)

  // Without this, the claim on a first standing takes a long search.
  prove every serial, held in was.held {
    picture.get(serial) is some(entry)
      and entry.alert == held.alert
      and ((old @journal).standings.has(serial) or any change in changes { change.is_of(entry) })
  }

  prove if (old self).is_sound() {
    every serial: Serial {
      @book.roster.held.get(serial)?.alert
        == if picture.get(serial) is some(entry) and not entry.standing.is_over() {
          entry.alert
        } else {
          none
        }
    }
  }

  prove if (old self).is_sound() {
    every _, entry in picture {
      entry.standing.is_over() or @book.roster.bears_out(entry.alert, entry.standing, now)
    }
  }

  changes
}

pub fn State.look_up(self, query: Query) -> QueryResult {
  claim if query is :roster {
    result is :roster(found, _) and identical(found.value, @book.roster)
  }

  claim if result is :roster(found, _) { found.has_distinct_names() }
  claim if query is :next_serial {
    result is :next_serial(found) and found == @book.roster.next_serial
  }

  claim if query is :register { result is :register(found) and identical(found, @register) }
  claim if query is :history(_) { result is :history(_) }

  match query {
    :history(id) => :history(@journal.history(id))
    :roster => :roster(Frozen.of(@book.roster), Frozen.of(@journal.noted()))
    :next_serial => :next_serial(@book.roster.next_serial)
    :register => :register(@register)
  }
}

// The register has a limit of its own, so displays can still acknowledge when IDs have filled
// memory.
pub fn may_grow(command: Command) -> Bool {
  command is :receive_within(_, _, _) | :old_receive(_, _)
}

// ## Snapshots
// The IDs that have been seen may come to fill most of memory, which leaves no room to save them in
// one piece.

pub type Row = book(book.Row) | journal(journal.Row) | register(register.Row)

pub Row is Bytes

// A snapshot from a build that saved them in one piece.
data WholeState { book: Book = Book.new(), journal: Journal = Journal.new() }

WholeState is Bytes

pub State is state_machine.InRows {
  fn each_row(self, save: fn(take Row)) {
    @book.each_row(row => save(:book(row)))
    @journal.each_row(row => save(:journal(row)))
    @register.each_row(row => save(:register(row)))
  }

  fn restore(edit self, row: Row) {
    match row {
      :book(inner) => @book.restore(inner)
      :journal(inner) => {
        @journal.restore(inner)
        if inner is :standing(serial, standing) { @book.restore_takeover(serial, standing) }
      }
      :register(inner) => @register.restore(inner)
    }
  }

  fn restore_whole(edit self, saved: [u8]) -> Bool {
    whole = bytes.try_decode<WholeState>(saved) else return false
    @book = whole.book
    @journal = whole.journal
    for serial, standing in @journal.standings { @book.restore_takeover(serial, standing) }
    true
  }
}
