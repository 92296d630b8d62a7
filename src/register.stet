// The named displays, where each one is, and which alerts it has acknowledged there.
must only panic explicitly

import bytes { Bytes }
import ./alert { AlertId }
import ./display { Scope }
import ./roster { Serial }

pub type DisplayName = AlertId

pub data Record { place: Scope, acked: Frozen<Set<Serial>> }

pub type Register { pub readonly records: Map<DisplayName, Record> = Map() }

// What has happened since the last save. It's applied in the order of these fields, and applying it
// again makes no difference, so a save can be repeated when its outcome isn't known.
pub data Edits {
  forgotten: Set<DisplayName> = Set(),
  placed: Map<DisplayName, Scope> = Map(),  // These start with nothing acknowledged.
  acked: Map<DisplayName, Set<Serial>> = Map(),
}

pub fn Edits.forget(edit self, name: DisplayName) {
  @forgotten.add(name)
  _ = @placed.swap_remove(name)
  _ = @acked.swap_remove(name)
}

pub fn Edits.place(edit self, name: DisplayName, place: Scope) {
  @placed[name] = place
  _ = @acked.swap_remove(name)
}

pub fn Edits.acknowledge(edit self, name: DisplayName, serials: Set<Serial>) {
  @acked.get_or_insert(name, Set()).add_all(serials)
}

pub fn Edits.is_empty(self) -> Bool {
  @forgotten.is_empty() and @placed.is_empty() and @acked.is_empty()
}

pub fn Edits.mentions(self, name: DisplayName) -> Bool {
  @forgotten.has(name) or @placed.has(name) or @acked.has(name)
}

pub fn Edits.names(self) -> List<DisplayName> { @forgotten.keys() + @placed.keys() + @acked.keys() }

pub fn Register.new() -> Register { Register {} }

pub fn Register.forget(edit self, name: DisplayName) { _ = @records.swap_remove(name) }

pub fn Register.place(edit self, name: DisplayName, place: Scope) {
  @records[name] = Record { place, acked: Frozen.of(Set()) }
}

// It also drops that name's acknowledgments of alerts that aren't `stored`, since those are gone
// for good. So a name never has more of them than there can be alerts.
pub fn Register.acknowledge(
  edit self,
  name: DisplayName,
  serials: Set<Serial>,
  stored: Set<Serial>,
) {
  edit record = @records.get(name) else return
  record.acked.edit_value(acked => {
    acked.add_all(serials)
    acked.retain_all(stored)
  })
}

pub fn Register.apply(edit self, edits: Edits, stored: Set<Serial>) {
  for name in edits.forgotten { @forget(name) }
  for name, place in edits.placed { @place(name, place) }
  for name, serials in edits.acked { @acknowledge(name, serials, stored) }
}

// ## Snapshots

pub data Row { name: DisplayName, record: Record }

pub Row is Bytes

pub fn Register.each_row(self, save: fn(take Row)) {
  for name, record in @records { save(Row { name, record }) }
}

pub fn Register.restore(edit self, row: Row) { @records[row.name] = row.record }
