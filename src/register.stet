// The named displays, where each one is, and which alerts it has acknowledged there.
must only panic explicitly

import bytes { Bytes }
import ./alert { AlertId }
import ./display { Scope }
import ./picture { Serial }

pub type DisplayName = AlertId

pub data Record { place: Scope, acked: Frozen<Set<Serial>> }

pub type Register { pub readonly records: Map<DisplayName, Record> = Map() }

// What has happened since the last save. It's applied in the order of these fields, and applying it
// again makes no difference, so a save can be repeated when its outcome isn't known.
pub data Edits {
  forgotten: Set<DisplayName> = Set(),
  placed: Map<DisplayName, Scope> = Map(),  // These start with nothing acknowledged.
  acked: Map<DisplayName, Set<Serial>> = Map(),
}

// ## The rules, for the claims

pub spec fn Register.has_acked(self, name: DisplayName, serial: Serial) -> Bool {
  @records.get(name) is some(record) and record.acked.has(serial)
}

pub spec fn Register.is_same_but_for(self, other: Register, name: DisplayName) -> Bool {
  every each_name: DisplayName {
    each_name == name or identical(@records.get(each_name), other.records.get(each_name))
  }
}

pub spec fn Edits.has_acked(self, name: DisplayName, serial: Serial) -> Bool {
  @acked.get(name) is some(serials) and serials.has(serial)
}

// Whether this is what `edits` make of `was`. It may have dropped acknowledgments of alerts that
// aren't `stored`.
pub spec fn Register.follows(self, was: Register, edits: Edits, stored: Set<Serial>) -> Bool {
  every name: DisplayName {
    is_known = was.records.has(name) and not edits.forgotten.has(name)
    @records.get(name)?.place
        == (edits.placed.get(name) else if is_known { was.records[name].place } else { none })
      and every serial: Serial {
        is_owed = (is_known and not edits.placed.has(name) and was.has_acked(name, serial))
          or (@records.has(name) and edits.has_acked(name, serial))
        if @has_acked(name, serial) { is_owed } else { not (is_owed and stored.has(serial)) }
      }
  }
}

// ## Edits

pub fn Edits.forget(edit self, name: DisplayName) {
  @forgotten.add(name)
  _ = @placed.swap_remove(name)
  _ = @acked.swap_remove(name)
}

pub fn Edits.place(edit self, name: DisplayName, place: Scope) {
  @placed[name] = place
  _ = @acked.swap_remove(name)
}

pub fn Edits.acknowledge(edit self, name: DisplayName, serials: Set<Serial>) {
  @acked.get_or_insert(name, Set()).add_all(serials)
}

pub fn Edits.is_empty(self) -> Bool {
  @forgotten.is_empty() and @placed.is_empty() and @acked.is_empty()
}

pub fn Edits.mentions(self, name: DisplayName) -> Bool {
  @forgotten.has(name) or @placed.has(name) or @acked.has(name)
}

pub fn Edits.names(self) -> List<DisplayName> { @forgotten.keys() + @placed.keys() + @acked.keys() }

// ## The register

pub fn Register.new() -> Register { Register {} }

pub fn Register.forget(edit self, name: DisplayName) { _ = @records.swap_remove(name) }

pub fn Register.place(edit self, name: DisplayName, place: Scope) {
  @records[name] = Record { place, acked: Frozen.of(Set()) }
}

// It also drops that name's acknowledgments of alerts that aren't `stored`, since those are gone
// for good. So a name never has more of them than there can be alerts.
pub fn Register.acknowledge(
  edit self,
  name: DisplayName,
  serials: Set<Serial>,
  stored: Set<Serial>,
) {
  claim @is_same_but_for(old self, name) and @records.size == old @records.size
  claim @records.get(name)?.place == (old @records).get(name)?.place
  claim every serial: Serial {
    @has_acked(name, serial)
      == (@records.has(name)
        and stored.has(serial)
        and ((old self).has_acked(name, serial) or serials.has(serial)))
  }

  edit record = @records.get(name) else return
  record.acked.edit_value(acked => {
    acked.add_all(serials)
    acked.retain_all(stored)
  })
}

pub fn Register.apply(edit self, edits: Edits, stored: Set<Serial>) {
  claim @follows(old self, edits, stored)

  for name in edits.forgotten {
    invariant every other: DisplayName {
      identical(
        @records.get(other),
        if edits.forgotten.has(other) and not _rest.has(other) {
          none
        } else {
          (old @records).get(other)
        },
      )
    }

    @forget(name)
  }

  spec left = self
  for name, place in edits.placed {
    invariant every other: DisplayName {
      if edits.placed.has(other) and not _rest.has(other) {
        @records.get(other) is some(record)
          and record.place == edits.placed[other]
          and record.acked.is_empty()
      } else {
        identical(@records.get(other), left.records.get(other))
      }
    }

    @place(name, place)
  }

  spec placed = self
  for name, serials in edits.acked {
    invariant every other: DisplayName {
      @records.get(other)?.place == placed.records.get(other)?.place
    }

    invariant every other: DisplayName {
      every serial: Serial {
        @has_acked(other, serial)
          == if edits.acked.has(other) and not _rest.has(other) {
            placed.records.has(other)
              and stored.has(serial)
              and (placed.has_acked(other, serial) or edits.has_acked(other, serial))
          } else {
            placed.has_acked(other, serial)
          }
      }
    }

    @acknowledge(name, serials, stored)
  }
}

// ## Snapshots

pub data Row { name: DisplayName, record: Record }

pub Row is Bytes

pub fn Register.each_row(self, save: fn(take Row)) {
  for name, record in @records { save(Row { name, record }) }
}

pub fn Register.restore(edit self, row: Row) { @records[row.name] = row.record }
