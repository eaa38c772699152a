// Works out which of a grid's blocks survive, and which drives could take replacements.
import ./layout { Cell }
import ./manifest { Manifest, Name }
import ./placement { Candidate, Holding }
import ./state { State }

pub data Survey {
  holders: Map<Cell, Name>,  // a drive that each surviving block can be read from
  missing: List<Cell>,
}

// Only copies from the manifest's own generation count, whatever the others contain.
pub fn survey(state: State, manifest: Manifest) -> Survey {
  var holders = Map<Cell, Name>()
  for row in state.copies.all().under((manifest.grid, manifest.generation)) {
    (_, _, cell, drive) = row.key()
    if row.value() is :sound and state.is_up(drive) { holders[cell] = drive }
  }

  Survey { holders, missing: manifest.shape.cells().filter(cell => not holders.has(cell)) }
}

pub fn candidates(state: State, manifest: Manifest) -> Map<Name, Candidate> {
  promised = promised_bytes(state, except: manifest.grid)
  var found = Map<Name, Candidate>()
  for row in state.drives.all() {
    if not row.value().is_up { continue }

    // An inventory may have just lowered the room below what's promised.
    spare_bytes = max(row.value().room - (promised.get(row.key()) else 0), 0)
    found[row.key()] = Candidate { room: spare_bytes / manifest.block_size, holdings: [] }
  }

  for row in state.copies.all().under(manifest.grid) {
    (_, generation, cell, drive) = row.key()
    edit candidate = found.get(drive) else continue
    is_taken = generation == manifest.generation and row.value() is :released(_)
    if is_taken { candidate.taken.push(cell) }

    // A later generation belongs to a rewrite that the lab has yet to record. A damaged copy has to
    // be deleted first, or an inventory couldn't tell it from its replacement.
    is_replaceable = generation < manifest.generation or is_taken
    candidate.holdings.push_unique(Holding { cell, is_replaceable })
  }

  found.retain((_, candidate) => candidate.room > 0 or not candidate.taken.is_empty())
  found
}

// Returns the room on each drive that's been assigned to the replacements of other grids, and that
// it has yet to take.
fn promised_bytes(state: State, except: Name) -> Map<Name, Int> {
  var promised = Map<Name, Int>()
  for row in state.repairs.all() {
    if row.key() == except { continue }
    repair = row.value()
    for cell, drive in repair.assignments {
      if state.has_taken(drive, repair.manifest.id_of(cell)) { continue }
      promised.get_or_insert(drive, 0) += repair.manifest.block_size
    }
  }

  promised
}
