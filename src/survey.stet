// Works out which of a grid's blocks survive, and which drives could take replacements.
import ./layout { Cell }
import ./manifest { BlockId, Manifest, Name }
import ./placement { Candidate, Holding }
import ./planner { Lines }
import ./state { CopyKey, State, UnlistedKey }

pub data Survey {
  holders: Map<Cell, Name>,  // a drive that each surviving block can be read from
  missing: List<Cell>,
  // The blocks whose every copy has been left unsent, and how often their holder has done that.
  last_resorts: Map<Cell, Int> = Map(),
  wrong: Lines = 0,                     // the lines whose parity a scrub has found to be wrong
  successors: Map<Cell, Name> = Map(),  // the drives that the lab has named for missing blocks
}

// Only copies from the manifest's own generation count, whatever the others contain.
pub fn survey(state: State, manifest: Manifest) -> Survey {
  // A block is missing just when no drive that's up has a sound copy on record.
  claim every cell: Cell {
    result.missing.has(cell) == (manifest.shape.has(cell) and not result.holders.has(cell))
  }

  claim every cell, drive in result.holders {
    can_be_read(state, (manifest.grid, manifest.generation, cell, drive))
  }

  claim every key: CopyKey {
    if key.0 == manifest.grid and key.1 == manifest.generation and can_be_read(state, key) {
      result.holders.has(key.2)
    }
  }

  unsent = state.unsent.get(manifest.grid) else Map()
  var holders = Map<Cell, Name>()
  for row in state.copies.all().under((manifest.grid, manifest.generation)) {
    invariant every key: CopyKey {
      if key.0 == manifest.grid and key.1 == manifest.generation and can_be_read(state, key) {
        _rest.rows_left().has(key) or holders.has(key.2)
      }
    }

    (_, _, cell, drive) = row.key()
    if row.value() is not :sound or not state.is_up(drive) { continue }
    if holders.get(cell) is some(other)
        and (unsent.get((cell, other)) else 0) < (unsent.get((cell, drive)) else 0) {
      continue
    }

    holders[cell] = drive
  }

  var last_resorts = Map<Cell, Int>()
  for (cell, drive), count in unsent {
    if holders.get(cell) == drive { last_resorts[cell] = count }
  }

  missing = manifest.shape.cells().filter(cell => not holders.has(cell))
  wrong = planner.lines_of(state.wrong_parity.get(manifest.grid) else [])
  Survey { holders, missing, last_resorts, wrong, successors: state.successors_in(manifest.grid) }
}

spec fn can_be_read(state: State, key: CopyKey) -> Bool {
  state.copies.row(key) is some(:sound) and state.drives.row(key.3) is some(drive) and drive.is_up
}

// If the copy's drive is a candidate, the copy is among its holdings.
spec fn shows(candidates: Map<Name, Candidate>, key: CopyKey) -> Bool {
  if candidates.get(key.3) is some(candidate) {
    any held in candidate.holdings { held.cell == key.2 }
  } else {
    true
  }
}

spec fn shows_unlisted(candidates: Map<Name, Candidate>, state: State, key: UnlistedKey) -> Bool {
  state.unlisted.row(key) is not some(unlisted)
    or every cell in unlisted.cells { shows(candidates, (key.0, key.1, cell, key.2)) }
}

pub fn candidates(state: State, manifest: Manifest) -> Map<Name, Candidate> {
  // **Placement.** A candidate shows every copy of the grid's blocks that it's on record as
  // holding, whatever its generation or standing.
  claim every key: CopyKey {
    if key.0 == manifest.grid and state.copies.row(key) is not none { shows(result, key) }
  }

  // So it does each block that the lab put there, and that it has yet to list or leave out twice.
  claim every key: UnlistedKey {
    if key.0 == manifest.grid { shows_unlisted(result, state, key) }
  }

  promised = promised_bytes(state, except: manifest.grid)
  var found = Map<Name, Candidate>()
  for row in state.drives.all() {
    if not row.value().is_up { continue }

    // An inventory may have just lowered the room below what's promised.
    spare_bytes = max(row.value().room - (promised.get(row.key()) else 0), 0)
    found[row.key()] = Candidate {
      room: spare_bytes / manifest.block_size,
      holdings: [],
      suspicion: state.suspicion(row.key()),
    }
  }

  for row in state.copies.all().under(manifest.grid) {
    invariant every key: CopyKey {
      if key.0 == manifest.grid and state.copies.row(key) is not none {
        _rest.rows_left().has(key) or shows(found, key)
      }
    }

    (_, generation, cell, drive) = row.key()
    edit candidate = found.get(drive) else continue
    is_taken = generation == manifest.generation and row.value() is :released(_)
    if is_taken { candidate.taken.push(cell) }

    // A later generation belongs to a rewrite that the lab has yet to record. A damaged copy has to
    // be deleted first, or an inventory couldn't tell it from its replacement.
    is_replaceable = generation < manifest.generation or is_taken
    candidate.holdings.push_unique(Holding { cell, is_replaceable })
  }

  for row in state.unlisted.all().under(manifest.grid) {
    invariant every key: CopyKey {
      if key.0 == manifest.grid and state.copies.row(key) is not none { shows(found, key) }
    }

    invariant every key: UnlistedKey {
      if key.0 == manifest.grid {
        _rest.rows_left().has(key) or shows_unlisted(found, state, key)
      }
    }

    edit candidate = found.get(row.key().2) else continue
    add_unlisted(edit candidate.holdings, row.value().cells)
  }

  found.retain((_, candidate) => candidate.room > 0 or not candidate.holdings.is_empty())
  found
}

fn add_unlisted(edit holdings: List<Holding>, cells: [Cell]) {
  claim every before in old holdings {
    any held in holdings { held.cell == before.cell }
  }

  claim every cell in cells {
    any held in holdings { held.cell == cell }
  }

  for cell in cells {
    if holdings.any(held => held.cell == cell) { continue }
    holdings.push(Holding { cell, is_replaceable: true, seems_gone: true })
  }
}

// Returns the room on each drive that's been assigned to the replacements of other grids, and that
// it has yet to take.
fn promised_bytes(state: State, except: Name) -> Map<Name, Int> {
  var promised = Map<Name, Int>()
  for row in state.repairs.all() {
    if row.key() == except { continue }
    row.read(
      repair => for cell, drive in repair.promises() {
        if state.has_taken(drive, repair.manifest.id_of(cell)) { continue }
        promised.get_or_insert(drive, 0) += repair.manifest.block_size
      }
    )
  }

  promised
}
