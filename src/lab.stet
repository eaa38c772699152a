// The changes that the lab may make. Each edits a draft of the State, which is discarded if the
// request is rejected.
import ./layout { Cell }
import ./manifest { Manifest, Name }
import ./rejection { Rejection }
import ./scheduler
import ./scrubber
import ./state { copy_key, max_grids, State, Successor, Unlisted }

// Records a new grid, or a rewrite of one. Each block is taken to be on its home drive until that
// drive's next inventory. Sending the same manifest again changes nothing.
pub fn record(edit state: State, manifest: Manifest, homes: Map<Cell, Name>) {
  claim if succeeds and (old state).is_valid() { state.is_valid() }

  if state.manifests.get(manifest.grid) is some(current) {
    if manifest == current { return }
    if manifest.generation <= current.generation { fail Rejection.generation }
  } else if state.forgotten.get(manifest.grid) is some(last) and manifest.generation <= last {
    fail Rejection.generation
  } else if state.manifests.size() >= max_grids {
    fail Rejection.full
  }

  state.manifests.put(manifest.grid, manifest)
  end_generation(edit state, manifest.grid)
  var unlisted = Map<Name, Unlisted>()
  for cell, drive in homes {
    invariant if (old state).is_valid() {
      every other: Name { other == manifest.grid or state.is_valid_for(other) }
    }

    if not state.drives.has(drive) { fail Rejection.missing }
    if state.note_copy(manifest.id_of(cell), drive) {
      unlisted.get_or_insert(drive, Unlisted {}).cells.push(cell)
    }
  }

  for drive, row in unlisted {
    invariant if (old state).is_valid() {
      every other: Name { other == manifest.grid or state.is_valid_for(other) }
    }

    state.unlisted.put((manifest.grid, manifest.generation, drive), row)
  }

  scheduler.review(edit state, manifest.grid)
}

// Stops guarding a grid. Its copies stay on record for as long as their drives list them.
pub fn forget(edit state: State, grid: Name) {
  claim if succeeds and (old state).is_valid() { state.is_valid() }

  state.forgotten.put(grid, state.manifest(grid).generation)
  state.manifests.remove(grid)
  end_generation(edit state, grid)
  state.short_of_drives.remove(grid)
  scheduler.review(edit state, grid)
}

// Drops all that was known of the grid's latest generation, apart from where its copies are. Its
// repair ends when the grid is next reviewed.
fn end_generation(edit state: State, grid: Name) {
  state.refuted.remove(grid)
  state.unsent.remove(grid)
  state.ever_doubted.remove(grid)
  state.successors.remove(grid)
  scrubber.drop_grid(edit state, grid)
}

// Forgets a drive, so that its blocks are rebuilt without waiting for it to go quiet. Those that
// are then missing go to the successor, if there is one.
pub fn retire(edit state: State, drive: Name, successor: Name? = none) {
  claim if succeeds and (old state).is_valid() { state.is_valid() }

  if not state.drives.has(drive) { fail Rejection.missing }
  if successor is some(name) {
    if not state.drives.has(name) { fail Rejection.missing }
    name_successor(edit state, drive, name)
    scheduler.trust_again(edit state, name)
  }

  grids = state.grids_relying_on(drive)
  for id in state.blocks_on(drive) {
    // If the drive comes back, its inventory won't say which copies are damaged.
    key = copy_key(id, drive)
    if state.copies.get(key) is not some(:damaged) { state.copies.remove(key) }
  }

  state.drives.remove(drive)
  state.clear_quiet_clock(drive)
  scrubber.give_up_on(edit state, drive)
  for grid in grids { scheduler.review(edit state, grid) }
}

// Each grid's review then drops the blocks that aren't missing.
fn name_successor(edit state: State, drive: Name, successor: Name) {
  for grid, ids in state.blocks_on(drive).group_by(id => id.grid) {
    latest = state.manifests.read(grid, manifest => manifest.generation) else continue
    var successors = state.successors.get(grid) else Map()
    for id in ids {
      if id.generation == latest and not state.has_taken(drive, id) {
        successors[id.cell] = Successor { drive: successor }
      }
    }

    state.successors.put(grid, successors)
  }
}
