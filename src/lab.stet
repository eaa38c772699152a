// The changes that the lab may make. Each edits a draft of the State, which is discarded if the
// request is rejected.
import ./layout { Cell }
import ./manifest { Manifest, Name }
import ./rejection { Rejection }
import ./scheduler
import ./state { max_grids, State }

// Records a new grid, or a rewrite of one. Each block is taken to be on its home drive until that
// drive's next inventory. Sending the same manifest again changes nothing.
pub fn record(edit state: State, manifest: Manifest, homes: Map<Cell, Name>) {
  if state.manifests.get(manifest.grid) is some(current) {
    if manifest == current { return }
    if manifest.generation <= current.generation { fail Rejection.generation }
  } else if state.manifests.size() >= max_grids {
    fail Rejection.full
  }

  state.manifests.put(manifest.grid, manifest)
  state.refuted.remove(manifest.grid)
  for cell, drive in homes {
    if not state.drives.has(drive) { fail Rejection.missing }
    _ = state.note_copy(manifest.id_of(cell), drive)
  }

  scheduler.review(edit state, manifest.grid)
}
