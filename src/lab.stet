// The changes that the lab may make. Each edits a draft of the State, which is discarded if the
// request is rejected.
import ./manifest { Manifest }
import ./rejection { Rejection }
import ./state { max_grids, State }

// Records a new grid, or a rewrite of one. Sending the same manifest again changes nothing.
pub fn record(edit state: State, manifest: Manifest) {
  if state.manifests.get(manifest.grid) is some(current) {
    if manifest == current { return }
    if manifest.generation <= current.generation { fail Rejection.generation }
  } else if state.manifests.size() >= max_grids {
    fail Rejection.full
  }

  state.manifests.put(manifest.grid, manifest)
}
