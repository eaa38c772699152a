// The lab's questions. Each answer is a list of lines.
import ./manifest { Manifest, Name }
import ./planner
import ./state { State }
import ./survey { survey }

pub fn drives(state: State) -> List<Text> {
  state.drives.all().to_list().map(((name, drive)) => {
    "{name} {drive.room} {state.copies.count_by(it => it.drive, name)}"
  })
}

pub fn grids(state: State) -> List<Text> {
  state.manifests.all().map(row => summary(state, row.value()))
}

fn summary(state: State, manifest: Manifest) -> Text {
  missing = survey(state, manifest).missing
  unrecoverable = planner.plan(manifest.shape, missing).unrecoverable
  "{manifest.grid} {manifest.generation} {missing.size} {unrecoverable.size}"
}

// Names each of a grid's missing blocks, and says what will become of it.
pub fn status(state: State, grid: Name) -> List<Text> {
  manifest = state.manifest(grid)
  missing = survey(state, manifest).missing
  unrecoverable = planner.plan(manifest.shape, missing).unrecoverable
  missing.map(cell => {
    "{cell.name()} {if unrecoverable.has(cell) { "unrecoverable" } else { "waiting" }}"
  })
}
