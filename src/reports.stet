// The lab's questions. Each answer is a list of lines.
import ./layout { Cell }
import ./manifest { Manifest, Name }
import ./rejection { Rejection }
import ./repair { Repair }
import ./scheduler
import ./scrubber
import ./state { State }
import ./survey { survey }

pub fn drives(state: State) -> List<Text> {
  state.drives.all().to_list().map(((name, drive)) => {
    "{name} {if drive.is_up { "up" } else { "down" }} {drive.room} {state.copies.count_by(it => it.drive, name)}"
  })
}

pub fn grids(state: State) -> List<Text> {
  state.manifests.all().map(row => summary(state, row.value()))
}

fn summary(state: State, manifest: Manifest) -> Text {
  found = survey(state, manifest)
  unrecoverable = scheduler.unrecoverable(state, manifest, found)
  "{manifest.grid} {manifest.generation} {found.missing.size} {unrecoverable.size}"
}

// Names each of a grid's missing blocks, and says what will become of it.
pub fn status(state: State, grid: Name) -> List<Text> {
  manifest = state.manifest(grid)
  repair = state.repairs.get(grid) else scheduler.draft(state, manifest)
  survey(state, manifest).missing.map(cell => "{cell.name()} {outlook(repair, cell)}")
}

fn outlook(repair: Repair, cell: Cell) -> Text {
  if repair.unrecoverable.has(cell) { return "unrecoverable" }
  drive = repair.assignments.get(cell) else return "unplaced"
  step = repair.steps.first_where(step => step.target == cell) else return "ready {drive}"
  if repair.needs_memory() { return "waiting" }  // That includes a draft, which hasn't started.
  "rebuilding {drive} from {step.sources.map(source => source.name()).join(" ")}"
}

// Names the blocks that a restart might lose for good.
pub fn kept(state: State) -> List<Text> {
  state.repairs.all()
    .map(
      row => row.read(
        repair => repair.kept().sorted().map(cell => repair.manifest.id_of(cell).name())
      )
    )
    .flatten()
}

pub fn scrubs(state: State, scrub_every: Duration?, now: Moment) -> List<Text> {
  running = state.first_to_scrub()
  state.manifests.all().map(row => {
    grid = row.key()
    last = state.reports.read(grid, report => "{report.ended.seconds()} {report.findings.size}")
    is_due =
      scrub_every is some(interval) and scrubber.time_until_due(state, grid, interval, now) <= 0s
    stage = if running == grid {
      "running"
    } else if state.scrub_queue.has(grid) or is_due {
      "waiting"
    } else if last is none {
      "never"
    } else {
      "done"
    }

    "{grid} {row.read(manifest => manifest.generation)} {stage} {last else "- 0"}"
  })
}

pub fn findings(state: State, grid: Name) -> List<Text> {
  report = state.reports.get(grid) else fail Rejection.missing
  report.findings.map(finding => match finding {
    :faulty(cell, fault, drive) => "{cell.name()} {fault.name} {drive}"
    :wrong(parity) => "{parity.name()} wrong"
    :unchecked(parity) => "{parity.name()} unchecked"
  })
}
