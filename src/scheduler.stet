// Starts and stops repairs as turns.stet says, and keeps their plans up to date.
import ./blocks { Block }
import ./layout { Cell }
import ./manifest { BlockId, BlockSize, Manifest, Name }
import ./repair { Repair, Work }
import ./state { State }
import ./survey { Survey }
import ./turns { next_turn }

pub const max_budget = 1 << 30

// Other changes wait while a batch is planned, which can take a few milliseconds for each grid.
const grids_per_change = 8

// Call this whenever something has changed for a grid. A repair that's under way is replanned at
// once, so that it never acts on old news. Any other grid waits its turn.
pub fn review(edit state: State, grid: Name) {
  // Whatever has happened to the grid's records, its repair obeys the rules afterward.
  claim state.is_valid_for(grid)
  claim every other: Name {
    if (old state).is_valid_for(other) { state.is_valid_for(other) }
  }

  state.drop_spent_successors(grid)
  if state.repairs.has(grid) {
    replan(edit state, grid)
  } else if state.manifests.has(grid) {
    state.enqueue(grid)
  }
}

// Repairs aren't saved, so this finds them again after a restart.
pub fn review_all(edit state: State) {
  for grid in state.manifests.all().keys() { state.enqueue(grid) }
}

// Call this when a drive may have become able to take a replacement. Blocks that are in hand have
// a queue of their own, since the other may be waiting for their memory. So do those that might
// move to their successors or away from suspects, which needs no turn.
pub fn retry_unplaced(edit state: State) {
  for grid in state.short_of_drives.all().keys() {
    if state.repairs.read(grid, repair => repair.has_unplaced_block_in_hand()) == true {
      state.enqueue_retry(grid)
    } else {
      state.enqueue(grid)
    }
  }

  for grid in state.repairs.all().keys() {
    if not state.awaited_successors(grid).is_empty() or relies_on_suspect(state, grid) {
      state.enqueue_retry(grid)
    }
  }
}

fn relies_on_suspect(state: State, grid: Name) -> Bool {
  state.failures.size() > 0
    and state.repairs.read(grid, it => it.assignments.any((_, drive) => state.is_suspect(drive)))
      == true
}

// Starts the drive's count of failures afresh.
pub fn trust_again(edit state: State, drive: Name) {
  if state.is_suspect(drive) { retry_unplaced(edit state) }
  state.failures.remove(drive)
}

// ## Taking turns

pub fn can_start_repair(state: State, budget: Int = max_budget) -> Bool {
  state.retries.size() > 0 or next_turn(state, budget) is not none
}

pub fn start_repairs(edit state: State, budget: Int = max_budget) {
  claim if (old state).is_valid() { state.is_valid() }

  // Every inventory adds retries, so the others can't wait for there to be none.
  for _ in 0..grids_per_change {
    grid = state.dequeue_retry() else break
    review(edit state, grid)
  }

  for _ in 0..grids_per_change {
    match next_turn(state, budget) else return {
      :resume(grid) => give_turn(edit state, grid)
      :start(grid) => {
        state.dequeue(grid)
        give_turn(edit state, grid)
      }
      :send_back(grid) => send_back(edit state, grid)
      :set_aside(grid) => set_aside(edit state, grid)
    }
  }
}

fn give_turn(edit state: State, grid: Name) {
  claim if (old state).is_valid() { state.is_valid() }

  replan(edit state, grid)
  _ = state.repairs.update(grid, repair => repair.give_turn())
}

fn send_back(edit state: State, grid: Name) {
  claim if (old state).is_valid() { state.is_valid() }

  _ = state.repairs.update(grid, repair => repair.send_back())
  replan(edit state, grid)
  if state.repairs.read(grid, repair => repair.bytes_in_hand()) == 0 { state.repairs.remove(grid) }
  retry_unplaced(edit state)  // It has given up its promised room too.
  state.enqueue(grid)
}

fn set_aside(edit state: State, grid: Name) {
  claim if (old state).is_valid() { state.is_valid() }

  _ = state.repairs.update(grid, repair => repair.set_aside())
  replan(edit state, grid)
  retry_unplaced(edit state)  // It has given up its promised room too.
}

// ## Planning

fn replan(edit state: State, grid: Name) {
  claim state.is_valid_for(grid)
  claim every other: Name {
    if (old state).is_valid_for(other) { state.is_valid_for(other) }
  }

  state.forget_ended_jobs(grid)
  earlier = promises(state, grid)
  state.short_of_drives.remove(grid)
  match state.manifests.get(grid) {
    some(manifest) => {
      if manifest.grid != grid { panic("a manifest is saved under its own grid's name") }
      repair = draft(state, manifest)
      if not repair.unplaced.is_empty() { state.short_of_drives.put(grid, true) }
      state.note_doubted(grid, repair.evidence.doubted)
      if repair.is_finished() and repair.bytes_in_hand() == 0 {
        state.repairs.remove(grid)
      } else {
        state.repairs.put(grid, repair)
      }
    }
    none => state.repairs.remove(grid)
  }

  // Room that was promised to this grid may now be free for another.
  if not promises(state, grid).has_all(earlier) { retry_unplaced(edit state) }
}

// Returns each of the grid's replacements, with its drive and the room that it needs there.
fn promises(state: State, grid: Name) -> Set<(Cell, Name, BlockSize)> {
  repair = state.repairs.get(grid) else return Set()
  Set.of(repair.promises().map((cell, drive) => (cell, drive, repair.manifest.block_size)))
}

// Returns what the grid's repair would be if it were planned now.
pub fn draft(state: State, manifest: Manifest) -> Repair {
  claim result.manifest == manifest
  claim state.is_clear_of_copies(manifest.grid, result.assignments)

  found = survey.survey(state, manifest)
  candidates = if found.missing.is_empty() { Map() } else { survey.candidates(state, manifest) }
  var repair = repair_so_far(state, manifest)
  repair.evidence.forget_shown_unless((cell, drive) => state.can_send(drive, manifest.id_of(cell)))
  repair.replan(found, candidates, state.refuted.get(manifest.grid) else [])
  repair
}

// This is quicker than a whole draft, since it doesn't look for drives.
pub fn unrecoverable(state: State, manifest: Manifest, found: Survey) -> List<Cell> {
  repair_so_far(state, manifest).plan(found, state.refuted.get(manifest.grid) else []).unrecoverable
}

// After a rewrite, nothing is carried over.
fn repair_so_far(state: State, manifest: Manifest) -> Repair {
  claim result.manifest == manifest

  if state.repairs.get(manifest.grid) is some(earlier) and earlier.manifest == manifest {
    return earlier
  }

  Repair(manifest)
}

// A replacement that arrives as planned changes nothing for the rest of an active repair's plan.
pub fn note_stored(edit state: State, drive: Name, id: BlockId) {
  claim if (old state).is_valid() { state.is_valid() }

  var is_on_course = false
  _ = state.repairs.update(id.grid, repair => {
    is_on_course = repair.note_stored(drive, id) and repair.is_active() and not repair.is_finished()
  })

  if not is_on_course { return review(edit state, id.grid) }
  state.drop_spent_successors(id.grid)
  review_kept(edit state, id.grid)
}

// Call this when a copy or a sum has proved to be sound, as that changes what the kept blocks
// depend on. An active repair drops nothing until it ends, so its plan can stay as it is.
pub fn review_kept(edit state: State, grid: Name) {
  claim if (old state).is_valid() { state.is_valid() }

  is_keeping =
    state.repairs.read(grid, it => not it.evidence.doubted.is_empty() or not it.kept().is_empty())
  if is_keeping != true { return }
  var repair = state.repairs.get(grid) else panic("the grid has a repair")
  if not repair.is_active() { return review(edit state, grid) }
  repair.choose_doubted(survey.survey(state, repair.manifest))
  state.note_doubted(grid, repair.evidence.doubted)
  state.repairs.put(grid, repair)
}

// ## Rebuilding

pub fn next_work(state: State) -> Work? {
  for row in state.repairs.all() {
    if row.value().next_work() is some(work) { return work }
  }

  none
}

// `rebuilt` is none if it didn't match its checksum, and then the planner looks for another way.
pub fn finish_work(edit state: State, work: Work, rebuilt: Block?) {
  claim if (old state).is_valid() { state.is_valid() }

  grid = work.manifest.grid

  // The grid may have been rewritten while the work ran.
  if state.manifests.get(grid) != work.manifest { return }

  match rebuilt {
    some(block) => {
      _ = state.repairs.update(grid, repair => {
        repair.evidence.note_sound(work.step)
        repair.accept(block)
      })

      review_kept(edit state, grid)
    }
    none => {
      state.refuted.put(grid, (state.refuted.get(grid) else []) + [work.step.lines])
      review(edit state, grid)
    }
  }
}
