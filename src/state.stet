// The peer's tables, by subject. Then come each subject's rows and helpers in the same order, and
// the rules that every change has to follow.
import server/saved_state
import server/store
import ./layout { Cell }
import ./manifest { BlockId, BlockSize, Generation, Manifest, Name }
import ./placement { gets_no_neighbor }
import ./planner { Lines }
import ./rejection { Rejection }
import ./repair { Job, Repair }
import ./scrub { Fault, Finding, Scrub }

part quiet

pub const max_grids = 10_000
pub const max_drives = 1_000
const failures_of_a_suspect = 2

// The Unsaved tables start empty after a restart. A table that's "of the latest generation" has a
// row for each grid, which `lab.end_generation` has to remove.
pub type State {
  // **Grids.** The latest generation of each.
  pub manifests: store.Table<Name, Manifest> = store.Table(max_rows: max_grids),
  // The last generation of each grid that's been forgotten, so that its number is never used again.
  pub forgotten: store.Table<Name, Generation> = store.Table(),

  // **Drives and their copies.**
  pub drives: store.Table<Name, Drive> = store.Table(max_rows: max_drives),
  pub copies: store.Table<CopyKey, Standing, store.InMemory, CopyIndexes> = store.Table(),
  pub unlisted: store.Table<UnlistedKey, Unlisted, store.InMemory, UnlistedIndexes> = store.Table(),
  // About when each drive was last heard from, as quiet.stet explains.
  pub readonly quiet_since: store.Table<Name, MonotonicTime, store.Unsaved> = store.Table(),

  // **Repairs.** They can be worked out again, apart from the blocks that they keep.
  pub repairs: store.Table<Name, Repair, store.Unsaved> = store.Table(),
  // The grids with a block that no drive could take.
  pub short_of_drives: store.Table<Name, Bool, store.Unsaved> = store.Table(),
  // Of the latest generation, the lines whose parity gave a wrong block.
  pub refuted: store.Table<Name, List<Lines>, store.Unsaved> = store.Table(),

  // **Kept blocks.** Of the latest generation, each copy that has been in `Evidence.doubted`.
  pub ever_doubted: store.Table<Name, Set<(Cell, Name)>, store.Unsaved> = store.Table(),

  // **Last resorts.** Of the latest generation, how many times each copy's drive has gone down
  // without sending it.
  pub unsent: store.Table<Name, Map<(Cell, Name), Int>, store.Unsaved> = store.Table(),

  // **Successors.** Of the latest generation, the missing blocks that have one.
  pub successors: store.Table<Name, Map<Cell, Successor>> = store.Table(),

  // **Suspects.** How many times each drive has failed to store its replacements, since it was last
  // trusted afresh.
  pub failures: store.Table<Name, Size, store.Unsaved> = store.Table(),

  // **Scrubs.** The one that's running, if any.
  pub scrubs: store.Table<Name, Scrub, store.Unsaved> = store.Table(),
  // The drives that it's waiting for.
  pub readers: store.Table<Name, Reader, store.Unsaved> = store.Table(),
  // The copies that it has gone on without.
  pub faults: store.Table<(Cell, Name), Fault> = store.Table(),
  // Of the latest generation, the last finished scrub.
  pub reports: store.Table<Name, Report, store.InMemory, ReportIndexes> = store.Table(),
  // Of the latest generation, the parities that a scrub has found not to add up.
  pub wrong_parity: store.Table<Name, List<Cell>> = store.Table(),

  // **Queues.** The grids that may need a repair.
  pub readonly queue: Queue = store.Table(),
  // The grids that are due to look for a drive again, for a block that's in hand and has none, or
  // that's assigned to a suspect, or not to its successor.
  pub readonly retries: Queue = store.Table(),
  // The grids to be scrubbed. The first is running, and stays here until it ends.
  pub readonly scrub_queue: store.Table<Name, Int, store.InMemory, QueueIndexes> = store.Table(),
}

pub State is store.Tables

pub const database = saved_state.Database<State>.new()

pub fn State.new() -> State { State {} }

// ## Grids

pub fn State.manifest(self, grid: Name) -> Manifest {
  @manifests.get(grid) else fail Rejection.missing
}

// ## Drives and their copies

pub data Drive {
  room: Size,  // how many more bytes it will take
  is_up: Bool = true,
}

// A copy is one block on one drive. The key keeps a grid's copies together.
pub type CopyKey = (Name, Generation, Cell, Name)

pub type Standing =
  | sound
  | damaged              // It couldn't be read, or didn't match its checksum.
  | released(BlockSize)  // The drive has taken this replacement, but hasn't said that it's stored.

pub fn copy_key(id: BlockId, drive: Name) -> CopyKey { (id.grid, id.generation, id.cell, drive) }

pub data CopyIndexes { drive: store.Index<Name> }

pub CopyIndexes is store.Indexes<CopyKey, Standing> {
  fn add_keys(edit self, key: CopyKey, _standing: Standing) { @drive.add(key.3) }
}

// The blocks that one RECORD put on one drive, and that no inventory of that drive has listed. An
// inventory may have been made before the lab wrote them, so it takes two to show that they're
// gone.
pub data Unlisted { cells: List<Cell> = [], was_left_out: Bool = false }

// The grid, the generation and the drive.
pub type UnlistedKey = (Name, Generation, Name)

pub data UnlistedIndexes { drive: store.Index<Name> }

pub UnlistedIndexes is store.Indexes<UnlistedKey, Unlisted> {
  fn add_keys(edit self, key: UnlistedKey, _unlisted: Unlisted) { @drive.add(key.2) }
}

pub fn State.is_up(self, drive: Name) -> Bool { @drives.get(drive)?.is_up else false }

pub fn State.has_taken(self, drive: Name, id: BlockId) -> Bool {
  @copies.get(copy_key(id, drive)) is some(:released(_))
}

pub fn State.can_send(self, drive: Name, id: BlockId) -> Bool {
  @copies.get(copy_key(id, drive)) is some(:sound) and @is_up(drive)
}

pub fn State.is_missing(self, manifest: Manifest, cell: Cell) -> Bool {
  copies = @copies.all().under((manifest.grid, manifest.generation, cell))
  manifest.shape.has(cell) and not copies.any(row => row.value() is :sound and @is_up(row.key().3))
}

pub fn State.blocks_on(self, drive: Name) -> List<BlockId> {
  keys = @copies.all_with_key(it => it.drive, drive).keys()
  keys.map(((grid, generation, cell, _)) => BlockId { grid, generation, cell })
}

// Notes that a drive is said to hold a block, and returns whether that's news. A damaged copy stays
// damaged, since listing a block doesn't show that it can be read.
pub fn State.note_copy(edit self, id: BlockId, drive: Name) -> Bool {
  claim @copies.differs_only_at(old @copies, copy_key(id, drive))
  claim result or identical(self, old self)

  if @copies.get(copy_key(id, drive)) is some(:sound | :damaged) { return false }
  @copies.put(copy_key(id, drive), :sound)
  true
}

// ## Repairs

pub fn State.jobs_for(self, drive: Name) -> List<Job> {
  @repairs.all().map(row => row.value().jobs_for(drive)).flatten()
}

pub fn State.grids_assigned_to(self, drive: Name) -> List<Name> {
  @repairs.all().keys().filter(grid => {
    @repairs.read(grid, repair => repair.assignments.values().has(drive)) == true
  })
}

// The grids that have a copy on the drive, or are about to.
pub fn State.grids_relying_on(self, drive: Name) -> Set<Name> {
  Set.of(@blocks_on(drive).map(id => id.grid) + @grids_assigned_to(drive))
}

// ## Kept blocks
//
// keeping.stet says what it is for a copy to be doubted or shown.

pub fn State.note_doubted(edit self, grid: Name, copies: Map<Cell, Name>) {
  if copies.is_empty() { return }
  var doubted = @ever_doubted.get(grid) else Set()
  for cell, drive in copies { doubted.add((cell, drive)) }
  @ever_doubted.put(grid, doubted)
}

pub fn State.was_ever_doubted(self, drive: Name, id: BlockId) -> Bool {
  @can_send(drive, id)
    and @ever_doubted.read(id.grid, copies => copies.has((id.cell, drive))) == true
}

pub fn State.note_shown(edit self, id: BlockId, drive: Name) {
  claim if (old self).is_valid() { @is_valid() }

  _ = @repairs.update(id.grid, repair => repair.note_shown(drive, id))
}

// ## Last resorts

pub fn State.note_unsent(edit self, id: BlockId, drive: Name) {
  if @manifests.read(id.grid, manifest => manifest.generation) != id.generation { return }
  var counts = @unsent.get(id.grid) else Map()
  counts.increment((id.cell, drive))
  @unsent.put(id.grid, counts)
}

// Returns whether the copy was a last resort until now.
pub fn State.note_sent(edit self, id: BlockId, drive: Name) -> Bool {
  var counts = @unsent.get(id.grid) else return false
  if counts.swap_remove((id.cell, drive)) is none { return false }
  @unsent.put(id.grid, counts)
  true
}

// ## Successors

// The drive that the lab has named for a missing block.
pub data Successor { drive: Name }

pub Successor is store.Row { removed = ["has_stalled"] }

pub fn State.successors_in(self, grid: Name) -> Map<Cell, Name> {
  successors = @successors.get(grid) else return Map()
  Map.of(successors.entry_list(), entry => (entry.key, entry.value.drive))
}

// The successors that the grid's repair has had to pass over.
pub fn State.awaited_successors(self, grid: Name) -> List<Name> {
  if not @successors.has(grid) { return [] }
  assignments = @repairs.read(grid, repair => repair.assignments) else return []
  @successors_in(grid)
    .filter((cell, drive) => assignments.get(cell) is some(other) and other != drive)
    .values()
}

pub fn State.grids_awaiting(self, drive: Name) -> List<Name> {
  @repairs.all().keys().filter(grid => @awaited_successors(grid).has(drive))
}

// Call this when a block may have turned up. Its successor is forgotten at once, or it could get
// the block when that's next lost.
pub fn State.drop_spent_successors(edit self, grid: Name) {
  var successors = @successors.get(grid) else return
  manifest = @manifests.get(grid) else panic("FORGET drops a grid's successors")
  count = successors.size
  successors.retain((cell, _) => @is_missing(manifest, cell))
  if successors.is_empty() {
    @successors.remove(grid)
  } else if successors.size < count {
    @successors.put(grid, successors)
  }
}

// ## Suspects

pub fn State.note_failure(edit self, drive: Name, unstored: [BlockId]) {
  claim if (old self).is_valid() { @is_valid() }

  @failures.put(drive, (@failures.get(drive) else 0) + 1)
  for id in unstored {
    _ = @repairs.update(id.grid, repair => repair.note_let_down())
  }
}

// Returns the drive's count of failures if it's suspect, and otherwise 0.
pub fn State.suspicion(self, drive: Name) -> Size {
  failures = @failures.get(drive) else 0
  if failures >= failures_of_a_suspect { failures } else { 0 }
}

pub fn State.is_suspect(self, drive: Name) -> Bool { @suspicion(drive) > 0 }

// ## Scrubs

// What a scrub found.
pub data Report { ended: Moment, findings: List<Finding> }

pub data ReportIndexes { ended: store.Index<Moment> }

pub ReportIndexes is store.Indexes<Name, Report> {
  fn add_keys(edit self, _grid: Name, report: Report) { @ended.add(report.ended) }
}

// ## Queues

// A queue of grids is in the order of its tickets.
pub type Queue = store.Table<Name, Int, store.Unsaved, QueueIndexes>

pub data QueueIndexes { ticket: store.Index<Int> }

pub QueueIndexes is store.Indexes<Name, Int> {
  fn add_keys(edit self, _grid: Name, ticket: Int) { @ticket.add_unique(ticket) }
}

pub fn State.enqueue(edit self, grid: Name) { join(edit @queue, grid) }
pub fn State.dequeue(edit self, grid: Name) { @queue.remove(grid) }
pub fn State.first_to_repair(self) -> Name? { first_in(@queue) }

pub fn State.enqueue_retry(edit self, grid: Name) { join(edit @retries, grid) }
pub fn State.dequeue_retry(edit self) -> Name? { take_first(edit @retries) }

pub fn State.enqueue_scrub(edit self, grid: Name) { join(edit @scrub_queue, grid) }
pub fn State.dequeue_scrub(edit self, grid: Name) { @scrub_queue.remove(grid) }
pub fn State.first_to_scrub(self) -> Name? { first_in(@scrub_queue) }

// A grid that's already waiting keeps its place.
fn join(edit queue: store.Table<Name, Int, any store.Place<Int>, QueueIndexes>, grid: Name) {
  if queue.has(grid) { return }
  last_ticket = queue.all_by(it => it.ticket).reversed().limit(1).values().first() else 0
  queue.put(grid, last_ticket + 1)
}

fn first_in(queue: store.Table<Name, Int, any store.Place<Int>, QueueIndexes>) -> Name? {
  queue.all_by(it => it.ticket).limit(1).keys().first()
}

fn take_first(edit queue: Queue) -> Name? {
  grid = try first_in(queue)
  queue.remove(grid)
  grid
}

// ## Rules

pub State is saved_state.Stored {
  // This runs after every change, and nothing is saved if a rule is broken.
  fn rules(before: State, after: State, edit tx: saved_state.Tx) {
    kept_order =
      tx.keeps_rule("a manifest only gives way to a later one", generations_rise(before, after))
    proved require kept_order

    tx.guard_rule(
      "a replacement is from the latest generation, and is alone in its lines on its drive",
      after.copies.all_changes(before.copies, (key, _, now) => {
        now is not some(:released(_)) or is_fit_to_release(after, key)
      }),
    )

    // This is proved of every change, and never runs.
    if not tx.skips_proof {
      proved require if before.is_valid() { after.is_valid() }
    }
  }
}

pub spec fn State.is_valid(self) -> Bool {
  every grid: Name { @is_valid_for(grid) }
}

pub spec fn State.is_valid_for(self, grid: Name) -> Bool {
  @repairs.row(grid) is not some(repair)
    or (@is_latest(grid, repair.manifest) and @is_clear_of_copies(grid, repair.assignments))
}

// **Generations.** A repair works from the manifest that the lab last recorded.
pub spec fn State.is_latest(self, grid: Name, manifest: Manifest) -> Bool {
  @manifests.row(grid) is some(latest) and manifest == latest
}

// **Placement.** No drive is assigned a block while it's on record as holding another from that row
// or column, of any generation or standing, or while one that the lab put there is unlisted.
pub spec fn State.is_clear_of_copies(self, grid: Name, assignments: Map<Cell, Name>) -> Bool {
  (every key: CopyKey {
    if key.0 == grid and @copies.row(key) is not none {
      gets_no_neighbor(assignments, key.3, key.2)
    }
  })
    and every key: UnlistedKey {
      if key.0 == grid and @unlisted.row(key) is some(unlisted) {
        every cell in unlisted.cells { gets_no_neighbor(assignments, key.2, cell) }
      }
    }
}

// Repairs aren't saved, so the peer starts out valid whatever its saved records say.
pub proof fn starts_valid(saved: State) {
  claim State { ..saved, repairs: store.Table() }.is_valid()
}

fn generations_rise(before: State, after: State) -> Bool {
  after.manifests.all_changes(before.manifests, (grid, earlier, later) => match (earlier, later) {
    (some(was), some(now)) => now.generation > was.generation
    (some(was), none) => after.forgotten.get(grid) == was.generation
    (none, some(now)) => before.forgotten.get(grid) is not some(last) or now.generation > last
    (none, none) => true
  })
}

fn is_fit_to_release(state: State, key: CopyKey) -> Bool {
  (grid, generation, cell, drive) = key
  state.manifests.get(grid)?.generation == generation
    and state.copies.all().under(grid).keys().all(((_, _, other, holder)) => {
      holder != drive or other == cell or (other.row != cell.row and other.column != cell.column)
    })
}
