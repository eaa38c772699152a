// One generation of one grid while it's being repaired: the blocks in hand, and the work that's
// left. Other modules can't reach the blocks except through these methods.
import ./blocks { Block, is_genuine }
import ./keeping { Evidence }
import ./layout { Cell }
import ./manifest { BlockId, Manifest, Name }
import ./placement { Candidate }
import ./planner { Lines, Plan, Step }
import ./rejection { Rejection }
import ./survey { Survey }

// Where a repair stands with the scheduler. Unless it's active, it only keeps the blocks that the
// drives can't give again, and hands them over.
//
//     from        give_turn                              set_aside   send_back
//     idle        active if it needs memory, else idle   idle        sent_back
//     active      active                                 idle        sent_back
//     sent_back   active if it needs memory, else idle   sent_back   sent_back
pub type Stage =
  | idle       // It has no place. If it needs one, it goes ahead of the queue.
  | active     // It has a place, until it has nothing left to store or has to give way.
  | sent_back  // It has given up its turn, and waits in the queue like one that hasn't started.

pub type Repair {
  pub readonly manifest: Manifest,
  pub readonly stage: Stage = :idle,
  // A drive has failed to store one of its blocks, since it last became active or was sent back.
  // That can happen at any stage, as a block that's in hand is offered without a turn.
  pub readonly was_let_down: Bool = false,
  in_hand: Map<Cell, Block> = Map(),
  pub evidence: Evidence = Evidence(),  // what says which of those have to be kept
  allowance: Int = 0,  // how many blocks the scheduler has set memory aside for
  pub readonly reads: Map<Cell, Name> = Map(),  // the blocks to be sent, and by whom
  pub readonly steps: List<Step> = [],  // the blocks to be rebuilt, in order
  pub readonly assignments: Map<Cell, Name> = Map(),  // the replacements to be stored, and by whom
  pub readonly unplaced: List<Cell> = [],  // what could be rebuilt, but has nowhere to go
  pub readonly unrecoverable: List<Cell> = [],
}
  // **Generations.** A repair only ever holds checked blocks of its own generation.
  claim every cell, block in @in_hand { block.id.cell == cell and is_genuine(block, @manifest) }
  // **Placement.** It never assigns one drive two blocks of a row or a column.
  claim every cell, drive in @assignments { placement.gets_no_neighbor(@assignments, drive, cell) }
  // **Memory.** It never holds more blocks than it's been allowed.
  claim @in_hand.size <= @allowance
  claim every method { identical(@manifest, old @manifest) }

pub fn Repair.new(take manifest: Manifest) -> Repair { Repair { manifest } }

// Plans afresh from what survives now, making use of the blocks that are already in hand.
pub fn Repair.replan(
  edit self,
  survey: Survey,
  candidates: Map<Name, Candidate>,
  refuted: [Lines] = [],
) {
  claim placement.is_spread_out(@assignments, candidates)
  claim placement.is_within_room(@assignments, candidates)

  // No missing block is forgotten.
  claim every cell in survey.missing {
    @assignments.has(cell) or @unplaced.has(cell) or @unrecoverable.has(cell)
  }

  // None is given up on, or left without a drive, if that can be helped.
  claim planner.is_hopeless(@unrecoverable, refuted, survey.wrong)
  claim every cell in @unrecoverable { survey.missing.has(cell) and not @in_hand.has(cell) }
  claim every cell in @unplaced { placement.has_nowhere_to_go(cell, @assignments, candidates) }

  @evidence.note_wrong(survey.wrong)
  @plan_with_blocks_in_hand(survey, candidates, refuted)
  if @is_finished() { @set_aside() }
  if not @is_active() and @drop_spare_blocks() {
    @plan_with_blocks_in_hand(survey, candidates, refuted)
  }

  @choose_doubted(survey)
}

fn Repair.plan_with_blocks_in_hand(
  edit self,
  survey: Survey,
  candidates: Map<Name, Candidate>,
  refuted: [Lines],
) {
  plan = @plan(survey, refuted)
  recoverable = survey.missing.filter(cell => not plan.unrecoverable.has(cell))

  // A block that's in hand may be the last copy, so it has the first pick of the drives.
  in_order = recoverable.sorted_by(cell => not @in_hand.has(cell))
  @assignments = placement.place_suspects_last(
    in_order,
    candidates,
    @promises(),
    survey.successors,
    @in_hand.keys(),
  )
  @unplaced = recoverable.filter(cell => not @assignments.has(cell))
  @unrecoverable = plan.unrecoverable

  // Nothing is read for a block with nowhere to go, unless another needs it.
  @steps = planner.steps_toward(@assignments.keys(), plan.steps)
  sources = @steps.flat_map(step => step.sources)
  rebuilt = @steps.map(step => step.target)
  to_read = sources.filter(cell => not @in_hand.has(cell) and not rebuilt.has(cell))
  @reads = Map.of(to_read, cell => (cell, survey.holders[cell]))
  @allowance = min(@allowance, @planned_blocks())
}

pub fn Repair.plan(self, survey: Survey, refuted: [Lines]) -> Plan {
  unknown = survey.missing.filter(cell => not @in_hand.has(cell))
  planner.plan(
    @manifest.shape,
    unknown,
    @in_hand.keys(),
    refuted,
    survey.last_resorts,
    survey.wrong,
  )
}

pub fn Repair.is_finished(self) -> Bool { @assignments.is_empty() }

pub fn Repair.has_unplaced_block_in_hand(self) -> Bool { @unplaced.any(cell => @in_hand.has(cell)) }

// The assignments that have room set aside for them. One that has to wait for a turn has none, or
// it could take the room of the very blocks that it's waiting for.
pub fn Repair.promises(self) -> Map<Cell, Name> {
  var promises = copy @assignments
  promises.retain((cell, _) => @is_active() or @in_hand.has(cell))
  promises
}

// ## Turns
//
// Only these methods change `stage` and `was_let_down`.

pub fn Repair.is_active(self) -> Bool { @stage is :active }

// Allows it the memory for its whole plan. It needs no place to hand over blocks that are in hand.
pub fn Repair.give_turn(edit self) {
  match @stage {
    :active => {}
    :idle | :sent_back if @needs_memory() => {
      @stage = :active
      @was_let_down = false
    }
    :idle | :sent_back => @stage = :idle
  }

  @allowance = @planned_blocks()
}

// Gives up its place, if it has one. The next `replan` drops the blocks that needn't be kept.
pub fn Repair.set_aside(edit self) {
  if @is_active() { @stage = :idle }
  @allowance = @in_hand.size
}

// Gives up its place, its turn, and all the memory that it can. Call `replan` afterward.
pub fn Repair.send_back(edit self) {
  kept = @kept()
  @in_hand.retain((cell, _) => kept.has(cell))
  @allowance = @in_hand.size
  @stage = :sent_back
  @was_let_down = false
}

pub fn Repair.note_let_down(edit self) { @was_let_down = true }

// ## Kept blocks

// The blocks in hand that the drives may not give again.
pub fn Repair.kept(self) -> List<Cell> { @evidence.kept(@in_hand.keys()) }

// Keeps the blocks that are about to be collected, and those that the drives may not give again.
// Returns whether there were any others.
fn Repair.drop_spare_blocks(edit self) -> Bool {
  kept = @kept()
  count = @in_hand.size
  @in_hand.retain((cell, _) => kept.has(cell) or @assignments.has(cell))
  @allowance = @in_hand.size
  @in_hand.size < count
}

pub fn Repair.choose_doubted(edit self, survey: Survey) {
  claim identical(@assignments, old @assignments)

  @evidence.choose_doubted(@in_hand.keys(), @assignments, survey)
}

// Call this when a drive has sent its copy sound, or confirmed it as a replacement.
pub fn Repair.note_shown(edit self, drive: Name, id: BlockId) {
  claim identical(@assignments, old @assignments)

  if id.generation == @manifest.generation { @evidence.note_shown(id.cell, drive) }
}

// ## Memory

pub fn Repair.cells_in_hand(self) -> List<Cell> { @in_hand.keys() }
pub fn Repair.bytes_in_hand(self) -> Int { @in_hand.size * @manifest.block_size }
pub fn Repair.allowed_bytes(self) -> Int { @allowance * @manifest.block_size }

// While its plan needs more than it's allowed, a repair takes in no blocks. It keeps those that it
// has, since one may be the last copy, and still hands over any that are ready.
pub fn Repair.needs_memory(self) -> Bool { @planned_blocks() > @allowance }

fn Repair.planned_blocks(self) -> Int { @in_hand.size + @reads.size + @steps.size }

// ## The drives' part

pub type Job = read(BlockId) | collect(BlockId)

pub fn Job.block(self) -> read BlockId {
  match self {
    :read(id) | :collect(id) => id
  }
}

pub fn Repair.jobs_for(self, drive: Name) -> List<Job> {
  var jobs = List<Job>()
  for cell, holder in @assignments {
    if holder == drive and @in_hand.has(cell) { jobs.push(:collect(@manifest.id_of(cell))) }
  }

  for cell, holder in @evidence.doubted {
    if holder == drive { jobs.push(:read(@manifest.id_of(cell))) }
  }

  if @needs_memory() { return jobs }
  for cell, holder in @reads {
    if holder == drive and @evidence.doubted.get(cell) != drive {
      jobs.push(:read(@manifest.id_of(cell)))
    }
  }

  jobs
}

pub fn Repair.wants(self, drive: Name, cell: Cell) -> Bool {
  @evidence.doubted.get(cell) == drive or (@reads.get(cell) == drive and not @needs_memory())
}

// Takes a block that the drive was asked for. Returns false, and drops it, if it's damaged.
pub fn Repair.receive(edit self, drive: Name, block: Block) -> Bool fails Rejection {
  claim identical(@assignments, old @assignments)

  if block.id.generation != @manifest.generation { fail Rejection.generation }
  if not @wants(drive, block.id.cell) { fail Rejection.unwanted }
  if not block.matches(@manifest) { return false }
  @accept(block)
  @note_shown(drive, block.id)
  true
}

// This is the only way out for a block.
pub fn Repair.release(self, drive: Name, id: BlockId) -> Block fails Rejection {
  // **Checksums.** A block is released only if it matches its recorded checksum, and only to the
  // drive that it's assigned to.
  claim if succeeds {
    result.id == id and is_genuine(result, @manifest) and @assignments.get(id.cell) == drive
  }

  if id != @manifest.id_of(id.cell) { fail Rejection.generation }
  if @assignments.get(id.cell) != drive { fail Rejection.unwanted }
  @in_hand.get(id.cell) else fail Rejection.unwanted
}

// Returns false if the repair wasn't waiting for that.
pub fn Repair.note_stored(edit self, drive: Name, id: BlockId) -> Bool {
  claim every cell, holder in @assignments { (old @assignments).get(cell) == holder }

  if not @jobs_for(drive).has(:collect(id)) { return false }
  @assignments.swap_remove(id.cell)
  true
}

// ## Rebuilding

// A step with all that it needs, so that it can run while the repair moves on.
pub type Work { pub readonly manifest: Manifest, pub readonly step: Step, sources: List<Block> }

pub fn Repair.next_work(self) -> Work? {
  if @needs_memory() { return none }
  step = try @steps.first_where(step => step.sources.all(cell => @in_hand.has(cell)))
  Work { manifest: @manifest, step, sources: step.sources.map(cell => @in_hand[cell]) }
}

// Returns none if the result doesn't match its checksum, which means that the parity was wrong.
pub fn Work.run(self) -> Block? {
  blocks.rebuild(@manifest, @step.target, @sources) catch e {
    match e {
      :wrong_checksum => return none
      :foreign_source => panic("a repair holds only checked blocks")
    }
  }
}

// Keeps a block that was read or rebuilt. The plan may have changed while it was being rebuilt, and
// then it's dropped if there's no memory set aside for it.
pub fn Repair.accept(edit self, block: Block) {
  claim identical(@assignments, old @assignments)

  if not block.matches(@manifest) { panic("a block is checked when it's read or rebuilt") }
  cell = block.id.cell
  is_planned = @reads.has(cell) or @steps.any(step => step.target == cell)
  if not is_planned or @needs_memory() { return }

  @in_hand[cell] = block
  @reads.swap_remove(cell)
  @steps.retain(step => step.target != cell)
}
