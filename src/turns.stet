// Decides which repair should next get a place and memory, or give them up.
import ./manifest { Name }
import ./repair { Repair }
import ./state { State }

const max_repairs = 64

pub type Turn = resume(Name) | start(Name) | send_back(Name) | set_aside(Name)

// The first rule that applies wins. So repairs that have begun go ahead of the queue, none loses
// its place while another can start without that, and the last two rules only end a standstill.
pub fn next_turn(state: State, budget: Int) -> Turn? {
  load = Load(state, budget)
  resume_waiting(state, load)
    else start_queued(state, load)
    else send_back_held_up(state, load)
    else start_sent_back(state, load)
    else set_aside_stalled(state, load)
}

// ## The rules, in that order

// A repair whose plan has outgrown its allowance goes on once it fits.
fn resume_waiting(state: State, load: Load) -> Turn? {
  for row in state.repairs.all() {
    if not row.read(repair => load.can_go_on(repair) and repair.stage is not :sent_back) {
      continue
    }

    // One that has lost its place over suspects could otherwise win it back each time.
    has_had_turn = row.read(repair => repair.stage is :idle and is_held_up(state, repair))
    return if has_had_turn { :send_back(row.key()) } else { :resume(row.key()) }
  }

  none
}

fn start_queued(state: State, load: Load) -> Turn? {
  grid = try state.first_to_repair()
  if load.can_start_another() { :start(grid) } else { none }
}

// Suspects mustn't tie up a place or memory for good, while others are waiting for it.
fn send_back_held_up(state: State, load: Load) -> Turn? {
  if state.queue.size() == 0 and load.waiting == 0 { return none }
  for row in state.repairs.all() {
    if row.read(repair => is_held_up(state, repair)) { return :send_back(row.key()) }
  }

  none
}

// If nothing is active and the queue can't move, kept blocks have filled the budget. But a repair
// that was sent back needn't wait for its own.
fn start_sent_back(state: State, load: Load) -> Turn? {
  if load.active > 0 { return none }
  fitting = state.repairs.all().filter(row => {
    row.read(repair => load.can_go_on(repair) and repair.stage is :sent_back)
  })

  first = try fitting.min_by(row => {
    state.queue.get(row.key()) else panic("a repair that's been sent back is in the queue")
  })

  :start(first.key())
}

// Kept blocks can leave all the active repairs waiting for each other. Then they give way one by
// one, until one can go on or there's nothing in memory but kept blocks.
fn set_aside_stalled(state: State, load: Load) -> Turn? {
  if load.active == 0 or load.working > 0 { return none }
  active = state.repairs.all().filter(row => row.read(repair => repair.is_active()))
  :set_aside((try active.last()).key())
}

// The repair has only suspects left, and has given them a chance.
fn is_held_up(state: State, repair: Repair) -> Bool {
  repair.was_let_down
    and not repair.is_finished()
    and repair.assignments.all((_, drive) => state.is_suspect(drive))
}

// ## Places and memory
//
// A repair starts, or goes on with a larger plan, only while the others are allowed fewer bytes
// than the budget. Otherwise they could each get part of their blocks and leave no memory for the
// rest.

// What all the repairs add up to.
type Load {
  budget: Int,
  allowed_bytes: Int = 0,
  active: Int = 0,   // how many have a place
  waiting: Int = 0,  // how many need more memory, whether or not they have a place
  working: Int = 0,  // how many have a place, and all the memory that they need
}

fn Load.new(state: State, budget: Int) -> Load {
  var load = Load { budget }
  for row in state.repairs.all() { row.read(repair => load.add(repair)) }
  load
}

fn Load.add(edit self, repair: Repair) {
  @allowed_bytes += repair.allowed_bytes()
  if repair.is_active() { @active += 1 }
  if repair.needs_memory() { @waiting += 1 }
  if repair.is_active() and not repair.needs_memory() { @working += 1 }
}

fn Load.has_place(self) -> Bool { @active < max_repairs }
fn Load.can_start_another(self) -> Bool { @has_place() and @allowed_bytes < @budget }

// Returns whether the repair is waiting, and needn't be.
fn Load.can_go_on(self, repair: Repair) -> Bool {
  repair.needs_memory()
    and @allowed_bytes - repair.allowed_bytes() < @budget
    and (repair.is_active() or @has_place())
}
