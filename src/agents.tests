// Plays a whole lab against the State, with real bytes on its drives, through generated mishaps.
// The checks look at what's on the drives, and not at the peer's own records of them.
import server/saved_state
import ./algebra
import ./footage { Footage, named }
import ./lab
import ./layout { Cell, Shape }
import ./manifest { Manifest }
import ./repair { Work }
import ./reports
import ./scrub { Sums }
import ./survey
import ./watchdog

// One name begins with the other, to catch a walk that takes in both.
table Grid | title: Name {
  reel     | "reel"
  reel2    | "reel2"
}

// A rewrite may change a grid's shape.
table Layout | shape: Shape {
  wide       | Shape { rows: 2, columns: 3 }
  tall       | Shape { rows: 3, columns: 1 }
  square     | Shape { rows: 3, columns: 3 }
}

// The lab writes its footage to the first four drives.
type DriveNumber = Int where 0 <= it < 6

// A drive has room for only a few replacements, so the grids have to compete for it.
type Room = Int where 0 <= it <= 32

// The new generation fails to reach the drive that's skipped.
data Rewrite {
  layout: Layout = :wide,
  has_small_blocks: Bool = false,
  skipping: DriveNumber = 0,
  shift: DriveNumber = 0,
  wrong_parity: (u8?, u8?) = (none, none),
}

type Event =
  | wipe(DriveNumber)
  | rot(DriveNumber, position: u8, is_noticed: Bool)
  | tidy(DriveNumber)
  | set_room(DriveNumber, Room)
  | go_quiet(DriveNumber)
  | retire(DriveNumber)
  | replace(DriveNumber, successor: DriveNumber)
  | report(DriveNumber)
  | poll(DriveNumber)
  | do_job(DriveNumber, confirms: Bool)
  | confirm(DriveNumber)
  | spoil(DriveNumber)
  | rewrite(Grid, Rewrite)
  | list_early(Grid, Rewrite)
  | list_late(Grid, Rewrite, DriveNumber)
  | record(Grid)
  | forget(Grid)
  | scrub(Grid)
  | add_up
  | outlast_scrub
  | plan
  | begin_rebuild
  | end_rebuild
  | everyone_works(confirms: Bool)
  | settle
  | restart

type Agent {
  name: Name,
  room: Room = 20,
  disk: Map<BlockId, List<u8>> = Map(),
  jobs: List<Job> = [],               // from its last poll, which may be out of date
  unconfirmed: Set<BlockId> = Set(),  // what it has taken, but hasn't said that it's stored
  // the damage that the peer has been shown, and that it still lists
  exposed: Set<BlockId> = Set(),
  // what the lab wrote after the agent's last inventory was made, and so isn't in `disk` yet
  unseen: Map<BlockId, List<u8>> = Map(),
  listed: Set<BlockId> = Set(),  // in its last inventory, unless it's been retired since
  // for each recorded block that it hasn't listed, how many inventories have left that out
  omissions: Map<BlockId, Int> = Map(),
  // what it has sent sound or confirmed, and has had without a break since
  shown: Set<BlockId> = Set(),
  presence: Presence = :up,
  failures: Int = 0,
}

type Presence = up | quiet | retired

// One generation of a grid. The lab records the checksums of its wrong parity blocks as they are.
data Edition { footage: Footage, wrong_parity: List<Cell> }

type World {
  state: State = State.new(),
  written: Map<Name, Edition> = Map(),
  recorded: Map<Name, Edition> = Map(),
  agents: List<Agent> = [],
  work: Work? = none,
  budget: Int = scheduler.max_budget,
  last_in_hand: List<BlockId> = [],   // what the peer held when it was last checked
  ever_unsent: Set<BlockId> = Set(),  // what a drive had been asked for when it went quiet
  sums: Sums = Sums(),
  scrubbed: Set<BlockId> = Set(),  // the right blocks that the running scrub has been sent
  ever_exposed: Set<(Name, BlockId)> = Set(),
  successors: Map<BlockId, Int> = Map(),  // the number of the drive that the lab has named
}

// Applies a change as the store does. Returns none if it's rejected.
fn change<T: Owned>(edit state: State, apply: fn(edit State) -> T fails Rejection) -> T? {
  var draft = copy state, tx = saved_state.fake_tx("", Moment.epoch())
  result = apply(edit draft) catch _ { return none }
  saved_state.run_rules(state, draft, edit tx)
  expect tx.broken_rule is none
  state = draft
  result
}

// ## The lab

// The old generations stay on the drives.
fn World.write(edit self, grid: Grid, how: Rewrite) {
  generation = (@written.get(grid.title)?.footage.generation else 0) + 1
  block_size = if how.has_small_blocks { 5 } else { 8 }
  var footage = Footage(how.layout.shape, generation, grid.title, block_size)
  parities = footage.shape.cells().filter(at => at.row == 0 or at.column == 0)
  var wrong_parity = List<Cell>()
  for pick in [how.wrong_parity.0, how.wrong_parity.1] {
    if pick is some(position) {
      wrong_parity.push_unique(parities[Int(position) % parities.size])
    }
  }

  for at in wrong_parity { footage.spoil(at) }

  for at, bytes in footage.blocks {
    number = (at.row + at.column + how.shift) % 4
    if number != how.skipping { @agents[number].disk[id_in(footage, at)] = bytes }
  }

  @written[grid.title] = Edition { footage, wrong_parity }
}

fn id_in(footage: Footage, cell: Cell) -> BlockId {
  BlockId { grid: footage.grid, generation: footage.generation, cell }
}

// Records what was last written. That's refused only if it has been recorded and then forgotten.
fn World.record(edit self, grid: Grid) {
  edition = copy @written[grid.title]
  manifest = edition.footage.manifest()
  var homes = Map<Cell, Name>()
  for agent in @agents {
    if agent.presence is :retired { continue }
    for at in manifest.shape.cells() {
      if agent.disk.has(manifest.id_of(at)) { homes[at] = agent.name }
    }
  }

  is_spent = @state.forgotten.get(grid.title) == manifest.generation
  expect (change(edit @state, state => lab.record(edit state, manifest, homes)) is none) == is_spent
  if is_spent or @recorded.get(grid.title) == edition { return }
  @recorded[grid.title] = edition
  for edit agent in @agents {
    for id in ids_for(agent, manifest, homes) {
      if not agent.listed.has(id) and not agent.exposed.has(id) { agent.omissions[id] = 0 }
    }
  }
}

fn World.forget(edit self, grid: Grid) {
  reply = change(edit @state, state => lab.forget(edit state, grid.title))
  expect (reply is not none) == @recorded.has(grid.title)
  @recorded.swap_remove(grid.title)
}

fn World.retire(edit self, number: Int) {
  edit agent = @agents[number]
  reply = change(edit @state, state => lab.retire(edit state, agent.name))
  expect (reply is none) == (agent.presence is :retired)
  agent.retire()
}

// The peer forgets what the drive has listed or taken.
fn Agent.retire(edit self) {
  @presence = :retired
  @listed.clear()
  @unconfirmed.clear()
}

fn World.replace(edit self, number: Int, successor: Int) {
  if number == successor { return }  // That's refused as the request is read.
  name = copy @agents[number].name
  heir = copy @agents[successor].name
  on_record = @state.blocks_on(name).filter(id => {
    @state.copies.get(copy_key(id, name)) is some(:sound | :damaged)
  })

  reply = change(edit @state, state => lab.retire(edit state, name, heir))
  expect (reply is none) == [number, successor].any(it => @agents[it].presence is :retired)
  if reply is none { return }
  @agents[number].retire()
  @agents[successor].failures = 0
  for id in on_record { @successors[id] = successor }
}

// ## The agents

fn World.add_drives(edit self, count: Size) {
  for _ in 0..count {
    @agents.push(Agent { name: named("d{@agents.size}") })
    @report(@agents.size - 1)
  }
}

fn Agent.look_again(edit self) {
  for id, bytes in replace(edit @unseen, Map()) { _ = @disk.get_or_insert(id, bytes) }
}

fn World.report(edit self, number: Int) {
  @agents[number].look_again()
  @send_inventory(number)
}

// The drive's inventory is made just before a rewrite, and arrives after its RECORD.
fn World.list_late(edit self, grid: Grid, how: Rewrite, number: Int) {
  @report(number)
  before = Set.of(@agents[number].disk.keys())
  @apply(:rewrite(grid, how))
  edit agent = @agents[number]
  agent.unseen = agent.disk.filter((id, _) => not before.has(id))
  agent.disk.retain((id, _) => before.has(id))
  @send_inventory(number)
}

fn World.send_inventory(edit self, number: Int) {
  edit agent = @agents[number]
  expect change(edit @state, state => {
    take_inventory(edit state, agent.name, agent.room, Set.of(agent.disk.keys()))
  }) is not none

  if agent.unconfirmed.any(id => agent.disk.has(id)) { agent.failures = 0 }
  agent.shown.add_all(agent.unconfirmed)
  agent.shown.retain(id => agent.presence is :up and agent.disk.has(id))
  agent.presence = :up
  agent.unconfirmed.clear()
  agent.exposed.retain(id => agent.disk.has(id))
  agent.listed = Set.of(agent.disk.keys())
  for id in agent.omissions.keys() { agent.omissions.increment(id) }
  agent.omissions.retain((id, count) => count < 2 and not agent.listed.has(id))
  @check_successors()
}

fn World.go_quiet(edit self, number: Int) {
  edit agent = @agents[number]
  if agent.presence is not :up { return }
  _ = watchdog.overdue_drives(edit @state, MonotonicTime.distant_past(), 1s)
  undone = watchdog.overdue_drives(edit @state, Clock.monotonic(), 1s)[agent.name]
  has_take = @state.jobs_for(agent.name).any(job => job is :collect(_))
  if has_take or not agent.unconfirmed.is_empty() { agent.failures += 1 }
  expect watchdog.mark_down(edit @state, agent.name, undone)
  agent.presence = :quiet
  @ever_unsent.extend(undone.filter_map(job => if job is :read(id) { id } else { none }))
}

fn World.rot(edit self, number: Int, position: Int, is_noticed: Bool) {
  edit agent = @agents[number]
  if agent.disk.is_empty() { return }
  id = copy agent.disk.keys()[position % agent.disk.size]
  agent.disk[id][0] +%= 1
  if is_noticed { @say_damaged(number, id) }
}

fn World.say_damaged(edit self, number: Int, id: BlockId) {
  edit agent = @agents[number]
  if change(edit @state, state => report_damage(edit state, agent.name, id)) is none { return }
  agent.exposed.add(id)
  @ever_exposed.add((agent.name, id))
  if agent.unconfirmed.has(id) { agent.failures += 1 }
  agent.unconfirmed.swap_remove(id)
}

// The drive takes what it's offered, can't read any of it back, and deletes it.
fn World.spoil(edit self, number: Int) {
  @poll(number)
  while not @agents[number].jobs.is_empty() { @do_job(number, confirms: false) }
  for id in copy @agents[number].unconfirmed {
    @say_damaged(number, id)
    @agents[number].disk.swap_remove(id)
  }

  @report(number)
}

// Deletes what's damaged or out of date.
fn World.tidy(edit self, number: Int) {
  editions = @written.values() + @recorded.values()
  @agents[number].disk.retain((id, bytes) => editions.any(edition => {
    id == id_in(edition.footage, id.cell) and edition.footage.blocks[id.cell] == bytes
  }))

  @report(number)
}

fn World.poll(edit self, number: Int) {
  name = @agents[number].name
  jobs = change(edit @state, state => poll(edit state, name)) else []

  // The repairs' jobs come first, and nothing is listed twice.
  for_repairs = @state.jobs_for(name)
  expect jobs.first_items(for_repairs.size) == for_repairs and Set.of(jobs).size == jobs.size
  @agents[number].jobs = jobs
}

fn World.do_job(edit self, number: Int, confirms: Bool) {
  edit agent = @agents[number]
  match agent.jobs.pop() else return {
    :read(id) => {
      bytes = agent.disk.get(id) else return
      is_for_scrub = scrubber.wants(@state, agent.name, id)
      is_sound = change(edit @state, state => receive(edit state, agent.name, Block(id, bytes)))
      if is_sound == true { agent.shown.add(id) }
      if is_sound == false {
        agent.exposed.add(id)
        @ever_exposed.add((agent.name, id))
      }

      if is_for_scrub and bytes == @recorded[id.grid].footage.blocks[id.cell] { @scrubbed.add(id) }
    }
    :collect(id) => {
      block = change(edit @state, state => release(edit state, agent.name, id)) else return

      // It's the footage as it is now, and its drive has nothing else from its row or column.
      footage = @recorded[id.grid].footage
      expect id.generation == footage.generation and block.bytes.value == footage.blocks[id.cell]
      expect not agent.contents().any(held => are_neighbors(held, id))

      if not agent.disk.has(id) {
        expect agent.room >= footage.block_size
        agent.room -= footage.block_size
      }

      agent.disk[id] = block.bytes.value
      agent.unconfirmed.add(id)
      if confirms { @confirm(number) }
    }
  }
}

fn World.confirm(edit self, number: Int) {
  edit agent = @agents[number]
  for id in copy agent.unconfirmed {
    if change(edit @state, state => confirm_stored(edit state, agent.name, id)) is none { continue }
    agent.unconfirmed.swap_remove(id)
    agent.shown.add(id)
    agent.failures = 0
  }

  @check_successors()
}

// ## The peer

fn World.plan(edit self) {
  _ = change(edit @state, state => scheduler.start_repairs(edit state, @budget))
}

fn World.end_rebuild(edit self) {
  work = @work.take() else return
  rebuilt = work.run()
  if @recorded.get(work.manifest.grid) is some(edition)
      and edition.footage.generation == work.manifest.generation {
    expect rebuilt is not none or not edition.wrong_parity.is_empty()
  }

  _ = change(edit @state, state => scheduler.finish_work(edit state, work, rebuilt))
}

fn World.add_up(edit self) {
  if not scrubber.has_added_any(@state) { @sums = Sums() }
  (manifest, block) = scrubber.next_block(@state) else return
  verdicts = @sums.add(manifest, block)
  _ = change(edit @state, state => scrubber.note_added(edit state, block.id, verdicts))
}

fn World.advance_scrubs(edit self) {
  while scrubber.can_advance(@state) {
    running = copy @state.scrubs.all().keys().first()
    _ = change(edit @state, state => scrubber.advance(edit state, Moment.epoch()))
    if running is some(grid) {
      if @state.scrubs.has(grid) { continue }
      @check_findings(@recorded[grid])
    }

    @scrubbed.clear()
  }
}

// No drive does a job for the whole patience.
fn World.outlast_scrub(edit self) {
  watchdog.pass_over_idle_readers(edit @state, MonotonicTime.distant_past(), 1s)
  watchdog.pass_over_idle_readers(edit @state, Clock.monotonic(), 1s)
}

fn World.restart(edit self) {
  var saved = State.new()
  saved.manifests = copy @state.manifests
  saved.forgotten = copy @state.forgotten
  saved.drives = copy @state.drives
  saved.copies = copy @state.copies
  saved.unlisted = copy @state.unlisted
  saved.successors = copy @state.successors
  for (grid, _) in @state.scrub_queue.all().to_list().sorted_by(row => row.1) {
    saved.enqueue_scrub(grid)
  }

  saved.faults = copy @state.faults
  saved.reports = copy @state.reports
  saved.wrong_parity = copy @state.wrong_parity
  @state = saved
  @sums = Sums()
  @work = none
  @last_in_hand = []
  for edit agent in @agents { agent.failures = 0 }
  scheduler.review_all(edit @state)
}

fn World.everyone_works(edit self, confirms: Bool) {
  while scrubber.next_block(@state) is not none {
    @add_up()
    @check_what_was_dropped()
  }

  @advance_scrubs()
  @plan()
  @end_rebuild()
  @check_what_was_dropped()
  while scheduler.next_work(@state) is some(work) {
    @work = work
    @end_rebuild()
    @check_what_was_dropped()
  }

  for number in 0..@agents.size {
    @poll(number)
    while not @agents[number].jobs.is_empty() {
      @do_job(number, confirms)
      @check_successors()
      @check_what_was_dropped()
    }
  }
}

// With no more mishaps, and no inventories to remind it, the peer gets to the end of its work.
fn World.settle(edit self) {
  for number in 0..@agents.size { @confirm(number) }
  @check_what_was_dropped()

  var rounds = 0
  while @has_work() {
    rounds += 1
    expect rounds <= 22
    @everyone_works(confirms: true)
    @check_repairs()
  }

  // The drives can't be relied on for what's still in memory, which has to be full if a repair
  // waits.
  kept = @in_hand()
  expect not kept.any(id => @is_on_a_drive(id) and not @ever_unsent.has(id))
  is_memory_full = kept.sum(id => Int(@recorded[id.grid].footage.block_size)) >= @budget
  for _, edition in @recorded { @check_what_is_left(edition, is_memory_full) }
}

fn World.has_work(self) -> Bool {
  scheduler.can_start_repair(@state, @budget)
    or scheduler.next_work(@state) is not none
    or @state.scrub_queue.size() > 0
    or @state.repairs.all().values().any(repair => {
      @agents.any(agent => not repair.jobs_for(agent.name).is_empty())
    })
}

// ## The checks

fn are_neighbors(a: BlockId, b: BlockId) -> Bool {
  a.grid == b.grid and (a.cell.row == b.cell.row) != (a.cell.column == b.cell.column)
}

// Each repair is of the latest generation, and assigns no block to a drive that has a neighbor of
// it, or is to get one. Together they promise no drive more than will fit, and all but the largest
// fit in the memory budget.
fn World.check_repairs(self) {
  repairs = @state.repairs.all().values()
  held = repairs.map(repair => repair.bytes_in_hand())
  expect held.sum() - (held.max() else 0) < @budget

  for repair in repairs {
    expect @recorded.get(repair.manifest.grid)?.footage.generation == repair.manifest.generation
  }

  for agent in @agents {
    assigned = repairs.flat_map(repair => ids_for(agent, repair.manifest, repair.assignments))
    for id in assigned {
      expect not (agent.contents() + assigned).any(other => are_neighbors(other, id))
      expect agent.presence is :up
    }

    promised = repairs.flat_map(repair => ids_for(agent, repair.manifest, repair.promises()))
    to_come = promised.filter(id => not agent.disk.has(id))
    expect to_come.sum(id => Int(@recorded[id.grid].footage.block_size)) <= agent.room
  }
}

// The peer remembers a successor just as long as its block is missing, and passes it over only for
// a reason. It may take a moment to notice that another grid has given up its room.
fn World.check_successors(edit self) {
  var missing = List<BlockId>()
  for manifest in @state.manifests.all().values() {
    missing.extend(survey.survey(@state, manifest).missing.map(at => manifest.id_of(at)))
  }

  @successors.retain((id, _) => missing.has(id))
  expect @state.successors.all().values().sum(row => row.size) == @successors.size
  for id, number in @successors {
    heir = @agents[number]
    expect @state.successors_in(id.grid).get(id.cell) == heir.name
    repair = @state.repairs.get(id.grid) else continue
    drive = repair.assignments.get(id.cell) else continue
    if drive == heir.name or @state.retries.has(id.grid) { continue }
    expect @agents.any(agent => agent.presence is :up and agent.unconfirmed.has(id))
      or @agents.any(agent => agent.name == drive and heir.is_more_suspect_than(agent))
      or not @could_be_assigned(heir, id)
  }
}

// A suspect is assigned a block that it hasn't taken only if no drive with fewer failures could be.
fn World.check_suspects(self) {
  for repair in @state.repairs.all().values() {
    if @state.retries.has(repair.manifest.grid) { continue }
    for agent in @agents {
      for id in ids_for(agent, repair.manifest, repair.assignments) {
        expect agent.unconfirmed.has(id) or not @agents.any(other => {
          agent.is_more_suspect_than(other) and @could_be_assigned(other, id)
        })
      }
    }
  }
}

fn Agent.is_more_suspect_than(self, other: Agent) -> Bool {
  @failures >= 2 and @failures > other.failures
}

// Returns whether the drive could take a block that's being repaired, beside all that it's to get.
fn World.could_be_assigned(self, agent: Agent, id: BlockId) -> Bool {
  rivals = @state.repairs.all().values().flat_map(repair => {
    is_own = repair.manifest.grid == id.grid
    ids_for(agent, repair.manifest, if is_own { repair.assignments } else { repair.promises() })
  })

  needed = (rivals + [id]).sum(it => Int(@recorded[it.grid].footage.block_size))
  agent.presence is :up
    and agent.could_take(id, needed)
    and not rivals.any(rival => are_neighbors(rival, id))
}

fn ids_for(agent: Agent, manifest: Manifest, drives: Map<Cell, Name>) -> List<BlockId> {
  drives.filter_map((at, drive) => if drive == agent.name { manifest.id_of(at) } else { none })
}

fn World.in_hand(self) -> List<BlockId> {
  @state.repairs.all()
    .values()
    .flat_map(repair => { repair.cells_in_hand().map(at => repair.manifest.id_of(at)) })
}

// A copy that has rotted unnoticed counts, since the peer can't know better.
fn World.is_on_a_drive(self, id: BlockId) -> Bool {
  @agents.any(agent => agent.presence is :up and agent.disk.has(id) and not agent.exposed.has(id))
}

// The blocks that right parity can't give from the copies that the drives have shown to be sound.
fn World.in_doubt(self, edition: Edition) -> List<BlockId> {
  footage = edition.footage
  unshown = footage.shape.cells().filter(at => {
    id = id_in(footage, at)
    not @agents.any(it => it.presence is :up and it.shown.has(id) and not it.exposed.has(id))
  })

  algebra.undetermined(footage.shape, unshown, edition.wrong_parity).map(at => id_in(footage, at))
}

// Short of a restart, a rewrite or FORGET, the peer lets go of no block that's in doubt.
fn World.check_what_was_dropped(edit self) {
  in_hand = @in_hand()
  for id in @last_in_hand {
    if in_hand.has(id) { continue }
    edition = @recorded.get(id.grid) else continue
    expect not @in_doubt(edition).has(id)
  }

  @last_in_hand = in_hand
}

// KEPT lists each block in hand that's in doubt. If it lists none of a grid, nothing is asked for
// but the sources of that grid's repair.
fn World.check_what_is_kept(self) {
  in_hand = @in_hand()
  kept = reports.kept(@state)
  spare = in_hand.filter(id => not kept.has(id.name()))
  expect kept.size + spare.size == in_hand.size
  for grid, edition in @recorded {
    repair = @state.repairs.get(grid) else continue
    expect not @in_doubt(edition).any(id => spare.has(id))
    if kept.any(line => line.starts_with("{grid} ")) { continue }
    for job in @agents.flat_map(agent => repair.jobs_for(agent.name)) {
      :read(id) = job else continue
      expect not in_hand.has(id) and repair.reads.has(id.cell)
    }
  }
}

// The peer names the blocks that are still missing, and has a good reason for each.
fn World.check_what_is_left(self, edition: Edition, is_memory_full: Bool) {
  footage = edition.footage
  report = reports.status(@state, footage.grid) catch _ { panic("the grid is recorded") }
  lost = footage.shape.cells().filter(at => report.any(line => line.starts_with("{at.name()} ")))
  unplaced = lost.filter(at => report.has("{at.name()} unplaced"))
  given_up = lost.filter(at => report.has("{at.name()} unrecoverable"))
  unknown = lost.filter(at => not @in_hand().has(id_in(footage, at)))
  waiting = unknown.filter(at => is_memory_full and report.has("{at.name()} waiting"))
  expect unplaced.size + given_up.size + waiting.size == report.size

  // Wrong parity only shows when a block is rebuilt, and one with nowhere to go isn't.
  hopeless = algebra.undetermined(footage.shape, unknown, edition.wrong_parity)
  expect given_up.all(at => hopeless.has(at))
  expect algebra.undetermined(footage.shape, unknown).all(at => given_up.has(at))

  working = @agents.filter(agent => agent.presence is :up)
  for at, bytes in footage.blocks {
    id = id_in(footage, at)
    if lost.has(at) {
      expect working.all(agent => agent.disk.get(id) != bytes)
    } else {
      expect @is_on_a_drive(id)
    }
  }

  expect can_crowd_out(
    waiting.map(at => id_in(footage, at)),
    unplaced.map(at => id_in(footage, at)),
    working,
    footage.block_size,
  )
}

// Returns whether the waiting blocks can all be stored so that no drive could then take an unplaced
// one. With none waiting, no drive may be able to take one now.
fn can_crowd_out(waiting: [BlockId], unplaced: [BlockId], agents: [Agent], size: Size) -> Bool {
  open = agents.count(agent => unplaced.any(id => agent.could_take(id, size)))
  if open > waiting.size { return false }
  next = waiting.first() else return true
  for number, agent in agents {
    if not agent.could_take(next, size) { continue }
    var after = copy agents
    after[number].disk[next] = []
    after[number].room -= size
    if can_crowd_out(waiting[1..], unplaced, after, size) { return true }
  }

  false
}

fn line_of(parity: Cell, shape: Shape) -> List<Cell> {
  shape.cells().filter(at => {
    parity == Cell { row: at.row, column: 0 } or parity == Cell { row: 0, column: at.column }
  })
}

// A line is passed just if this scrub was sent all of it and it's right, and nothing sound is
// blamed.
fn World.check_findings(self, edition: Edition) {
  footage = edition.footage
  for finding in @state.reports.get(footage.grid)?.findings else panic("the scrub has ended") {
    if finding is :faulty(at, :damaged, drive) {
      expect @ever_exposed.has((drive, id_in(footage, at)))
    }
  }

  findings = reports.findings(@state, footage.grid) catch _ { panic("the scrub has ended") }
  for parity in footage.shape.cells().filter(at => at.row == 0 or at.column == 0) {
    is_whole = line_of(parity, footage.shape).all(at => @scrubbed.has(id_in(footage, at)))
    is_wrong = edition.wrong_parity.has(parity)
    is_called_wrong = findings.has("{parity.name()} wrong")
    expect if is_whole { is_called_wrong == is_wrong } else { is_wrong or not is_called_wrong }
    expect findings.has("{parity.name()} unchecked") == (not is_whole and not is_called_wrong)
  }
}

// With every drive at work, a scrub finds all the rot that there is, and reads everything else.
fn World.scrub_in_peace(edit self, grid: Grid) {
  footage = copy @recorded.get(grid.title)?.footage else return
  var expected = List<Text>(), sound = List<Cell>()
  for agent in @agents {
    for at, bytes in footage.blocks {
      id = id_in(footage, at)
      if not agent.disk.has(id) or agent.exposed.has(id) { continue }
      if agent.disk[id] == bytes {
        sound.push(at)
      } else {
        expected.push("{at.name()} damaged {agent.name}")
      }
    }
  }

  @apply(:scrub(grid))
  @settle()
  findings = reports.findings(@state, grid.title) catch _ { panic("the scrub has ended") }
  expect findings.filter(line => line.words().count() == 3).sorted() == expected.sorted()
  for parity in footage.shape.cells() {
    if findings.has("{parity.name()} unchecked") {
      expect not line_of(parity, footage.shape).all(at => sound.has(at))
    }
  }
}

fn Agent.contents(self) -> List<BlockId> { @disk.keys() + @unseen.keys() }

// A damaged or later copy of the same cell is in the way, as a neighbor is.
fn Agent.could_take(self, id: BlockId, size: Size) -> Bool {
  if @omissions.any((recorded, _) => are_neighbors(recorded, id)) { return false }
  size <= @room and not @disk.any((held, _) => {
    are_neighbors(held, id)
      or (held.grid == id.grid and held.cell == id.cell and held.generation >= id.generation)
  })
}

// ## The runs

fn World.apply(edit self, event: Event) {
  match event {
    :wipe(number) => {
      @agents[number].disk.clear()
      @agents[number].unseen.clear()
      @report(number)
    }
    :rot(number, position, is_noticed) => @rot(number, position, is_noticed)
    :tidy(number) => @tidy(number)
    :set_room(number, room) => {
      @agents[number].room = room
      @report(number)
    }
    :go_quiet(number) => @go_quiet(number)
    :retire(number) => @retire(number)
    :replace(number, successor) => @replace(number, successor)
    :report(number) => @report(number)
    :poll(number) => @poll(number)
    :do_job(number, confirms) => @do_job(number, confirms)
    :confirm(number) => @confirm(number)
    :spoil(number) => @spoil(number)
    :rewrite(grid, how) => {
      @write(grid, how)
      @record(grid)
    }
    :list_early(grid, how) => {
      @write(grid, how)
      for number in 0..4 { @report(number) }
    }
    :list_late(grid, how, number) => @list_late(grid, how, number)
    :record(grid) => @record(grid)
    :forget(grid) => @forget(grid)
    :scrub(grid) => {
      reply = change(edit @state, state => scrubber.request(edit state, grid.title))
      expect (reply is not none) == @recorded.has(grid.title)
    }
    :add_up => @add_up()
    :outlast_scrub => @outlast_scrub()
    :plan => @plan()
    :begin_rebuild => @work = scheduler.next_work(@state)
    :end_rebuild => @end_rebuild()
    :everyone_works(confirms) => @everyone_works(confirms)
    :settle => @settle()
    :restart => @restart()
  }

  @advance_scrubs()
  @check_repairs()
  @check_successors()
  @check_what_was_dropped()
  @check_what_is_kept()
  @check_suspects()
}

// Both grids are recorded without the blocks that d0 should have had, which are 1.3 and 2.2.
fn World.new(budget: Int) -> World {
  var world = World { budget }
  world.add_drives(6)
  for grid in Grid.all { world.apply(:rewrite(grid, Rewrite {})) }
  world
}

fn World.wind_up(edit self) {
  @settle()

  // Every drive comes back, and there's a spare for each cell.
  @add_drives(Layout.square.shape.cell_count())
  for number in 0..6 { @report(number) }
  @settle()
  for grid in Grid.all { @scrub_in_peace(grid) }
}

fn play(events: [Event], budget: Int = scheduler.max_budget) {
  var world = World(budget)
  for event in events { world.apply(event) }
  world.wind_up()
}

// Puts a round of work before each event. The Bool says whether the drives confirm what they take.
fn with_work_between(turns: [(Event, Bool)]) -> List<Event> {
  var events = List<Event>()
  for (event, confirms) in turns { events.extend([:everyone_works(confirms), event]) }
  events
}

test "whatever happens, only true blocks are released, and all that can be is repaired" (
  events: List<Event>,
) {
  set_time_limit(120s)
  play(events)
}

// A repair takes several rounds of work, which a list of any events seldom has.
test "the same holds in a long run, where the mishaps strike in the middle of repairs" (
  turns: [(Event, Bool); 40],
) {
  set_time_limit(120s)
  play(with_work_between(turns))
}

test "the same holds while the grids are scrubbed over and over" (turns: [(Event, Grid?); 40]) {
  set_time_limit(120s)
  var events = List<Event>()
  for (event, scrubbed) in turns {
    events.push(event)
    if scrubbed is some(grid) { events.extend([:everyone_works(true), :scrub(grid)]) }
  }

  play(events)
}

// Each retired drive comes back blank, so that there's always one to name.
test "the same holds while drives are replaced over and over" (
  turns: [(DriveNumber, DriveNumber, Event, Bool); 15],
) {
  set_time_limit(120s)
  var events: List<Event> = [:rewrite(:reel, Rewrite { skipping: 5 })]
  for (number, successor, event, confirms) in turns {
    work: Event = :everyone_works(confirms)
    events.extend([:replace(number, successor), work, event, :wipe(number), work, work])
  }

  play(events)
}

test "the same holds while drives fail over and over" (turns: [(DriveNumber, Bool, Event?); 30]) {
  set_time_limit(120s)
  var events: List<Event> = [:everyone_works(false)]
  for (number, spoils, event) in turns {
    events.extend([:set_room(number, 32), :plan, :begin_rebuild, :end_rebuild])
    if spoils {
      events.push(:spoil(number))
    } else {
      events.extend([:go_quiet(number), :report(number)])
    }

    if event is some(mishap) { events.push(mishap) }
  }

  play(events)
}

// A grid has from 35 to 120 bytes.
type TightBudget = Int where 1 <= it <= 80

test "the same holds when the repairs don't all fit in memory" (
  turns: [(Event, Bool); 40],
  budget: TightBudget,
) {
  set_time_limit(120s)
  play(with_work_between(turns), budget)
}

// ## Particular runs

// The drives do their jobs, but confirm nothing.
fn World.work(edit self, rounds: Size) {
  for _ in 0..rounds { @apply(:everyone_works(false)) }
}

fn World.status(self, grid: Grid) -> Text { reports.status(@state, grid.title).join(", ") }

test "the room that a drive's unconfirmed replacements take isn't promised to another grid" {
  mishap: Event = each(:restart, :forget(:reel))
  play([:everyone_works(false), :everyone_works(false), mishap, :plan])
}

test "a block isn't left waiting for good, after wrong parity has ended its repair" {
  work: Event = :everyone_works(false)
  how = Rewrite {
    layout: :tall,
    has_small_blocks: true,
    skipping: 1,
    shift: 1,
    wrong_parity: (3, 0),
  }

  refute_two_lines: List<Event> = [work, work, :rewrite(:reel2, how), work, work, work]
  lose_more: List<Event> = [:wipe(0), :everyone_works(true), work, work]
  play(refute_two_lines + lose_more)
}

test "a block is unplaced if the last room is meant for one that's waiting for memory" {
  var world = World(budget: 1)
  world.work(rounds: 3)

  // reel is rewritten in small blocks, and repaired. d0 has room for just one more of them.
  world.apply(:rewrite(:reel, Rewrite { has_small_blocks: true, skipping: 1 }))
  world.work(rounds: 1)
  world.apply(:set_room(0, 5))
  world.work(rounds: 2)
  world.apply(:everyone_works(true))

  // reel2's repairs fill both spares, one before it's rewritten with a wrong p.1 and one after.
  world.work(rounds: 3)
  world.apply(:rewrite(:reel2, Rewrite { layout: :square, skipping: 1, wrong_parity: (none, 0) }))
  world.work(rounds: 7)

  // d0 is wiped. A kept block of reel2 fills the budget, and two of reel's want d0's room.
  world.apply(:wipe(0))
  world.settle()
  expect reports.kept(world.state) == ["reel2 2 3.1"]
  expect world.status(:reel) == "1.3 waiting, 2.2 unplaced"
  world.wind_up()
}

test "a waiting block excuses an unplaced one only on a drive that can't take both" {
  footage = Footage(Layout.square.shape)
  waiting = id_in(footage, Cell { row: 1, column: 1 })
  (row, room, is_excused) = each((2, 8, true), (2, 16, false), (1, 16, true))
  unplaced = id_in(footage, Cell { row, column: 2 })
  spare = Agent { name: "spare", room }
  expect can_crowd_out([waiting], [unplaced], [spare], 8) == is_excused
  expect not can_crowd_out([waiting], [unplaced], [spare, spare], 8)
  expect not can_crowd_out([], [unplaced], [spare], 8)
}

test "the choice ends when a retired drive comes back, even if its copy then proves rotten" {
  var world = World(budget: 1)

  // d0 gets reel's 1.3 and 2.2, and the spares get what d1 had of it.
  world.work(rounds: 3)
  world.apply(:retire(1))
  world.work(rounds: 2)
  world.apply(:everyone_works(true))

  // d2 is named for d0's blocks, but holds their neighbors. reel2 takes the spares' last room.
  world.apply(:replace(0, successor: 2))
  world.work(rounds: 3)
  world.apply(:settle)
  expect world.status(:reel) == "1.3 unplaced, 2.2 unplaced"

  // One of d0's copies rots while it's away, and d2 is wiped.
  world.apply(:rot(0, position: 0, is_noticed: false))
  world.apply(:wipe(2))
  world.work(rounds: 3)
  world.settle()
  expect world.state.successors_in("reel").size == 2

  // d0 comes back, and lists both.
  world.wind_up()
  expect not world.state.successors.has("reel")
}
