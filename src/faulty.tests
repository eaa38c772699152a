// Plays spares that fail to store what they're offered, a second at a time, with a patience of 2s.
import ./agents
import ./blocks { Block }
import ./footage { cell, Footage, named }
import ./lab
import ./layout { Shape }
import ./manifest { BlockId, Manifest, Name }
import ./repair { Job }
import ./reports
import ./scheduler
import ./state { State }
import ./watchdog

type Habit =
  | sound
  | stuck      // It never collects.
  | spoiler    // It takes each block, says DAMAGED, and sends an inventory without it.
  | forgetful  // It takes each block, and neither stores nor confirms it.

// Every agent polls, sends what it's asked for, and answers ERR inventory at once.
data Agent { room: Size, habit: Habit, disk: Set<BlockId> = Set(), failures: Int = 0 }

type Site {
  state: State = State.new(),
  footage: Footage = Footage(Shape { rows: 2, columns: 2 }),  // Every grid has the same bytes.
  agents: Map<Name, Agent> = Map(),
  now: MonotonicTime,
  budget: Int = scheduler.max_budget,
  is_slow: Bool = false,  // The scheduler doesn't run between a failure and the next inventory.
}

fn Site.new() -> Site { Site { now: Clock.monotonic() } }

fn Site.add_drive(edit self, drive: Name, room: Size, habit: Habit = :sound) {
  @agents[drive] = Agent { room, habit }
  @report(drive)
}

fn Site.report(edit self, drive: Name) {
  agents.take_inventory(edit @state, drive, @agents[drive].room, @agents[drive].disk)
}

// Each block goes on a drive with no room that's named for its cell, unless 1.2 has another home.
fn Site.record(edit self, grid: Str, prefix: Str = "d", home_of_1_2: Name? = none) {
  manifest = Manifest { ..@footage.manifest(), grid: named(grid) }
  var homes = Map.of(manifest.shape.cells(), at => (at, named(prefix + at.name().replace(".", ""))))
  if home_of_1_2 is some(drive) { homes[cell("1.2")] = drive }
  for at, drive in homes {
    if not @agents.has(drive) { @add_drive(drive, 0) }
    @agents[drive].disk.add(manifest.id_of(at))
  }

  lab.record(edit @state, manifest, homes)
}

fn Site.retire(edit self, drive: Name, successor: Name? = none) {
  @agents.retain((name, _) => name != drive)
  lab.retire(edit @state, drive, successor)
}

fn Site.recover_from_failure(edit self, drive: Name) {
  @agents[drive].failures += 1
  if not @is_slow { scheduler.run_peer(edit @state, @budget) }
  @report(drive)
}

fn Site.do_job(edit self, drive: Name, job: Job) {
  id = job.block()
  if job is :read(_) {
    expect agents.receive(edit @state, drive, Block(id, @footage.blocks[id.cell]))
    return
  }

  habit = @agents[drive].habit
  if habit is not :stuck { _ = agents.release(edit @state, drive, id) }
  match habit {
    :stuck | :forgetful => {}
    :spoiler => {
      agents.report_damage(edit @state, drive, id)
      @recover_from_failure(drive)
    }
    :sound => {
      @agents[drive].disk.add(id)
      @agents[drive].room -= @footage.block_size
      agents.confirm_stored(edit @state, drive, id)
    }
  }
}

fn Site.run(edit self, seconds: Size) {
  for _ in 0..seconds {
    for drive in @agents.keys() {
      scheduler.run_peer(edit @state, @budget)
      for job in agents.poll(edit @state, drive) {
        @do_job(drive, job) catch :unwanted {}
      }
    }

    @now += 1s
    for drive, undone in watchdog.overdue_drives(edit @state, @now, 2s) {
      expect watchdog.mark_down(edit @state, drive, undone)
      @recover_from_failure(drive)
    }
  }
}

// How many grids' 1.1 the drive has.
fn Site.stored_on(self, drive: Name) -> Int {
  @agents[drive].disk.count(id => id.generation == 1 and id.cell == cell("1.1"))
}

test "a faulty successor fails twice at most, however many grids it's named for" {
  (habit, count) = each((Habit.spoiler, 1), (Habit.spoiler, 320), (Habit.stuck, 320))
  var site = Site()
  for number in 0..count { site.record("g{number}") }
  site.add_drive("s", 5_000)
  site.add_drive("t", 5_000, habit)
  site.retire("d11", "t")
  site.run(20)
  expect site.agents["t"].failures == 2 and site.stored_on("s") == count
}

test "two faulty spares fail twice each at most, and then a sound one gets the block" {
  habit: Habit = each(:stuck, :spoiler, :forgetful)
  var site = Site()
  site.record("g")
  site.add_drive("t", 3_000, habit)
  site.add_drive("u", 2_000, habit)
  site.add_drive("s", 1_000)
  site.retire("d11")
  site.run(20)
  expect site.agents.all((_, agent) => agent.failures <= 2) and site.stored_on("s") == 1
}

test "a lone spare is still offered the block after it has spoiled three copies" {
  var site = Site()
  site.record("g")
  site.add_drive("t", 3_000, :spoiler)
  site.retire("d11")
  site.run(3)
  expect site.agents["t"].failures == 3
  site.agents["t"].habit = :sound
  site.run(1)
  expect site.stored_on("t") == 1
}

test "64 repairs that have only faulty spares let another through, and end once one works" {
  habit: Habit = each(:stuck, :spoiler, :forgetful)
  var site = Site()
  site.add_drive("s", 5_000)
  for number in 0..64 { site.record("g{number}", home_of_1_2: "s") }
  site.record("h", prefix: "e")
  for spare in ["t", "u"] { site.add_drive(named(spare), 5_000, habit) }
  site.retire("d11")
  site.retire("e11", "s")
  site.run(20)
  expect site.stored_on("s") == 1 and reports.status(site.state, "h").is_empty()

  site.agents["t"].habit = :sound
  site.run(10)
  expect site.stored_on("t") == 64
}

// Each grid has lost 1.1 and both its parities, which only the peer can give, and 2.2, which the
// drives can give again. The spares t, u and v are faulty. s is sound, but has no room.
fn with_kept_blocks(count: Size, habit: Habit, in_the_way_on_s: Str) -> Site {
  var site = Site()
  site.add_drive("s", 0)
  for number in 0..count {
    grid = named("g{number}")
    site.record(grid)
    for name in in_the_way_on_s.words() {
      site.agents["s"].disk.add(BlockId { grid, generation: 2, cell: cell(name) })
    }
  }

  site.add_drive("t", 5_000, :stuck)
  site.retire("d11")
  site.run(1)
  for drive in ["d1p", "dp1", "d22"] { site.retire(named(drive)) }
  for spare in ["t", "u", "v"] { site.add_drive(named(spare), 5_000, habit) }
  site
}

fn Site.make_room_on_s(edit self) {
  @agents["s"].room = @footage.block_size
  @report("s")
}

test "repairs that give up their places to another still keep their last copies" {
  set_time_limit(120s)
  (habit, seconds) = each((Habit.stuck, 20), (Habit.spoiler, 2))
  var site = with_kept_blocks(64, habit, in_the_way_on_s: "1.1 2.2")
  site.is_slow = each(false, true)
  site.make_room_on_s()
  site.record("h", prefix: "e")
  site.retire("e11", "s")
  site.run(seconds)
  expect site.stored_on("s") == 1 and reports.kept(site.state).size == 3 * 64

  for _, edit agent in site.agents { agent.habit = :sound }
  site.run(5)
  expect reports.grids(site.state).all(line => line.ends_with(" 1 0 0"))
}

test "a repair that has given up its turn gets another, though its own kept blocks fill the budget" {
  var site = with_kept_blocks(1, :stuck, in_the_way_on_s: "1.1")
  site.budget = 24
  site.record("h", prefix: "e")
  site.run(30)
  site.make_room_on_s()
  site.run(2)
  expect site.agents["s"].disk.has(BlockId { grid: "g0", generation: 1, cell: cell("2.2") })
}

test "a repair that has only suspects left keeps its block ready if no other is waiting" {
  var site = Site()
  site.record("g")
  for spare in ["t", "u"] { site.add_drive(named(spare), 8, :stuck) }
  site.retire("d11")
  for _ in 0..30 {
    site.run(1)
    expect reports.status(site.state, "g")[0].starts_with("1.1 ready ")
  }
}

type Spare = s | t | u

// Some grids that lose the same drives. A spare that's barred has an old 1.2 of each.
data Batch { loses_two: Bool, barred: Set<Spare>, successor: Spare? }

type BatchNumber = Int where 0 <= it < 3

// How long it is until the spares that recover start to work.
type Seconds = Int where 0 <= it <= 15

// A repair holds from 24 to 40 bytes.
type TightBudget = Int where 1 <= it <= 100

test "whatever the spares do, each block is stored if one that works may take it" (
  spares: [(Habit, Bool); 3],
  batches: [Batch; 3],
  large: BatchNumber?,
  budget: TightBudget?,
  is_slow: Bool,
  trouble: Seconds,
) {
  set_time_limit(120s)
  var site = Site { ..Site(), budget: budget else scheduler.max_budget, is_slow }
  var working = List<Spare>(), due = List<Name>()
  for i, spare in Spare.all {
    (habit, recovers) = spares[i]
    site.add_drive(named(spare.name), 5_000, habit)
    if habit is :sound or recovers { working.push(spare) }
  }

  // The large batch takes all the places, or all the memory.
  for i, batch in batches {
    count = if i != large { 1 } else if budget is none { 64 } else { 5 }
    for number in 0..count {
      grid = named("g{i}-{number}")
      site.record(grid, prefix: "d{i}-")
      if working.any(spare => not batch.barred.has(spare)) { due.push(grid) }
      for spare in batch.barred {
        site.agents[named(spare.name)].disk.add(BlockId { grid, generation: 0, cell: cell("1.2") })
      }
    }

    for spare in Spare.all { site.report(named(spare.name)) }
    site.retire(named("d{i}-11"), batch.successor.map(spare => named(spare.name)))
    if batch.loses_two { site.retire(named("d{i}-22")) }
  }

  site.run(trouble)
  for spare in working { site.agents[named(spare.name)].habit = :sound }
  for _ in 0..200 {
    due.retain(
      grid => not (reports.status(site.state, grid) catch _ { panic("it's recorded") }).is_empty()
    )
    if due.is_empty() { break }
    site.run(1)
  }

  expect due.is_empty()
}
