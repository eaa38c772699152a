import ./agents
import ./algebra
import ./blocks { Block }
import ./footage { cell, Footage, named }
import ./lab
import ./layout { Cell, Shape }
import ./manifest { BlockId }
import ./repair { Job }
import ./reports
import ./scrubber

test "a drive that calls just after it's found to be overdue stays up" {
  var state = State.new()
  agents.take_inventory(edit state, "late", 0, Set())
  agents.take_inventory(edit state, "silent", 0, Set())
  now = Clock.monotonic()
  expect overdue_drives(edit state, now, 1m).is_empty()
  expect overdue_drives(edit state, now + 1m, 1m).keys() == ["late", "silent"]

  expect agents.poll(edit state, "late").is_empty()
  expect not mark_down(edit state, "late") and state.is_up("late")
  expect mark_down(edit state, "silent") and not state.is_up("silent")
}

// ## A drive that always has more to do

// Everything that an agent can say, and whether it gets a job done.
table Turn                   | finishes_job: Bool {
  stay_silent                | false
  poll                       | false
  list_again                 | false
  list_something_new         | false
  take_only                  | false
  confirm_again              | false
  report_other_damage        | false
  send                       | true
  send_rotten                | true
  report_source_damaged      | true
  leave_source_out           | true
  confirm                    | true
  list_replacement           | true
  report_replacement_damaged | true
}

const turn_count = 12

fn tiny_grid(name: Str) -> Footage { Footage(Shape { rows: 1, columns: 1 }, grid: named(name)) }

fn record_without_footage(edit state: State, footage: Footage, row_parity_on: Name) {
  var homes = Map<Cell, Name>()
  homes[cell("1.p")] = row_parity_on
  homes[cell("p.1")] = "helper"
  lab.record(edit state, footage.manifest(), homes)
  scheduler.start_repairs(edit state)
}

// For each turn, "busy" has a source to send and a replacement to take.
fn with_busy_drive() -> State {
  var state = State.new()
  agents.take_inventory(edit state, "helper", 0, Set())

  // No other drive may take those replacements, so they stay with "busy" even if it's suspect.
  later = List.filled_by(turn_count, number => {
    BlockId { grid: tiny_grid("take{number}").grid, generation: 2, cell: cell("1.1") }
  })

  agents.take_inventory(edit state, "spare", 500, Set.of(later))
  agents.take_inventory(edit state, "busy", 1_000, Set.of([unrelated(0), unrelated(1)]))
  for number in 0..turn_count {
    record_without_footage(edit state, tiny_grid("send{number}"), row_parity_on: "busy")

    footage = tiny_grid("take{number}")
    record_without_footage(edit state, footage, row_parity_on: "helper")
    expect agents.receive(edit state, "helper", footage.block(cell("1.p")))
    work = scheduler.next_work(state) else panic("there should be work")
    scheduler.finish_work(edit state, work, work.run())
  }

  expect agents.poll(edit state, "busy").size == 2 * turn_count
  state
}

fn unrelated(generation: Size) -> BlockId {
  BlockId { grid: "other", generation, cell: cell("1.1") }
}

fn take_turn(edit state: State, turn: Turn, number: Size) {
  source = tiny_grid("send{number}").block(cell("1.p"))
  replacement = tiny_grid("take{number}").block(cell("1.1")).id
  listed = state.blocks_on("busy").filter(id => not state.has_taken("busy", id))
  if turn is :take_only | :confirm | :list_replacement | :report_replacement_damaged {
    _ = agents.release(edit state, "busy", replacement)
  }

  match turn {
    :stay_silent | :take_only => {}
    :poll => _ = agents.poll(edit state, "busy")
    :list_again => list(edit state, listed)
    :list_something_new => list(edit state, listed + [unrelated(2 + number)])
    :confirm_again => agents.confirm_stored(edit state, "busy", unrelated(0))
    :report_other_damage => agents.report_damage(edit state, "busy", unrelated(1))
    :send => expect agents.receive(edit state, "busy", source)
    :send_rotten => expect not agents.receive(edit state, "busy", Block(source.id, []))
    :report_source_damaged => agents.report_damage(edit state, "busy", source.id)
    :leave_source_out => list(edit state, listed.filter(id => id != source.id))
    :confirm => agents.confirm_stored(edit state, "busy", replacement)
    :list_replacement => list(edit state, listed + [replacement])
    :report_replacement_damaged => agents.report_damage(edit state, "busy", replacement)
  }
}

fn list(edit state: State, blocks: [BlockId]) {
  agents.take_inventory(edit state, "busy", 1_000, Set.of(blocks))
}

test "a drive with jobs is overdue just when it has finished none for the whole of its time" (
  turns: [Turn; turn_count],
) {
  var state = with_busy_drive(), now = Clock.monotonic()
  var last_finished = now
  _ = overdue_drives(edit state, now, 2m)
  for number, turn in turns {
    now += 1m
    take_turn(edit state, turn, number)
    if turn.finishes_job { last_finished = now }
    expect overdue_drives(edit state, now, 2m).has("busy") == (now - last_finished >= 2m)
  }
}

// ## A drive that also has a scrub's jobs

type ScrubTurn = send | send_rotten | report_damaged | leave_out

// "busy" has a whole grid, and more blocks of it to send than there are turns.
fn start_scrub(edit state: State) -> Footage {
  footage = Footage(Shape { rows: 3, columns: 3 })
  lab.record(edit state, footage.manifest(), Map.of(footage.shape.cells(), at => (at, "busy")))
  scrubber.request(edit state, footage.grid)
  scrubber.advance(edit state, Moment.epoch())
  footage
}

fn take_scrub_turn(edit state: State, turn: ScrubTurn, block: Block) {
  match turn {
    :send => expect agents.receive(edit state, "busy", block)
    :send_rotten => expect not agents.receive(edit state, "busy", Block(block.id, []))
    :report_damaged => agents.report_damage(edit state, "busy", block.id)
    :leave_out => {
      listed = state.blocks_on("busy").filter(id => not state.has_taken("busy", id))
      list(edit state, listed.filter(id => id != block.id))
    }
  }
}

test "a scrub waits for a drive that does any job, but its own jobs can't stand in for a repair's" (
  turns: [(Turn, ScrubTurn?); turn_count],
) {
  var state = with_busy_drive(), now = Clock.monotonic()
  footage = start_scrub(edit state)
  _ = agents.poll(edit state, "busy")
  var last_repair_job = now, last_job = now
  _ = overdue_drives(edit state, now, 2m)
  pass_over_idle_readers(edit state, now, 2m)
  for number, (turn, scrub_turn) in turns {
    now += 1m
    take_turn(edit state, turn, number)
    if turn.finishes_job { last_repair_job = now }
    if scrub_turn is some(action) {
      take_scrub_turn(edit state, action, footage.block(footage.shape.cells()[number]))
    }

    if turn.finishes_job or scrub_turn is not none { last_job = now }
    expect overdue_drives(edit state, now, 2m).has("busy") == (now - last_repair_job >= 2m)
    pass_over_idle_readers(edit state, now, 2m)
    expect scrubber.blocks_wanted_from(state, "busy").is_empty() == (now - last_job >= 2m)
    if now - last_job >= 2m { break }
  }
}

test "a drive that's working through a scrub's jobs stays up until it has seen a repair's" {
  var state = State.new(), now = Clock.monotonic()
  for drive in ["helper", "busy"] { agents.take_inventory(edit state, drive, 0, Set()) }
  agents.take_inventory(edit state, "spare", 8, Set())
  footage = start_scrub(edit state)
  expect agents.poll(edit state, "busy").size == 15
  record_without_footage(edit state, tiny_grid("lost"), row_parity_on: "busy")

  turn = each(ScrubTurn.all)
  for number, at in footage.shape.cells()[..6] {
    if number == 4 { _ = agents.poll(edit state, "busy") }
    take_scrub_turn(edit state, turn, footage.block(at))
    now += 1m
    overdue = overdue_drives(edit state, now, 2m)
    expect overdue.has("busy") == (number == 5)

    // Only the repair's copy becomes a last resort.
    if number == 5 {
      expect overdue["busy"] == [:read(tiny_grid("lost").block(cell("1.p")).id)]
    }
  }
}

// Returns false if the job has been withdrawn.
fn do_job(edit state: State, drive: Name, job: Job, scrubbed: Footage) -> Bool {
  {
    match job {
      :read(id) => {
        footage = if id.grid == scrubbed.grid { scrubbed } else { tiny_grid(id.grid) }
        expect agents.receive(edit state, drive, footage.block(id.cell))
      }
      :collect(id) => {
        _ = agents.release(edit state, drive, id)
        agents.confirm_stored(edit state, drive, id)
      }
    }
  } catch :unwanted {
    return false
  }

  true
}

// The grid's 1.1 turns up on "helper" if it's missing, and otherwise it's lost.
fn lose_or_find(edit state: State, grid: Str) {
  id = tiny_grid(grid).block(cell("1.1")).id
  holders = state.drives.all().keys().filter(drive => state.blocks_on(drive).has(id))
  drive: Name = holders.first() else "helper"
  var listed = Set.of(state.blocks_on(drive))
  if not listed.add(id) { listed.swap_remove(id) }
  agents.take_inventory(edit state, drive, state.drives.get(drive)?.room else 0, listed)
}

// One grid's repair needs "busy" to send a block, and the other's needs it to take one.
type Errand = sending | taking

test "a drive that does its jobs in order is never overdue, however repairs come and go" (
  turns: [([Errand?; 2], Bool); turn_count],
) {
  var state = State.new(), now = Clock.monotonic(), jobs = List<Job>()
  agents.take_inventory(edit state, "helper", 0, Set())
  agents.take_inventory(edit state, "spare", 500, Set())
  list(edit state, [])
  footage = start_scrub(edit state)
  record_without_footage(edit state, tiny_grid("sending"), row_parity_on: "busy")
  record_without_footage(edit state, tiny_grid("taking"), row_parity_on: "helper")
  for (changes, polls) in turns {
    for change in changes {
      if change is some(errand) { lose_or_find(edit state, errand.name) }
      for other in ["helper", "spare"] {
        scheduler.run_peer(edit state)
        for job in agents.poll(edit state, other) { expect do_job(edit state, other, job, footage) }
      }
    }

    if jobs.is_empty() or polls { jobs = agents.poll(edit state, "busy") }
    while not do_job(edit state, "busy", jobs.remove(0), footage) {}
    now += 1m
    expect not overdue_drives(edit state, now, 1m).has("busy")
  }
}

test "a SEND that was overdue before a rewrite doesn't count against the new generation" {
  var state = State.new()
  for drive in ["helper", "slow", "spare"] { agents.take_inventory(edit state, drive, 8, Set()) }
  record_without_footage(edit state, tiny_grid("reel"), row_parity_on: "slow")
  _ = overdue_drives(edit state, MonotonicTime.distant_past(), 1s)
  undone = overdue_drives(edit state, Clock.monotonic(), 1s)["slow"]
  expect undone.size == 1

  record_without_footage(edit state, Footage { ..tiny_grid("reel"), generation: 2 }, "slow")
  expect mark_down(edit state, "slow", undone)
  expect not state.unsent.has("reel")
}

test "a drive doesn't fail for a TAKE that came to it as it was going down" {
  var state = State.new()
  agents.take_inventory(edit state, "helper", 0, Set())
  for spare in ["first", "second"] { agents.take_inventory(edit state, spare, 8, Set()) }
  footage = tiny_grid("reel")
  record_without_footage(edit state, footage, row_parity_on: "helper")
  expect agents.receive(edit state, "helper", footage.block(cell("1.p")))
  scheduler.run_peer(edit state)

  _ = overdue_drives(edit state, MonotonicTime.distant_past(), 1s)
  overdue = overdue_drives(edit state, Clock.monotonic(), 1s)
  for spare in ["first", "second"] { expect mark_down(edit state, spare, overdue[spare]) }
  expect state.failures.all().keys() == ["first"]
}

// ## Drives that come back, and still don't send

// How many times a copy's drive goes down before it sends the copy.
table Pace | delays: Int {
  prompt   | 0
  late     | 1
  later    | 2
  stuck    | 1_000
}

type SmallSide = Int where 1 <= it <= 3

// One grid whose agents answer each ERR inventory at once, with a spare for each cell.
type Lab {
  state: State,
  footage: Footage,
  drives: List<Name>,
  lost: List<Cell>,
  delays: Map<BlockCopy, Int>,
  undone: Set<BlockCopy> = Set(),  // the SENDs that a drive has gone down on, and hasn't done since
}

data BlockCopy { drive: Name, cell: Cell }

// A cell whose pace is none has been lost.
fn Lab.new(shape: Shape, paces: [Pace?], drive_count: Int) -> Lab {
  var state = State.new(), homes = Map<Cell, Name>(), delays = Map<BlockCopy, Int>()
  drives = List.filled_by(drive_count + shape.cell_count(), number => named("d{number}"))
  for number, drive in drives {
    agents.take_inventory(edit state, drive, if number < drive_count { 0 } else { 999 }, Set())
  }

  for i, at in shape.cells() {
    pace = paces[i] else continue
    homes[at] = drives[i % drive_count]
    delays[BlockCopy { drive: homes[at], cell: at }] = pace.delays
  }

  footage = Footage(shape)
  lab.record(edit state, footage.manifest(), homes)
  Lab { state, footage, drives, lost: shape.cells().filter(at => not homes.has(at)), delays }
}

// Does the first job that any drive is willing to do. Returns false if there's none.
fn Lab.do_job(edit self) -> Bool {
  for drive in copy @drives {
    for job in agents.poll(edit @state, drive) {
      match job {
        :read(id) => {
          source = BlockCopy { drive, cell: id.cell }
          if (@delays.get(source) else 0) > 0 { continue }
          expect agents.receive(edit @state, drive, @footage.block(id.cell))
          @undone.swap_remove(source)
        }
        :collect(id) => {
          expect agents.release(edit @state, drive, id) == @footage.block(id.cell)
          agents.confirm_stored(edit @state, drive, id)
          @lost.retain(at => at != id.cell)
        }
      }

      return true
    }
  }

  false
}

fn Lab.sends_asked_for(self) -> List<BlockCopy> {
  repair = @state.repairs.get(@footage.grid) else return []
  repair.reads.map((at, drive) => BlockCopy { drive, cell: at })
}

// Every drive that has a SEND left goes down, and comes back at once.
fn Lab.outlast_patience(edit self) {
  sends = @sends_asked_for()
  for source in sends {
    @undone.add(source)
    @delays[source] -= 1
  }

  _ = overdue_drives(edit @state, MonotonicTime.distant_past(), 1s)
  for drive, undone in overdue_drives(edit @state, Clock.monotonic(), 1s) {
    if not sends.any(source => source.drive == drive) { continue }
    expect mark_down(edit @state, drive, undone)
    agents.take_inventory(edit @state, drive, 0, Set.of(@state.blocks_on(drive)))
  }
}

// The lost blocks that can't be worked out, if these others aren't to be had either.
fn Lab.out_of_reach(self, without: [Cell]) -> List<Cell> {
  in_hand = @state.repairs.get(@footage.grid)?.cells_in_hand() else []
  unknown = (@lost + without).filter(at => not in_hand.has(at))
  algebra.undetermined(@footage.shape, unknown).filter(at => @lost.has(at))
}

fn Lab.check(self) {
  hopeless = @out_of_reach(without: [])
  expect reports.grids(@state) == ["reel 1 {@lost.size} {hopeless.size}"]

  // An undone SEND is asked for just when some block can't be had without one.
  is_needed = @out_of_reach(without: @undone.map(source => source.cell)) != hopeless
  expect @sends_asked_for().any(source => @undone.has(source)) == is_needed
}

test "whichever copies are stuck, all that can be repaired without them is, and nothing is given up" (
  rows: SmallSide,
  columns: SmallSide,
  paces: [Pace?; 15],
  shares_drives: Bool,
) {
  set_time_limit(120s)
  shape = Shape { rows, columns }
  var world = Lab(shape, paces, if shares_drives { 4 } else { shape.cell_count() })
  for _ in 0..60 {
    loop {
      scheduler.run_peer(edit world.state)
      world.check()
      if not world.do_job() { break }
    }

    world.outlast_patience()
  }

  stuck = world.delays.filter_map((source, delays) => if delays > 100 { source.cell } else { none })
  expect world.lost == world.out_of_reach(without: stuck)
}
