import ./agents
import ./footage { cell, Footage, named }
import ./lab
import ./layout { Cell, Shape }
import ./reports
import ./state { copy_key, Standing }

// Does the background's work for the repairs, until there's none left. Other modules' tests use it.
pub fn run_peer(edit state: State, budget: Int = max_budget) {
  loop {
    while can_start_repair(state, budget) { start_repairs(edit state, budget) }
    work = next_work(state) else return
    finish_work(edit state, work, work.run())
  }
}

fn parity_homes() -> Map<Cell, Name> {
  var homes = Map<Cell, Name>()
  for name in ["1.p", "p.1"] { homes[cell(name)] = "old" }
  homes
}

// Each grid has lost its one block of footage, which can only go to the drive "spare".
fn with_damaged_grids(count: Size, room: Size, block_size: manifest.BlockSize = 8) -> State {
  var state = State.new()
  agents.take_inventory(edit state, "old", 0, Set())
  agents.take_inventory(edit state, "spare", room, Set())

  template = Footage(Shape { rows: 1, columns: 1 }).manifest()
  for number in 0..count {
    lab.record(
      edit state,
      Manifest { ..template, grid: named("g{number}"), block_size },
      parity_homes(),
    )
  }

  while can_start_repair(state) { start_repairs(edit state) }
  state
}

test "grids wait their turn when many are damaged" {
  var state = with_damaged_grids(100, room: 1_000)
  expect state.repairs.size() == 64
  expect reports.status(state, "g64") == ["1.1 waiting"]

  lab.forget(edit state, "g0")
  start_repairs(edit state)
  expect state.repairs.has("g64") and not state.repairs.has("g65")
}

test "large blocks leave memory for fewer repairs" {
  expect with_damaged_grids(100, room: 1 << 40, block_size: 16 << 20).repairs.size() == 32
}

test "a drive's room isn't promised twice, and is offered again if a repair is called off" {
  var state = with_damaged_grids(3, room: 23)
  expect state.repairs.all().keys() == ["g0", "g1"]
  expect reports.status(state, "g2") == ["1.1 unplaced"]

  lab.forget(edit state, "g0")
  start_repairs(edit state)
  expect state.repairs.all().keys() == ["g1", "g2"]
}

test "a step that ran across a rewrite leaves no trace in the new generation" {
  var state = with_damaged_grids(1, room: 8)
  footage = Footage(Shape { rows: 1, columns: 1 })
  [:read(id)] = agents.poll(edit state, "old")[..] else panic("there should be one read")
  expect agents.receive(edit state, "old", Block(id, footage.blocks[id.cell]))
  work = next_work(state) else panic("there should be work")

  // The bytes are the same, so only the generation tells the two apart.
  lab.record(edit state, Manifest { ..work.manifest, generation: 2 }, parity_homes())
  start_repairs(edit state)
  finish_work(edit state, work, if each(true, false) { work.run() } else { none })
  expect agents.poll(edit state, "spare").is_empty()
  expect reports.status(state, "g0") == ["1.1 rebuilding spare from 1.p"]
}

test "the room that a rewrite with smaller blocks frees is offered to another grid" {
  var state = with_damaged_grids(2, room: 12)
  expect state.repairs.all().keys() == ["g0"]

  smaller = Manifest { ..state.manifest("g0"), generation: 2, block_size: 4 }
  lab.record(edit state, smaller, parity_homes())
  start_repairs(edit state)
  expect state.repairs.all().keys() == ["g0", "g1"]
}

test "a replacement that has been taken isn't also counted as promised" {
  var state = with_damaged_grids(1, room: 16)
  footage = Footage(Shape { rows: 1, columns: 1 })
  [:read(source)] = agents.poll(edit state, "old")[..] else panic("there should be one read")
  expect agents.receive(edit state, "old", Block(source, footage.blocks[source.cell]))
  work = next_work(state) else panic("there should be work")
  finish_work(edit state, work, work.run())
  _ = agents.release(edit state, "spare", work.manifest.id_of(cell("1.1")))

  lab.record(edit state, footage.manifest(), parity_homes())
  start_repairs(edit state)
  expect state.repairs.all().keys() == ["g0", "reel"]
}

test "repairs that have outgrown the budget take turns, ahead of those that haven't started" {
  var state = with_damaged_grids(3, room: 1_000)
  for grid in ["g0", "g1", "g2"].map(name => state.manifest(name)) {
    lab.record(edit state, Manifest { ..grid, generation: 2, block_size: 100 }, parity_homes())
  }

  lab.record(
    edit state,
    Footage(Shape { rows: 1, columns: 1 }, grid: "a").manifest(),
    parity_homes(),
  )
  start_repairs(edit state, budget: 400)
  expect ["g0", "g1", "g2", "a"].map(grid => reports.status(state, grid)[0].ends_with(" waiting"))
    == [false, false, true, true]

  lab.forget(edit state, "g0")
  start_repairs(edit state, budget: 400)
  expect reports.status(state, "g2") == ["1.1 rebuilding spare from 1.p"]
  expect reports.status(state, "a") == ["1.1 waiting"]
}

// ## Spares

// Returns the drives that end up with the missing blocks. The peer restarts, and so forgets its
// assignments, when `before_restart` of them have been taken, and perhaps confirmed.
fn replace_missing(
  edit state: State,
  manifest: Manifest,
  before_restart: Size,
  are_confirmed: Bool,
) -> Set<Name> {
  var used = Set<Name>()
  early: Standing = if are_confirmed { :sound } else { :released(manifest.block_size) }
  for (count, standing) in [
    (before_restart, early),
    (manifest.shape.cell_count(), Standing.sound),
  ] {
    for entry in draft(state, manifest).assignments.entry_list().first_items(count) {
      state.copies.put(copy_key(manifest.id_of(entry.key), entry.value), standing)
      used.add(entry.value)
    }
  }

  expect survey.survey(state, manifest).missing.is_empty()
  used
}

test "each lost drive uses up one blank spare at most, wherever a restart falls" (
  shape: Shape,
  extra_drives: u8,
  have_room: Bool,
  losses: [(u8, u8, Bool); 3],
) {
  set_time_limit(120s)
  drive_count = max(shape.rows, shape.columns) + 1 + Int(extra_drives) % 8
  homes = Map.of(shape.cells(), at => (at, named("d{(at.row - at.column).floor_mod(drive_count)}")))
  var state = State.new(), drives = Set.of(homes.values()).keys()
  var blank = List.filled_by(losses.size, number => named("d{100 + number}"))
  for drive in drives + blank {
    agents.take_inventory(
      edit state,
      drive,
      if have_room or blank.has(drive) { 999 } else { 0 },
      Set(),
    )
  }

  manifest = Footage(shape).manifest()
  lab.record(edit state, manifest, homes)
  for (pick, progress, are_confirmed) in losses {
    lost = drives.remove(Int(pick) % drives.size)
    var before_restart = Int(progress) % (state.blocks_on(lost).size + 1)

    // Halfway through the only drive that had two blocks, the records are just those of a grid with
    // one block to a drive. README.md gives that as a limit.
    is_halfway = state.blocks_on(lost).size == 2 and before_restart == 1 and are_confirmed
    if is_halfway and drives.all(drive => state.blocks_on(drive).size == 1) { before_restart = 0 }

    lab.retire(edit state, lost)
    used = replace_missing(edit state, manifest, before_restart, are_confirmed)
    expect blank.count(spare => used.has(spare)) <= 1
    drives.extend(blank.filter(spare => used.has(spare)))
    blank.retain(spare => not used.has(spare))
  }
}

// ## Kept blocks

fn block_of(grid: Name, name: Str) -> Block {
  bytes = Footage(Shape { rows: 1, columns: 1 }).blocks[cell(name)]
  Block(BlockId { grid, generation: 1, cell: cell(name) }, bytes)
}

fn rebuild_from_row(edit state: State, grid: Name) {
  expect agents.receive(edit state, "old", block_of(grid, "1.p"))
  work = next_work(state) else panic("there should be work")
  finish_work(edit state, work, work.run())
}

// These grids have nothing left on the drives. The peer has each one's 1.p and 1.1, which take 16
// bytes, and "spare" has no room for them.
fn with_kept_blocks(grids: [Name] = ["kept"]) -> State {
  var state = with_damaged_grids(0, room: 1_000)
  template = Footage(Shape { rows: 1, columns: 1 }).manifest()
  for grid in grids {
    lab.record(edit state, Manifest { ..template, grid }, parity_homes())
    start_repairs(edit state)
    rebuild_from_row(edit state, grid)
    for name in ["1.p", "p.1"] {
      agents.report_damage(edit state, "old", block_of(grid, name).id)
    }
  }

  agents.take_inventory(edit state, "spare", 0, Set())
  while can_start_repair(state) { start_repairs(edit state) }
  expect reports.status(state, "kept") == ["p.1 unplaced", "1.p unplaced", "1.1 unplaced"]
  state
}

// Its blocks are half the size of the kept ones.
fn record_small(edit state: State, grid: Name) {
  footage = Footage(Shape { rows: 1, columns: 1 }, grid: grid, block_size: 4)
  lab.record(edit state, footage.manifest(), parity_homes())
}

test "kept blocks that fill the budget hold up other repairs, but are still handed over" {
  var state = with_kept_blocks()
  agents.take_inventory(edit state, "spare", 4, Set())
  record_small(edit state, "other")
  start_repairs(edit state, budget: 16)
  expect reports.status(state, "other") == ["1.1 waiting"]

  agents.take_inventory(edit state, "roomy", 8, Set())
  start_repairs(edit state, budget: 16)
  id = block_of("kept", "1.p").id
  expect agents.poll(edit state, "roomy") == [:collect(id)]

  // The row that gave 1.1 is whole again, so nothing has to be kept.
  _ = agents.release(edit state, "roomy", id)
  agents.confirm_stored(edit state, "roomy", id)
  start_repairs(edit state, budget: 16)
  expect reports.status(state, "other") == ["1.1 rebuilding spare from 1.p"]
  expect not state.repairs.has("kept")
}

test "a listed copy is asked for without waiting for a turn, and frees the kept blocks' memory" {
  var state = with_kept_blocks()
  block = block_of("kept", "1.1")
  agents.take_inventory(edit state, "back", 0, Set.of([block.id]))
  expect agents.poll(edit state, "back") == [:read(block.id)]
  expect agents.receive(edit state, "back", block) and not state.repairs.has("kept")
}

test "a kept block is offered while all 64 places are taken, but the rest of its grid waits" {
  var state = with_kept_blocks()
  for number in 0..64 {
    record_small(edit state, named("g{number}"))
    agents.take_inventory(edit state, named("d{number}"), 4, Set())
  }

  while can_start_repair(state) { start_repairs(edit state) }
  agents.take_inventory(edit state, "spare", 16, Set())
  start_repairs(edit state)
  expect reports.status(state, "kept") == ["p.1 waiting", "1.p ready spare", "1.1 unplaced"]

  lab.forget(edit state, "g0")
  start_repairs(edit state)
  expect reports.status(state, "kept")[0] == "p.1 rebuilding spare from 1.1"
}

test "frequent inventories starve neither a kept block nor a new repair" {
  others = List.filled_by(40, number => named("g{number}"))
  var state = with_kept_blocks(others + ["kept"])

  // The drive that has room has a later 1.1 of each of the others, so it can take nothing of
  // theirs.
  in_the_way = others.map(grid => BlockId { grid, generation: 2, cell: cell("1.1") })
  record_small(edit state, "other")
  for _ in 0..10 {
    agents.take_inventory(edit state, "roomy", 12, Set.of(in_the_way))
    start_repairs(edit state)
  }

  expect agents.poll(edit state, "roomy") == [:collect(block_of("kept", "1.p").id)]
  expect state.repairs.has("other")
}

test "repairs don't wait for each other for good, when kept blocks take part of the budget" {
  var state = with_kept_blocks()
  agents.take_inventory(edit state, "spare", 4, Set())
  agents.take_inventory(edit state, "spare2", 4, Set())
  for grid in [named("g0"), named("g1")] { record_small(edit state, grid) }
  start_repairs(edit state)

  // Each grid loses p.1 too, so its plan grows from 8 bytes to 12.
  for number in 0..2 {
    agents.take_inventory(edit state, named("d{number}"), 4, Set())
    id = BlockId { grid: named("g{number}"), generation: 1, cell: cell("p.1") }
    agents.report_damage(edit state, "old", id)
  }

  expect agents.poll(edit state, "old").is_empty()
  while can_start_repair(state, budget: 20) { start_repairs(edit state, budget: 20) }
  expect agents.poll(edit state, "old").size == 1
}

// ## Limits

test "the 1,001st drive is refused, but a known one can still report" {
  var state = State.new()
  for number in 0..1_000 {
    agents.take_inventory(edit state, named("d{number}"), 0, Set())
  }

  expect agents.take_inventory(edit state, "another", 0, Set()) fails :full
  agents.take_inventory(edit state, "d0", 8, Set())

  lab.retire(edit state, "d0")
  agents.take_inventory(edit state, "another", 0, Set())
}

test "the 10,001st grid is refused, but a known one can still be rewritten" {
  set_time_limit(120s)
  var state = State.new()
  template = Footage(Shape { rows: 1, columns: 1 }).manifest()
  for number in 0..10_000 {
    lab.record(edit state, Manifest { ..template, grid: named("g{number}") }, Map())
  }

  expect lab.record(edit state, template, Map()) fails :full
  lab.record(edit state, Manifest { ..template, grid: "g0", generation: 2 }, Map())

  lab.forget(edit state, "g0")
  lab.record(edit state, template, Map())
}
