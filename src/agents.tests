// Plays a whole lab against the State, with real bytes on its drives, through generated mishaps.
// The checks look at what's on the drives, and not at the peer's own records.
import server/saved_state
import ./footage { Footage }
import ./lab
import ./layout { Cell, Shape }
import ./repair { Work }
import ./reports
import ./watchdog

const shape: Shape = Shape { rows: 2, columns: 3 }

// The footage starts on the first four drives.
type DriveNumber = Int where 0 <= it < 6

type Event =
  | wipe(DriveNumber)
  | rot(DriveNumber, position: u8)
  | go_quiet(DriveNumber)
  | report(DriveNumber)
  | poll(DriveNumber)
  | do_job(DriveNumber, confirms: Bool)
  | rewrite(skipping: DriveNumber, shift: DriveNumber)
  | plan
  | begin_rebuild
  | end_rebuild
  | everyone_works
  | restart

// An agent works from its last poll, which may be out of date.
type Agent { name: Name, disk: Map<BlockId, List<u8>> = Map(), jobs: List<Job> = [] }

type World {
  state: State = State.new(),
  footage: Footage = Footage(shape, 0),
  agents: List<Agent> = [],
  work: Work? = none,
}

// Applies a change as the store does. Returns none if it's rejected.
fn change<T: Owned>(edit state: State, apply: fn(edit State) -> T fails Rejection) -> T? {
  var draft = copy state, tx = saved_state.fake_tx("", Moment.epoch())
  result = apply(edit draft) catch _ { return none }
  saved_state.run_rules(state, draft, edit tx)
  expect tx.broken_rule is none
  state = draft
  result
}

fn World.add_drives(edit self, count: Size) {
  for _ in 0..count {
    @agents.push(Agent { name: Name.of("d{@agents.size}") else panic("a bad name") })
    @report(@agents.size - 1)
  }
}

fn World.report(edit self, number: Int) {
  agent = @agents[number]
  expect change(edit @state, state => {
    take_inventory(edit state, agent.name, 1_000, Set.of(agent.disk.keys()))
  }) is not none
}

// The old generation stays on the drives, and the new one fails to reach the drive that's skipped.
fn World.rewrite(edit self, skipping: Int, shift: Int) {
  @footage = Footage(shape, @footage.generation + 1)
  manifest = @footage.manifest()
  var homes = Map<Cell, Name>()
  for at, bytes in @footage.blocks {
    number = (at.row + at.column + shift) % 4
    if number == skipping { continue }
    @agents[number].disk[manifest.id_of(at)] = bytes
    homes[at] = @agents[number].name
  }

  expect change(edit @state, state => lab.record(edit state, manifest, homes)) is not none
}

fn World.poll(edit self, number: Int) {
  name = @agents[number].name
  @agents[number].jobs = change(edit @state, state => poll(edit state, name)) else []
}

fn World.do_job(edit self, number: Int, confirms: Bool = true) {
  edit agent = @agents[number]
  match agent.jobs.pop() else return {
    :read(id) => {
      bytes = agent.disk.get(id) else return
      _ = change(edit @state, state => receive(edit state, agent.name, Block(id, bytes)))
    }
    :collect(id) => {
      block = change(edit @state, state => release(edit state, agent.name, id)) else return

      // It's the footage as it is now, and its drive has nothing else from its row or column.
      expect id.generation == @footage.generation and block.bytes.value == @footage.blocks[id.cell]
      for held, _ in agent.disk {
        expect held.cell == id.cell
          or (held.cell.row != id.cell.row and held.cell.column != id.cell.column)
      }

      agent.disk[id] = block.bytes.value
      if confirms {
        _ = change(edit @state, state => confirm_stored(edit state, agent.name, id))
      }
    }
  }
}

fn World.end_rebuild(edit self) {
  work = @work.take() else return
  rebuilt = work.run()
  expect rebuilt is not none
  scheduler.finish_work(edit @state, work, rebuilt)
}

fn World.everyone_works(edit self) {
  scheduler.start_repairs(edit @state)
  @end_rebuild()
  while scheduler.next_work(@state) is some(work) {
    @work = work
    @end_rebuild()
  }

  for number in 0..@agents.size {
    @poll(number)
    while not @agents[number].jobs.is_empty() { @do_job(number) }
  }
}

fn World.restart(edit self) {
  var saved = State.new()
  saved.manifests = copy @state.manifests
  saved.drives = copy @state.drives
  saved.copies = copy @state.copies
  @state = saved
  @work = none
  scheduler.review_all(edit @state)
}

fn World.apply(edit self, event: Event) {
  match event {
    :wipe(number) => {
      @agents[number].disk.clear()
      @report(number)
    }
    :rot(number, position) => {
      edit disk = @agents[number].disk
      if not disk.is_empty() { disk[disk.keys()[Int(position) % disk.size]][0] +%= 1 }
    }
    :go_quiet(number) => {
      _ = watchdog.overdue_drives(edit @state, MonotonicTime.distant_past(), 1s)
      _ = watchdog.mark_down(edit @state, @agents[number].name)
    }
    :report(number) => @report(number)
    :poll(number) => @poll(number)
    :do_job(number, confirms) => @do_job(number, confirms)
    :rewrite(skipping, shift) => @rewrite(skipping, shift)
    :plan => scheduler.start_repairs(edit @state)
    :begin_rebuild => @work = scheduler.next_work(@state)
    :end_rebuild => @end_rebuild()
    :everyone_works => @everyone_works()
    :restart => @restart()
  }
}

test "whatever happens, only true blocks are released, and all that can be is repaired" (
  events: List<Event>,
) {
  set_time_limit(120s)
  var world = World {}
  world.add_drives(6)
  world.rewrite(skipping: 0, shift: 0)
  for event in events { world.apply(event) }

  // With enough spares and no more mishaps, the peer gets to the end of its work.
  world.add_drives(shape.cell_count())
  for number in 0..6 { world.report(number) }
  for _ in 0..2 * shape.cell_count() { world.everyone_works() }
  expect world.state.repairs.size() == 0 and world.state.queue.size() == 0

  report = reports.status(world.state, "reel")
  lost = shape.cells().filter(at => report.has("{at.name()} unrecoverable"))
  expect lost.size == report.size
  for at in shape.cells() {
    id = world.footage.manifest().id_of(at)
    if lost.has(at) {
      expect world.agents.all(agent => agent.disk.get(id) != world.footage.blocks[at])
      expect at.row == 0 or lost.count(other => other.row == at.row) > 1
      expect at.column == 0 or lost.count(other => other.column == at.column) > 1
    } else {
      expect world.agents.any(agent => agent.disk.has(id))
    }
  }
}
