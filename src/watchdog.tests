import ./agents
import ./blocks { Block }
import ./footage { cell, Footage }
import ./lab
import ./layout { Cell, Shape }
import ./manifest { BlockId }

test "a drive that calls just after it's found to be overdue stays up" {
  var state = State.new()
  agents.take_inventory(edit state, "late", 0, Set())
  agents.take_inventory(edit state, "silent", 0, Set())
  now = Clock.monotonic()
  expect overdue_drives(edit state, now, 1m).is_empty()
  expect overdue_drives(edit state, now + 1m, 1m) == ["late", "silent"]

  expect agents.poll(edit state, "late").is_empty()
  expect not mark_down(edit state, "late") and state.is_up("late")
  expect mark_down(edit state, "silent") and not state.is_up("silent")
}

// ## A drive that always has more to do

// Everything that an agent can say, and whether it gets a job done.
table Turn                   | finishes_job: Bool {
  stay_silent                | false
  poll                       | false
  list_again                 | false
  list_something_new         | false
  take_only                  | false
  confirm_again              | false
  report_other_damage        | false
  send                       | true
  send_rotten                | true
  report_source_damaged      | true
  leave_source_out           | true
  confirm                    | true
  list_replacement           | true
  report_replacement_damaged | true
}

const turn_count = 12

fn tiny_grid(name: Str) -> Footage {
  Footage(Shape { rows: 1, columns: 1 }, grid: Name.of(name) else panic("a bad name"))
}

fn record_without_footage(edit state: State, footage: Footage, row_parity_on: Name) {
  var homes = Map<Cell, Name>()
  homes[cell("1.p")] = row_parity_on
  homes[cell("p.1")] = "helper"
  lab.record(edit state, footage.manifest(), homes)
  scheduler.start_repairs(edit state)
}

// For each turn, "busy" has a source to send and a replacement to take.
fn with_busy_drive() -> State {
  var state = State.new()
  agents.take_inventory(edit state, "helper", 0, Set())
  agents.take_inventory(edit state, "spare", 500, Set())
  agents.take_inventory(edit state, "busy", 1_000, Set.of([unrelated(0), unrelated(1)]))
  for number in 0..turn_count {
    record_without_footage(edit state, tiny_grid("send{number}"), row_parity_on: "busy")

    footage = tiny_grid("take{number}")
    record_without_footage(edit state, footage, row_parity_on: "helper")
    expect agents.receive(edit state, "helper", footage.block(cell("1.p")))
    work = scheduler.next_work(state) else panic("there should be work")
    scheduler.finish_work(edit state, work, work.run())
  }

  expect agents.poll(edit state, "busy").size == 2 * turn_count
  state
}

fn unrelated(generation: Size) -> BlockId {
  BlockId { grid: "other", generation, cell: cell("1.1") }
}

fn take_turn(edit state: State, turn: Turn, number: Size) {
  source = tiny_grid("send{number}").block(cell("1.p"))
  replacement = tiny_grid("take{number}").block(cell("1.1")).id
  listed = state.blocks_on("busy").filter(id => not state.has_taken("busy", id))
  if turn is :take_only | :confirm | :list_replacement | :report_replacement_damaged {
    _ = agents.release(edit state, "busy", replacement)
  }

  match turn {
    :stay_silent | :take_only => {}
    :poll => _ = agents.poll(edit state, "busy")
    :list_again => list(edit state, listed)
    :list_something_new => list(edit state, listed + [unrelated(2 + number)])
    :confirm_again => agents.confirm_stored(edit state, "busy", unrelated(0))
    :report_other_damage => agents.report_damage(edit state, "busy", unrelated(1))
    :send => expect agents.receive(edit state, "busy", source)
    :send_rotten => expect not agents.receive(edit state, "busy", Block(source.id, []))
    :report_source_damaged => agents.report_damage(edit state, "busy", source.id)
    :leave_source_out => list(edit state, listed.filter(id => id != source.id))
    :confirm => agents.confirm_stored(edit state, "busy", replacement)
    :list_replacement => list(edit state, listed + [replacement])
    :report_replacement_damaged => agents.report_damage(edit state, "busy", replacement)
  }
}

fn list(edit state: State, blocks: [BlockId]) {
  agents.take_inventory(edit state, "busy", 1_000, Set.of(blocks))
}

test "a drive with jobs is overdue just when it has finished none for the whole of its time" (
  turns: [Turn; turn_count],
) {
  var state = with_busy_drive(), now = Clock.monotonic()
  var last_finished = now
  _ = overdue_drives(edit state, now, 2m)
  for number, turn in turns {
    now += 1m
    take_turn(edit state, turn, number)
    if turn.finishes_job { last_finished = now }
    expect overdue_drives(edit state, now, 2m).has("busy") == (now - last_finished >= 2m)
  }
}
