import ./footage { cell, Footage, square }
import ./placement { Holding }

// Every surviving block is on the drive "old".
fn after_losing(names: Str) -> Survey {
  missing = names.words().map(name => cell(name))
  var holders = Map<Cell, Name>()
  for at in square.cells() {
    if not missing.has(at) { holders[at] = "old" }
  }

  Survey { holders, missing }
}

fn spares(x_holds: Str = "", y_holds: Str = "") -> Map<Name, Candidate> {
  var candidates = Map<Name, Candidate>()
  candidates["x"] = spare(x_holds)
  candidates["y"] = spare(y_holds)
  candidates
}

fn spare(names: Str) -> Candidate {
  holdings = names.words().map(name => Holding { cell: cell(name), is_replaceable: false })
  Candidate { room: 9, holdings }
}

fn planned(lost: Str, candidates: Map<Name, Candidate> = spares()) -> Repair {
  var repair = Repair(Footage(square).manifest())
  repair.replan(after_losing(lost), candidates)
  repair.give_turn()
  repair
}

fn Repair.read_names(self) -> Text { @reads.keys().sorted().map(at => at.name()).join(" ") }

fn Repair.run_all(edit self, footage: Footage) {
  for at in @reads.keys() { expect @receive("old", footage.block(at)) }
  while @next_work() is some(work) {
    block = work.run() else panic("the parity is right")
    @accept(block)
    expect @in_hand.has(block.id.cell)
  }
}

test "a chain is read, rebuilt and released to its drives" {
  footage = Footage(square)
  var repair = planned("1.p 1.1")
  expect repair.read_names() == "p.1 1.2 2.1"
  expect repair.jobs_for("old").size == 3 and repair.jobs_for("x").is_empty()

  parity = footage.block(cell("1.p"))
  expect repair.release("x", parity.id) fails :unwanted
  repair.run_all(footage)
  expect repair.jobs_for("x") == [:collect(parity.id)]
  expect repair.release("x", parity.id) == parity
  expect repair.release("y", parity.id) fails :unwanted

  for at in [cell("1.p"), cell("1.1")] {
    expect not repair.is_finished()
    expect not repair.note_stored("old", footage.block(at).id)
    expect repair.note_stored(repair.assignments[at], footage.block(at).id)
  }

  expect repair.is_finished()
}

test "a block that's stale, damaged or unasked for isn't kept" {
  footage = Footage(square)
  var repair = planned("1.p")
  expect repair.receive("old", Footage(square, 0).block(cell("1.1"))) fails :generation
  expect repair.receive("old", footage.block(cell("2.2"))) fails :unwanted
  expect repair.receive("x", footage.block(cell("1.1"))) fails :unwanted
  expect not repair.receive("old", Block(footage.block(cell("1.1")).id, copy "rotten!!".bytes))
  expect repair.in_hand.is_empty() and repair.read_names() == "1.1 1.2"
}

test "a block with nowhere to go is rebuilt only if another needs it" {
  only_parity_fits = planned("1.p 1.1", spares("2.1", "2.1"))
  expect only_parity_fits.unplaced == [cell("1.1")] and only_parity_fits.steps.size == 2

  only_footage_fits = planned("1.p 1.1", spares("2.p", "2.p"))
  expect only_footage_fits.unplaced == [cell("1.p")] and only_footage_fits.read_names() == "p.1 2.1"
}

test "a block in hand outlives its drive" {
  footage = Footage(square)
  var repair = planned("1.p 1.1")
  expect repair.receive("old", footage.block(cell("p.1")))
  repair.replan(after_losing("p.1 1.p 1.1"), spares())
  expect repair.unrecoverable.is_empty() and repair.read_names() == "1.2 2.1"
  expect repair.jobs_for("x") == [:collect(footage.block(cell("p.1")).id)]
}

test "a repair whose plan has grown takes in nothing until it's allowed, but hands over what's ready" {
  footage = Footage(square)
  var repair = planned("1.p")
  repair.run_all(footage)
  repair.replan(after_losing("1.p 2.1"), spares())
  expect repair.jobs_for("old").is_empty()
  expect repair.receive("old", footage.block(cell("p.1"))) fails :unwanted
  expect repair.release("x", footage.block(cell("1.p")).id) == footage.block(cell("1.p"))

  repair.give_turn()
  expect repair.jobs_for("old") == [:read(footage.block(cell("p.1")).id)]
}

test "a step that ends while its repair waits for memory is done again later" {
  footage = Footage(square)
  var repair = planned("1.p")
  for at in repair.reads.keys() { expect repair.receive("old", footage.block(at)) }
  work = repair.next_work() else panic("there should be work")
  block = work.run() else panic("the parity is right")

  repair.replan(after_losing("1.p 2.1"), spares())
  repair.accept(block)
  expect repair.bytes_in_hand() == 16 and repair.next_work() is none

  repair.give_turn()
  repair.run_all(footage)
  expect repair.release("x", block.id) == block
}

test "a block isn't dropped on the word of a line that has since been found to be wrong" {
  var repair = planned("1.1")
  repair.evidence.note_sound(copy repair.steps[0])
  repair.run_all(Footage(square))
  (wrong, kept) = each(("p.1", ""), ("1.p", "1.1"))
  survey = Survey { ..after_losing("1.1"), wrong: planner.lines_of([cell(wrong)]) }
  repair.replan(survey, Map())
  expect repair.cells_in_hand().map(at => at.name()).join(" ") == kept
}

// ## Turns

// 1.1 is to be rebuilt.
fn at_stage(stage: Stage) -> Repair {
  var repair = planned("1.1")
  match stage {
    :active => {}
    :idle => repair.set_aside()
    :sent_back => repair.send_back()
  }

  expect repair.stage == stage
  repair
}

test "a repair forgets that it was let down only when it becomes active or is sent back" {
  stage = each(Stage.all)
  var repair = at_stage(stage)
  repair.note_let_down()
  match each("give_turn", "set_aside", "send_back") {
    "give_turn" => {
      repair.give_turn()
      expect repair.stage is :active and repair.was_let_down == (stage is :active)
    }
    "set_aside" => {
      repair.set_aside()
      expect repair.stage == if stage is :sent_back { :sent_back } else { :idle }
      expect repair.was_let_down
    }
    else => {
      repair.send_back()
      expect repair.stage is :sent_back and not repair.was_let_down
    }
  }
}

test "a repair that needs no memory takes no place when its turn comes" {
  var repair = at_stage(each(:idle, :sent_back))
  repair.replan(after_losing("1.1"), Map())
  repair.note_let_down()
  repair.give_turn()
  expect repair.stage is :idle and repair.was_let_down
}
