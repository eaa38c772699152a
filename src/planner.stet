// Plans a chain of repairs. It knows only the grid's geometry, and nothing of drives or bytes.
//
// A *line* is a row or a column with its parity block, and the exclusive-or of a line is zero. So a
// line with one block missing gives that block back, which may leave only one missing in another.
// When no line is in that state, several may still add up to something with one block missing.
import ./layout { Cell, max_side, Shape }

part proofs/planner

// A set of lines. Bit r is row r, and bit `max_side + c` is column c.
pub type Lines = u64

// The target is the exclusive-or of the sources, by the parity of these lines.
pub data Step { target: Cell, sources: List<Cell>, lines: Lines }

pub data Plan { steps: List<Step>, unrecoverable: List<Cell> }

// Plans the repair of the `missing` cells. Blocks that are `in_hand` cost nothing to read, and no
// step relies on a set of lines that has been `refuted` by giving a wrong block. Nor does one use
// any of the `wrong` lines, which a scrub has added up, even together with others.
//
// The `last_resorts` are surviving cells, each with the number of times that it hasn't been sent.
// They're treated as missing until there's no other way forward, so there may be steps for them
// that nothing needs. Those that have failed least are let in first, so each way gets its turn.
pub fn plan(
  shape: Shape,
  missing: [Cell],
  in_hand: [Cell] = [],
  refuted: [Lines] = [],
  last_resorts: Map<Cell, Int> = Map(),
  wrong: Lines = 0,
) -> Plan {
  // No step needs a missing block, unless an earlier step has rebuilt it.
  claim is_in_order(result.steps, missing)

  // A step's target and sources are just the blocks that are left when its lines are added up.
  claim every step in result.steps { is_sum_of_lines(step, shape) }

  // No step uses a wrong line.
  claim every step in result.steps { (step.lines & wrong) == 0 }

  // No missing block is forgotten, and none is both planned and given up on.
  claim every cell in missing {
    is_rebuilt(result.steps, cell) != result.unrecoverable.has(cell)
  }

  // **Nothing recoverable is given up.** If any set of lines would give one of the blocks that are
  // left, then it includes a set whose parity is known to be wrong.
  claim is_hopeless(result.unrecoverable, refuted, wrong)

  // Only a missing block is named as unrecoverable.
  claim every cell in result.unrecoverable { missing.has(cell) }

  cells = shape.cells()
  var steps = List<Step>(), left = copy missing, paid_for = Set.of(in_hand)
  var avoided = last_resorts.keys().filter(cell => not paid_for.has(cell))
  while not left.is_empty() {
    invariant every cell in missing { is_rebuilt(steps, cell) != left.has(cell) }

    step = best_step(cells, copy left + copy avoided, avoided, paid_for, refuted, wrong) else {
      fewest = avoided.map(cell => last_resorts[cell]).min() else break
      avoided.retain(cell => last_resorts[cell] > fewest)
      continue
    }

    left.retain(cell => cell != step.target)
    avoided.retain(cell => cell != step.target)
    paid_for.extend(step.sources)
    paid_for.add(step.target)
    steps.push(step)
  }

  Plan { steps, unrecoverable: left }
}

// Leaves out the steps that none of the goals depends on.
pub fn steps_toward(goals: [Cell], steps: [Step]) -> List<Step> {
  var needed = Set.of(goals)
  for step in reverse steps {
    if needed.has(step.target) { needed.extend(step.sources) }
  }

  steps.filter(step => needed.has(step.target))
}

spec fn is_sum_of_lines(step: Step, shape: Shape) -> Bool {
  is_in_sum(step.target, step.lines) and every cell: Cell {
    step.sources.has(cell)
      == (shape.has(cell) and cell != step.target and is_in_sum(cell, step.lines))
  }
}

spec fn is_rebuilt(steps: [Step], cell: Cell) -> Bool {
  any step in steps { step.target == cell }
}

spec fn is_in_order(steps: [Step], missing: [Cell]) -> Bool {
  every i, step in steps {
    every source in step.sources { not missing.has(source) or is_rebuilt(steps[..i], source) }
  }
}

pub spec fn is_hopeless(lost: [Cell], refuted: [Lines], wrong: Lines) -> Bool {
  every target in lost {
    every lines: Lines {
      if would_give(lines, target, lost) {
        (lines & wrong) != 0 or any tried in refuted { includes(lines, tried) }
      }
    }
  }
}

// The target is the only lost block in the sum of these lines.
spec fn would_give(lines: Lines, target: Cell, lost: [Cell]) -> Bool {
  is_in_sum(target, lines) and every cell in lost { cell == target or not is_in_sum(cell, lines) }
}

// The cell is in just one of the lines, so it doesn't cancel out.
spec fn is_in_sum(cell: Cell, lines: Lines) -> Bool {
  (cell.row != 0 and has_bit(lines, cell.row))
    != (cell.column != 0 and has_bit(lines, max_side + cell.column))
}

spec fn has_bit(lines: Lines, bit: Int) -> Bool { 0 <= bit < 64 and ((lines >> bit) & 1) == 1 }

spec fn includes(lines: Lines, part: Lines) -> Bool { (lines & part) == part }

// A block that has only one way to be rebuilt goes first. Its reads can't be avoided, and knowing
// them shows whether a row or a column is cheaper for a block that has the choice. Those of the
// missing blocks that are only `avoided` go last, as they may not be needed.
fn best_step(
  cells: [Cell],
  missing: [Cell],
  avoided: [Cell],
  paid_for: Set<Cell>,
  refuted: [Lines],
  wrong: Lines,
) -> Step? {
  claim if result is some(step) { (step.lines & wrong) == 0 }
  claim if result is some(step) { step.sources.all(source => not missing.has(source)) }
  claim if result is some(step) {
    is_in_sum(step.target, step.lines) and every cell: Cell {
      step.sources.has(cell)
        == (cells.has(cell) and cell != step.target and is_in_sum(cell, step.lines))
    }
  }

  claim if result is none { is_hopeless(missing, refuted, wrong) }

  var choices = single_lines(missing).filter(choice => is_trusted(choice.lines, refuted, wrong))
  if choices.is_empty() {
    choices =
      combined_lines(cells, missing).filter(choice => is_trusted(choice.lines, refuted, wrong))
  }

  best = try choices.min_by(
    choice => (
      avoided.has(choice.target),
      choices.count(other => other.target == choice.target),
      cells.count(cell => is_source(cell, choice) and not paid_for.has(cell)),
    )
  )

  Step {
    target: best.target,
    sources: cells.filter(cell => is_source(cell, best)),
    lines: best.lines,
  }
}

fn is_trusted(lines: Lines, refuted: [Lines], wrong: Lines) -> Bool {
  (lines & wrong) == 0 and not refuted.has(lines)
}

// A way to rebuild the target.
data Choice { target: Cell, lines: Lines }

fn single_lines(missing: [Cell]) -> List<Choice> {
  claim every choice in result { is_ready(choice, missing) }

  var choices = List<Choice>()
  for target in missing {
    for lines in [row_of(target), column_of(target)] {
      choice = Choice { target, lines }
      if is_ready(choice, missing) { choices.push(choice) }
    }
  }

  choices
}

// Think of each missing block as a link between its row and its column. If the target is the only
// link between two groups of lines, then adding up either group cancels every other missing block.
fn combined_lines(cells: [Cell], missing: [Cell]) -> List<Choice> {
  claim every choice in result { is_ready(choice, missing) }
  claim every target in missing { has_every_way(result, target, missing) }

  var all_lines = no_line, choices = List<Choice>()
  for cell in cells { all_lines |= row_of(cell) | column_of(cell) }

  for target in missing { choices.append(choices_for(target, missing, all_lines)) }

  choices
}

fn choices_for(target: Cell, missing: [Cell], all_lines: Lines) -> List<Choice> {
  claim every choice in result { is_ready(choice, missing) }
  claim has_every_way(result, target, missing)

  proof each_way_separates(target, missing)
  row_side = linked_lines(row_of(target), target, missing) else return []
  column_side = linked_lines(column_of(target), target, missing) else return []

  // The lines outside a group add up to the same as it does.
  choices = [row_side, column_side].map(group => {
    Choice { target, lines: if (group & no_line) == 0 { group } else { all_lines & ~group } }
  })

  proof one_side_will_do(row_side, column_side, target, missing)
  choices.filter(choice => is_ready(choice, missing))
}

// Returns the lines that missing blocks other than the target link to `start`, or none if they link
// the target's row to its column.
fn linked_lines(start: Lines, target: Cell, missing: [Cell]) -> Lines? {
  claim if result is some(group) { is_least_group(group, start, target, missing) }
  claim if result is none {
    every side: Lines {
      not (separates(side, target, missing) and includes(side, start))
    }
  }

  both_sides = row_of(target) | column_of(target)
  var group = start
  loop {
    invariant is_forced(group, start, target, missing) and includes(group, start)

    before = group
    for done, cell in missing {
      invariant is_forced(group, start, target, missing) and includes(group, before)
      invariant if group == before { is_closed(group, target, missing[..done]) }

      link = row_of(cell) | column_of(cell)
      proof link_is_forced(cell, group, start, target, missing)
      proof left_over_adds_a_line(cell, group, before)
      if cell != target and (group & link) != 0 { group |= link }
      proof no_side_has_both(target, group)
      if (group & both_sides) == both_sides { return none }
    }

    if group == before { return group }
  }
}

fn is_ready(choice: Choice, missing: [Cell]) -> Bool {
  claim result
    == ((choice.lines & no_line) == 0 and would_give(choice.lines, choice.target, missing))

  (choice.lines & no_line) == 0
    and is_left_over(choice.target, choice.lines)
    and missing.all(cell => not is_source(cell, choice))
}

fn is_source(cell: Cell, choice: Choice) -> Bool {
  is_left_over(cell, choice.lines) and cell != choice.target
}

// A block that's in two of the lines cancels out.
fn is_left_over(cell: Cell, lines: Lines) -> Bool {
  claim if (lines & no_line) == 0 { result == is_in_sum(cell, lines) }

  is_in_row = (row_of(cell) & lines) != 0
  is_in_column = (column_of(cell) & lines) != 0
  is_in_row != is_in_column
}

// A row's parity is in no column, and a column's is in no row. This stands in for the line that
// they lack, and is never part of a step.
const no_line: Lines = 1

// Returns the lines that these blocks are the parity of.
pub fn lines_of(parities: [Cell]) -> Lines {
  var lines: Lines = 0
  for parity in parities { lines |= row_of(parity) | column_of(parity) }
  lines & ~no_line
}

fn row_of(cell: Cell) -> Lines {
  if cell.row == 0 { no_line } else { u64(1) << cell.row }
}

fn column_of(cell: Cell) -> Lines {
  if cell.column == 0 { no_line } else { u64(1) << (max_side + cell.column) }
}
