// Plans a chain of repairs. It knows only the grid's geometry, and nothing of drives or bytes.
//
// A *line* is a row or a column with its parity block, and the exclusive-or of a line is zero. So a
// line with one block missing gives that block back, which may leave only one missing in another.
// When no line is in that state, several may still add up to something with one block missing.
import ./layout { Cell, max_side, Shape }

// A set of lines. Bit r is row r, and bit `max_side + c` is column c.
pub type Lines = u64

// The target is the exclusive-or of the sources, by the parity of these lines.
pub data Step { target: Cell, sources: List<Cell>, lines: Lines }

pub data Plan { steps: List<Step>, unrecoverable: List<Cell> }

// Plans the repair of the `missing` cells. Blocks that are `in_hand` cost nothing to read, and no
// step relies on a set of lines that has been `refuted` by giving a wrong block.
pub fn plan(shape: Shape, missing: [Cell], in_hand: [Cell] = [], refuted: [Lines] = []) -> Plan {
  // No step needs a missing block, unless an earlier step has rebuilt it.
  claim is_in_order(result.steps, missing)

  // No missing block is forgotten, and none is both planned and given up on.
  claim every cell in missing {
    is_rebuilt(result.steps, cell) != result.unrecoverable.has(cell)
  }

  cells = shape.cells()
  var steps = List<Step>(), left = copy missing, paid_for = Set.of(in_hand)
  loop {
    invariant every cell in missing { is_rebuilt(steps, cell) != left.has(cell) }

    step = best_step(cells, left, paid_for, refuted) else break
    left.retain(cell => cell != step.target)
    paid_for.extend(step.sources)
    paid_for.add(step.target)
    steps.push(step)
  }

  Plan { steps, unrecoverable: left }
}

spec fn is_rebuilt(steps: [Step], cell: Cell) -> Bool {
  any step in steps { step.target == cell }
}

spec fn is_in_order(steps: [Step], missing: [Cell]) -> Bool {
  every i, step in steps {
    every source in step.sources { not missing.has(source) or is_rebuilt(steps[..i], source) }
  }
}

// A block that has only one way to be rebuilt goes first. Its reads can't be avoided, and knowing
// them shows whether a row or a column is cheaper for a block that has the choice.
fn best_step(cells: [Cell], missing: [Cell], paid_for: Set<Cell>, refuted: [Lines]) -> Step? {
  claim if result is some(step) { step.sources.all(source => not missing.has(source)) }

  var choices = single_lines(missing).filter(choice => not refuted.has(choice.lines))
  if choices.is_empty() {
    choices = combined_lines(cells, missing).filter(choice => not refuted.has(choice.lines))
  }

  best = try choices.min_by(
    choice => (
      choices.count(other => other.target == choice.target),
      cells.count(cell => is_source(cell, choice) and not paid_for.has(cell)),
    )
  )

  Step {
    target: best.target,
    sources: cells.filter(cell => is_source(cell, best)),
    lines: best.lines,
  }
}

// A way to rebuild the target.
data Choice { target: Cell, lines: Lines }

fn single_lines(missing: [Cell]) -> List<Choice> {
  claim every choice in result { is_ready(choice, missing) }

  var choices = List<Choice>()
  for target in missing {
    for lines in [row_of(target), column_of(target)] {
      choice = Choice { target, lines }
      if lines != no_line and is_ready(choice, missing) { choices.push(choice) }
    }
  }

  choices
}

// Think of each missing block as a link between its row and its column. If the target is the only
// link between two groups of lines, then adding up either group cancels every other missing block.
fn combined_lines(cells: [Cell], missing: [Cell]) -> List<Choice> {
  claim every choice in result { is_ready(choice, missing) }

  var all_lines = no_line, choices = List<Choice>()
  for cell in cells { all_lines |= row_of(cell) | column_of(cell) }

  for target in missing {
    for start in [row_of(target), column_of(target)] {
      group = linked_lines(start, target, missing) else break

      // The lines outside a group add up to the same as it does.
      lines = if (group & no_line) == 0 { group } else { all_lines & ~group }
      choice = Choice { target, lines }
      if is_ready(choice, missing) { choices.push(choice) }
    }
  }

  choices
}

// Returns the lines that missing blocks other than the target link to `start`, or none if they link
// the target's row to its column.
fn linked_lines(start: Lines, target: Cell, missing: [Cell]) -> Lines? {
  both_sides = row_of(target) | column_of(target)
  var group = start
  loop {
    before = group
    for cell in missing {
      link = row_of(cell) | column_of(cell)
      if cell != target and (group & link) != 0 { group |= link }
      if (group & both_sides) == both_sides { return none }
    }

    if group == before { return group }
  }
}

fn is_ready(choice: Choice, missing: [Cell]) -> Bool {
  missing.all(cell => not is_source(cell, choice))
}

// A block that's in two of the lines cancels out.
fn is_source(cell: Cell, choice: Choice) -> Bool {
  is_in_row = (row_of(cell) & choice.lines) != 0
  is_in_column = (column_of(cell) & choice.lines) != 0
  is_in_row != is_in_column and cell != choice.target
}

// A row's parity is in no column, and a column's is in no row. This stands in for the line that
// they lack, and is never part of a step.
const no_line: Lines = 1

fn row_of(cell: Cell) -> Lines {
  if cell.row == 0 { no_line } else { u64(1) << cell.row }
}

fn column_of(cell: Cell) -> Lines {
  if cell.column == 0 { no_line } else { u64(1) << (max_side + cell.column) }
}
