import random
import ./algebra
import ./footage { cell, cells, Footage }

fn describe(plan: Plan) -> List<Text> {
  plan.steps.map(step => "{step.target.name()} = {step.sources.map(at => at.name()).join(" ")}")
}

fn read_count(plan: Plan, missing: [Cell]) -> Int {
  Set.of(plan.steps.flat_map(step => step.sources)).count(at => not missing.has(at))
}

const wide: Shape = Shape { rows: 2, columns: 3 }

test "one lost block is rebuilt from its shorter line" {
  expect describe(plan(wide, cells("1.2"))) == ["1.2 = p.2 2.2"]
  expect describe(plan(wide, cells("1.p"))) == ["1.p = 1.1 1.2 1.3"]
}

test "a rebuilt block feeds the next repair" {
  expect describe(plan(wide, cells("1.p 1.1"))) == ["1.1 = p.1 2.1", "1.p = 1.1 1.2 1.3"]
}

test "blocks that are in hand make their line the cheaper one" {
  expect describe(plan(wide, cells("1.2"), cells("1.1 1.3"))) == ["1.2 = 1.p 1.1 1.3"]
}

test "a refuted line is avoided" {
  column = plan(wide, cells("1.2")).steps[0].lines
  by_row = plan(wide, cells("1.2"), refuted: [column])
  expect describe(by_row) == ["1.2 = 1.p 1.1 1.3"]
  expect plan(wide, cells("1.2"), refuted: [column, by_row.steps[0].lines]).unrecoverable
    == cells("1.2")
}

test "a rectangle, or a block with both its parities, is named as unrecoverable" {
  hopeless = cells(each("1.1 1.2 2.1 2.2", "p.1 1.p 1.1"))
  result = plan(wide, hopeless + cells("2.3"))
  expect result.unrecoverable == hopeless
  expect describe(result) == ["2.3 = p.3 1.3"]
}

test "a row's parity is rebuilt from the other parities when its row is beyond repair" {
  result = plan(wide, cells("1.p 1.1 1.2 2.1 2.2"))
  expect describe(result) == ["1.p = p.1 p.2 p.3 2.p"]
}

test "a block between two hopeless groups is rebuilt from several lines together" {
  result = plan(Shape { rows: 3, columns: 3 }, cells("p.1 1.p 1.1 1.2 2.2 2.3 3.2 3.3"))
  expect result.steps.map(step => step.target) == cells("1.2")
}

test "the largest grid's lost diagonal takes 192 reads, where rows alone would take 256" {
  diagonal = List.filled_by(16, i => cell("{i + 1}.{i + 1}"))
  expect read_count(plan(Shape { rows: 16, columns: 16 }, diagonal), diagonal) == 192
}

// ## Every loss in a small grid

fn losses(shape: Shape, pattern: Int) -> List<Cell> {
  var lost = List<Cell>()
  for i, at in shape.cells() {
    if ((pattern >> i) & 1) == 1 { lost.push(at) }
  }

  lost
}

fn expect_right_bytes(footage: Footage, plan: Plan) {
  for step in plan.steps {
    for i, byte in footage.blocks[step.target] {
      var sum = u8(0)
      for source in step.sources { sum ^= footage.blocks[source][i] }
      expect sum == byte
    }
  }
}

// Tries every chain of rows and columns. Returns none if no chain rebuilds everything.
fn fewest_reads(shape: Shape, lost: [Cell], left: [Cell], reads: Set<Cell>) -> Int? {
  if left.is_empty() { return reads.size }
  all = shape.cells()
  rows = List.filled_by(shape.rows, i => all.filter(at => at.row == i + 1))
  columns = List.filled_by(shape.columns, i => all.filter(at => at.column == i + 1))
  ready = (rows + columns).filter(line => line.count(at => left.has(at)) == 1)
  counts = ready.filter_map(
    line => fewest_reads(
      shape,
      lost,
      left.filter(at => not line.has(at)),
      reads.union(Set.of(line.filter(at => not lost.has(at)))),
    )
  )
  counts.min()
}

test "no chain of rows and columns reads less than the plan, and its steps give the right bytes" {
  set_time_limit(120s)
  (rows, columns) = each((1, 1), (1, 4), (2, 3), (3, 2), (3, 3))
  footage = Footage(Shape { rows, columns })
  for pattern in 0..1 << footage.shape.cell_count() {
    lost = losses(footage.shape, pattern)
    result = plan(footage.shape, lost)
    expect_right_bytes(footage, result)
    if lost.size <= 5 and fewest_reads(footage.shape, lost, lost, Set()) is some(fewest) {
      expect result.unrecoverable.is_empty() and read_count(result, lost) == fewest
    }
  }
}

// Returns each way that blocks could differ with all the parity still right, as a bit for each
// cell.
fn invisible_changes(shape: Shape) -> List<Int> {
  all = shape.cells()
  List.filled_by(1 << all.size, pattern => pattern).filter(pattern => {
    changed = losses(shape, pattern)
    changed.all(at => {
      (at.row == 0 or changed.count(other => other.row == at.row) % 2 == 0)
        and (at.column == 0 or changed.count(other => other.column == at.column) % 2 == 0)
    })
  })
}

test "a block is unrecoverable only if the surviving blocks can't tell what it held" {
  set_time_limit(120s)
  (rows, columns) = each((1, 1), (4, 1), (2, 3), (3, 3))
  shape = Shape { rows, columns }
  changes = invisible_changes(shape)
  for pattern in 0..1 << shape.cell_count() {
    var unknowable = 0
    for change in changes {
      if (change & pattern) == change { unknowable |= change }
    }

    expect plan(shape, losses(shape, pattern)).unrecoverable == losses(shape, unknowable)
  }
}

test "steps give the right bytes in grids of any size" (shape: Shape, picks: List<u16>) {
  all = shape.cells()
  lost = Set.of(picks.map(pick => all[Int(pick) % all.size])).keys()
  expect_right_bytes(Footage(shape), plan(shape, lost))
}

// ## Last resorts

test "of two ways that need a last resort, the one that has failed less is taken" {
  var counts = Map.of(cells("1.p p.2 2.p p.1 p.3"), at => (at, 1))
  (worse, sources) = each(("1.p", "p.2 2.2"), ("p.2", "1.p 1.1 1.3"))
  counts.increment(cell(worse))
  expect describe(plan(wide, cells("1.2"), last_resorts: counts)).has("1.2 = {sources}")
}

test "a block depends on a last resort only if it has to, and none is given up for one" {
  set_time_limit(120s)
  footage = Footage(Shape { rows: 2, columns: 2 })
  for lost_pattern in 0..1 << 8 {
    for stuck_pattern in 0..1 << 8 {
      if (lost_pattern & stuck_pattern) != 0 { continue }
      lost = losses(footage.shape, lost_pattern)
      stuck = losses(footage.shape, stuck_pattern)
      result = plan(footage.shape, lost, last_resorts: Map.of(stuck, at => (at, 1 + at.row)))
      expect_right_bytes(footage, result)
      expect result.unrecoverable == algebra.undetermined(footage.shape, lost)

      var out_of_reach = lost + stuck
      for step in result.steps {
        if step.sources.any(at => out_of_reach.has(at)) { continue }
        out_of_reach.retain(at => at != step.target)
      }

      expect out_of_reach.filter(at => lost.has(at))
        == algebra.undetermined(footage.shape, lost + stuck).filter(at => lost.has(at))
    }
  }
}

// ## Wrong parity, and large grids

fn sum_of(footage: Footage, sources: [Cell]) -> u64 {
  var sum = u64(0)
  for at in sources {
    sum ^= footage.blocks[at].be64(0) else panic("a block has eight bytes")
  }

  sum
}

// Follows the plan as a repair does, and plans again whenever a step gives the wrong bytes.
fn given_up(footage: Footage, lost: [Cell]) -> List<Cell> {
  var left = copy lost, refuted = List<Lines>()
  loop {
    result = plan(footage.shape, left, refuted: refuted)
    failed = result.steps.find_where(step => sum_of(footage, step.sources + [step.target]) != 0)
      else return result.unrecoverable
    left.retain(at => result.steps[..failed].all(step => step.target != at))
    expect not refuted.has(result.steps[failed].lines)
    refuted.push(result.steps[failed].lines)
  }
}

fn parities(shape: Shape) -> List<Cell> {
  shape.cells().filter(at => at.row == 0 or at.column == 0)
}

fn with_mistakes(shape: Shape, wrong: [Cell]) -> Footage {
  var footage = Footage(shape)
  for at in wrong { footage.spoil(at) }
  footage
}

test "whichever parities are wrong in a small grid, the others bring back all that they can" {
  set_time_limit(120s)
  wrong = parities(wide).filter(_ => each(false, true))
  footage = with_mistakes(wide, wrong)
  for pattern in 0..1 << wide.cell_count() {
    lost = losses(wide, pattern)
    expect given_up(footage, lost) == algebra.undetermined(wide, lost, wrong)
  }
}

test "parity that's known to be wrong is never read, and the rest brings back all that it can" {
  set_time_limit(120s)
  wrong = parities(wide).filter(_ => each(false, true))
  footage = with_mistakes(wide, wrong)
  for pattern in 0..1 << wide.cell_count() {
    lost = losses(wide, pattern)
    result = plan(wide, lost, wrong: lines_of(wrong))
    expect_right_bytes(footage, result)
    expect not result.steps.any(step => step.sources.any(at => wrong.has(at)))
    expect result.unrecoverable == algebra.undetermined(wide, lost, wrong)
  }
}

test "in grids of any size, only what the sound parity can't determine is given up" (
  drawn: Shape,
  seed: u64,
) {
  set_time_limit(120s)
  var rng = random.new(seed)
  for shape in [drawn, Shape { rows: 16, columns: 16 }] {
    // With about as many losses as lines, there are both long chains and hopeless groups.
    var lost = shape.cells(), wrong = parities(shape)
    rng.shuffle(edit lost)
    lost.truncate(wrong.size / 2 + rng.below(wrong.size + 1))
    rng.shuffle(edit wrong)
    wrong.truncate(rng.below(5))

    expect given_up(Footage(shape), lost) == algebra.undetermined(shape, lost)
    expect given_up(with_mistakes(shape, wrong), lost) == algebra.undetermined(shape, lost, wrong)
    expect plan(shape, lost, wrong: lines_of(wrong)).unrecoverable
      == algebra.undetermined(shape, lost, wrong)
  }
}

// Returns the blocks that are left over in each sum of lines whose bytes really do come to zero.
fn true_sums(footage: Footage) -> List<List<Cell>> {
  shape = footage.shape
  sums = List.filled_by(1 << (shape.rows + shape.columns), chosen => shape.cells().filter(at => {
    (at.row != 0 and ((chosen >> (at.row - 1)) & 1) == 1)
      != (at.column != 0 and ((chosen >> (shape.rows + at.column - 1)) & 1) == 1)
  }))

  sums.filter(sum => sum_of(footage, sum) == 0)
}

// Its row and its column are both wrong, but their sum is right.
test "if one block changed after its parity was made, no sum of lines does better than the plan" {
  set_time_limit(120s)
  footage = with_mistakes(wide, cells(each("1.1", "1.3", "2.2")))
  sums = true_sums(footage)
  for pattern in 0..1 << wide.cell_count() {
    left = given_up(footage, losses(wide, pattern))
    expect sums.all(sum => sum.count(at => left.has(at)) != 1)
  }
}

// Rule 4 in NOTES.md counts only on parity that's right.
test "if two blocks changed, the plan doesn't search for wrong lines that cancel out" {
  footage = with_mistakes(wide, cells("1.2 2.1"))
  expect sum_of(footage, cells("1.1")) == sum_of(footage, cells("1.p 1.3 p.2 2.2"))
  expect given_up(footage, cells("1.1")) == cells("1.1")
}
