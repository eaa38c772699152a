// Chooses a drive for each of one grid's replacements.
import ./layout { Cell }
import ./manifest { Name }

// A copy of one of the grid's blocks, from any generation. It's replaceable if a rebuilt copy of
// the same cell may go on its drive.
pub data Holding { cell: Cell, is_replaceable: Bool }

// A drive that could take replacements.
pub data Candidate {
  room: Size,  // in blocks
  holdings: List<Holding>,
  taken: List<Cell> = [],  // the replacements that it has collected, which need no more room
}

type Placement { candidates: Map<Name, Candidate>, assignments: Map<Cell, Name> = Map() }
  claim is_spread_out(@assignments, @candidates)

// No drive is assigned a block if it holds another from that row or column, or is to get one.
pub spec fn is_spread_out(assignments: Map<Cell, Name>, candidates: Map<Name, Candidate>) -> Bool {
  every cell, drive in assignments {
    candidates.get(drive) is some(candidate)
      and every held in candidate.holdings { held.cell == cell or are_apart(held.cell, cell) }
      and every other, other_drive in assignments {
        other == cell or other_drive != drive or are_apart(other, cell)
      }
  }
}

pub spec fn are_apart(a: Cell, b: Cell) -> Bool { a.row != b.row and a.column != b.column }

// Leaves out a cell if no drive can be found for it. The `earlier` assignments are kept if they're
// still allowed and aren't in the way, as their drives may be about to collect them.
pub fn place(
  cells: [Cell],
  candidates: Map<Name, Candidate>,
  earlier: Map<Cell, Name> = Map(),
) -> Map<Cell, Name> {
  // **Placement.** Losing one drive mustn't cost a row or a column two blocks.
  claim is_spread_out(result, candidates)

  var placement = Placement { candidates }
  for cell in cells {
    if earlier.get(cell) is some(drive) { _ = placement.assign(cell, drive) }
  }

  for cell in cells {
    var moved = Set<Cell>()
    if not placement.assignments.has(cell) { _ = placement.find_drive(cell, edit moved) }
  }

  placement.assignments
}

// Assigns the cell to the drive with the least of this grid, and then the most room. If no drive
// will do, it tries moving other replacements out of the way. Returns false if nothing changed.
fn Placement.find_drive(edit self, cell: Cell, edit moved: Set<Cell>) -> Bool {
  claim identical(@candidates, old @candidates)

  moved.add(cell)
  allowed = @candidates.keys().filter(drive => @allows(cell, drive))
  if allowed.min_by(drive => (@load(drive), -@candidates[drive].room)) is some(best) {
    return @assign(cell, best)
  }

  for other, drive in copy @assignments {
    if moved.has(other) { continue }
    @assignments.swap_remove(other)
    if @assign(cell, drive) {
      // allow(may-not-terminate): each call adds a cell to `moved`, and none is moved twice.
      if @find_drive(other, edit moved) { return true }
      @assignments.swap_remove(cell)
    }

    if not @assign(other, drive) { panic("a failed move leaves everything where it was") }
  }

  false
}

fn Placement.assign(edit self, cell: Cell, drive: Name) -> Bool {
  if not @allows(cell, drive) { return false }
  @assignments[cell] = drive
  true
}

fn Placement.allows(self, cell: Cell, drive: Name) -> Bool {
  candidate = @candidates.get(drive) else return false
  candidate.holdings.all(held => held.leaves_room_for(cell))
    and (candidate.taken.has(cell) or room_needed(@assignments, drive, candidate) < candidate.room)
    and @assignments.all((other, holder) => holder != drive or not other.shares_line_with(cell))
}

pub fn Holding.leaves_room_for(self, cell: Cell) -> Bool {
  if @cell == cell { @is_replaceable } else { not @cell.shares_line_with(cell) }
}

fn room_needed(assignments: Map<Cell, Name>, drive: Name, candidate: Candidate) -> Int {
  assignments.count((cell, holder) => holder == drive and not candidate.taken.has(cell))
}

fn Placement.load(self, drive: Name) -> Int {
  @candidates[drive].holdings.size + @assignments.count((_, holder) => holder == drive)
}
