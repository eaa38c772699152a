// Chooses a drive for each of one grid's replacements. There's a function for each rule, and each
// leaves what it doesn't settle to the next: `place_suspects_last`, which a repair calls, then
// `place_successors_first`, and then `place_saving_spares`.
import ./layout { Cell }
import ./manifest { Name }

// A copy of one of the grid's blocks, from any generation. It's replaceable if a rebuilt copy of
// the same cell may go on its drive. One that `seems_gone` only bars its neighbors.
pub data Holding { cell: Cell, is_replaceable: Bool, seems_gone: Bool = false }

// A drive that could take replacements, or that shows how the grid is laid out.
pub data Candidate {
  room: Size,  // in blocks
  holdings: List<Holding>,
  taken: List<Cell> = [],  // the replacements that it has collected, which need no more room
  suspicion: Size = 0,     // how many times it has failed, if that makes it suspect
}

type Placement {
  candidates: Map<Name, Candidate>,
  assignments: Map<Cell, Name> = Map(),
  saves_blanks: Bool = true,  // A drive with nothing of the grid is the last choice.
}
  claim is_spread_out(@assignments, @candidates)
  claim is_within_room(@assignments, @candidates)

// ## Terms for the claims

// No drive is assigned a block if it holds another from that row or column, or is to get one.
pub spec fn is_spread_out(assignments: Map<Cell, Name>, candidates: Map<Name, Candidate>) -> Bool {
  every cell, drive in assignments {
    candidates.get(drive) is some(candidate)
      and holds_nothing_in_the_way(candidate, cell)
      and gets_no_neighbor(assignments, drive, cell)
  }
}

spec fn holds_nothing_in_the_way(candidate: Candidate, cell: Cell) -> Bool {
  every held in candidate.holdings {
    if held.cell == cell { held.is_replaceable } else { are_apart(held.cell, cell) }
  }
}

pub spec fn gets_no_neighbor(assignments: Map<Cell, Name>, drive: Name, cell: Cell) -> Bool {
  every other, other_drive in assignments {
    other == cell or other_drive != drive or are_apart(other, cell)
  }
}

pub spec fn are_apart(a: Cell, b: Cell) -> Bool { a.row != b.row and a.column != b.column }

spec fn room_left(assignments: Map<Cell, Name>, drive: Name, candidate: Candidate) -> Int {
  candidate.room - assignments.entry_list()
    .count(entry => entry.value == drive and not candidate.taken.has(entry.key))
}

pub spec fn is_within_room(assignments: Map<Cell, Name>, candidates: Map<Name, Candidate>) -> Bool {
  every drive, candidate in candidates { room_left(assignments, drive, candidate) >= 0 }
}

// No drive could take the cell on top of what it's been assigned.
pub spec fn has_nowhere_to_go(
  cell: Cell,
  assignments: Map<Cell, Name>,
  candidates: Map<Name, Candidate>,
) -> Bool {
  every drive, candidate in candidates { not could_take(assignments, drive, candidate, cell) }
}

spec fn could_take(
  assignments: Map<Cell, Name>,
  drive: Name,
  candidate: Candidate,
  cell: Cell,
) -> Bool {
  holds_nothing_in_the_way(candidate, cell)
    and gets_no_neighbor(assignments, drive, cell)
    and (candidate.taken.has(cell) or room_left(assignments, drive, candidate) > 0)
}

// A drive is assigned a cell that it hasn't taken only if no less suspect one could take it.
spec fn avoids_suspects(assignments: Map<Cell, Name>, candidates: Map<Name, Candidate>) -> Bool {
  every cell, drive in assignments {
    every other, rival in candidates {
      if candidates.get(drive) is some(chosen) and rival.suspicion < chosen.suspicion {
        chosen.taken.has(cell) or not could_take(assignments, other, rival, cell)
      }
    }
  }
}

spec fn has_no_suspects(candidates: Map<Name, Candidate>) -> Bool {
  every _, candidate in candidates { candidate.suspicion == 0 }
}

// ## Suspects

// Leaves out a cell if no drive can be found for it. The `earlier` assignments are kept if they're
// still allowed and aren't in the way, as their drives may be about to collect them.
//
// The drives that aren't suspect get what they can, and then the suspects get what's left in turn.
pub fn place_suspects_last(
  cells: [Cell],
  candidates: Map<Name, Candidate>,
  earlier: Map<Cell, Name> = Map(),
  successors: Map<Cell, Name> = Map(),
  in_hand: [Cell] = [],
) -> Map<Cell, Name> {
  // **Placement.** Losing one drive mustn't cost a row or a column two blocks.
  claim is_spread_out(result, candidates)

  // No drive is given more than it has room for.
  claim is_within_room(result, candidates)

  // A cell is left out only if no drive could take it as well. So none waits for its successor.
  claim every cell in cells {
    result.has(cell) or has_nowhere_to_go(cell, result, candidates)
  }

  // **Suspects.** That comes ahead of successors and earlier assignments.
  claim avoids_suspects(result, candidates)

  // **Successors.** While no drive is suspect, naming them never leaves more cells without a drive
  // than the `usual` answer, which is the one for when none is named.
  spec usual = place_saving_spares([], cells, candidates, earlier)
  claim if has_no_suspects(candidates) {
    cells.count(cell => result.has(cell)) >= cells.count(cell => usual.has(cell))
  }

  claim if has_no_suspects(candidates) and successors.is_empty() { result == usual }

  if candidates.all((_, it) => it.suspicion == 0) {
    return place_successors_first(cells, candidates, earlier, successors, in_hand)
  }

  // The proposal is pieced together from searches that each saw only some drives' room, and that
  // move cells about, so nothing is proved of it. This second pass takes it a cell at a time, moves
  // nothing, and overrules it if a less suspect drive may take the cell. The claims rest on that.
  proposed = propose_by_suspicion(cells, candidates, earlier, successors, in_hand)
  var placement = Placement { candidates }
  placement.assign_rest(proposed.keys() + cells, proposed)
  placement.assignments
}

// Offers what's left to each group of equally suspect drives in turn. A `Rank` alone wouldn't do,
// as successors, earlier assignments and moves all bypass it. The other drives are shown as full,
// and not left out, since what they hold and have taken still counts.
fn propose_by_suspicion(
  cells: [Cell],
  candidates: Map<Name, Candidate>,
  earlier: Map<Cell, Name>,
  successors: Map<Cell, Name>,
  in_hand: [Cell],
) -> Map<Cell, Name> {
  var proposed = Map<Cell, Name>()
  for suspicion in Set.of(candidates.map((_, it) => it.suspicion)).keys().sorted() {
    var equals = copy candidates
    for _, edit candidate in equals {
      if candidate.suspicion != suspicion { candidate.room = 0 }
    }

    left = cells.filter(cell => not proposed.has(cell))
    for cell, drive in place_successors_first(left, equals, earlier, successors, in_hand) {
      proposed[cell] = drive
    }
  }

  proposed
}

// ## Successors

// A cell that no drive has taken goes to its successor, if that may have it, unless fewer cells
// would get a drive then, or fewer of those `in_hand`.
fn place_successors_first(
  cells: [Cell],
  candidates: Map<Name, Candidate>,
  earlier: Map<Cell, Name>,
  successors: Map<Cell, Name>,
  in_hand: [Cell],
) -> Map<Cell, Name> {
  claim is_spread_out(result, candidates)
  claim is_within_room(result, candidates)
  claim every cell in cells {
    result.has(cell) or has_nowhere_to_go(cell, result, candidates)
  }

  spec usual = place_saving_spares([], cells, candidates, earlier)
  claim cells.count(cell => result.has(cell)) >= cells.count(cell => usual.has(cell))
  claim if successors.is_empty() { result == usual }

  // If a successor has room for only some, those that it was assigned keep it.
  wishes = cells
    .filter(cell => successors.has(cell) and not candidates.any((_, it) => it.taken.has(cell)))
    .sorted_by(cell => earlier.get(cell) != successors[cell])
    .map(cell => (cell, successors[cell]))
  with_all = place_saving_spares(wishes, cells, candidates, earlier)
  if wishes.is_empty() or cells.all(cell => with_all.has(cell)) { return with_all }

  var best = place_saving_spares([], cells, candidates, earlier)
  if places_as_many(with_all, best, cells, in_hand) { return with_all }

  var granted = List<(Cell, Name)>()
  for wish in wishes {
    granted.push(wish)
    trial = place_saving_spares(granted, cells, candidates, earlier)
    if places_as_many(trial, best, cells, in_hand) { best = trial } else { _ = granted.pop() }
  }

  best
}

fn places_as_many(a: Map<Cell, Name>, b: Map<Cell, Name>, cells: [Cell], in_hand: [Cell]) -> Bool {
  claim if result {
    cells.count(cell => a.has(cell)) >= cells.count(cell => b.has(cell))
  }

  cells.count(cell => a.has(cell)) >= cells.count(cell => b.has(cell))
    and in_hand.count(cell => a.has(cell)) >= in_hand.count(cell => b.has(cell))
}

// ## Spares

// Each wish is granted if it's allowed beside those before it, and then that cell isn't moved. The
// other cells keep their `earlier` drives if they can, and get a blank spare only if they have to.
// But a lone one prefers a blank spare, if the grid has one block to a drive.
fn place_saving_spares(
  wishes: [(Cell, Name)],
  cells: [Cell],
  candidates: Map<Name, Candidate>,
  earlier: Map<Cell, Name>,
) -> Map<Cell, Name> {
  claim is_spread_out(result, candidates)
  claim is_within_room(result, candidates)
  claim every cell in cells {
    result.has(cell) or has_nowhere_to_go(cell, result, candidates)
  }

  var placement = Placement { candidates }
  for (cell, drive) in wishes { _ = placement.assign(cell, drive) }
  fixed = Set.of(placement.assignments.keys())
  for cell in cells {
    if not fixed.has(cell) and earlier.get(cell) is some(drive) {
      _ = placement.assign(cell, drive)
    }
  }

  is_lone = cells.count(cell => not placement.assignments.has(cell)) == 1
  if is_lone and placement.has_one_block_to_a_drive() { placement.saves_blanks = false }

  for cell in cells {
    var moved = copy fixed
    if not placement.assignments.has(cell) { _ = placement.find_drive(cell, edit moved) }
  }

  // The moves for later cells may have cleared a drive for one that was passed over.
  placement.assign_rest(cells)
  placement.assignments
}

// ## One cell at a time

// Finds a drive for each cell that has none, without moving any other.
fn Placement.assign_rest(edit self, cells: [Cell], proposed: Map<Cell, Name> = Map()) {
  claim identical(@candidates, old @candidates)
  claim every cell in cells {
    @assignments.has(cell) or has_nowhere_to_go(cell, @assignments, @candidates)
  }

  claim if avoids_suspects(old @assignments, @candidates) {
    avoids_suspects(@assignments, @candidates)
  }

  for done, cell in cells {
    invariant identical(@candidates, old @candidates)
    invariant every seen in cells[..done] {
      @assignments.has(seen) or has_nowhere_to_go(seen, @assignments, @candidates)
    }

    invariant if avoids_suspects(old @assignments, @candidates) {
      avoids_suspects(@assignments, @candidates)
    }

    if not @assignments.has(cell) { _ = @assign_to_best(cell, proposed.get(cell)) }
  }
}

// Assigns the cell to a drive, moving other replacements out of the way if it has to. Returns false
// if nothing changed.
fn Placement.find_drive(edit self, cell: Cell, edit moved: Set<Cell>) -> Bool {
  claim identical(@candidates, old @candidates)

  moved.add(cell)
  if @assign_to_best(cell) { return true }

  for other, drive in copy @assignments {
    if moved.has(other) { continue }
    @assignments.swap_remove(other)
    if @assign(cell, drive) {
      // allow(may-not-terminate): each call adds a cell to `moved`, and none is moved twice.
      if @find_drive(other, edit moved) { return true }
      @assignments.swap_remove(cell)
    }

    if not @assign(other, drive) { panic("a failed move leaves everything where it was") }
  }

  false
}

// How well a drive suits a cell. The lowest is best, and each field breaks the last one's ties.
type Rank {
  // These two are for the second pass of `place_suspects_last`. Elsewhere nothing is proposed, and
  // the drives that have room are equally suspect.
  suspicion: Size,
  is_not_proposed: Bool,

  has_not_taken: Bool,  // A restart forgets whose a block was, unless it has been taken.
  // A lost drive's blocks share no line, so once a blank spare has one it can take the rest.
  uses_blank_spare: Bool,
  load: Int,
  negated_room: Int,
}

Rank is Ordered

fn Placement.rank(self, cell: Cell, drive: Name, proposed: Name?) -> Rank {
  load = @load(drive)
  candidate = @candidates[drive]
  has_taken = candidate.taken.has(cell)
  Rank {
    suspicion: if has_taken { 0 } else { candidate.suspicion },
    is_not_proposed: proposed != drive,
    has_not_taken: not has_taken,
    uses_blank_spare: @saves_blanks and load == 0,
    load,
    negated_room: -candidate.room,
  }
}

fn Placement.assign_to_best(edit self, cell: Cell, proposed: Name? = none) -> Bool {
  claim if avoids_suspects(old @assignments, @candidates) and not (old @assignments).has(cell) {
    avoids_suspects(@assignments, @candidates)
  }

  allowed = @candidates.keys().filter(drive => @allows(cell, drive))
  best = allowed.min_by(drive => @rank(cell, drive, proposed)) else return false

  prove every other, rival in @candidates {
    if rival.suspicion < @candidates[best].suspicion {
      @candidates[best].taken.has(cell) or not @allows(cell, other)
    }
  }

  @assign(cell, best)
}

fn Placement.assign(edit self, cell: Cell, drive: Name) -> Bool {
  if not @allows(cell, drive) { return false }
  @assignments[cell] = drive
  true
}

fn Placement.allows(self, cell: Cell, drive: Name) -> Bool {
  claim result
    == (@candidates.get(drive) is some(candidate)
      and could_take(@assignments, drive, candidate, cell)
      and @assignments.get(cell) != drive)

  candidate = @candidates.get(drive) else return false
  candidate.holdings.all(held => held.leaves_room_for(cell))
    and (candidate.taken.has(cell) or room_needed(@assignments, drive, candidate) < candidate.room)
    and @assignments.all((other, holder) => holder != drive or not other.shares_line_with(cell))
}

pub fn Holding.leaves_room_for(self, cell: Cell) -> Bool {
  if @cell == cell { @is_replaceable } else { not @cell.shares_line_with(cell) }
}

fn room_needed(assignments: Map<Cell, Name>, drive: Name, candidate: Candidate) -> Int {
  assignments.count((cell, holder) => holder == drive and not candidate.taken.has(cell))
}

fn Placement.load(self, drive: Name) -> Int {
  @candidates[drive].holdings.count(held => not held.seems_gone) + @count_assigned(drive)
}

fn Placement.count_assigned(self, drive: Name) -> Int {
  @assignments.count((_, holder) => holder == drive)
}

// Old copies don't count, and a replacement that's been taken counts as an assignment.
fn Placement.has_one_block_to_a_drive(self) -> Bool {
  @candidates.all((drive, candidate) => {
    candidate.holdings.count(held => not held.is_replaceable) + @count_assigned(drive) <= 1
  })
}
