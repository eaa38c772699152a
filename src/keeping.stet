// Decides which of a repair's blocks have to be kept, since the drives may not give them again.
//
// A copy that's only listed may have rotted, so the peer comes to trust it in steps:
// 1. It's *doubted* while a kept block depends on it, and its drive is asked to send it.
// 2. It's *shown* once its drive has sent it sound, or confirmed it as a replacement.
// 3. A block is *safe* if it's shown, or follows from shown blocks by sums that have proved right.
//
// A block in hand is *kept* unless it's safe. `State.ever_doubted` remembers the first step even
// after the repair has ended, so that wrong bytes which were on their way still count as damage.
import ./layout { Cell }
import ./manifest { Name }
import ./planner { Lines, Step }
import ./survey { Survey }

// What one repair has seen of the drives' copies, and of the parity.
pub type Evidence {
  // These are only hashed when they arrive, so they need no memory set aside.
  pub readonly doubted: Map<Cell, Name> = Map(),
  shown: Map<Cell, Name> = Map(),
  sound_sums: Map<Lines, List<Cell>> = Map(),  // the sums that have given a right block
  wrong: Lines = 0,  // the lines whose parity a scrub has found to be wrong
}

pub fn Evidence.new() -> Evidence { Evidence {} }

pub fn Evidence.note_shown(edit self, cell: Cell, drive: Name) {
  _ = @shown.get_or_insert(cell, drive)
}

// A copy that has been away may have rotted meanwhile, so it has to be shown again.
pub fn Evidence.forget_shown_unless(edit self, is_there: fn(Cell, Name) -> Bool) {
  @shown.retain((cell, drive) => is_there(cell, drive))
}

// Call this when a step has given a block that matches its checksum.
pub fn Evidence.note_sound(edit self, step: Step) {
  @sound_sums[step.lines] = step.sources + [step.target]
}

pub fn Evidence.note_wrong(edit self, lines: Lines) { @wrong = lines }

pub fn Evidence.kept(self, in_hand: [Cell]) -> List<Cell> {
  safe = @safe_cells()
  in_hand.filter(cell => not safe.has(cell))
}

// Doubts the listed copies that would give a kept block again, if they proved to be sound.
pub fn Evidence.choose_doubted(
  edit self,
  in_hand: [Cell],
  assignments: Map<Cell, Name>,
  survey: Survey,
) {
  kept = @kept(in_hand)
  @doubted = Map()
  if kept.is_empty() { return }

  safe = @safe_cells()
  var known = copy safe
  var listed = survey.holders.keys().filter(cell => not survey.last_resorts.has(cell))
  var steps = @count_on(listed, edit known)

  // A last resort isn't asked for if storing the replacements will do as well.
  _ = @count_on(assignments.keys(), edit known)
  for cell in survey.last_resorts.keys().sorted_by(it => survey.last_resorts[it]) {
    if known.has(cell) { continue }
    listed.push(cell)
    steps.append(@count_on([cell], edit known))
  }

  for cell in planner.steps_toward(kept, steps).flat_map(step => step.sources) + kept {
    if listed.has(cell) and not safe.has(cell) { @doubted[cell] = survey.holders[cell] }
  }
}

fn Evidence.safe_cells(self) -> Set<Cell> {
  var safe = Set<Cell>()
  _ = @count_on(@shown.keys(), edit safe)
  safe
}

// Adds the cells to those that are `known`, and then what parity gives. Returns the steps for that.
//
// Parity that hasn't been tried may be wrong, and that would only show once the block was gone. So
// this counts on just the sums that have given a right block. Nor does it count on wrong lines that
// happened to cancel out, since the planner won't use them again.
fn Evidence.count_on(self, cells: [Cell], edit known: Set<Cell>) -> List<Step> {
  known.extend(cells)
  var steps = List<Step>()
  loop {
    count = steps.size
    for lines, sum in @sound_sums {
      if (lines & @wrong) != 0 { continue }
      [target] = sum.filter(cell => not known.has(cell))[..] else continue
      known.add(target)
      steps.push(Step { target, sources: sum.filter(cell => cell != target), lines })
    }

    if steps.size == count { return steps }
  }
}
