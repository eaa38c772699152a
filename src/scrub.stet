// The parity check of one generation of one grid, from the blocks that its scrub is sent.
import ./blocks { Block, LineSum }
import ./layout { Cell }
import ./manifest { BlockId, Manifest, Name }

// Why a scrub didn't get a sound block from a copy.
pub type Fault = damaged | unread

pub type Finding = faulty(Cell, Fault, drive: Name) | wrong(parity: Cell) | unchecked(parity: Cell)

// For each parity whose line is complete, whether it adds up.
pub type Verdicts = Map<Cell, Bool>

pub type Scrub {
  pub readonly manifest: Manifest,
  received: Set<Cell> = Set(),
  inbox: List<Block> = [],  // those of them that have yet to be added up
  verdicts: Verdicts = Map(),
}

pub fn Scrub.new(take manifest: Manifest) -> Scrub { Scrub { manifest } }

// Takes a sound block. A second copy has nothing to add.
pub fn Scrub.receive(edit self, block: Block) {
  if @received.add(block.id.cell) { @inbox.push(block) }
}

pub fn Scrub.next_block(self) -> Block? { @inbox.first() }
pub fn Scrub.holds(self, id: BlockId) -> Bool { @inbox.any(block => block.id == id) }
pub fn Scrub.has_added_any(self) -> Bool { @received.size > @inbox.size }

pub fn Scrub.note_added(edit self, id: BlockId, verdicts: Verdicts) {
  @inbox.retain(block => block.id != id)
  for parity, adds_up in verdicts { @verdicts[parity] = adds_up }
}

pub fn Scrub.wrong_parity(self) -> List<Cell> {
  @verdicts.filter_map((parity, adds_up) => if adds_up { none } else { parity })
}

// `wrong` has the parities that this scrub or an earlier one has found not to add up.
pub fn Scrub.parity_findings(self, wrong: [Cell]) -> List<Finding> {
  // **Scrubs.** A grid is passed only if every row and every column has added up.
  claim if result.is_empty() {
    every parity: Cell {
      if @manifest.shape.has(parity) and (parity.row == 0 or parity.column == 0) {
        @verdicts.get(parity) == true and not wrong.has(parity)
      }
    }
  }

  // Parity is called wrong just if it's been found to be.
  claim every parity: Cell {
    if @manifest.shape.has(parity) and parity.is_parity() {
      result.has(:wrong(parity)) == wrong.has(parity)
    }
  }

  doubtful =
    @manifest.shape.parities().filter(parity => wrong.has(parity) or @verdicts.get(parity) != true)
  doubtful.map(parity => if wrong.has(parity) { :wrong(parity) } else { :unchecked(parity) })
}

// The lines that a scrub has begun to add up, which for the largest grid take 512 MiB. They're kept
// out of the State, where each edit would copy one, and a reader's snapshot would keep the old
// ones.
pub type Sums { open: Map<Cell, LineSum> = Map() }

pub fn Sums.new() -> Sums { Sums {} }
pub fn Sums.is_empty(self) -> Bool { @open.is_empty() }

// Adds a block to its row and its column, and returns the verdict on any that it completes.
pub fn Sums.add(edit self, manifest: Manifest, block: Block) -> Verdicts {
  var verdicts = Map<Cell, Bool>()
  for parity in manifest.shape.parities() {
    if not block.id.cell.is_in_line_of(parity) { continue }
    edit sum = @open.get_or_insert_by(parity, () => LineSum(manifest, parity))
    sum.add(block)
    verdicts[parity] = sum.adds_up() else continue
    @open.swap_remove(parity)
  }

  verdicts
}
