// What the lab records about one generation of a grid.
import ./layout { Cell, Shape }

pub const max_block_size = 16 << 20

const name_characters = ascii_set_where(c => c is 'a'..='z' | 'A'..='Z' | '0'..='9' | '_' | '-')

// The name of a grid or a drive.
pub type Name = Text
  where 1 <= it.size <= 64 and it.bytes.all(c => name_characters.has(c)) and it != "-"

// Each rewrite of a grid has a higher generation than the one before.
pub type Generation = Int where it >= 0
pub type BlockSize = Int where 1 <= it <= max_block_size

// A block's SHA-256.
pub type Checksum = [u8; 32]

// Names one block, wherever its copies are.
pub data BlockId { grid: Name, generation: Generation, cell: Cell }

pub fn BlockId.name(self) -> Text { "{@grid} {@generation} {@cell.name()}" }

pub data Manifest {
  grid: Name,
  generation: Generation,
  shape: Shape,
  block_size: BlockSize,
  checksums: Map<Cell, Checksum>,
}

// Returns whether there's a checksum for each cell of the grid, and for nothing else.
pub fn Manifest.is_complete(self) -> Bool {
  @checksums.size == @shape.cell_count() and @checksums.all((cell, _) => @shape.has(cell))
}

pub fn Manifest.id_of(self, cell: Cell) -> BlockId {
  BlockId { grid: @grid, generation: @generation, cell }
}
