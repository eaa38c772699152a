// Makes grids of footage for the tests. It works out parity in its own way, from the brief's words.
import sha256
import ./blocks { Block }
import ./layout { Cell, Shape }
import ./manifest { BlockSize, Generation, Manifest, Name }

pub data Footage {
  grid: Name,
  generation: Generation,
  shape: Shape,
  block_size: BlockSize,
  blocks: Map<Cell, List<u8>>,
}

pub const square: Shape = Shape { rows: 2, columns: 2 }

pub fn named(text: Str) -> Name { Name.of(text) else panic("that isn't a name") }
pub fn cell(name: Str) -> Cell { Cell.from_name(name) else panic("that isn't a cell") }
pub fn cells(names: Str) -> List<Cell> { names.words().map(name => cell(name)) }

// Each block has up to 32 bytes, which differ from those of other cells, generations and grids.
pub fn Footage.new(
  shape: Shape,
  generation: Generation = 1,
  grid: Name = "reel",
  block_size: BlockSize = 8,
) -> Footage {
  var blocks = Map.of(shape.cells(), at => (at, List.filled(block_size, u8(0))))
  for row in 1..=shape.rows {
    for column in 1..=shape.columns {
      frame = sha256.sha256("{grid} {generation} {row} {column}")
      for at in [Cell { row, column }, Cell { row, column: 0 }, Cell { row: 0, column }] {
        for i, edit byte in blocks[at] { byte ^= frame[i] }
      }
    }
  }

  Footage { grid, generation, shape, block_size, blocks }
}

pub fn Footage.manifest(self) -> Manifest {
  Manifest {
    grid: @grid,
    generation: @generation,
    shape: @shape,
    block_size: @block_size,
    checksums: Map.of(@shape.cells(), at => (at, sha256.sha256(@blocks[at]))),
  }
}

pub fn Footage.block(self, at: Cell) -> Block { Block(@manifest().id_of(at), @blocks[at]) }

// Changes a block without the rest of its lines. Each cell gets a different mistake, so that no two
// cancel out.
pub fn Footage.spoil(edit self, at: Cell) {
  mistake = sha256.sha256("a mistake in {at.name()}")
  for i, edit byte in @blocks[at] { byte ^= mistake[i] }
}
