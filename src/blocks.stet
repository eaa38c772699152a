// The bytes of a block, and the only code that combines them.
import sha256
import ./layout { Cell }
import ./manifest { BlockId, Checksum, Manifest }

// A block is hashed once, when it's made, so that checking it later is quick.
pub type Block { pub readonly id: BlockId, pub readonly bytes: Frozen<List<u8>>, digest: Checksum }
  claim @digest == sha256.sha256(@bytes.value)

pub fn Block.new(id: BlockId, take bytes: List<u8>) -> Block {
  claim result.id == id and result.bytes.value == old bytes

  digest = sha256.sha256(bytes)
  Block { id, bytes: Frozen.of(bytes), digest }
}

// The block is from the manifest's grid and generation, and has its recorded size and checksum.
pub spec fn is_genuine(block: Block, manifest: Manifest) -> Bool {
  block.id.grid == manifest.grid
    and block.id.generation == manifest.generation
    and block.bytes.value.size == manifest.block_size
    and manifest.checksums.get(block.id.cell) == sha256.sha256(block.bytes.value)
}

pub fn Block.matches(self, manifest: Manifest) -> Bool {
  claim result == is_genuine(self, manifest)

  @id == manifest.id_of(@id.cell)
    and @bytes.value.size == manifest.block_size
    and manifest.checksums.get(@id.cell) == @digest
}

pub type RebuildError = foreign_source | wrong_checksum

pub fn rebuild(manifest: Manifest, target: Cell, sources: [Block]) -> Block fails RebuildError {
  // **Checksums.** A rebuilt block matches its recorded checksum.
  claim if succeeds { result.id.cell == target and is_genuine(result, manifest) }

  // **Generations.** It's made only from blocks of its own generation.
  claim if succeeds {
    every source in sources { source.id.generation == result.id.generation }
  }

  if not sources.all(source => source.matches(manifest)) { fail RebuildError.foreign_source }

  var sum = List.filled(manifest.block_size, u8(0))
  for source in sources { xor_into(edit sum, source.bytes.value) }

  block = Block(manifest.id_of(target), sum)
  if not block.matches(manifest) { fail RebuildError.wrong_checksum }
  block
}

// The exclusive-or of a row or a column, built up a block at a time so that none has to be kept.
pub type LineSum {
  manifest: Manifest,
  parity: Cell,
  to_come: List<Cell>,
  bytes: List<u8>,
  added: ProofOnly<List<Block>> = proof_only([]),
}
  // **Generations.** It only ever combines checked blocks of its own generation.
  claim every block in @added { is_genuine(block, @manifest) }
  // Each block of the line has been added once or is still to come, and no other is either.
  claim every cell: Cell {
    times_in(@added, cell) + (if @to_come.has(cell) { 1 } else { 0 })
      == if is_in_line(cell, @parity, @manifest) { 1 } else { 0 }
  }
  claim @bytes.size == @manifest.block_size
  claim every i, byte in @bytes { byte == xor_at(@added, i) }
  claim every method {
    identical(@manifest, old @manifest) and @parity == old @parity
  }

spec fn is_in_line(cell: Cell, parity: Cell, manifest: Manifest) -> Bool {
  manifest.shape.has(cell)
    and ((parity.column == 0 and cell.row == parity.row)
      or (parity.column != 0 and cell.column == parity.column))
}

spec fn times_in(blocks: [Block], cell: Cell) -> Int {
  blocks.count(block => block.id.cell == cell)
}

spec fn xor_at(blocks: [Block], i: Int) -> u8 {
  last = blocks.last() else return 0
  xor_at(blocks[..blocks.size - 1], i) ^ (last.bytes.value.get(i) else 0)
}

pub fn LineSum.new(manifest: Manifest, parity: Cell) -> LineSum {
  claim result.manifest == manifest and result.parity == parity

  to_come = manifest.shape.cells().filter(cell => cell.is_in_line_of(parity))
  LineSum { manifest, parity, to_come, bytes: List.filled(manifest.block_size, u8(0)) }
}

// A block counts only once, and only if it's a genuine one of this line.
pub fn LineSum.add(edit self, block: Block) {
  claim if is_genuine(block, @manifest) and is_in_line(block.id.cell, @parity, @manifest) {
    times_in(@added, block.id.cell) == 1
  }

  if not @to_come.has(block.id.cell) or not block.matches(@manifest) { return }
  @to_come.retain(cell => cell != block.id.cell)
  xor_into(edit @bytes, block.bytes.value)
  @added = proof_only(@added + [block])
}

// Returns none until the whole line has been added.
pub fn LineSum.adds_up(self) -> Bool? {
  // **Scrubs.** A verdict is on every byte of every block of the line.
  claim if result is some(verdict) {
    (every cell: Cell {
      times_in(@added, cell) == if is_in_line(cell, @parity, @manifest) { 1 } else { 0 }
    }) and verdict == every i in 0..@manifest.block_size { xor_at(@added, i) == 0 }
  }

  if @to_come.is_empty() { @bytes.all(byte => byte == 0) } else { none }
}

fn xor_into(edit sum: [u8], bytes: [u8]) {
  require sum.size == bytes.size
  claim every i, byte in sum { byte == (old sum)[i] ^ bytes[i] }

  for i, edit byte in sum { byte ^= bytes[i] }
}
