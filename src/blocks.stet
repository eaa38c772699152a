// The bytes of a block, and the only code that combines them.
import sha256
import ./layout { Cell }
import ./manifest { BlockId, Checksum, Manifest }

// A block is hashed once, when it's made, so that checking it later is quick.
pub type Block { pub readonly id: BlockId, pub readonly bytes: Frozen<List<u8>>, digest: Checksum }
  claim @digest == sha256.sha256(@bytes.value)

pub fn Block.new(id: BlockId, take bytes: List<u8>) -> Block {
  claim result.id == id and result.bytes.value == old bytes

  digest = sha256.sha256(bytes)
  Block { id, bytes: Frozen.of(bytes), digest }
}

// The block is from the manifest's grid and generation, and has its recorded size and checksum.
pub spec fn is_genuine(block: Block, manifest: Manifest) -> Bool {
  block.id.grid == manifest.grid
    and block.id.generation == manifest.generation
    and block.bytes.value.size == manifest.block_size
    and manifest.checksums.get(block.id.cell) == sha256.sha256(block.bytes.value)
}

pub fn Block.matches(self, manifest: Manifest) -> Bool {
  claim result == is_genuine(self, manifest)

  @id == manifest.id_of(@id.cell)
    and @bytes.value.size == manifest.block_size
    and manifest.checksums.get(@id.cell) == @digest
}

pub type RebuildError = foreign_source | wrong_checksum

pub fn rebuild(manifest: Manifest, target: Cell, sources: [Block]) -> Block fails RebuildError {
  // **Checksums.** A rebuilt block matches its recorded checksum.
  claim if succeeds { result.id.cell == target and is_genuine(result, manifest) }

  // **Generations.** It's made only from blocks of its own generation.
  claim if succeeds {
    every source in sources { source.id.generation == result.id.generation }
  }

  if not sources.all(source => source.matches(manifest)) { fail RebuildError.foreign_source }

  var sum = List.filled(manifest.block_size, u8(0))
  for source in sources { xor_into(edit sum, source.bytes.value) }

  block = Block(manifest.id_of(target), sum)
  if not block.matches(manifest) { fail RebuildError.wrong_checksum }
  block
}

// The exclusive-or of a row or a column, built up a block at a time so that none has to be kept.
pub type LineSum { manifest: Manifest, parity: Cell, to_come: List<Cell>, bytes: List<u8> }

pub fn LineSum.new(manifest: Manifest, parity: Cell) -> LineSum {
  to_come = manifest.shape.cells().filter(cell => cell.is_in_line_of(parity))
  LineSum { manifest, parity, to_come, bytes: List.filled(manifest.block_size, u8(0)) }
}

// A block counts only once, and only if it's a genuine one of this line.
pub fn LineSum.add(edit self, block: Block) {
  if not @to_come.has(block.id.cell) or not block.matches(@manifest) { return }
  @to_come.retain(cell => cell != block.id.cell)
  xor_into(edit @bytes, block.bytes.value)
}

// Returns none until the whole line has been added.
pub fn LineSum.adds_up(self) -> Bool? {
  if @to_come.is_empty() { @bytes.all(byte => byte == 0) } else { none }
}

fn xor_into(edit sum: [u8], bytes: [u8]) {
  require sum.size == bytes.size

  for i, edit byte in sum { byte ^= bytes[i] }
}
