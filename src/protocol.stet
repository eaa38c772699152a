// Reads a request from a connection. README.md describes the protocol.
import codec
import cores
import server/listener
import ./blocks { Block }
import ./layout { Cell, Shape, Side }
import ./manifest { BlockId, BlockSize, Checksum, Generation, Manifest, max_block_size, Name }
import ./rejection { Rejection }

const max_line_size = 1_024
const max_inventory_blocks = 250_000

pub type LabRequest =
  | record(Manifest, homes: Map<Cell, Name>)
  | forget(grid: Name)
  | retire(drive: Name, successor: Name?)
  | drives
  | grids
  | kept
  | status(grid: Name)
  | scrub(grid: Name)
  | scrubs
  | findings(grid: Name)

pub type AgentRequest =
  | inventory(room: Size, blocks: Set<BlockId>)
  | poll
  | send(Block)
  | damaged(BlockId)
  | collect(BlockId)
  | stored(BlockId)

// Reads a connection's first line.
pub fn read_token(edit connection: listener.Connection) -> Text {
  line = read_line(edit connection)
  ["AUTH", token] = line.words().list()[..] else fail Rejection.denied
  token
}

pub fn read_lab_request(edit connection: listener.Connection) -> LabRequest {
  line = read_line(edit connection)
  match line.words().list()[..] {
    ["RECORD", grid, generation, rows, columns, block_size] => {
      heading = Manifest {
        grid: parse_name(grid),
        generation: parse_generation(generation),
        shape: Shape { rows: parse_side(rows), columns: parse_side(columns) },
        block_size: parse_block_size(block_size),
        checksums: Map(),
      }

      read_record(edit connection, heading)
    }
    ["FORGET", grid] => :forget(parse_name(grid))
    ["RETIRE", drive] => :retire(parse_name(drive), none)
    ["RETIRE", drive, successor] if successor != drive =>
      :retire(parse_name(drive), parse_name(successor))
    ["DRIVES"] => :drives
    ["GRIDS"] => :grids
    ["KEPT"] => :kept
    ["STATUS", grid] => :status(parse_name(grid))
    ["SCRUB", grid] => :scrub(parse_name(grid))
    ["SCRUBS"] => :scrubs
    ["FINDINGS", grid] => :findings(parse_name(grid))
    else => fail Rejection.bad
  }
}

pub fn read_agent_request(edit connection: listener.Connection) -> AgentRequest {
  line = read_line(edit connection)
  match line.words().list()[..] {
    ["INVENTORY", room, count] =>
      :inventory(parse_size(room), read_inventory(edit connection, parse_size(count)))
    ["POLL"] => :poll
    ["SEND", grid, generation, cell, size] =>
      :send(read_block(edit connection, parse_id(grid, generation, cell), parse_size(size)))
    ["DAMAGED", grid, generation, cell] => :damaged(parse_id(grid, generation, cell))
    ["TAKE", grid, generation, cell] => :collect(parse_id(grid, generation, cell))
    ["STORED", grid, generation, cell] => :stored(parse_id(grid, generation, cell))
    else => fail Rejection.bad
  }
}

// Reads the line that follows a RECORD for each of its cells.
fn read_record(edit connection: listener.Connection, take heading: Manifest) -> LabRequest {
  var manifest = heading, homes = Map<Cell, Name>()
  for _ in 0..manifest.shape.cell_count() {
    line = read_line(edit connection)
    [cell, checksum, home] = line.words().list()[..] else fail Rejection.bad
    manifest.checksums[parse_cell(cell)] = parse_checksum(checksum)
    if home != "-" { homes[parse_cell(cell)] = parse_name(home) }
  }

  if not manifest.is_complete() { fail Rejection.bad }
  :record(manifest, homes)
}

fn read_inventory(edit connection: listener.Connection, count: Size) -> Set<BlockId> {
  if count > max_inventory_blocks { fail Rejection.bad }
  var blocks = Set<BlockId>()
  for _ in 0..count {
    line = read_line(edit connection)
    [grid, generation, cell] = line.words().list()[..] else fail Rejection.bad
    blocks.add(parse_id(grid, generation, cell))
  }

  blocks
}

fn read_block(edit connection: listener.Connection, id: BlockId, size: Size) -> Block {
  if size > max_block_size { fail Rejection.bad }
  bytes = connection.read_exact(size)
  cores.compute(() => Block(id, bytes)) else fail listener.EndReason.aborted
}

fn read_line(edit connection: listener.Connection) -> Text {
  connection.read_line(max_line_size).into_text() else fail Rejection.bad
}

fn parse_id(grid: Str, generation: Str, cell: Str) -> BlockId {
  BlockId {
    grid: parse_name(grid),
    generation: parse_generation(generation),
    cell: parse_cell(cell),
  }
}

fn parse_name(word: Str) -> Name { Name.of(word) else fail Rejection.bad }
fn parse_cell(word: Str) -> Cell { Cell.from_name(word) else fail Rejection.bad }
fn parse_number(word: Str) -> Int { word.parse_digits(10) else fail Rejection.bad }
fn parse_size(word: Str) -> Size { Size.of(parse_number(word)) else fail Rejection.bad }
fn parse_side(word: Str) -> Side { Side.of(parse_number(word)) else fail Rejection.bad }

fn parse_generation(word: Str) -> Generation {
  Generation.of(parse_number(word)) else fail Rejection.bad
}

fn parse_block_size(word: Str) -> BlockSize {
  BlockSize.of(parse_number(word)) else fail Rejection.bad
}

fn parse_checksum(word: Str) -> Checksum {
  digest = codec.from_hex(word) else fail Rejection.bad
  if digest.size != 32 { fail Rejection.bad }
  var checksum: Checksum = [0; 32]
  checksum.copy_from(digest)
  checksum
}
