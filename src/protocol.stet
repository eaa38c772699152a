// Reads a request from a connection. README.md describes the protocol.
import codec
import server/listener
import ./layout { Cell, Shape, Side }
import ./manifest { BlockSize, Checksum, Generation, Manifest, Name }
import ./rejection { Rejection }

const max_line_size = 1_024

pub type LabRequest = | record(Manifest)

// Reads a connection's first line.
pub fn read_token(edit connection: listener.Connection) -> Text {
  line = read_line(edit connection)
  ["AUTH", token] = line.words().list()[..] else fail Rejection.denied
  token
}

pub fn read_lab_request(edit connection: listener.Connection) -> LabRequest {
  line = read_line(edit connection)
  match line.words().list()[..] {
    ["RECORD", grid, generation, rows, columns, block_size] => {
      heading = Manifest {
        grid: parse_name(grid),
        generation: parse_generation(generation),
        shape: Shape { rows: parse_side(rows), columns: parse_side(columns) },
        block_size: parse_block_size(block_size),
        checksums: Map(),
      }

      read_record(edit connection, heading)
    }
    else => fail Rejection.bad
  }
}

// Reads the line that follows a RECORD for each of its cells.
fn read_record(edit connection: listener.Connection, take heading: Manifest) -> LabRequest {
  var manifest = heading
  for _ in 0..manifest.shape.cell_count() {
    line = read_line(edit connection)
    [cell, checksum] = line.words().list()[..] else fail Rejection.bad
    manifest.checksums[parse_cell(cell)] = parse_checksum(checksum)
  }

  if not manifest.is_complete() { fail Rejection.bad }
  :record(manifest)
}

fn read_line(edit connection: listener.Connection) -> Text {
  connection.read_line(max_line_size).into_text() else fail Rejection.bad
}

fn parse_name(word: Str) -> Name { Name.of(word) else fail Rejection.bad }
fn parse_cell(word: Str) -> Cell { Cell.from_name(word) else fail Rejection.bad }
fn parse_number(word: Str) -> Int { word.parse_digits(10) else fail Rejection.bad }
fn parse_side(word: Str) -> Side { Side.of(parse_number(word)) else fail Rejection.bad }

fn parse_generation(word: Str) -> Generation {
  Generation.of(parse_number(word)) else fail Rejection.bad
}

fn parse_block_size(word: Str) -> BlockSize {
  BlockSize.of(parse_number(word)) else fail Rejection.bad
}

fn parse_checksum(word: Str) -> Checksum {
  digest = codec.from_hex(word) else fail Rejection.bad
  if digest.size != 32 { fail Rejection.bad }
  var checksum: Checksum = [0; 32]
  checksum.copy_from(digest)
  checksum
}
