// Plays the peer's clients, against the real main on a simulated network, disk and clock.
import codec
import server/scenarios { close, wait, write_bytes }
import ../footage { cell, Footage }
import ../layout { Cell }

// The lab has a token, and so do the drives a to q, those that are named for the cells of a 2 x 2
// grid, and the spares s, t, u, x and y.
pub fn tokens_setting() -> Text {
  names = "lab a b c d e f g h i j k l m n o p q dp1 dp2 d1p d11 d12 d2p d21 d22 s t u x y".words()
  "TOKENS=" + names.map(name => "{name}:{token_of(name)}").join(",")
}

pub fn token_of(client: Str) -> Text { "the-secret-token-of-{client}" }

// Signs in as `client` on a new connection, and sends a request. Returns the reply, which is empty
// if there wasn't one.
pub fn exchange(client: Str, request: [u8]) -> List<u8> {
  connection = "{client}-{Random.below(1 << 40)}"
  reply = write_bytes(connection, concat(["AUTH {token_of(client)}\n", request]), 5s).bytes()
  close(connection)
  copy reply.cut('\n').1 else []
}

pub fn send(client: Str, request: Str) -> Text {
  exchange(client, "{request}\n").utf8_lossy().trim_end()
}

pub fn lab_says(request: Str) { expect send("lab", request) == "OK" }

pub fn send_block(drive: Str, id: Str, bytes: [u8]) -> Text {
  exchange(drive, concat(["SEND {id} {bytes.size}\n", bytes])).utf8_lossy().trim_end()
}

// `homes` names the drive for each cell, in the order p.1, p.2, …, 1.p, 1.1, 1.2, … A cell has no
// drive if it's left out or marked "-".
pub fn record_request(footage: Footage, homes: Str = "") -> Text {
  sizes = "{footage.shape.rows} {footage.shape.columns} {footage.block_size}"
  var request = "RECORD {footage.grid} {footage.generation} {sizes}"
  checksums = footage.manifest().checksums
  drives = homes.words().list()
  for i, at in footage.shape.cells() {
    request.add("\n{at.name()} {codec.hex(checksums[at])} {drives.get(i) else "-"}")
  }

  request
}

pub fn send_inventory(drive: Str, blocks: [Str], room: Int = 1_000) {
  request = "INVENTORY {room} {blocks.size}" + blocks.map(block => "\n{block}").join("")
  expect send(drive, request) == "OK"
}

// Each drive says that it has no blocks and no room.
pub fn wipe(drives: Str) {
  for drive in drives.words() { send_inventory(drive, [], room: 0) }
}

// Twelve minutes pass, and these drives poll halfway through.
pub fn outlast_patience(polling: Str) {
  wait(6m)
  for drive in polling.words() { expect send(drive, "POLL").starts_with("OK") }
  wait(6m)
}

// Has the drives do their jobs for this footage until none is left, or `limit` replacements have
// been stored. Returns those replacements in order of their cells, as in "1.p on y, 1.1 on x".
pub fn do_jobs(drives: Str, footage: Footage, limit: Int = Int.max_value()) -> Text {
  var stored = List<(Cell, Text)>(), is_busy = true
  while is_busy {
    is_busy = false
    for drive in drives.words() {
      for job in send(drive, "POLL").lines()[1..] {
        [verb, grid, generation, name] = job.words().list()[..] else panic("that isn't a job")
        if grid != footage.grid or stored.size == limit { continue }
        is_busy = true
        id = "{grid} {generation} {name}"
        bytes = footage.blocks[cell(name)]
        if verb == "SEND" {
          expect send_block(drive, id, bytes) == "OK"
        } else {
          expect exchange(drive, "{job}\n") == concat(["OK {bytes.size}\n", bytes])
          expect send(drive, "STORED {id}") == "OK"
          stored.push((cell(name), "{name} on {drive}"))
        }
      }
    }
  }

  stored.sorted().map(((_, line)) => line).join(", ")
}
