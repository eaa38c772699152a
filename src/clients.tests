// Plays the peer's clients, against the real main on a simulated network, disk and clock.
import codec
import server/scenarios { close, write_bytes }
import ./footage { Footage }

// The lab, the drives a to h, and the spare drives x and y each have a token.
pub fn tokens_setting() -> Text {
  "TOKENS=" + "lab a b c d e f g h x y".words().map(name => "{name}:{token_of(name)}").join(",")
}

pub fn token_of(client: Str) -> Text { "the-secret-token-of-{client}" }

// Signs in as `client` on a new connection, and sends a request. Returns the reply, which is empty
// if there wasn't one.
pub fn exchange(client: Str, request: [u8]) -> List<u8> {
  connection = "{client}-{Random.below(1 << 40)}"
  reply = write_bytes(connection, concat(["AUTH {token_of(client)}\n", request]), 5s).bytes()
  close(connection)
  copy reply.cut('\n').1 else []
}

pub fn send(client: Str, request: Str) -> Text {
  exchange(client, "{request}\n").utf8_lossy().trim_end()
}

pub fn send_block(drive: Str, id: Str, bytes: [u8]) -> Text {
  exchange(drive, concat(["SEND {id} {bytes.size}\n", bytes])).utf8_lossy().trim_end()
}

// `homes` names the drive for each cell, in the order p.1, p.2, …, 1.p, 1.1, 1.2, … A cell has no
// drive if it's left out or marked "-".
pub fn record_request(footage: Footage, homes: Str = "") -> Text {
  var request = "RECORD reel {footage.generation} {footage.shape.rows} {footage.shape.columns} 8"
  checksums = footage.manifest().checksums
  drives = homes.words().list()
  for i, at in footage.shape.cells() {
    request.add("\n{at.name()} {codec.hex(checksums[at])} {drives.get(i) else "-"}")
  }

  request
}

pub fn send_inventory(drive: Str, blocks: [Str], room: Int = 1_000) {
  request = "INVENTORY {room} {blocks.size}" + blocks.map(block => "\n{block}").join("")
  expect send(drive, request) == "OK"
}
