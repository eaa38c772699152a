// Plays the peer's clients, against the real main on a simulated network, disk and clock.
import codec
import server/scenarios { write_bytes }
import ./footage { Footage }

pub const settings: List<Text> = ["--listen", "127.0.0.1:8090"]

// Sends a request on the named connection, which stays open. Returns the reply, which is empty if
// there wasn't one.
pub fn send(client: Str, request: Str) -> Text {
  write_bytes(client, "{request}\n", 5s).bytes().utf8_lossy().trim_end()
}

pub fn record_request(footage: Footage) -> Text {
  var request = "RECORD reel {footage.generation} {footage.shape.rows} {footage.shape.columns} 8"
  for at, checksum in footage.manifest().checksums {
    request.add("\n{at.name()} {codec.hex(checksum)}")
  }

  request
}
