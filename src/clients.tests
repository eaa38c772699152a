// Plays the peer's clients, against the real main on a simulated network, disk and clock.
import codec
import server/scenarios { close, write_bytes }
import ./footage { Footage }

// The lab and the drives a to h each have a token.
pub fn tokens_setting() -> Text {
  "TOKENS=" + "lab a b c d e f g h".words().map(name => "{name}:{token_of(name)}").join(",")
}

pub fn token_of(client: Str) -> Text { "the-secret-token-of-{client}" }

// Signs in as `client` on a new connection, and sends a request. Returns the reply, which is empty
// if there wasn't one.
pub fn send(client: Str, request: Str) -> Text {
  connection = "{client}-{Random.below(1 << 40)}"
  reply = write_bytes(connection, "AUTH {token_of(client)}\n{request}\n", 5s).bytes()
  close(connection)
  (reply.cut('\n').1 else []).utf8_lossy().trim_end()
}

pub fn record_request(footage: Footage) -> Text {
  var request = "RECORD reel {footage.generation} {footage.shape.rows} {footage.shape.columns} 8"
  for at, checksum in footage.manifest().checksums {
    request.add("\n{at.name()} {codec.hex(checksum)}")
  }

  request
}
