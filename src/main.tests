// These tests run the real main on a simulated network, disk and clock.
import server/scenarios { power_loss, start, write_bytes }
import ./clients { record_request, send }
import ./footage { Footage }
import ./layout { Shape }

with scenarios

const square: Shape = Shape { rows: 2, columns: 2 }

fn with_server(scenario: fn()) {
  scenarios.run(main, settings: clients.settings.map(setting => setting[..]), scenario)
}

test "a grid's generation only goes up, even after a power failure" {
  with_server(() => {
    expect send("lab", record_request(Footage(square, 2))) == "OK"
    power_loss()
    start([])
    expect send("later", record_request(Footage(square, 1))) == "ERR generation"
    expect send("later", record_request(Footage(square, 2))) == "OK"
    expect send("later", record_request(Footage(Shape { rows: 1, columns: 1 }, 2)))
      == "ERR generation"
    expect send("later", record_request(Footage(square, 3))) == "OK"
  })
}

test "a malformed record closes the connection" {
  with_server(() => {
    (part, mistake) = each(
      ("RECORD", "HELLO"),
      ("reel", "../reel"),
      ("reel 1", "reel 99999999999999999999"),
      ("2 2 8", "2 17 8"),
      ("2 2 8", "2 2 0"),
      ("2 2 8", "2 2 16777217"),
      ("\n2.2 ", "\n2.1 "),
      ("\n2.2 ", "\n2.3 "),
      ("\n2.2 ", "\n2.2 00"),
    )
    reply = write_bytes("lab", record_request(Footage(square)).replace(part, mistake) + "\n", 5s)
    expect reply.bytes() == "ERR bad\n" and reply.is_closed()
  })
}
