// These tests run the real main on a simulated network, disk and clock. They cover connections and
// records, and those in scenes/ cover the rest by subject.
import server/scenarios { checkpoint, power_loss, send_sigterm, start, write_bytes }
import ./footage { Footage, square }
import ./layout { Shape }
import ./scenes/clients { lab_says, record_request, send, send_inventory, token_of, tokens_setting }
import ./scenes/small_grid { homes_without_d11, lose_one_block, set_up_small_grid, small_grid }

with scenarios

pub fn with_server(scenario: fn()) { with_flags([], scenario) }

pub fn with_flags(flags: List<Text>, scenario: fn()) {
  settings: List<Text> = ["--listen", "127.0.0.1:8090", tokens_setting()]
  scenarios.run(main, settings: settings + flags, scenario)
}

// ## Connections

test "nothing is done for a stranger, and only the lab may record a grid" {
  with_server(() => {
    request = record_request(Footage(square, 2))
    reply = write_bytes("stranger", each("", "AUTH a-guess\n", "AUTH\n") + "{request}\n", 5s)
    expect reply.bytes() == "ERR denied\n" and reply.is_closed()
    expect send("a", request) == "ERR bad"
    lab_says(record_request(Footage(square, 1)))
  })
}

test "requests that end in CR LF are answered in order with LF, up to the first bad one" {
  with_server(() => {
    requests = "AUTH {token_of("lab")}\r\nGRIDS\r\nSTATUS g\r\nKEPT\r\nkept\r\nGRIDS\r\n"
    reply = write_bytes("lab", requests, 5s)
    expect reply.bytes() == "OK lab\nOK 0\nERR missing\nOK 0\nERR bad\n" and reply.is_closed()
  })
}

test "a malformed record closes the connection" {
  with_server(() => {
    (part, mistake) = each(
      ("RECORD", "HELLO"),
      ("reel", "../reel"),
      ("reel 1", "reel 99999999999999999999"),
      ("2 2 8", "2 17 8"),
      ("2 2 8", "2 2 0"),
      ("2 2 8", "2 2 16777217"),
      ("\n2.2 ", "\n2.1 "),
      ("\n2.2 ", "\n2.3 "),
      ("\n2.2 ", "\n2.2 00"),
    )
    request = record_request(Footage(square)).replace(part, mistake)
    reply = write_bytes("lab", "AUTH {token_of("lab")}\n{request}\n", 5s)
    expect reply.bytes() == "OK lab\nERR bad\n" and reply.is_closed()
  })
}

test "a shutdown waits for neither an idle agent nor a repair" {
  with_server(() => {
    lose_one_block()
    expect write_bytes("idle", "AUTH {token_of("dp1")}\n", 1s).bytes() == "OK dp1\n"
    since = checkpoint()
    send_sigterm()
    expect since.exit_codes() == [0] and checkpoint().at - since.at < 1_000
  })
}

// ## Records

test "a grid's generation only goes up, even after a power failure" {
  with_server(() => {
    lab_says(record_request(Footage(square, 2)))
    power_loss()
    start([])
    expect send("lab", record_request(Footage(square, 1))) == "ERR generation"
    lab_says(record_request(Footage(square, 2)))
    expect send("lab", record_request(Footage(Shape { rows: 1, columns: 1 }, 2)))
      == "ERR generation"
    lab_says(record_request(Footage(square, 3)))
  })
}

test "a drive holds what the lab put on it, until its next inventory says otherwise" {
  with_server(() => {
    send_inventory("a", [])
    expect send("lab", record_request(Footage(square), "a b")) == "ERR missing"
    send_inventory("b", ["other 4 1.1"], room: 5)
    lab_says(record_request(Footage(square), "a b - - a"))
    power_loss()
    start([])
    expect send("lab", "DRIVES") == "OK 2\na up 1000 2\nb up 5 2"

    send_inventory("a", ["reel 1 p.1", "reel 1 p.1"], room: 0)
    expect send("lab", "DRIVES") == "OK 2\na up 0 1\nb up 5 2"
  })
}

test "an inventory that's malformed or cut short changes nothing" {
  with_server(() => {
    send_inventory("a", ["reel 1 1.1"])
    expect send("a", "INVENTORY 7 2\nreel 1 1.2") == ""
    expect send("a", each("INVENTORY -1 0", "INVENTORY 7 250001", "INVENTORY 7 1\nreel 1 p.p"))
      == "ERR bad"
    expect send("lab", "DRIVES") == "OK 1\na up 1000 1"
  })
}

test "damage, a retirement and a forgotten generation are all remembered after a power failure" {
  with_server(() => {
    set_up_small_grid(spares: "")
    expect send("d1p", "DAMAGED g 1 1.p") == "OK"
    lab_says("RETIRE d22")
    power_loss()
    start([])
    expect send("lab", "STATUS g") == "OK 2\n1.p unplaced\n2.2 unplaced"

    lab_says("FORGET g")
    power_loss()
    start([])
    expect send("lab", "GRIDS") == "OK 0"
    expect send("lab", record_request(small_grid())) == "ERR generation"
  })
}

test "whatever fails, a rewrite is recorded whole or not at all" {
  set_time_limit(120s)
  with_server(() => {
    set_up_small_grid(spares: "")
    reply = simulate(() => send("lab", record_request(small_grid("g", 2), homes_without_d11)))
    grids = send("lab", "GRIDS")
    expect grids == "OK 1\ng 2 1 0" or (grids == "OK 1\ng 1 0 0" and reply != "OK")
  })
}
