// These tests run the real main on a simulated network, disk and clock.
import tasks
import server/scenarios { checkpoint, kill, power_loss, send_sigterm, start, wait, write_bytes }
import ./footage { cell, Footage, square }
import ./layout { Shape }
import ./manifest { Name }
import ./scenes/clients {
  do_jobs, exchange, lab_says, outlast_patience, record_request, send, send_block, send_inventory,
  token_of, tokens_setting, wipe,
}
import ./scenes/small_grid {
  all_drives, bring_back, deliver, deliver_from, expect_to_take, grids_named, homes_without_d11,
  lose, lose_one_block, named_drives, rebuild_one_block, record, set_up_small_grid, small_grid,
  status, survivors, with_wrong_parity,
}

with scenarios

pub fn with_server(scenario: fn()) { with_flags([], scenario) }

pub fn with_flags(flags: List<Text>, scenario: fn()) {
  settings: List<Text> = ["--listen", "127.0.0.1:8090", tokens_setting()]
  scenarios.run(main, settings: settings + flags, scenario)
}

test "a grid's generation only goes up, even after a power failure" {
  with_server(() => {
    lab_says(record_request(Footage(square, 2)))
    power_loss()
    start([])
    expect send("lab", record_request(Footage(square, 1))) == "ERR generation"
    lab_says(record_request(Footage(square, 2)))
    expect send("lab", record_request(Footage(Shape { rows: 1, columns: 1 }, 2)))
      == "ERR generation"
    lab_says(record_request(Footage(square, 3)))
  })
}

test "a malformed record closes the connection" {
  with_server(() => {
    (part, mistake) = each(
      ("RECORD", "HELLO"),
      ("reel", "../reel"),
      ("reel 1", "reel 99999999999999999999"),
      ("2 2 8", "2 17 8"),
      ("2 2 8", "2 2 0"),
      ("2 2 8", "2 2 16777217"),
      ("\n2.2 ", "\n2.1 "),
      ("\n2.2 ", "\n2.3 "),
      ("\n2.2 ", "\n2.2 00"),
    )
    request = record_request(Footage(square)).replace(part, mistake)
    reply = write_bytes("lab", "AUTH {token_of("lab")}\n{request}\n", 5s)
    expect reply.bytes() == "OK lab\nERR bad\n" and reply.is_closed()
  })
}

test "requests that end in CR LF are answered in order with LF, up to the first bad one" {
  with_server(() => {
    requests = "AUTH {token_of("lab")}\r\nGRIDS\r\nSTATUS g\r\nKEPT\r\nkept\r\nGRIDS\r\n"
    reply = write_bytes("lab", requests, 5s)
    expect reply.bytes() == "OK lab\nOK 0\nERR missing\nOK 0\nERR bad\n" and reply.is_closed()
  })
}

test "nothing is done for a stranger, and only the lab may record a grid" {
  with_server(() => {
    request = record_request(Footage(square, 2))
    reply = write_bytes("stranger", each("", "AUTH a-guess\n", "AUTH\n") + "{request}\n", 5s)
    expect reply.bytes() == "ERR denied\n" and reply.is_closed()
    expect send("a", request) == "ERR bad"
    lab_says(record_request(Footage(square, 1)))
  })
}

test "a drive holds what the lab put on it, until its next inventory says otherwise" {
  with_server(() => {
    send_inventory("a", [])
    expect send("lab", record_request(Footage(square), "a b")) == "ERR missing"
    send_inventory("b", ["other 4 1.1"], room: 5)
    lab_says(record_request(Footage(square), "a b - - a"))
    power_loss()
    start([])
    expect send("lab", "DRIVES") == "OK 2\na up 1000 2\nb up 5 2"

    send_inventory("a", ["reel 1 p.1", "reel 1 p.1"], room: 0)
    expect send("lab", "DRIVES") == "OK 2\na up 0 1\nb up 5 2"
  })
}

test "an inventory that's malformed or cut short changes nothing" {
  with_server(() => {
    send_inventory("a", ["reel 1 1.1"])
    expect send("a", "INVENTORY 7 2\nreel 1 1.2") == ""
    expect send("a", each("INVENTORY -1 0", "INVENTORY 7 250001", "INVENTORY 7 1\nreel 1 p.p"))
      == "ERR bad"
    expect send("lab", "DRIVES") == "OK 1\na up 1000 1"
  })
}

// ## Surveys

test "the lab is told which blocks are missing, and which of them can't be recovered" {
  with_server(() => {
    expect send("lab", "STATUS g") == "ERR missing"
    set_up_small_grid(spares: "")
    expect send("lab", "STATUS g") == "OK 0"

    wipe("dp1 d1p d11 d22")
    expect send("lab", "GRIDS") == "OK 1\ng 1 4 3"
    expect send("lab", "STATUS g")
      == "OK 4\np.1 unrecoverable\n1.p unrecoverable\n1.1 unrecoverable\n2.2 unplaced"
  })
}

test "a block from before or after the recorded generation doesn't count as surviving" {
  with_server(() => {
    set_up_small_grid(small_grid("g", 2), spares: "")
    send_inventory("dp1", ["g 1 p.1"], room: 0)
    send_inventory("d1p", ["g 3 1.p"], room: 0)
    wipe("d11")
    expect send("lab", "GRIDS") == "OK 1\ng 2 3 3"
  })
}

// ## Plans

test "a repair is planned once there's a drive for it, and again after a restart" {
  with_server(() => {
    set_up_small_grid(spares: "")
    wipe("d1p d11")
    expect send("s", "POLL") == "ERR inventory"
    expect send("dp1", "POLL") == "OK 0"

    send_inventory("s", [])
    expect send("lab", "STATUS g") == "OK 2\n1.p rebuilding s from 1.1 1.2\n1.1 unplaced"
    expect send("dp1", "POLL") == "OK 1\nSEND g 1 p.1"
    expect send("dp2", "POLL") == "OK 0"

    power_loss()
    start([])
    expect send("dp1", "POLL") == "OK 1\nSEND g 1 p.1"
  })
}

test "an assignment is withdrawn if its drive gains a neighbor or a later copy, or fills up" {
  with_server(() => {
    set_up_small_grid(spares: "")
    send_inventory("s", [])
    wipe("d1p")
    expect send("lab", "STATUS g") == "OK 1\n1.p rebuilding s from 1.1 1.2"

    (block, room) = each(("g 1 1.2", 99), ("g 0 1.2", 99), ("g 2 1.p", 99), ("g 1 2.2", 7))
    send_inventory("s", [block], room)
    expect send("lab", "STATUS g") == "OK 1\n1.p unplaced"
    expect send("d11", "POLL") == "OK 0"
  })
}

test "a repair is called off if the block turns up" {
  with_server(() => {
    set_up_small_grid(spares: "")
    send_inventory("s", [])
    wipe("d1p")
    send_inventory("d1p", ["g 1 1.p"])
    expect send("lab", "STATUS g") == "OK 0"
    expect send("d11", "POLL") == "OK 0"
  })
}

// ## Reads

test "a block is taken once, and only from the drive that was asked for it" {
  with_server(() => {
    lose_one_block()
    expect deliver_from("d12", "1.p") == "ERR unwanted"
    expect send_block("d1p", "other 1 1.p", "12345678") == "ERR missing"
    expect send("d1p", "SEND g 1 1.p 16777217") == "ERR bad"
    expect deliver_from("d1p", "1.p") == "OK"
    expect deliver_from("d1p", "1.p") == "ERR unwanted"
    expect send("d1p", "POLL") == "OK 0"
  })
}

test "a damaged source is planned around, and stays damaged while its drive still lists it" {
  with_server(() => {
    lose_one_block()
    match each(none, "rotten!!", "short", "") {
      some(bytes) => expect send_block("d1p", "g 1 1.p", bytes) == "ERR checksum"
      none => expect send("d1p", "DAMAGED g 1 1.p") == "OK"
    }

    send_inventory("d1p", ["g 1 1.p"])
    expect send("lab", "STATUS g") == "OK 2\n1.p unplaced\n1.1 rebuilding s from p.1 2.1"

    send_inventory("d1p", [])
    expect send("lab", "STATUS g")
      == "OK 2\n1.p rebuilding d1p from 1.1 1.2\n1.1 rebuilding s from p.1 2.1"
    expect send("d1p", "DAMAGED g 1 1.p") == "ERR missing"
  })
}

test "one short delivery marks a sound copy damaged, until it's left out and listed again" {
  with_server(() => {
    set_up_small_grid()
    send_inventory("t", [], room: 500)
    lose("d11 dp1", :retired)
    expect send_block("d1p", "g 1 1.p", small_grid().blocks[cell("1.p")][..4]) == "ERR checksum"
    expect deliver_from("d1p", "1.p") == "ERR unwanted"
    bring_back("1.p")
    expect send("lab", "GRIDS") == "OK 1\ng 1 3 3"

    wipe("d1p")
    bring_back("1.p")
    expect send("lab", "GRIDS") == "OK 1\ng 1 2 0"
    expect do_jobs(survivors, small_grid()) == "p.1 on s, 1.1 on t"
  })
}

test "a rewrite throws away the blocks in hand, and refuses those that were on their way" {
  with_server(() => {
    lose_one_block()
    expect deliver_from("d1p", "1.p") == "OK"
    lab_says(record_request(small_grid("g", 2), homes_without_d11))
    expect deliver_from("d12", "1.2") == "ERR generation"
    expect send("d1p", "POLL") == "OK 1\nSEND g 2 1.p"
  })
}

// ## Rebuilding

test "a block is offered to its drive once its sources have arrived" {
  with_server(() => {
    lose_one_block()
    expect deliver_from("d1p", "1.p") == "OK"
    expect send("s", "POLL") == "OK 0"
    expect deliver_from("d12", "1.2") == "OK"
    expect send("s", "POLL") == "OK 1\nTAKE g 1 1.1"
    expect send("lab", "STATUS g") == "OK 1\n1.1 ready s"
  })
}

test "if a row's parity gives the wrong block, the column is tried, and then it's given up" {
  with_server(() => {
    (wrong, outcome) = each(("1.p", "ready s"), ("1.p p.1", "unrecoverable"))
    footage = with_wrong_parity(wrong)
    lose_one_block(footage)
    expect deliver_from("d1p", "1.p", footage) == "OK"
      and deliver_from("d12", "1.2", footage) == "OK"
    expect send("s", "POLL") == "OK 0"
    expect deliver_from("dp1", "p.1", footage) == "OK"
      and deliver_from("d21", "2.1", footage) == "OK"
    expect send("lab", "STATUS g") == "OK 1\n1.1 {outcome}"

    // A rewrite has new parity, so its row is trusted again.
    lab_says(record_request(small_grid("g", 2), homes_without_d11))
    expect send("lab", "STATUS g") == "OK 1\n1.1 rebuilding s from 1.p 1.2"
  })
}

// ## Replacements

test "a replacement goes only to its drive, and counts once it's stored" {
  with_server(() => {
    rebuild_one_block()
    expect send("d11", "TAKE g 1 1.1") == "ERR unwanted"
    expect send("s", each("TAKE g 1 1.p", "STORED g 1 1.1")) == "ERR unwanted"
    for _ in 0..2 { expect_to_take("s", "1.1") }
    expect send("lab", "GRIDS") == "OK 1\ng 1 1 0"

    for _ in 0..2 { expect send("s", "STORED g 1 1.1") == "OK" }
    expect send("lab", "GRIDS") == "OK 1\ng 1 0 0"
    expect send("lab", "DRIVES").ends_with("\ns up 992 1")
    expect send("s", "POLL") == "OK 0"
  })
}

test "an inventory can confirm a replacement, or show that it never arrived" {
  with_server(() => {
    rebuild_one_block()
    expect_to_take("s", "1.1")
    send_inventory("s", [])
    expect send("s", "POLL") == "OK 1\nTAKE g 1 1.1"
    expect_to_take("s", "1.1")
    send_inventory("s", ["g 1 1.1"])
    expect send("lab", "STATUS g") == "OK 0"
  })
}

test "a replacement that turned out to be damaged can't be confirmed" {
  with_server(() => {
    rebuild_one_block()
    expect_to_take("s", "1.1")
    expect send("s", "DAMAGED g 1 1.1") == "OK"
    expect send("s", "STORED g 1 1.1") == "ERR unwanted"
    expect send("lab", "STATUS g") == "OK 1\n1.1 unplaced"
  })
}

test "a block that was rebuilt before a rewrite isn't released after it" {
  with_server(() => {
    rebuild_one_block()
    lab_says(record_request(small_grid("g", 2), homes_without_d11))
    expect send("s", "TAKE g 1 1.1") == "ERR generation"
    expect send("s", "TAKE g 2 1.1") == "ERR unwanted"
  })
}

test "a drive that has taken a block gets none of its neighbors, even after a power failure" {
  with_server(() => {
    rebuild_one_block()
    expect_to_take("s", "1.1")
    power_loss()
    start([])
    send_inventory("d11", ["g 1 1.1"], room: 0)
    wipe("d12")
    expect send("lab", "STATUS g") == "OK 1\n1.2 unplaced"
    expect send("s", "STORED g 1 1.1") == "OK"
  })
}

test "a replacement uses up its drive's room from when it's taken, and only once" {
  with_server(() => {
    rebuild_one_block()
    send_inventory("s", [], room: 8)
    expect_to_take("s", "1.1")

    // The drive is full, but keeps its job when the grid is planned again.
    wipe("d22")
    expect send("lab", "STATUS g") == "OK 2\n1.1 ready s\n2.2 unplaced"
    expect_to_take("s", "1.1")

    // The block turns up, so the replacement is no longer wanted, but it's still on the drive.
    send_inventory("d11", ["g 1 1.1"], room: 0)
    power_loss()
    start([])
    expect send("lab", "STATUS g") == "OK 1\n2.2 unplaced"
    expect send("s", "{each("STORED", "DAMAGED")} g 1 1.1") == "OK"
    expect send("lab", "DRIVES").ends_with("\ns up 0 1")
  })
}

// ## Spares

// Puts cell r.c on drive (r - c) mod (rows + 1), where a is drive 0, and adds two blank spares.
// Returns all the drives.
fn set_up_diagonals(footage: Footage) -> List<Text> {
  count = footage.shape.rows + 1
  drives = List.filled_by(count, number => "{Char(u8('a' + number))}") + ["x", "y"]
  for drive in drives { send_inventory(drive, []) }
  homes = footage.shape.cells().map(at => drives[(at.row - at.column).floor_mod(count)])
  lab_says(record_request(footage, homes.join(" ")))
  drives
}

fn retire(drive: Str, edit drives: List<Text>) {
  lab_says("RETIRE {drive}")
  drives.retain(name => name != drive)
}

test "two spares cover two lost drives" {
  with_server(() => {
    footage = Footage(Shape { rows: 3, columns: 3 })
    var working = set_up_diagonals(footage)
    retire("b", edit working)
    expect do_jobs(working.join(" "), footage) == "p.3 on x, 1.p on x, 2.1 on x, 3.2 on x"
    retire("c", edit working)
    expect do_jobs(working.join(" "), footage) == "p.2 on y, 1.3 on y, 2.p on y, 3.1 on y"
    expect send("lab", "GRIDS") == "OK 1\nreel 1 0 0"
  })
}

test "a lost drive's last block joins the others after a restart" {
  set_time_limit(120s)
  with_server(() => {
    footage = Footage(Shape { rows: 16, columns: 16 })
    var working = set_up_diagonals(footage)
    retire("b", edit working)
    expect do_jobs(working.join(" "), footage, limit: 16).count(" on x") == 16
    kill()
    start([])
    expect do_jobs(working.join(" "), footage).count(" on x") == 1

    retire("c", edit working)
    expect do_jobs(working.join(" "), footage).count(" on y") == 17
    expect send("lab", "GRIDS") == "OK 1\nreel 1 0 0"
  })
}

test "a grid with one block to a drive gets a blank spare for a lone replacement" {
  with_server(() => {
    for drive in named_drives.words() { send_inventory(drive, [], room: 1_000_000) }
    send_inventory("s", [])
    record(small_grid())
    lab_says("RETIRE d11")
    expect do_jobs("dp1 dp2 d1p d12 d2p d21 d22 s", small_grid()) == "1.1 on s"
  })
}

test "a replacement that was taken before a restart doesn't go to a second spare" {
  with_server(() => {
    rebuild_one_block()
    send_inventory("t", [])
    expect_to_take("s", "1.1")
    kill()
    start([])
    expect send("lab", "STATUS g") == "OK 1\n1.1 rebuilding s from 1.p 1.2"
  })
}

// ## Quiet drives

test "a quiet drive's blocks are rebuilt, until it comes back with an inventory" {
  with_server(() => {
    set_up_small_grid(spares: "")
    send_inventory("s", [])
    outlast_patience(polling: "dp1 dp2 d1p d12 d2p d21 d22 s")
    expect send("lab", "DRIVES").contains("\nd11 down 0 1\nd12 up")
    expect send("lab", "STATUS g") == "OK 1\n1.1 rebuilding s from 1.p 1.2"

    power_loss()
    start([])
    expect send("d11", "POLL") == "ERR inventory"
    send_inventory("d11", ["g 1 1.1"])
    expect send("lab", "STATUS g") == "OK 0"
    expect send("d1p", "POLL") == "OK 0"
  })
}

test "a drive that polls but never does its job is planned around" {
  with_server(() => {
    lose_one_block()
    expect deliver_from("d1p", "1.p") == "OK"
    outlast_patience(polling: "dp1 dp2 d1p d12 d2p d21 d22 s")
    expect send("lab", "STATUS g") == "OK 2\n1.1 rebuilding s from p.1 2.1\n1.2 unplaced"
  })
}

test "a drive is heard from when it finishes a job, though it doesn't poll" {
  with_server(() => {
    job = each("SEND", "DAMAGED", "STORED")
    drive = if job == "STORED" { "s" } else { "d1p" }
    if job == "STORED" {
      rebuild_one_block()
      expect_to_take("s", "1.1")
    } else {
      lose_one_block()
    }

    wait(6m)
    reply = match job {
      "SEND" => deliver_from(drive, "1.p")
      "DAMAGED" => send(drive, "DAMAGED g 1 1.p")
      else => send(drive, "STORED g 1 1.1")
    }

    expect reply == "OK"
    wait(6m)
    drives = send("lab", "DRIVES")
    expect drives.contains("\n{drive} up ") and drives.count(" up ") == 1
  })
}

test "a drive is heard from when its inventory finishes a job" {
  with_server(() => {
    drive = each("s", "d1p")
    if drive == "s" {
      rebuild_one_block()
      expect_to_take("s", "1.1")
    } else {
      lose_one_block()
    }

    // Either s has stored its replacement, or d1p no longer has the block that it was asked for.
    wait(6m)
    if drive == "s" { send_inventory("s", ["g 1 1.1"]) } else { wipe("d1p") }
    wait(6m)
    expect send("lab", "DRIVES").contains("\n{drive} up ")
  })
}

test "a drive that reports other damage but never does its job is planned around" {
  with_server(() => {
    lose_one_block()
    send_inventory("d12", ["g 1 1.2", "other 1 1.1"], room: 0)
    expect deliver_from("d1p", "1.p") == "OK"
    wait(6m)
    expect send("d12", "DAMAGED other 1 1.1") == "OK"
    wait(6m)
    expect send("lab", "DRIVES").contains("\nd12 down ")
  })
}

test "a replacement that's never collected goes to another drive, without more reads" {
  with_server(() => {
    rebuild_one_block()
    send_inventory("t", [])
    outlast_patience(polling: "dp1 dp2 d1p d12 d2p d21 d22 s t")
    expect send("lab", "STATUS g") == "OK 1\n1.1 ready t"
  })
}

test "the time that the peer was off doesn't count against a drive" {
  with_server(() => {
    set_up_small_grid(spares: "")
    power_loss()
    wait(1h)
    start([])
    wait(1m)
    expect send("lab", "STATUS g") == "OK 0"
  })
}

// ## Stuck drives

// The other drives do their jobs, while d12 polls but never sends 1.2. It goes down, and answers
// ERR inventory at once.
fn let_d12_go_down_and_return() {
  send_inventory("t", [])
  for _ in 0..2 {
    expect do_jobs("dp1 dp2 d1p d11 d2p d21 d22 s t", small_grid()) == ""
    expect send("d12", "POLL") == "OK 1\nSEND g 1 1.2"
    wait(6m)
  }

  expect send("d12", "POLL") == "ERR inventory"
  send_inventory("d12", ["g 1 1.2"], room: 0)
}

test "a copy that its drive never sends is passed over, even when the drive is back" {
  with_server(() => {
    lose_one_block()
    let_d12_go_down_and_return()
    expect send("lab", "STATUS g") == "OK 1\n1.1 rebuilding s from p.1 2.1"
    expect send("d12", "POLL") == "OK 0"

    expect do_jobs(all_drives, small_grid()) == "1.1 on s"
    expect send("lab", "DRIVES").contains("\nd12 up ")
    expect send("lab", "GRIDS") == "OK 1\ng 1 0 0"
  })
}

test "a copy is a last resort until the grid is rewritten or the peer restarts" {
  with_server(() => {
    lose_one_block()
    let_d12_go_down_and_return()
    cause = each("retire", "repeat", "rewrite", "restart")
    if cause == "retire" {
      lab_says("RETIRE d12")
      send_inventory("d12", ["g 1 1.2"], room: 0)
    } else if cause == "restart" {
      power_loss()
      start([])
    } else {
      footage = small_grid("g", if cause == "repeat" { 1 } else { 2 })
      lab_says(record_request(footage, homes_without_d11))
    }

    sources = if cause is "retire" | "repeat" { "p.1 2.1" } else { "1.p 1.2" }
    expect send("lab", "STATUS g") == "OK 1\n1.1 rebuilding s from {sources}"
  })
}

test "a copy that's delivered is no longer a last resort" {
  with_server(() => {
    lose_one_block()
    wipe("dp1 dp2")
    let_d12_go_down_and_return()
    expect deliver_from("d12", "1.2") == "OK"

    // The repair is called off, and starts again when the column is whole.
    wipe("s t")
    send_inventory("dp1", ["g 1 p.1"], room: 0)
    send_inventory("dp2", ["g 1 p.2"], room: 0)
    send_inventory("s", [])
    expect send("lab", "STATUS g") == "OK 1\n1.1 rebuilding s from 1.p 1.2"
  })
}

test "another copy of a last resort is read in its place" {
  with_server(() => {
    lose_one_block()
    let_d12_go_down_and_return()
    other = each("d11", "t")
    send_inventory(other, ["g 1 1.2"], room: 0)
    expect send(other, "POLL") == "OK 1\nSEND g 1 1.2"
  })
}

test "a last resort is rebuilt, if that saves asking for it" {
  with_server(() => {
    lose_one_block()
    wipe("dp1")
    let_d12_go_down_and_return()
    expect do_jobs("dp1 dp2 d1p d11 d2p d21 d22 s t", small_grid()) == "p.1 on t, 1.1 on s"
  })
}

test "a kept block isn't dropped because its stuck drive comes back" {
  with_server(() => {
    lose_one_block()
    send_inventory("t", [])
    expect deliver_from("d1p", "1.p") == "OK"
    outlast_patience(polling: all_drives)
    expect do_jobs("dp1 dp2 d21 d22", small_grid()) == ""
    expect send("lab", "STATUS g") == "OK 2\n1.1 ready s\n1.2 ready t"

    // Nothing but d12 and the peer can give 1.2 now.
    wipe("dp2 d1p s t")
    send_inventory("d12", ["g 1 1.2"], room: 0)
    lab_says("RETIRE d12")
    expect send("lab", "GRIDS") == "OK 1\ng 1 4 0"
  })
}

test "a stuck drive is asked again and again if there's no other way" {
  with_server(() => {
    lose_one_block()
    wipe("dp1 dp2")
    for _ in 0..3 {
      let_d12_go_down_and_return()
      expect send("d12", "POLL") == "OK 1\nSEND g 1 1.2"
      expect send("lab", "GRIDS") == "OK 1\ng 1 3 0"
    }

    expect do_jobs(all_drives, small_grid()) == "p.1 on s, p.2 on t, 1.1 on t"
    expect send("lab", "GRIDS") == "OK 1\ng 1 0 0"
  })
}

// ## Retiring and forgetting

test "a retired drive is planned around at once" {
  with_server(() => {
    lose_one_block()
    send_inventory("t", [])
    lab_says("RETIRE s")
    expect send("lab", "RETIRE s") == "ERR missing"
    lab_says("RETIRE d22")
    expect send("lab", "STATUS g")
      == "OK 2\n1.1 rebuilding t from 1.p 1.2\n2.2 rebuilding t from p.2 1.2"
    expect send("s", "POLL") == "ERR inventory"
  })
}

test "a damaged copy stays damaged if its drive is retired and comes back" {
  with_server(() => {
    set_up_small_grid(spares: "")
    expect send("d1p", "DAMAGED g 1 1.p") == "OK"
    lab_says("RETIRE d1p")
    send_inventory("d1p", ["g 1 1.p"])
    expect send("lab", "STATUS g") == "OK 1\n1.p unplaced"

    send_inventory("d1p", [])
    expect send("lab", "STATUS g") == "OK 1\n1.p rebuilding d1p from 1.1 1.2"
  })
}

test "a forgotten grid's repair ends, and its generation is never used again" {
  with_server(() => {
    rebuild_one_block()
    lab_says("FORGET g")
    expect send("s", "POLL") == "OK 0"
    expect send("s", "TAKE g 1 1.1") == "ERR missing"
    expect send("lab", "GRIDS") == "OK 0"
    expect send("lab", record_request(small_grid())) == "ERR generation"
    lab_says(record_request(small_grid("g", 2)))
  })
}

// ## Successors

// The spare s has more room than t, so it's the one that the peer would choose.
fn set_up_with_spares(homes: Str = named_drives, room: Int = 0, t_room: Int = 1_000) {
  for drive in homes.words() { send_inventory(drive, [], room) }
  send_inventory("s", [], room: 2_000)
  send_inventory("t", [], t_room)
  lab_says(record_request(small_grid(), homes))
}

// d11 has 2.2 as well.
const shared_homes = "dp1 dp2 d1p d11 d12 d2p d21 d11"

test "a retired drive's block goes to its successor, and otherwise to the roomier spare" {
  with_server(() => {
    set_up_with_spares()
    (request, chosen, other) = each(("RETIRE d11 t", "t", "s"), ("RETIRE d11", "s", "t"))
    lab_says(request)
    expect status() == "1.1 rebuilding {chosen} from 1.p 1.2"
    expect send(other, "POLL") == "OK 0"
    deliver("1.p 1.2")
    expect send(other, "POLL") == "OK 0"
    expect do_jobs(survivors, small_grid()) == "1.1 on {chosen}"
    expect send("lab", "GRIDS") == "OK 1\ng 1 0 0"
  })
}

test "nothing changes if either drive is unknown, or they're the same" {
  with_server(() => {
    set_up_with_spares()
    drives = send("lab", "DRIVES")
    for names in ["d11 x", "x t"] { expect send("lab", "RETIRE {names}") == "ERR missing" }
    for names in ["d11 d11", "x x", "d11 -", "d11 t s"] {
      expect send("lab", "RETIRE {names}") == "ERR bad"
    }

    expect send("t", "RETIRE d11 t") == "ERR bad"
    expect send("lab", "DRIVES") == drives and drives.contains("\nd11 up ")
    expect send("lab", "GRIDS") == "OK 1\ng 1 0 0"
  })
}

test "a successor gets the blocks of every grid, though working drives have room" {
  with_server(() => {
    set_up_with_spares(shared_homes, room: 1_000)
    lab_says(record_request(small_grid("h"), shared_homes))
    lab_says("RETIRE d11 t")
    for grid in grids_named("g h") {
      expect do_jobs(survivors, small_grid(grid)) == "1.1 on t, 2.2 on t"
    }

    expect send("lab", "GRIDS") == "OK 2\ng 1 0 0\nh 1 0 0"
  })
}

test "what doesn't fit on the successor goes elsewhere" {
  with_server(() => {
    set_up_with_spares(shared_homes, t_room: 8)
    lab_says("RETIRE d11 t")
    expect do_jobs(survivors, small_grid()) is "1.1 on t, 2.2 on s" | "1.1 on s, 2.2 on t"
  })
}

test "the choice of a successor survives a crash" {
  with_server(() => {
    set_up_with_spares()
    lab_says("RETIRE d11 t")
    if each(true, false) { kill() } else { power_loss() }
    start([])
    expect do_jobs(survivors, small_grid()) == "1.1 on t"
  })
}

fn rebuild_damaged_block_for_s() {
  set_up_with_spares()
  expect send("d11", "DAMAGED g 1 1.1") == "OK"
  deliver("1.p 1.2")
  expect status() == "1.1 ready s"
}

test "a block that's only assigned moves to the successor, and nothing is read again" {
  with_server(() => {
    rebuild_damaged_block_for_s()
    lab_says("RETIRE d11 t")
    expect status() == "1.1 ready t"
    expect send("s", "TAKE g 1 1.1") == "ERR unwanted"
    for drive in "dp1 dp2 d1p d12 d2p d21 d22 s".words() { expect send(drive, "POLL") == "OK 0" }
    expect do_jobs("t", small_grid()) == "1.1 on t"
  })
}

test "a block that another drive has taken stays with it, unless it never arrives" {
  with_server(() => {
    rebuild_damaged_block_for_s()
    expect_to_take("s", "1.1")
    lab_says("RETIRE d11 t")
    expect status() == "1.1 ready s" and send("t", "POLL") == "OK 0"
    if each(true, false) {
      kill()
      start([])
      expect do_jobs(survivors, small_grid()) == "1.1 on s"
    } else {
      send_inventory("s", [], room: 2_000)
      expect do_jobs("s t", small_grid()) == "1.1 on t"
    }
  })
}

test "a block goes elsewhere while its successor is down, retired or full, and then moves back" {
  with_server(() => {
    set_up_with_spares()
    lab_says("RETIRE d11 t")
    deliver("1.p 1.2")
    match each("down", "retired", "full") {
      "down" => outlast_patience("dp1 dp2 d1p d12 d2p d21 d22 s")
      "retired" => lab_says("RETIRE t")
      else => send_inventory("t", [], room: 7)
    }

    expect status() == "1.1 ready s"
    is_taken = each(false, true)
    if is_taken { expect_to_take("s", "1.1") }
    send_inventory("t", [])
    expect do_jobs("s t", small_grid()) == if is_taken { "1.1 on s" } else { "1.1 on t" }
  })
}

test "a successor that keeps coming back but never collects can't hold up its block" {
  with_server(() => {
    set_up_with_spares()
    lab_says("RETIRE d11 t")
    deliver("1.p 1.2")
    takes_without_storing = each(false, true)
    for chosen in ["t", "s"] {
      if takes_without_storing { expect_to_take("t", "1.1") }
      while send("t", "POLL") != "ERR inventory" {
        for drive in "dp1 dp2 d1p d12 d2p d21 d22 s".words() {
          expect send(drive, "POLL") == "OK 0"
        }

        wait(4m)
      }

      send_inventory("t", [])
      expect status() == "1.1 ready {chosen}"
    }

    expect do_jobs("s", small_grid()) == "1.1 on s"
  })
}

test "a drive that's down can be named, and gets the block if it's back in time" {
  with_server(() => {
    set_up_with_spares()
    outlast_patience("{named_drives} s")
    lab_says("RETIRE d11 t")
    expect status() == "1.1 rebuilding s from 1.p 1.2"
    send_inventory("t", [])
    expect do_jobs(survivors, small_grid()) == "1.1 on t"
  })
}

test "a block moves to its successor when another grid gives up the room" {
  with_server(() => {
    set_up_with_spares(t_room: 8)
    record(small_grid("f"))
    lab_says("RETIRE d11 t")
    expect status() == "1.1 rebuilding s from 1.p 1.2"
    lab_says("FORGET f")
    expect do_jobs(survivors, small_grid()) == "1.1 on t"
  })
}

test "a rewrite or FORGET ends the choice of a successor, but a retried RECORD doesn't" {
  with_server(() => {
    set_up_with_spares()
    lab_says("RETIRE d11 t")
    (forgets, generation, chosen) = each((false, 2, "s"), (true, 2, "s"), (false, 1, "t"))
    if forgets { lab_says("FORGET g") }
    footage = small_grid("g", generation)
    lab_says(record_request(footage, homes_without_d11))
    expect do_jobs(survivors, footage) == "1.1 on {chosen}"
  })
}

test "the choice ends for a block that turns up, even for a moment" {
  with_server(() => {
    set_up_with_spares(shared_homes)
    lab_says("RETIRE d11 t")
    if each(true, false) {
      expect do_jobs(survivors, small_grid(), limit: 1) == "1.1 on t"
    } else {
      send_inventory("t", ["g 1 1.1"])
    }

    // t loses it again, and the lone block gets the blank spare.
    send_inventory("t", [])
    expect do_jobs(survivors, small_grid()) == "1.1 on s, 2.2 on t"
  })
}

test "a successor gets no block that has another copy, or that the retired drive didn't hold" {
  with_server(() => {
    set_up_with_spares()
    send_inventory("x", ["g 1 1.1", "g 0 2.2", "g 2 2.2", "g 1 3.3", "other 1 1.1"], room: 0)
    wipe("d22")
    lab_says("RETIRE x t")
    expect do_jobs(survivors + " d11", small_grid()) == "2.2 on s"
    send_inventory("y", [], room: 2_000)
    wipe("d11")
    expect status().starts_with("1.1 rebuilding y ")
  })
}

test "retiring a successor doesn't pass its blocks on" {
  with_server(() => {
    set_up_small_grid()
    send_inventory("t", [], room: 500)
    send_inventory("u", [], room: 400)
    lab_says("RETIRE d11 t")
    lab_says("RETIRE t u")
    expect do_jobs("d1p d12 s u", small_grid()) == "1.1 on s"
  })
}

test "a successor's block can use the only room that another grid's could have had" {
  with_server(() => {
    set_up_small_grid()
    send_inventory("t", [], room: 8)
    wipe("a b c d f g h")
    lab_says(record_request(small_grid("h"), "a b c d s f g h"))
    lab_says("RETIRE d11 t")
    expect status() == "1.1 rebuilding t from 1.p 1.2"

    lab_says("RETIRE d")
    expect do_jobs(survivors, small_grid()) == "1.1 on t"
    expect send("lab", "STATUS h") == "OK 1\n1.1 unplaced"
  })
}

// ## Suspects

fn spoil(drive: Str, grid: Name = "g") {
  expect_to_take(drive, "1.1", small_grid(grid))
  for _ in 0..2 { expect send(drive, "DAMAGED {grid} 1 1.1") == "OK" }
}

test "a second failure moves what a drive hasn't taken, in every grid" {
  with_server(() => {
    set_up_with_spares()
    for grid in grids_named("e f h") { record(small_grid(grid)) }
    lab_says("RETIRE d11 t")
    for grid in grids_named("e f g h") { expect do_jobs("d1p d12", small_grid(grid)) == "" }
    expect_to_take("t", "1.1", small_grid("h"))
    spoil("t", "e")
    expect status() == "1.1 ready t"
    spoil("t", "f")
    expect status() == "1.1 ready s" and send("t", "POLL") == "OK 1\nTAKE h 1 1.1"
  })
}

test "a suspect is trusted again once it confirms a replacement or is named, or the peer restarts" {
  with_server(() => {
    set_up_with_spares()
    record(small_grid("h"))
    lab_says("RETIRE d11 t")
    for grid in grids_named("g h") { expect do_jobs("d1p d12", small_grid(grid)) == "" }
    spoil("t")
    send_inventory("t", [])
    expect_to_take("t", "1.1", small_grid("h"))
    spoil("t")

    cause = each("nothing", "retired", "stored", "listed", "named", "restart")
    match cause {
      "retired" => lab_says("RETIRE t")
      "stored" => expect send("t", "STORED h 1 1.1") == "OK"
      "listed" => send_inventory("t", ["h 1 1.1"])
      "named" => {
        wipe("x")
        lab_says("RETIRE x t")
      }
      "restart" => {
        kill()
        start([])
      }
      else => {}
    }

    send_inventory("t", [])
    chosen = if cause is "nothing" | "retired" { "s" } else { "t" }
    expect do_jobs(survivors, small_grid()) == "1.1 on {chosen}"
  })
}

test "a block leaves a suspect as soon as another drive may take it, with no more reads" {
  with_server(() => {
    rebuild_one_block(:retired)
    for _ in 0..2 {
      spoil("s")
      send_inventory("s", [])
      deliver("1.p 1.2")
    }

    expect status() == "1.1 ready s"
    send_inventory("t", [], room: 8)
    expect send("s", "TAKE g 1 1.1") == "ERR unwanted" and do_jobs("t", small_grid()) == "1.1 on t"
  })
}

test "a drive that confirms a block and then loses it is given it again, until it's retired" {
  with_server(() => {
    set_up_small_grid()
    send_inventory("t", [], room: 2_000)
    lab_says("RETIRE d11")
    for _ in 0..5 {
      expect do_jobs(survivors, small_grid()) == "1.1 on t"
      send_inventory("t", [], room: 2_000)
    }

    expect status() == "1.1 rebuilding t from 1.p 1.2"
    lab_says("RETIRE t")
    expect do_jobs("d1p d12 s", small_grid()) == "1.1 on s"
  })
}

// ## Out-of-date inventories

// Only a drive that reports room can take 1.1, and u has a second copy of 1.2.
fn lose_block_with_no_spare(d12_lists: [Str] = []) {
  wipe(named_drives)
  send_inventory("d12", d12_lists, room: 0)
  record(small_grid())
  send_inventory("u", ["g 1 1.2"], room: 0)
  lab_says("RETIRE d11")
}

test "a recorded block bars its neighbors until two inventories have left it out" {
  with_server(() => {
    lose_block_with_no_spare()
    match each("nothing", "retired", "damaged", "rewritten") {
      "retired" => lab_says("RETIRE d12")
      "damaged" => expect send("d12", "DAMAGED g 1 1.2") == "OK"
      "rewritten" => {
        lab_says("FORGET g")
        lab_says(record_request(small_grid("g", 2), "dp1 dp2 d1p - u d2p d21 d22"))
      }
      else => {}
    }

    send_inventory("d12", [])
    expect status() == "1.1 unplaced"
    if each(true, false) { kill() } else { power_loss() }
    start([])
    expect status() == "1.1 unplaced"

    send_inventory("d12", [])
    footage = small_grid("g", if send("lab", "GRIDS").contains("g 2 ") { 2 } else { 1 })
    expect do_jobs("d1p d12 u", footage) == "1.1 on d12"
  })
}

test "one inventory is enough to leave out a block that an earlier one listed" {
  with_server(() => {
    is_listed_first = each(true, false)
    if is_listed_first { lose_block_with_no_spare(["g 1 1.2"]) } else { lose_block_with_no_spare() }
    if not is_listed_first { send_inventory("d12", ["g 1 1.2"]) }
    send_inventory("d12", [])
    expect do_jobs("d1p d12 u", small_grid()) == "1.1 on d12"
  })
}

test "a recorded block that's been left out once is gone for all other purposes" {
  with_server(() => {
    set_up_with_spares()
    send_inventory("d12", [], room: 3_000)
    expect send("lab", "DRIVES").contains("\nd12 up 3000 0\n")

    // d12 is the roomiest blank spare.
    expect do_jobs(all_drives, small_grid()) == "1.2 on d12"
  })
}

// ## Races and failures

test "damage, a retirement and a forgotten generation are all remembered after a power failure" {
  with_server(() => {
    set_up_small_grid(spares: "")
    expect send("d1p", "DAMAGED g 1 1.p") == "OK"
    lab_says("RETIRE d22")
    power_loss()
    start([])
    expect send("lab", "STATUS g") == "OK 2\n1.p unplaced\n2.2 unplaced"

    lab_says("FORGET g")
    power_loss()
    start([])
    expect send("lab", "GRIDS") == "OK 0"
    expect send("lab", record_request(small_grid())) == "ERR generation"
  })
}

test "when the last source races a rewrite, nothing old is released as new" {
  with_server(() => {
    lose_one_block()
    expect deliver_from("d1p", "1.p") == "OK"
    rewritten = small_grid("g", 2)
    (sent, recorded) = simulate(
      only: [],
      () => tasks.all(
        () => deliver_from("d12", "1.2"),
        () => send("lab", record_request(rewritten, homes_without_d11)),
      ),
    )
    expect sent is "OK" | "ERR generation" and recorded == "OK"
    expect send("s", "POLL") == "OK 0"

    replies = tasks.all(
      () => deliver_from("d1p", "1.p", rewritten),
      () => deliver_from("d12", "1.2", rewritten),
    )
    expect replies == ("OK", "OK")
    expect_to_take("s", "1.1", rewritten)
  })
}

test "when two blocks of a row are lost at once, they go to different drives" {
  with_server(() => {
    set_up_small_grid(spares: "")
    send_inventory("s", [], room: 1_000_000)
    send_inventory("t", [])
    _ = simulate(only: [], () => tasks.map(["d11", "d12"], drive => wipe(drive)))
    outlook = status()
    expect outlook.count("rebuilding s") == 1 and outlook.count("rebuilding t") == 1
  })
}

// This runs many times, each with a different fault inside `simulate`: a crash, a power loss, a
// full disk or a failed sync, at each write and sync in turn.
test "whatever fails, a confirmed replacement is remembered, and any other is made again" {
  set_time_limit(120s)
  with_server(() => {
    rebuild_one_block()
    (taken, stored) = simulate(() => (exchange("s", "TAKE g 1 1.1\n"), send("s", "STORED g 1 1.1")))

    // A drive that got the bytes is on record as holding them.
    if taken.starts_with("OK") { expect send("lab", "DRIVES").ends_with(" 1") }

    if stored != "OK" {
      send_inventory("s", [])
      for (drive, name) in [("d1p", "1.p"), ("d12", "1.2")] {
        if send(drive, "POLL") != "OK 0" { expect deliver_from(drive, name) == "OK" }
      }

      expect_to_take("s", "1.1")
      expect send("s", "STORED g 1 1.1") == "OK"
    }

    expect send("lab", "STATUS g") == "OK 0"
  })
}

test "whatever fails, a drive is retired with its successor or not at all" {
  set_time_limit(120s)
  with_server(() => {
    set_up_with_spares()
    reply = simulate(() => send("lab", "RETIRE d11 t"))
    if send("lab", "DRIVES").contains("\nd11 ") {
      expect reply != "OK" and status() == ""
    } else {
      expect do_jobs(survivors, small_grid()) == "1.1 on t"
    }
  })
}

test "when a TAKE races the naming of a successor, just one drive gets the block" {
  with_server(() => {
    rebuild_damaged_block_for_s()
    (taken, retired) = simulate(
      only: [],
      () => tasks.all(() => exchange("s", "TAKE g 1 1.1\n"), () => send("lab", "RETIRE d11 t")),
    )
    expect retired == "OK"
    expect do_jobs("t s", small_grid())
      == if taken.starts_with("OK") { "1.1 on s" } else { "1.1 on t" }
  })
}

test "whatever fails, a rewrite is recorded whole or not at all" {
  set_time_limit(120s)
  with_server(() => {
    set_up_small_grid(spares: "")
    reply = simulate(() => send("lab", record_request(small_grid("g", 2), homes_without_d11)))
    grids = send("lab", "GRIDS")
    expect grids == "OK 1\ng 2 1 0" or (grids == "OK 1\ng 1 0 0" and reply != "OK")
  })
}

test "a shutdown waits for neither an idle agent nor a repair" {
  with_server(() => {
    lose_one_block()
    expect write_bytes("idle", "AUTH {token_of("dp1")}\n", 1s).bytes() == "OK dp1\n"
    since = checkpoint()
    send_sigterm()
    expect since.exit_codes() == [0] and checkpoint().at - since.at < 1_000
  })
}
