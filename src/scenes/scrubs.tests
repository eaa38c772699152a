// Scenes in which grids are scrubbed.
import tasks
import server/scenarios { kill, move_clock, power_loss, set_disk_fault, start, wait }
import ../footage { cell, Footage, named }
import ../layout { Shape }
import ../main { with_flags, with_server }
import ../manifest { Name }
import ./clients { do_jobs, lab_says, record_request, send, send_block, send_inventory, wipe }
import ./small_grid {
  all_drives, bring_back, deliver, deliver_from, grids_named, home_of, lose, named_drives, record,
  set_up_small_grid, small_grid, square_cells, status, with_wrong_parity,
}

with scenarios

fn scrub(grid: Str) { lab_says("SCRUB {grid}") }

fn expect_no_jobs() {
  for drive in all_drives.words() { expect send(drive, "POLL") == "OK 0" }
}

fn findings(grid: Str = "g") -> Text {
  reply = send("lab", "FINDINGS {grid}")
  lines = reply.lines()
  expect lines[0] == "OK {lines.size - 1}"
  lines[1..].sorted().join(", ")
}

// Returns what SCRUBS lists, with T in place of each time.
fn scrubs() -> Text {
  send("lab", "SCRUBS")
    .lines()[1..]
    .map(line => {
      [grid, generation, stage, ended, count] = line.words().list()[..] else panic("a bad line")
      "{grid} {generation} {stage} {if ended.to_int() is none { ended } else { "T" }} {count}"
    })
    .join(", ")
}

// When the only grid's last scrub ended.
fn time_ended() -> Int {
  reply = send("lab", "SCRUBS")
  reply.words().get(5)?.to_int() else panic("no scrub has ended")
}

// The lab has made 1.p wrongly, and a scrub has found that.
fn scrub_wrong_parity() -> Footage {
  var footage = small_grid()
  footage.spoil(cell("1.p"))
  set_up_small_grid(footage)
  scrub("g")
  deliver(square_cells, footage)
  expect findings() == "1.p wrong" and send("lab", "GRIDS") == "OK 1\ng 1 0 0"
  footage
}

fn finish_scrub_of(grid: Name) { deliver(square_cells, small_grid(grid)) }

// ## Reading and reporting

test "a scrub reads each block of a sound grid once, and finds nothing" {
  with_server(() => {
    set_up_small_grid()
    expect_no_jobs()
    expect send("lab", "SCRUBS") == "OK 1\ng 1 never - 0"
    for request in ["FINDINGS g", "FINDINGS x", "SCRUB x"] {
      expect send("lab", request) == "ERR missing"
    }

    expect send("d11", "SCRUB g") == "ERR bad"
    for _ in 0..2 { scrub("g") }
    expect scrubs() == "g 1 running - 0" and send("lab", "FINDINGS g") == "ERR missing"
    deliver("p.1 p.2 1.p 1.1 1.2 2.p 2.1")
    expect deliver_from("d11", "1.1") == "ERR unwanted"
    expect deliver_from("d11", "2.2") == "ERR unwanted"

    before = Clock.now()
    deliver("2.2")
    expect before.seconds() <= time_ended() <= Clock.now().seconds()
    expect scrubs() == "g 1 done T 0" and send("lab", "FINDINGS g") == "OK 0"
    expect_no_jobs()
  })
}

test "a scrub finds a rotten copy, which is rebuilt, and the next scrub reads its replacement" {
  with_server(() => {
    set_up_small_grid()
    scrub("g")
    deliver("p.1 p.2 1.p 1.2 2.p 2.1 2.2")
    match each("rotten!!", "short", none) {
      some(bytes) => expect send_block("d11", "g 1 1.1", bytes) == "ERR checksum"
      none => expect send("d11", "DAMAGED g 1 1.1") == "OK"
    }

    expect findings() == "1.1 damaged d11, 1.p unchecked, p.1 unchecked"
    expect do_jobs(all_drives, small_grid()) == "1.1 on s"

    scrub("g")
    expect scrubs() == "g 1 running T 3" and send("d11", "POLL") == "OK 0"
    deliver("p.1 p.2 1.p 1.2 2.p 2.1 2.2")
    expect send("s", "POLL") == "OK 1\nSEND g 1 1.1" and deliver_from("s", "1.1") == "OK"
    expect scrubs() == "g 1 done T 0"
  })
}

test "a scrub reads second copies, and one that has rotted needs no repair" {
  with_server(() => {
    set_up_small_grid()
    send_inventory("s", ["g 1 1.1"])
    scrub("g")
    deliver(square_cells)
    expect scrubs() == "g 1 running - 0"
    expect send("s", "POLL") == "OK 1\nSEND g 1 1.1" and deliver_from("s", "1.1") == "OK"
    expect findings() == ""

    scrub("g")
    expect send_block("s", "g 1 1.1", "rotten!!") == "ERR checksum"
    deliver(square_cells)
    expect findings() == "1.1 damaged s"
    expect send("lab", "GRIDS") == "OK 1\ng 1 0 0"
    expect_no_jobs()
  })
}

test "grids are scrubbed one at a time in the order asked, even with nothing to read" {
  with_server(() => {
    set_up_small_grid()
    record(small_grid("h"))
    for grid in ["e", "f"] {
      footage = Footage(Shape { rows: 1, columns: 1 }, grid: named(grid))
      lab_says(record_request(footage))
    }

    // None of these is a block of the latest generation.
    send_inventory("s", ["e 1 2.2", "e 0 1.1", "e 2 1.1"], room: 0)
    for grid in "h f e g f h".words() { scrub(grid) }
    expect scrubs() == "e 1 waiting - 0, f 1 waiting - 0, g 1 waiting - 0, h 1 running - 0"
    deliver(square_cells, small_grid("h"))
    expect scrubs() == "e 1 done T 2, f 1 done T 2, g 1 running - 0, h 1 done T 0"
    expect findings("e") == "1.p unchecked, p.1 unchecked"
  })
}

test "a rewrite or FORGET ends a grid's scrub and drops its report, but a retried RECORD doesn't" {
  with_server(() => {
    set_up_small_grid()
    record(small_grid("h"))
    scrub("g")
    deliver(square_cells)
    is_running = each(true, false)
    for grid in if is_running { ["g", "h"] } else { ["h", "g"] } { scrub(grid) }
    if is_running { deliver("1.1") }
    expect send("d22", "DAMAGED {if is_running { "g" } else { "h" }} 1 2.2") == "OK"
    record(small_grid())
    expect scrubs().starts_with("g 1 {if is_running { "running" } else { "waiting" }} T 0")

    if each(true, false) { lab_says("FORGET g") }
    record(small_grid("g", 2))
    expect scrubs() == "g 2 never - 0, h 1 running - 0"
      and send("lab", "FINDINGS g") == "ERR missing"
    _ = do_jobs(all_drives, small_grid("h"))
    expect findings("h")
      == if is_running { "" } else { "2.2 damaged d22, 2.p unchecked, p.2 unchecked" }
  })
}

test "a copy is unread if it's dropped from an inventory, or its drive is retired or goes down" {
  with_server(() => {
    set_up_small_grid()
    cause = each("inventory", "retire", "down")
    wait(6m)
    wipe("s t")
    for name in square_cells.words() {
      if name != "1.2" { send_inventory(home_of(name), ["g 1 {name}"], room: 0) }
    }

    scrub("g")
    deliver("p.1 p.2 1.p 1.1 2.p 2.1 2.2")
    match cause {
      "inventory" => wipe("d12")
      "retire" => lab_says("RETIRE d12")
      else => wait(5m)
    }

    expect findings() == "1.2 unread d12, 1.p unchecked, p.2 unchecked"

    // It isn't a last resort for that, and isn't read while its drive is down.
    scrub("g")
    deliver("p.1 p.2 1.p 1.1 2.p 2.1 2.2")
    expect findings() == "1.p unchecked, p.2 unchecked"
    send_inventory("d12", ["g 1 1.2"], room: 0)
    send_inventory("s", [])
    wipe("d11")
    expect send("lab", "STATUS g") == "OK 1\n1.1 rebuilding s from 1.p 1.2"
  })
}

test "a drive that polls but never sends is passed over by a scrub, and stays up" {
  with_flags(["--patience", "2s"], () => {
    set_up_small_grid()
    scrub("g")
    for round in 0..8 {
      for name in square_cells.words() {
        jobs = send(home_of(name), "POLL")
        expect jobs.starts_with("OK") and (round > 0 or jobs == "OK 1\nSEND g 1 {name}")
        if jobs != "OK 0" and name != "1.2" { expect deliver_from(home_of(name), name) == "OK" }
      }

      expect send("lab", "GRIDS") == "OK 1\ng 1 0 0"
    }

    expect findings() == "1.2 unread d12, 1.p unchecked, p.2 unchecked"
    expect deliver_from("d12", "1.2") == "ERR unwanted"
  })
}

// ## Beside repairs

test "a repair goes ahead during a scrub, and one delivery serves both" {
  with_server(() => {
    set_up_small_grid()
    scrub("g")
    lab_says("RETIRE d11")
    expect send("lab", "STATUS g") == "OK 1\n1.1 rebuilding s from 1.p 1.2"
    deliver("1.2 1.p")
    expect do_jobs("s t d12 d1p", small_grid()) == "1.1 on s"
    expect scrubs() == "g 1 running - 0"

    deliver("p.1 p.2 2.p 2.1 2.2")
    expect findings() == "1.1 unread d11, 1.p unchecked, p.1 unchecked"
  })
}

test "a repair's jobs are listed before a scrub's" {
  with_server(() => {
    set_up_small_grid()
    record(small_grid("h"))
    send_inventory("s", ["g 1 2.2"], room: 2_000)
    wipe("t")
    scrub("g")
    expect send("d11", "DAMAGED h 1 1.1") == "OK"
    expect send("d12", "POLL") == "OK 2\nSEND h 1 1.2\nSEND g 1 1.2"
    expect do_jobs("d12 d1p", small_grid("h")) == ""
    expect send("s", "POLL") == "OK 2\nTAKE h 1 1.1\nSEND g 1 2.2"
  })
}

test "a drive that's working through a scrub stays up when a block that it sent is wanted again" {
  set_time_limit(120s)
  with_server(() => {
    footage = Footage(Shape { rows: 16, columns: 16 }, grid: "g")
    drives = "a b c d e f g h i j k l m n o p q".words().list()
    wipe(drives.join(" "))
    send_inventory("s", [], room: 2_000)
    send_inventory("t", [])
    homes = footage.shape.cells().map(at => drives[(at.row - at.column).floor_mod(17)])
    lab_says(record_request(footage, homes.join(" ")))
    expect send("a", "DAMAGED g 1 1.1") == "OK"
    scrub("g")

    // Each of q's jobs takes a quarter of the patience.
    jobs = send("q", "POLL")
    expect jobs.starts_with("OK 17\nSEND g 1 1.2\n")
    var others = drives[..16].join(" ") + " t s", stored = List<Text>()
    for number, job in jobs.lines()[1..] {
      expect deliver_from("q", job.trim_prefix("SEND g 1 "), footage) == "OK"
      stored.push(do_jobs(others, footage))
      if number == 0 {
        lab_says("RETIRE s")
        others = others.replace(" s", "")
      }

      wait(150s)
    }

    expect do_jobs("q t", footage) == "1.1 on t"
    expect stored.join("") == "1.1 on s" and send("lab", "GRIDS") == "OK 1\ng 1 0 0"
    expect findings() == "1.p unchecked, p.1 unchecked"
  })
}

// ## Wrong parity

test "repairs do without parity that a scrub found wrong, across a restart and until a rewrite" {
  with_server(() => {
    footage = scrub_wrong_parity()
    report = send("lab", "SCRUBS")
    kill()
    start([])
    expect send("lab", "SCRUBS") == report and findings() == "1.p wrong"

    lab_says("RETIRE d11")
    expect send("lab", "STATUS g") == "OK 1\n1.1 rebuilding s from p.1 2.1"
    expect send("d1p", "POLL") == "OK 0"
    expect do_jobs("dp1 d21 s", footage) == "1.1 on s"

    wipe("d11")
    record(small_grid("g", 2))
    expect scrubs() == "g 2 never - 0"
    wipe("d12")
    expect send("lab", "STATUS g").ends_with(" from 1.p 1.1")
  })
}

test "wrong parity is still reported when its line can't be checked, and can't save a block" {
  with_server(() => {
    footage = scrub_wrong_parity()
    wipe("s t d11 dp1")
    expect send("lab", "GRIDS") == "OK 1\ng 1 2 2"
    scrub("g")
    deliver("p.2 1.p 1.2 2.p 2.1 2.2", footage)
    expect findings() == "1.p wrong, p.1 unchecked"
  })
}

test "two wrong parities aren't used, though their mistakes would cancel out" {
  with_server(() => {
    footage = with_wrong_parity("1.p p.2")
    set_up_small_grid(footage, spares: "s")
    scrub("g")
    deliver(square_cells, footage)
    expect send("lab", "FINDINGS g") == "OK 2\np.2 wrong\n1.p wrong"

    lose("d11 dp1", :retired)
    expect status() == "p.1 unrecoverable, 1.1 unrecoverable"
  })
}

test "a repair that's under way turns away from parity as soon as a scrub finds it wrong" {
  with_server(() => {
    var footage = small_grid()
    footage.spoil(cell("1.p"))
    set_up_small_grid(footage)
    scrub("g")
    deliver("1.1 1.p", footage)
    wipe("d11")
    deliver("1.2", footage)
    expect scrubs() == "g 1 running - 0" and send("d1p", "POLL") == "OK 0"
    expect send("lab", "STATUS g") == "OK 1\n1.1 rebuilding s from p.1 2.1"
  })
}

// ## Restarts

test "scrubs survive a restart in order, and a rewrite ends one that has started again" {
  with_server(() => {
    set_up_small_grid()
    record(small_grid("h"))
    for grid in ["h", "g"] { scrub(grid) }
    expect scrubs() == "g 1 waiting - 0, h 1 running - 0"
    deliver("p.1 p.2 1.p 1.1", small_grid("h"))
    if each(true, false) { kill() } else { power_loss() }
    start([])
    expect scrubs() == "g 1 waiting - 0, h 1 running - 0"
    deliver("1.1", small_grid("h"))

    record(small_grid("h", 2))
    expect deliver_from("d22", "2.2", small_grid("h")) == "ERR generation"
    expect scrubs() == "g 1 running - 0, h 2 never - 0"
    deliver(square_cells)
    expect scrubs() == "g 1 done T 0, h 2 never - 0"
  })
}

test "a scrub that starts again reports the damage that it had found, but retries what was unread" {
  with_server(() => {
    set_up_small_grid()
    send_inventory("s", ["g 1 1.1"], room: 0)
    send_inventory("t", ["g 1 2.2"], room: 0)
    scrub("g")
    expect send_block("s", "g 1 1.1", "rotten!!") == "ERR checksum"
    wipe("s t")
    send_inventory("t", ["g 1 2.2"], room: 0)
    is_replaced = each(true, false)
    if is_replaced { send_inventory("s", ["g 1 1.1"], room: 0) }

    power_loss()
    start([])
    deliver(square_cells)
    expect deliver_from("t", "2.2") == "OK"
    if is_replaced { wipe("s") }
    expect findings() == "1.1 damaged s"
  })
}

// ## Regular scrubs

test "a grid is scrubbed unasked, and again when its time has passed, even across a restart" {
  with_flags(["--scrub-every", "5s"], () => {
    set_up_small_grid()
    deliver(square_cells)
    expect scrubs() == "g 1 done T 0"
    ended = time_ended()
    kill()
    start([])

    while send("d11", "POLL") == "OK 0" { expect Clock.now().seconds() <= ended + 6 }
    expect Clock.now().seconds() >= ended + 5
    expect send("lab", "SCRUBS") == "OK 1\ng 1 running {ended} 0"
    deliver(square_cells)
    expect time_ended() > ended
  })
}

test "a scrub that read nothing counts for the whole interval, but the lab can ask for another" {
  with_flags(["--patience", "2s", "--scrub-every", "30d"], () => {
    wipe(named_drives)
    wait(5s)
    record(small_grid())
    expect scrubs() == "g 1 done T 4"
    expect send("lab", "FINDINGS g")
      == "OK 4\np.1 unchecked\np.2 unchecked\n1.p unchecked\n2.p unchecked"

    for name in square_cells.words() { bring_back(name) }
    expect send("lab", "GRIDS") == "OK 1\ng 1 0 0"
    for drive in named_drives.words() { expect send(drive, "POLL") == "OK 0" }

    scrub("g")
    deliver(square_cells)
    expect send("lab", "FINDINGS g") == "OK 0"
  })
}

test "due grids wait behind the lab's requests, never-scrubbed first and then stalest" {
  with_flags(["--scrub-every", "30d"], () => {
    set_up_small_grid(small_grid("d"))
    finish_scrub_of("d")
    for grid in grids_named("c b a") {
      record(small_grid(grid))
      finish_scrub_of(grid)
    }

    move_clock(29 * 24h)
    wait(5s)
    expect scrubs() == "a 1 done T 0, b 1 done T 0, c 1 done T 0, d 1 done T 0"
    move_clock(24h)
    wait(5s)
    record(small_grid("z"))
    scrub("a")
    if each(true, false) {
      power_loss()
      start([])
    }

    expect scrubs()
      == "a 1 waiting T 0, b 1 waiting T 0, c 1 waiting T 0, d 1 running T 0, z 1 waiting - 0"
    for grid in grids_named("d a z c b") { finish_scrub_of(grid) }
    expect_no_jobs()

    // A new generation has never been scrubbed.
    record(small_grid("b", 2))
    deliver(square_cells, small_grid("b", 2))
  })
}

// ## Races and failures

test "when a scrub's deliveries race each other and a repair, both come out right" {
  set_time_limit(120s)
  with_server(() => {
    var footage = small_grid()
    footage.spoil(cell("2.p"))
    set_up_small_grid(footage)
    scrub("g")
    deliver("p.1 p.2 2.1 1.1", footage)
    wipe("d11")
    replies = simulate(
      only: [],
      () => tasks.map(
        ["1.p", "1.2", "2.p", "2.2"],
        name => deliver_from(home_of(name), name, footage),
      ),
    )
    expect replies.all(reply => reply == "OK") and findings() == "2.p wrong"
    expect do_jobs("s t", footage) == "1.1 on s"
  })
}

test "when the block that shows wrong parity races a rewrite, the new generation isn't blamed" {
  with_server(() => {
    var footage = small_grid()
    footage.spoil(cell("1.p"))
    set_up_small_grid(footage)
    scrub("g")
    deliver("1.p 1.1", footage)
    rewritten = small_grid("g", 2)
    (sent, _) = simulate(
      only: [],
      () => tasks.all(
        () => deliver_from("d12", "1.2", footage),
        () => {
          record(rewritten)
          scrub("g")
        },
      ),
    )
    expect sent is "OK" | "ERR generation"
    deliver(square_cells, rewritten)
    expect scrubs() == "g 2 done T 0"
  })
}

test "a scrub that can't save what it has found holds up no drive, and ends when it can" {
  with_server(() => {
    var footage = small_grid()
    footage.spoil(cell("1.p"))
    set_up_small_grid(footage)
    scrub("g")
    set_disk_fault(:full)
    deliver(square_cells, footage)
    expect_no_jobs()
    expect scrubs() == "g 1 running - 0"

    set_disk_fault(:ok)
    wait(1m)
    expect findings() == "1.p wrong"
  })
}

test "whatever fails, a scrub that was confirmed ends with all that there was to find" {
  set_time_limit(120s)
  with_server(() => {
    var footage = Footage(Shape { rows: 1, columns: 1 }, grid: "g")
    footage.spoil(cell("1.p"))
    wipe("a")
    lab_says(record_request(footage, "a a a"))
    send_inventory("s", ["g 1 1.1"], room: 0)
    asked = simulate(() => {
      reply = send("lab", "SCRUB g")
      _ = send_block("s", "g 1 1.1", "rotten!!")
      for name in ["1.p", "1.1", "p.1"] { _ = deliver_from("a", name, footage) }
      reply
    })

    if asked != "OK" and scrubs() == "g 1 never - 0" { scrub("g") }
    _ = do_jobs("a", footage)
    if send("s", "POLL") != "OK 0" {
      expect send_block("s", "g 1 1.1", "rotten!!") == "ERR checksum"
    }

    expect findings() == "1.1 damaged s, 1.p wrong"
  })
}
