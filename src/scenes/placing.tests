// Scenes about which drive gets a replacement.
import tasks
import server/scenarios { kill, power_loss, start, wait }
import ../footage { Footage }
import ../layout { Shape }
import ../main { with_server }
import ../manifest { Name }
import ./clients {
  do_jobs, exchange, lab_says, outlast_patience, record_request, send, send_inventory, wipe,
}
import ./small_grid {
  all_drives, deliver, expect_to_take, grids_named, homes_without_d11, named_drives,
  rebuild_one_block, record, set_up_small_grid, small_grid, status, survivors,
}

with scenarios

// Puts cell r.c on drive (r - c) mod (rows + 1), where a is drive 0, and adds two blank spares.
// Returns all the drives.
fn set_up_diagonals(footage: Footage) -> List<Text> {
  count = footage.shape.rows + 1
  drives = List.filled_by(count, number => "{Char(u8('a' + number))}") + ["x", "y"]
  for drive in drives { send_inventory(drive, []) }
  homes = footage.shape.cells().map(at => drives[(at.row - at.column).floor_mod(count)])
  lab_says(record_request(footage, homes.join(" ")))
  drives
}

fn retire(drive: Str, edit drives: List<Text>) {
  lab_says("RETIRE {drive}")
  drives.retain(name => name != drive)
}

// The spare s has more room than t, so it's the one that the peer would choose.
fn set_up_with_spares(homes: Str = named_drives, room: Int = 0, t_room: Int = 1_000) {
  for drive in homes.words() { send_inventory(drive, [], room) }
  send_inventory("s", [], room: 2_000)
  send_inventory("t", [], t_room)
  lab_says(record_request(small_grid(), homes))
}

// d11 has 2.2 as well.
const shared_homes = "dp1 dp2 d1p d11 d12 d2p d21 d11"

fn rebuild_damaged_block_for_s() {
  set_up_with_spares()
  expect send("d11", "DAMAGED g 1 1.1") == "OK"
  deliver("1.p 1.2")
  expect status() == "1.1 ready s"
}

fn spoil(drive: Str, grid: Name = "g") {
  expect_to_take(drive, "1.1", small_grid(grid))
  for _ in 0..2 { expect send(drive, "DAMAGED {grid} 1 1.1") == "OK" }
}

// Only a drive that reports room can take 1.1, and u has a second copy of 1.2.
fn lose_block_with_no_spare(d12_lists: [Str] = []) {
  wipe(named_drives)
  send_inventory("d12", d12_lists, room: 0)
  record(small_grid())
  send_inventory("u", ["g 1 1.2"], room: 0)
  lab_says("RETIRE d11")
}

// ## Spares

test "two spares cover two lost drives" {
  with_server(() => {
    footage = Footage(Shape { rows: 3, columns: 3 })
    var working = set_up_diagonals(footage)
    retire("b", edit working)
    expect do_jobs(working.join(" "), footage) == "p.3 on x, 1.p on x, 2.1 on x, 3.2 on x"
    retire("c", edit working)
    expect do_jobs(working.join(" "), footage) == "p.2 on y, 1.3 on y, 2.p on y, 3.1 on y"
    expect send("lab", "GRIDS") == "OK 1\nreel 1 0 0"
  })
}

test "a lost drive's last block joins the others after a restart" {
  set_time_limit(120s)
  with_server(() => {
    footage = Footage(Shape { rows: 16, columns: 16 })
    var working = set_up_diagonals(footage)
    retire("b", edit working)
    expect do_jobs(working.join(" "), footage, limit: 16).count(" on x") == 16
    kill()
    start([])
    expect do_jobs(working.join(" "), footage).count(" on x") == 1

    retire("c", edit working)
    expect do_jobs(working.join(" "), footage).count(" on y") == 17
    expect send("lab", "GRIDS") == "OK 1\nreel 1 0 0"
  })
}

test "a grid with one block to a drive gets a blank spare for a lone replacement" {
  with_server(() => {
    for drive in named_drives.words() { send_inventory(drive, [], room: 1_000_000) }
    send_inventory("s", [])
    record(small_grid())
    lab_says("RETIRE d11")
    expect do_jobs("dp1 dp2 d1p d12 d2p d21 d22 s", small_grid()) == "1.1 on s"
  })
}

test "a replacement that was taken before a restart doesn't go to a second spare" {
  with_server(() => {
    rebuild_one_block()
    send_inventory("t", [])
    expect_to_take("s", "1.1")
    kill()
    start([])
    expect send("lab", "STATUS g") == "OK 1\n1.1 rebuilding s from 1.p 1.2"
  })
}

// ## Successors

test "a retired drive's block goes to its successor, and otherwise to the roomier spare" {
  with_server(() => {
    set_up_with_spares()
    (request, chosen, other) = each(("RETIRE d11 t", "t", "s"), ("RETIRE d11", "s", "t"))
    lab_says(request)
    expect status() == "1.1 rebuilding {chosen} from 1.p 1.2"
    expect send(other, "POLL") == "OK 0"
    deliver("1.p 1.2")
    expect send(other, "POLL") == "OK 0"
    expect do_jobs(survivors, small_grid()) == "1.1 on {chosen}"
    expect send("lab", "GRIDS") == "OK 1\ng 1 0 0"
  })
}

test "nothing changes if either drive is unknown, or they're the same" {
  with_server(() => {
    set_up_with_spares()
    drives = send("lab", "DRIVES")
    for names in ["d11 x", "x t"] { expect send("lab", "RETIRE {names}") == "ERR missing" }
    for names in ["d11 d11", "x x", "d11 -", "d11 t s"] {
      expect send("lab", "RETIRE {names}") == "ERR bad"
    }

    expect send("t", "RETIRE d11 t") == "ERR bad"
    expect send("lab", "DRIVES") == drives and drives.contains("\nd11 up ")
    expect send("lab", "GRIDS") == "OK 1\ng 1 0 0"
  })
}

test "a successor gets the blocks of every grid, though working drives have room" {
  with_server(() => {
    set_up_with_spares(shared_homes, room: 1_000)
    lab_says(record_request(small_grid("h"), shared_homes))
    lab_says("RETIRE d11 t")
    for grid in grids_named("g h") {
      expect do_jobs(survivors, small_grid(grid)) == "1.1 on t, 2.2 on t"
    }

    expect send("lab", "GRIDS") == "OK 2\ng 1 0 0\nh 1 0 0"
  })
}

test "what doesn't fit on the successor goes elsewhere" {
  with_server(() => {
    set_up_with_spares(shared_homes, t_room: 8)
    lab_says("RETIRE d11 t")
    expect do_jobs(survivors, small_grid()) is "1.1 on t, 2.2 on s" | "1.1 on s, 2.2 on t"
  })
}

test "the choice of a successor survives a crash" {
  with_server(() => {
    set_up_with_spares()
    lab_says("RETIRE d11 t")
    if each(true, false) { kill() } else { power_loss() }
    start([])
    expect do_jobs(survivors, small_grid()) == "1.1 on t"
  })
}

test "a block that's only assigned moves to the successor, and nothing is read again" {
  with_server(() => {
    rebuild_damaged_block_for_s()
    lab_says("RETIRE d11 t")
    expect status() == "1.1 ready t"
    expect send("s", "TAKE g 1 1.1") == "ERR unwanted"
    for drive in "dp1 dp2 d1p d12 d2p d21 d22 s".words() { expect send(drive, "POLL") == "OK 0" }
    expect do_jobs("t", small_grid()) == "1.1 on t"
  })
}

test "a block that another drive has taken stays with it, unless it never arrives" {
  with_server(() => {
    rebuild_damaged_block_for_s()
    expect_to_take("s", "1.1")
    lab_says("RETIRE d11 t")
    expect status() == "1.1 ready s" and send("t", "POLL") == "OK 0"
    if each(true, false) {
      kill()
      start([])
      expect do_jobs(survivors, small_grid()) == "1.1 on s"
    } else {
      send_inventory("s", [], room: 2_000)
      expect do_jobs("s t", small_grid()) == "1.1 on t"
    }
  })
}

test "a block goes elsewhere while its successor is down, retired or full, and then moves back" {
  with_server(() => {
    set_up_with_spares()
    lab_says("RETIRE d11 t")
    deliver("1.p 1.2")
    match each("down", "retired", "full") {
      "down" => outlast_patience("dp1 dp2 d1p d12 d2p d21 d22 s")
      "retired" => lab_says("RETIRE t")
      else => send_inventory("t", [], room: 7)
    }

    expect status() == "1.1 ready s"
    is_taken = each(false, true)
    if is_taken { expect_to_take("s", "1.1") }
    send_inventory("t", [])
    expect do_jobs("s t", small_grid()) == if is_taken { "1.1 on s" } else { "1.1 on t" }
  })
}

test "a successor that keeps coming back but never collects can't hold up its block" {
  with_server(() => {
    set_up_with_spares()
    lab_says("RETIRE d11 t")
    deliver("1.p 1.2")
    takes_without_storing = each(false, true)
    for chosen in ["t", "s"] {
      if takes_without_storing { expect_to_take("t", "1.1") }
      while send("t", "POLL") != "ERR inventory" {
        for drive in "dp1 dp2 d1p d12 d2p d21 d22 s".words() {
          expect send(drive, "POLL") == "OK 0"
        }

        wait(4m)
      }

      send_inventory("t", [])
      expect status() == "1.1 ready {chosen}"
    }

    expect do_jobs("s", small_grid()) == "1.1 on s"
  })
}

test "a drive that's down can be named, and gets the block if it's back in time" {
  with_server(() => {
    set_up_with_spares()
    outlast_patience("{named_drives} s")
    lab_says("RETIRE d11 t")
    expect status() == "1.1 rebuilding s from 1.p 1.2"
    send_inventory("t", [])
    expect do_jobs(survivors, small_grid()) == "1.1 on t"
  })
}

test "a block moves to its successor when another grid gives up the room" {
  with_server(() => {
    set_up_with_spares(t_room: 8)
    record(small_grid("f"))
    lab_says("RETIRE d11 t")
    expect status() == "1.1 rebuilding s from 1.p 1.2"
    lab_says("FORGET f")
    expect do_jobs(survivors, small_grid()) == "1.1 on t"
  })
}

test "a rewrite or FORGET ends the choice of a successor, but a retried RECORD doesn't" {
  with_server(() => {
    set_up_with_spares()
    lab_says("RETIRE d11 t")
    (forgets, generation, chosen) = each((false, 2, "s"), (true, 2, "s"), (false, 1, "t"))
    if forgets { lab_says("FORGET g") }
    footage = small_grid("g", generation)
    lab_says(record_request(footage, homes_without_d11))
    expect do_jobs(survivors, footage) == "1.1 on {chosen}"
  })
}

test "the choice ends for a block that turns up, even for a moment" {
  with_server(() => {
    set_up_with_spares(shared_homes)
    lab_says("RETIRE d11 t")
    if each(true, false) {
      expect do_jobs(survivors, small_grid(), limit: 1) == "1.1 on t"
    } else {
      send_inventory("t", ["g 1 1.1"])
    }

    // t loses it again, and the lone block gets the blank spare.
    send_inventory("t", [])
    expect do_jobs(survivors, small_grid()) == "1.1 on s, 2.2 on t"
  })
}

test "a successor gets no block that has another copy, or that the retired drive didn't hold" {
  with_server(() => {
    set_up_with_spares()
    send_inventory("x", ["g 1 1.1", "g 0 2.2", "g 2 2.2", "g 1 3.3", "other 1 1.1"], room: 0)
    wipe("d22")
    lab_says("RETIRE x t")
    expect do_jobs(survivors + " d11", small_grid()) == "2.2 on s"
    send_inventory("y", [], room: 2_000)
    wipe("d11")
    expect status().starts_with("1.1 rebuilding y ")
  })
}

test "retiring a successor doesn't pass its blocks on" {
  with_server(() => {
    set_up_small_grid()
    send_inventory("t", [], room: 500)
    send_inventory("u", [], room: 400)
    lab_says("RETIRE d11 t")
    lab_says("RETIRE t u")
    expect do_jobs("d1p d12 s u", small_grid()) == "1.1 on s"
  })
}

test "a successor's block can use the only room that another grid's could have had" {
  with_server(() => {
    set_up_small_grid()
    send_inventory("t", [], room: 8)
    wipe("a b c d f g h")
    lab_says(record_request(small_grid("h"), "a b c d s f g h"))
    lab_says("RETIRE d11 t")
    expect status() == "1.1 rebuilding t from 1.p 1.2"

    lab_says("RETIRE d")
    expect do_jobs(survivors, small_grid()) == "1.1 on t"
    expect send("lab", "STATUS h") == "OK 1\n1.1 unplaced"
  })
}

// ## Suspects

test "a second failure moves what a drive hasn't taken, in every grid" {
  with_server(() => {
    set_up_with_spares()
    for grid in grids_named("e f h") { record(small_grid(grid)) }
    lab_says("RETIRE d11 t")
    for grid in grids_named("e f g h") { expect do_jobs("d1p d12", small_grid(grid)) == "" }
    expect_to_take("t", "1.1", small_grid("h"))
    spoil("t", "e")
    expect status() == "1.1 ready t"
    spoil("t", "f")
    expect status() == "1.1 ready s" and send("t", "POLL") == "OK 1\nTAKE h 1 1.1"
  })
}

test "a suspect is trusted again once it confirms a replacement or is named, or the peer restarts" {
  with_server(() => {
    set_up_with_spares()
    record(small_grid("h"))
    lab_says("RETIRE d11 t")
    for grid in grids_named("g h") { expect do_jobs("d1p d12", small_grid(grid)) == "" }
    spoil("t")
    send_inventory("t", [])
    expect_to_take("t", "1.1", small_grid("h"))
    spoil("t")

    cause = each("nothing", "retired", "stored", "listed", "named", "restart")
    match cause {
      "retired" => lab_says("RETIRE t")
      "stored" => expect send("t", "STORED h 1 1.1") == "OK"
      "listed" => send_inventory("t", ["h 1 1.1"])
      "named" => {
        wipe("x")
        lab_says("RETIRE x t")
      }
      "restart" => {
        kill()
        start([])
      }
      else => {}
    }

    send_inventory("t", [])
    chosen = if cause is "nothing" | "retired" { "s" } else { "t" }
    expect do_jobs(survivors, small_grid()) == "1.1 on {chosen}"
  })
}

test "a block leaves a suspect as soon as another drive may take it, with no more reads" {
  with_server(() => {
    rebuild_one_block(:retired)
    for _ in 0..2 {
      spoil("s")
      send_inventory("s", [])
      deliver("1.p 1.2")
    }

    expect status() == "1.1 ready s"
    send_inventory("t", [], room: 8)
    expect send("s", "TAKE g 1 1.1") == "ERR unwanted" and do_jobs("t", small_grid()) == "1.1 on t"
  })
}

test "a drive that confirms a block and then loses it is given it again, until it's retired" {
  with_server(() => {
    set_up_small_grid()
    send_inventory("t", [], room: 2_000)
    lab_says("RETIRE d11")
    for _ in 0..5 {
      expect do_jobs(survivors, small_grid()) == "1.1 on t"
      send_inventory("t", [], room: 2_000)
    }

    expect status() == "1.1 rebuilding t from 1.p 1.2"
    lab_says("RETIRE t")
    expect do_jobs("d1p d12 s", small_grid()) == "1.1 on s"
  })
}

// ## Out-of-date inventories

test "a recorded block bars its neighbors until two inventories have left it out" {
  with_server(() => {
    lose_block_with_no_spare()
    match each("nothing", "retired", "damaged", "rewritten") {
      "retired" => lab_says("RETIRE d12")
      "damaged" => expect send("d12", "DAMAGED g 1 1.2") == "OK"
      "rewritten" => {
        lab_says("FORGET g")
        lab_says(record_request(small_grid("g", 2), "dp1 dp2 d1p - u d2p d21 d22"))
      }
      else => {}
    }

    send_inventory("d12", [])
    expect status() == "1.1 unplaced"
    if each(true, false) { kill() } else { power_loss() }
    start([])
    expect status() == "1.1 unplaced"

    send_inventory("d12", [])
    footage = small_grid("g", if send("lab", "GRIDS").contains("g 2 ") { 2 } else { 1 })
    expect do_jobs("d1p d12 u", footage) == "1.1 on d12"
  })
}

test "one inventory is enough to leave out a block that an earlier one listed" {
  with_server(() => {
    is_listed_first = each(true, false)
    if is_listed_first { lose_block_with_no_spare(["g 1 1.2"]) } else { lose_block_with_no_spare() }
    if not is_listed_first { send_inventory("d12", ["g 1 1.2"]) }
    send_inventory("d12", [])
    expect do_jobs("d1p d12 u", small_grid()) == "1.1 on d12"
  })
}

test "a recorded block that's been left out once is gone for all other purposes" {
  with_server(() => {
    set_up_with_spares()
    send_inventory("d12", [], room: 3_000)
    expect send("lab", "DRIVES").contains("\nd12 up 3000 0\n")

    // d12 is the roomiest blank spare.
    expect do_jobs(all_drives, small_grid()) == "1.2 on d12"
  })
}

// ## Races and failures

test "when two blocks of a row are lost at once, they go to different drives" {
  with_server(() => {
    set_up_small_grid(spares: "")
    send_inventory("s", [], room: 1_000_000)
    send_inventory("t", [])
    _ = simulate(only: [], () => tasks.map(["d11", "d12"], drive => wipe(drive)))
    outlook = status()
    expect outlook.count("rebuilding s") == 1 and outlook.count("rebuilding t") == 1
  })
}

test "whatever fails, a drive is retired with its successor or not at all" {
  set_time_limit(120s)
  with_server(() => {
    set_up_with_spares()
    reply = simulate(() => send("lab", "RETIRE d11 t"))
    if send("lab", "DRIVES").contains("\nd11 ") {
      expect reply != "OK" and status() == ""
    } else {
      expect do_jobs(survivors, small_grid()) == "1.1 on t"
    }
  })
}

test "when a TAKE races the naming of a successor, just one drive gets the block" {
  with_server(() => {
    rebuild_damaged_block_for_s()
    (taken, retired) = simulate(
      only: [],
      () => tasks.all(() => exchange("s", "TAKE g 1 1.1\n"), () => send("lab", "RETIRE d11 t")),
    )
    expect retired == "OK"
    expect do_jobs("t s", small_grid())
      == if taken.starts_with("OK") { "1.1 on s" } else { "1.1 on t" }
  })
}
