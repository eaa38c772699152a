// Scenes in which the peer has the last copy of a block.
import tasks
import server/scenarios { power_loss, set_disk_fault, start, wait }
import ../footage { Footage, named, square }
import ../main { with_server }
import ./clients {
  do_jobs, lab_says, outlast_patience, record_request, send, send_block, send_inventory, wipe,
}
import ./small_grid {
  all_drives, bring_back, deliver, deliver_from, expect_to_take, home_of, homes_without_d11, lose,
  lose_one_block, Loss, named_drives, rebuild_one_block, record, set_up_small_grid, small_grid,
  status, survivors, with_wrong_parity,
}

with scenarios

const both_kept = "OK 2\ng 1 1.p\ng 1 1.1"

// 1.1 is ready, and then both of its parities are lost and s fills up. So the peer has the last
// copies of 1.p and 1.1, and no drive has room.
fn keep_two_blocks(loss: Loss) {
  rebuild_one_block(loss)
  expect send("lab", "STATUS g") == "OK 1\n1.1 ready s"
  lose("d1p dp1", :retired)
  wipe("s")
}

// ## Keeping and dropping

test "the last copy of a block is kept until there's room, and brings back the rest" {
  with_server(() => {
    keep_two_blocks(:wiped)
    expect send("lab", "STATUS g") == "OK 3\np.1 unplaced\n1.p unplaced\n1.1 unplaced"
    expect send("lab", "GRIDS") == "OK 1\ng 1 3 0"

    for spare in ["s", "t"] { send_inventory(spare, []) }
    expect do_jobs(all_drives, small_grid()) == "p.1 on s, 1.p on s, 1.1 on t"
    expect send("lab", "GRIDS") == "OK 1\ng 1 0 0"
  })
}

test "a block with nowhere to go is dropped once the drives can give it again" {
  with_server(() => {
    keep_two_blocks(:wiped)
    send_inventory("d1p", ["g 1 1.p"], room: 0)
    send_inventory("dp1", ["g 1 p.1"], room: 0)
    expect deliver_from("d1p", "1.p") == "OK"
    send_inventory("s", [])
    expect send("lab", "STATUS g") == "OK 1\n1.1 rebuilding s from 1.p 1.2"
  })
}

test "a block isn't dropped on the word of parity that hasn't been tried" {
  with_server(() => {
    footage = with_wrong_parity("p.1")
    lose_one_block(footage)
    expect do_jobs("d1p d12", footage) == ""
    lab_says("RETIRE d1p")
    send_inventory("s", [], room: 0)

    for spare in ["s", "t"] { send_inventory(spare, []) }
    expect do_jobs(all_drives, footage) == "1.p on s, 1.1 on t"
  })
}

test "a rewrite, FORGET or a restart drops the kept blocks" {
  with_server(() => {
    keep_two_blocks(:wiped)
    cause = each("rewrite", "forget", "restart")
    if cause == "restart" {
      power_loss()
      start([])
    } else {
      if cause == "forget" { lab_says("FORGET g") }
      lab_says(record_request(small_grid("g", 2), "- dp2 - - d12 d2p d21 d22"))
    }

    for spare in ["s", "t"] { send_inventory(spare, []) }
    expect send("lab", "STATUS g")
      == "OK 3\np.1 unrecoverable\n1.p unrecoverable\n1.1 unrecoverable"
    for spare in ["s", "t"] { expect send(spare, "POLL") == "OK 0" }
  })
}

test "grids that are only keeping blocks leave room for other repairs" {
  set_time_limit(120s)
  with_server(() => {
    wipe(named_drives)
    send_inventory("s", [])
    for number in 0..64 {
      footage = small_grid(named("g{number}"))
      lab_says(record_request(footage, homes_without_d11))
      expect do_jobs("d1p d12", footage) == ""
    }

    lose("d1p dp1", :retired)
    send_inventory("s", [], room: 0)
    send_inventory("t", [], room: 7)

    small = Footage(square, block_size: 7)
    lab_says(record_request(small, "dp2 d22 d11 - d12 d2p d21 dp2"))
    expect do_jobs(all_drives, small) == "1.1 on t"
    expect send("lab", "GRIDS").count(" 1 3 0\n") == 64
  })
}

// ## KEPT

test "KEPT lists the blocks that a restart would lose, even while their repair is under way" {
  with_server(() => {
    rebuild_one_block(:retired)
    expect status() == "1.1 ready s" and send("lab", "KEPT") == "OK 0"
    lose("d1p dp1", :retired)
    expect send("lab", "KEPT") == both_kept
    expect send("s", "KEPT") == "ERR bad" and send("lab", "KEPT g") == "ERR bad"

    expect_to_take("s", "1.1")
    expect send("lab", "KEPT") == both_kept
    send_inventory("t", [])
    expect do_jobs(survivors, small_grid()) == "p.1 on t, 1.p on t, 1.1 on s"
    expect send("lab", "KEPT") == "OK 0"
  })
}

test "KEPT is in order of grid and then of cell, whatever order the blocks came in" {
  with_server(() => {
    set_up_small_grid(small_grid("h", 7))
    record(small_grid())
    lab_says("RETIRE d11")
    for footage in [small_grid("h", 7), small_grid()] { expect do_jobs("d12 d1p", footage) == "" }
    wipe("d1p d12 s t")
    expect send("lab", "KEPT") == "OK 6\ng 1 1.p\ng 1 1.1\ng 1 1.2\nh 7 1.p\nh 7 1.1\nh 7 1.2"
  })
}

// ## Copies that turn up

test "a returning drive's rotten copy costs nothing, whether it's of a kept block or of its parity" {
  with_server(() => {
    keep_two_blocks(:retired)
    name = each("1.1", "1.p")
    drive = home_of(name)
    bring_back(name)
    if each(false, true) {
      for spare in ["s", "t"] { send_inventory(spare, []) }
    }

    expect send("lab", "KEPT") == both_kept
    expect send(drive, "POLL") == "OK 1\nSEND g 1 {name}"
    if each(false, true) {
      expect send(drive, "DAMAGED g 1 {name}") == "OK"
    } else {
      expect send_block(drive, "g 1 {name}", "rotten!!") == "ERR checksum"
    }

    for spare in ["s", "t"] { send_inventory(spare, []) }
    expect do_jobs("dp2 d12 d2p d21 d22 s t", small_grid()).count(" on ") == 3
    expect send("lab", "GRIDS") == "OK 1\ng 1 0 0"
  })
}

test "a returning drive's wrong bytes count even if the spares have made them unnecessary" {
  with_server(() => {
    keep_two_blocks(:retired)
    bring_back("1.1")
    for spare in ["s", "t"] { send_inventory(spare, []) }
    expect do_jobs("d12 d21 s t", small_grid()) == "p.1 on s, 1.p on s"
    expect send("d11", "POLL") == "OK 0" and deliver_from("d11", "1.1") == "ERR unwanted"
    expect send_block("d22", "g 1 2.2", "rotten!!") == "ERR unwanted"

    expect send_block("d11", "g 1 1.1", "rotten!!") == "ERR checksum"
    expect do_jobs("d12 d21 s t", small_grid()) == "1.1 on t"
  })
}

test "an inventory that confirms a kept block lets it go, unless its drive has been down" {
  with_server(() => {
    keep_two_blocks(:retired)
    send_inventory("s", [], room: 8)
    expect_to_take("s", "1.p")
    was_down = each(false, true)
    if was_down { outlast_patience(polling: "dp2 d12 d2p d21 d22") }
    send_inventory("s", ["g 1 1.p"], room: 0)
    expect send("lab", "KEPT") == if was_down { both_kept } else { "OK 0" }
    expect send("s", "POLL") == if was_down { "OK 1\nSEND g 1 1.p" } else { "OK 0" }
  })
}

test "kept blocks are dropped once a returning drive has sent a sound copy" {
  with_server(() => {
    keep_two_blocks(:retired)
    name = each("1.1", "1.p")
    bring_back(name)

    // It's asked again even as a last resort, since there's no other way.
    if each(false, true) {
      outlast_patience(polling: "dp2 d12 d2p d21 d22 s")
      bring_back(name)
    }

    expect send("lab", "KEPT") == both_kept
    deliver(name)
    expect send("lab", "KEPT") == "OK 0" and send(home_of(name), "POLL") == "OK 0"
  })
}

test "a last resort isn't asked for on account of kept blocks that are about to be safe" {
  with_server(() => {
    keep_two_blocks(:retired)
    bring_back("1.1")
    outlast_patience(polling: "dp2 d12 d2p d21 d22 s")
    bring_back("1.1")
    send_inventory("s", [])
    expect send("d11", "POLL") == "OK 0" and send("lab", "KEPT") == both_kept
    expect do_jobs("d21 s", small_grid()) == "p.1 on s, 1.p on s" and send("lab", "KEPT") == "OK 0"
  })
}

test "a listed copy is asked for only once a kept block depends on it" {
  with_server(() => {
    keep_two_blocks(:retired)
    lab_says("RETIRE d12")
    for name in ["1.2", "p.1"] {
      bring_back(name)
      expect send(home_of(name), "POLL") == "OK 0"
    }

    // With 1.p stored, the row would give 1.1.
    send_inventory("s", [], room: 8)
    expect do_jobs("s", small_grid()) == "1.p on s" and send("lab", "KEPT") == "OK 1\ng 1 1.1"
    deliver("1.2")
    expect send("lab", "KEPT") == "OK 0" and send("dp1", "POLL") == "OK 0"
  })
}

test "a returning drive isn't asked for a block that the drives have shown they can give" {
  with_server(() => {
    rebuild_one_block(:retired)
    bring_back("1.1")
    expect send("d11", "POLL") == "OK 0" and send("lab", "KEPT") == "OK 0"
  })
}

test "a second copy doesn't stand in for the one that was sent, until it's been sent too" {
  with_server(() => {
    rebuild_one_block(:retired)
    send_inventory("u", ["g 1 1.p"], room: 0)
    expect send("u", "POLL") == "OK 0"
    lab_says("RETIRE d1p")
    expect send("lab", "KEPT") == both_kept and send("u", "POLL") == "OK 1\nSEND g 1 1.p"
    expect deliver_from("u", "1.p") == "OK" and send("lab", "KEPT") == "OK 0"
  })
}

// ## Races and failures

test "the last copy is kept, in whatever order its sources go and the spares fill and empty" {
  with_server(() => {
    rebuild_one_block()
    wipe("d1p")
    _ = simulate(
      only: [],
      () => tasks.all(() => wipe("dp1"), () => wipe("s"), () => send_inventory("t", [])),
    )
    expect send("lab", "GRIDS") == "OK 1\ng 1 3 0"
    send_inventory("s", [])
    _ = do_jobs(all_drives, small_grid())
    expect send("lab", "GRIDS") == "OK 1\ng 1 0 0"
  })
}

test "nothing is lost when a rotten copy races a sound one and the spares' inventories" {
  with_server(() => {
    keep_two_blocks(:retired)
    for name in ["1.1", "1.p"] { bring_back(name) }
    (rotten, sound, _) = simulate(
      only: [],
      () => tasks.all(
        () => send_block("d11", "g 1 1.1", "rotten!!"),
        () => deliver_from("d1p", "1.p"),
        () => for spare in ["s", "t"] { send_inventory(spare, []) },
      ),
    )
    expect rotten == "ERR checksum" and sound == "OK"
    expect do_jobs("d1p d12 d21 s t", small_grid()).count(" on ") == 2
    expect send("lab", "GRIDS") == "OK 1\ng 1 0 0" and send("lab", "KEPT") == "OK 0"
  })
}

test "kept blocks outlast a change that can't be saved" {
  with_server(() => {
    keep_two_blocks(:wiped)
    set_disk_fault(:full)
    expect send("lab", record_request(small_grid("g", 2))) == "ERR down"
    set_disk_fault(:ok)
    wait(1m)
    expect send("lab", "GRIDS") == "OK 1\ng 1 3 0"
  })
}
