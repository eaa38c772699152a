// Scenes that follow a repair, from the loss of a block until its replacement is stored.
import tasks
import server/scenarios { power_loss, start }
import ../footage { cell }
import ../main { with_server }
import ./clients {
  do_jobs, exchange, lab_says, record_request, send, send_block, send_inventory, wipe,
}
import ./small_grid {
  bring_back, deliver_from, expect_to_take, homes_without_d11, lose, lose_one_block,
  rebuild_one_block, set_up_small_grid, small_grid, survivors, with_wrong_parity,
}

with scenarios

// ## Surveys

test "the lab is told which blocks are missing, and which of them can't be recovered" {
  with_server(() => {
    expect send("lab", "STATUS g") == "ERR missing"
    set_up_small_grid(spares: "")
    expect send("lab", "STATUS g") == "OK 0"

    wipe("dp1 d1p d11 d22")
    expect send("lab", "GRIDS") == "OK 1\ng 1 4 3"
    expect send("lab", "STATUS g")
      == "OK 4\np.1 unrecoverable\n1.p unrecoverable\n1.1 unrecoverable\n2.2 unplaced"
  })
}

test "a block from before or after the recorded generation doesn't count as surviving" {
  with_server(() => {
    set_up_small_grid(small_grid("g", 2), spares: "")
    send_inventory("dp1", ["g 1 p.1"], room: 0)
    send_inventory("d1p", ["g 3 1.p"], room: 0)
    wipe("d11")
    expect send("lab", "GRIDS") == "OK 1\ng 2 3 3"
  })
}

// ## Plans

test "a repair is planned once there's a drive for it, and again after a restart" {
  with_server(() => {
    set_up_small_grid(spares: "")
    wipe("d1p d11")
    expect send("s", "POLL") == "ERR inventory"
    expect send("dp1", "POLL") == "OK 0"

    send_inventory("s", [])
    expect send("lab", "STATUS g") == "OK 2\n1.p rebuilding s from 1.1 1.2\n1.1 unplaced"
    expect send("dp1", "POLL") == "OK 1\nSEND g 1 p.1"
    expect send("dp2", "POLL") == "OK 0"

    power_loss()
    start([])
    expect send("dp1", "POLL") == "OK 1\nSEND g 1 p.1"
  })
}

test "an assignment is withdrawn if its drive gains a neighbor or a later copy, or fills up" {
  with_server(() => {
    set_up_small_grid(spares: "")
    send_inventory("s", [])
    wipe("d1p")
    expect send("lab", "STATUS g") == "OK 1\n1.p rebuilding s from 1.1 1.2"

    (block, room) = each(("g 1 1.2", 99), ("g 0 1.2", 99), ("g 2 1.p", 99), ("g 1 2.2", 7))
    send_inventory("s", [block], room)
    expect send("lab", "STATUS g") == "OK 1\n1.p unplaced"
    expect send("d11", "POLL") == "OK 0"
  })
}

test "a repair is called off if the block turns up" {
  with_server(() => {
    set_up_small_grid(spares: "")
    send_inventory("s", [])
    wipe("d1p")
    send_inventory("d1p", ["g 1 1.p"])
    expect send("lab", "STATUS g") == "OK 0"
    expect send("d11", "POLL") == "OK 0"
  })
}

test "a forgotten grid's repair ends, and its generation is never used again" {
  with_server(() => {
    rebuild_one_block()
    lab_says("FORGET g")
    expect send("s", "POLL") == "OK 0"
    expect send("s", "TAKE g 1 1.1") == "ERR missing"
    expect send("lab", "GRIDS") == "OK 0"
    expect send("lab", record_request(small_grid())) == "ERR generation"
    lab_says(record_request(small_grid("g", 2)))
  })
}

// ## Reads

test "a block is taken once, and only from the drive that was asked for it" {
  with_server(() => {
    lose_one_block()
    expect deliver_from("d12", "1.p") == "ERR unwanted"
    expect send_block("d1p", "other 1 1.p", "12345678") == "ERR missing"
    expect send("d1p", "SEND g 1 1.p 16777217") == "ERR bad"
    expect deliver_from("d1p", "1.p") == "OK"
    expect deliver_from("d1p", "1.p") == "ERR unwanted"
    expect send("d1p", "POLL") == "OK 0"
  })
}

test "a damaged source is planned around, and stays damaged while its drive still lists it" {
  with_server(() => {
    lose_one_block()
    match each(none, "rotten!!", "short", "") {
      some(bytes) => expect send_block("d1p", "g 1 1.p", bytes) == "ERR checksum"
      none => expect send("d1p", "DAMAGED g 1 1.p") == "OK"
    }

    send_inventory("d1p", ["g 1 1.p"])
    expect send("lab", "STATUS g") == "OK 2\n1.p unplaced\n1.1 rebuilding s from p.1 2.1"

    send_inventory("d1p", [])
    expect send("lab", "STATUS g")
      == "OK 2\n1.p rebuilding d1p from 1.1 1.2\n1.1 rebuilding s from p.1 2.1"
    expect send("d1p", "DAMAGED g 1 1.p") == "ERR missing"
  })
}

test "one short delivery marks a sound copy damaged, until it's left out and listed again" {
  with_server(() => {
    set_up_small_grid()
    send_inventory("t", [], room: 500)
    lose("d11 dp1", :retired)
    expect send_block("d1p", "g 1 1.p", small_grid().blocks[cell("1.p")][..4]) == "ERR checksum"
    expect deliver_from("d1p", "1.p") == "ERR unwanted"
    bring_back("1.p")
    expect send("lab", "GRIDS") == "OK 1\ng 1 3 3"

    wipe("d1p")
    bring_back("1.p")
    expect send("lab", "GRIDS") == "OK 1\ng 1 2 0"
    expect do_jobs(survivors, small_grid()) == "p.1 on s, 1.1 on t"
  })
}

test "a rewrite throws away the blocks in hand, and refuses those that were on their way" {
  with_server(() => {
    lose_one_block()
    expect deliver_from("d1p", "1.p") == "OK"
    lab_says(record_request(small_grid("g", 2), homes_without_d11))
    expect deliver_from("d12", "1.2") == "ERR generation"
    expect send("d1p", "POLL") == "OK 1\nSEND g 2 1.p"
  })
}

// ## Rebuilding

test "a block is offered to its drive once its sources have arrived" {
  with_server(() => {
    lose_one_block()
    expect deliver_from("d1p", "1.p") == "OK"
    expect send("s", "POLL") == "OK 0"
    expect deliver_from("d12", "1.2") == "OK"
    expect send("s", "POLL") == "OK 1\nTAKE g 1 1.1"
    expect send("lab", "STATUS g") == "OK 1\n1.1 ready s"
  })
}

test "if a row's parity gives the wrong block, the column is tried, and then it's given up" {
  with_server(() => {
    (wrong, outcome) = each(("1.p", "ready s"), ("1.p p.1", "unrecoverable"))
    footage = with_wrong_parity(wrong)
    lose_one_block(footage)
    expect deliver_from("d1p", "1.p", footage) == "OK"
      and deliver_from("d12", "1.2", footage) == "OK"
    expect send("s", "POLL") == "OK 0"
    expect deliver_from("dp1", "p.1", footage) == "OK"
      and deliver_from("d21", "2.1", footage) == "OK"
    expect send("lab", "STATUS g") == "OK 1\n1.1 {outcome}"

    // A rewrite has new parity, so its row is trusted again.
    lab_says(record_request(small_grid("g", 2), homes_without_d11))
    expect send("lab", "STATUS g") == "OK 1\n1.1 rebuilding s from 1.p 1.2"
  })
}

// ## Replacements

test "a replacement goes only to its drive, and counts once it's stored" {
  with_server(() => {
    rebuild_one_block()
    expect send("d11", "TAKE g 1 1.1") == "ERR unwanted"
    expect send("s", each("TAKE g 1 1.p", "STORED g 1 1.1")) == "ERR unwanted"
    for _ in 0..2 { expect_to_take("s", "1.1") }
    expect send("lab", "GRIDS") == "OK 1\ng 1 1 0"

    for _ in 0..2 { expect send("s", "STORED g 1 1.1") == "OK" }
    expect send("lab", "GRIDS") == "OK 1\ng 1 0 0"
    expect send("lab", "DRIVES").ends_with("\ns up 992 1")
    expect send("s", "POLL") == "OK 0"
  })
}

test "an inventory can confirm a replacement, or show that it never arrived" {
  with_server(() => {
    rebuild_one_block()
    expect_to_take("s", "1.1")
    send_inventory("s", [])
    expect send("s", "POLL") == "OK 1\nTAKE g 1 1.1"
    expect_to_take("s", "1.1")
    send_inventory("s", ["g 1 1.1"])
    expect send("lab", "STATUS g") == "OK 0"
  })
}

test "a replacement that turned out to be damaged can't be confirmed" {
  with_server(() => {
    rebuild_one_block()
    expect_to_take("s", "1.1")
    expect send("s", "DAMAGED g 1 1.1") == "OK"
    expect send("s", "STORED g 1 1.1") == "ERR unwanted"
    expect send("lab", "STATUS g") == "OK 1\n1.1 unplaced"
  })
}

test "a block that was rebuilt before a rewrite isn't released after it" {
  with_server(() => {
    rebuild_one_block()
    lab_says(record_request(small_grid("g", 2), homes_without_d11))
    expect send("s", "TAKE g 1 1.1") == "ERR generation"
    expect send("s", "TAKE g 2 1.1") == "ERR unwanted"
  })
}

test "a drive that has taken a block gets none of its neighbors, even after a power failure" {
  with_server(() => {
    rebuild_one_block()
    expect_to_take("s", "1.1")
    power_loss()
    start([])
    send_inventory("d11", ["g 1 1.1"], room: 0)
    wipe("d12")
    expect send("lab", "STATUS g") == "OK 1\n1.2 unplaced"
    expect send("s", "STORED g 1 1.1") == "OK"
  })
}

test "a replacement uses up its drive's room from when it's taken, and only once" {
  with_server(() => {
    rebuild_one_block()
    send_inventory("s", [], room: 8)
    expect_to_take("s", "1.1")

    // The drive is full, but keeps its job when the grid is planned again.
    wipe("d22")
    expect send("lab", "STATUS g") == "OK 2\n1.1 ready s\n2.2 unplaced"
    expect_to_take("s", "1.1")

    // The block turns up, so the replacement is no longer wanted, but it's still on the drive.
    send_inventory("d11", ["g 1 1.1"], room: 0)
    power_loss()
    start([])
    expect send("lab", "STATUS g") == "OK 1\n2.2 unplaced"
    expect send("s", "{each("STORED", "DAMAGED")} g 1 1.1") == "OK"
    expect send("lab", "DRIVES").ends_with("\ns up 0 1")
  })
}

// ## Races and failures

test "when the last source races a rewrite, nothing old is released as new" {
  with_server(() => {
    lose_one_block()
    expect deliver_from("d1p", "1.p") == "OK"
    rewritten = small_grid("g", 2)
    (sent, recorded) = simulate(
      only: [],
      () => tasks.all(
        () => deliver_from("d12", "1.2"),
        () => send("lab", record_request(rewritten, homes_without_d11)),
      ),
    )
    expect sent is "OK" | "ERR generation" and recorded == "OK"
    expect send("s", "POLL") == "OK 0"

    replies = tasks.all(
      () => deliver_from("d1p", "1.p", rewritten),
      () => deliver_from("d12", "1.2", rewritten),
    )
    expect replies == ("OK", "OK")
    expect_to_take("s", "1.1", rewritten)
  })
}

// This runs many times, each with a different fault inside `simulate`: a crash, a power loss, a
// full disk or a failed sync, at each write and sync in turn.
test "whatever fails, a confirmed replacement is remembered, and any other is made again" {
  set_time_limit(120s)
  with_server(() => {
    rebuild_one_block()
    (taken, stored) = simulate(() => (exchange("s", "TAKE g 1 1.1\n"), send("s", "STORED g 1 1.1")))

    // A drive that got the bytes is on record as holding them.
    if taken.starts_with("OK") { expect send("lab", "DRIVES").ends_with(" 1") }

    if stored != "OK" {
      send_inventory("s", [])
      for (drive, name) in [("d1p", "1.p"), ("d12", "1.2")] {
        if send(drive, "POLL") != "OK 0" { expect deliver_from(drive, name) == "OK" }
      }

      expect_to_take("s", "1.1")
      expect send("s", "STORED g 1 1.1") == "OK"
    }

    expect send("lab", "STATUS g") == "OK 0"
  })
}
