// Scenes in which a drive goes quiet, is stuck or is retired.
import server/scenarios { power_loss, start, wait }
import ../main { with_server }
import ./clients { do_jobs, lab_says, outlast_patience, record_request, send, send_inventory, wipe }
import ./small_grid {
  all_drives, deliver_from, expect_to_take, homes_without_d11, lose_one_block, rebuild_one_block,
  set_up_small_grid, small_grid,
}

with scenarios

// The other drives do their jobs, while d12 polls but never sends 1.2. It goes down, and answers
// ERR inventory at once.
fn let_d12_go_down_and_return() {
  send_inventory("t", [])
  for _ in 0..2 {
    expect do_jobs("dp1 dp2 d1p d11 d2p d21 d22 s t", small_grid()) == ""
    expect send("d12", "POLL") == "OK 1\nSEND g 1 1.2"
    wait(6m)
  }

  expect send("d12", "POLL") == "ERR inventory"
  send_inventory("d12", ["g 1 1.2"], room: 0)
}

// ## Quiet drives

test "a quiet drive's blocks are rebuilt, until it comes back with an inventory" {
  with_server(() => {
    set_up_small_grid(spares: "")
    send_inventory("s", [])
    outlast_patience(polling: "dp1 dp2 d1p d12 d2p d21 d22 s")
    expect send("lab", "DRIVES").contains("\nd11 down 0 1\nd12 up")
    expect send("lab", "STATUS g") == "OK 1\n1.1 rebuilding s from 1.p 1.2"

    power_loss()
    start([])
    expect send("d11", "POLL") == "ERR inventory"
    send_inventory("d11", ["g 1 1.1"])
    expect send("lab", "STATUS g") == "OK 0"
    expect send("d1p", "POLL") == "OK 0"
  })
}

test "a drive that polls but never does its job is planned around" {
  with_server(() => {
    lose_one_block()
    expect deliver_from("d1p", "1.p") == "OK"
    outlast_patience(polling: "dp1 dp2 d1p d12 d2p d21 d22 s")
    expect send("lab", "STATUS g") == "OK 2\n1.1 rebuilding s from p.1 2.1\n1.2 unplaced"
  })
}

test "a drive is heard from when it finishes a job, though it doesn't poll" {
  with_server(() => {
    job = each("SEND", "DAMAGED", "STORED")
    drive = if job == "STORED" { "s" } else { "d1p" }
    if job == "STORED" {
      rebuild_one_block()
      expect_to_take("s", "1.1")
    } else {
      lose_one_block()
    }

    wait(6m)
    reply = match job {
      "SEND" => deliver_from(drive, "1.p")
      "DAMAGED" => send(drive, "DAMAGED g 1 1.p")
      else => send(drive, "STORED g 1 1.1")
    }

    expect reply == "OK"
    wait(6m)
    drives = send("lab", "DRIVES")
    expect drives.contains("\n{drive} up ") and drives.count(" up ") == 1
  })
}

test "a drive is heard from when its inventory finishes a job" {
  with_server(() => {
    drive = each("s", "d1p")
    if drive == "s" {
      rebuild_one_block()
      expect_to_take("s", "1.1")
    } else {
      lose_one_block()
    }

    // Either s has stored its replacement, or d1p no longer has the block that it was asked for.
    wait(6m)
    if drive == "s" { send_inventory("s", ["g 1 1.1"]) } else { wipe("d1p") }
    wait(6m)
    expect send("lab", "DRIVES").contains("\n{drive} up ")
  })
}

test "a drive that reports other damage but never does its job is planned around" {
  with_server(() => {
    lose_one_block()
    send_inventory("d12", ["g 1 1.2", "other 1 1.1"], room: 0)
    expect deliver_from("d1p", "1.p") == "OK"
    wait(6m)
    expect send("d12", "DAMAGED other 1 1.1") == "OK"
    wait(6m)
    expect send("lab", "DRIVES").contains("\nd12 down ")
  })
}

test "a replacement that's never collected goes to another drive, without more reads" {
  with_server(() => {
    rebuild_one_block()
    send_inventory("t", [])
    outlast_patience(polling: "dp1 dp2 d1p d12 d2p d21 d22 s t")
    expect send("lab", "STATUS g") == "OK 1\n1.1 ready t"
  })
}

test "the time that the peer was off doesn't count against a drive" {
  with_server(() => {
    set_up_small_grid(spares: "")
    power_loss()
    wait(1h)
    start([])
    wait(1m)
    expect send("lab", "STATUS g") == "OK 0"
  })
}

// ## Stuck drives

test "a copy that its drive never sends is passed over, even when the drive is back" {
  with_server(() => {
    lose_one_block()
    let_d12_go_down_and_return()
    expect send("lab", "STATUS g") == "OK 1\n1.1 rebuilding s from p.1 2.1"
    expect send("d12", "POLL") == "OK 0"

    expect do_jobs(all_drives, small_grid()) == "1.1 on s"
    expect send("lab", "DRIVES").contains("\nd12 up ")
    expect send("lab", "GRIDS") == "OK 1\ng 1 0 0"
  })
}

test "a copy is a last resort until the grid is rewritten or the peer restarts" {
  with_server(() => {
    lose_one_block()
    let_d12_go_down_and_return()
    cause = each("retire", "repeat", "rewrite", "restart")
    if cause == "retire" {
      lab_says("RETIRE d12")
      send_inventory("d12", ["g 1 1.2"], room: 0)
    } else if cause == "restart" {
      power_loss()
      start([])
    } else {
      footage = small_grid("g", if cause == "repeat" { 1 } else { 2 })
      lab_says(record_request(footage, homes_without_d11))
    }

    sources = if cause is "retire" | "repeat" { "p.1 2.1" } else { "1.p 1.2" }
    expect send("lab", "STATUS g") == "OK 1\n1.1 rebuilding s from {sources}"
  })
}

test "a copy that's delivered is no longer a last resort" {
  with_server(() => {
    lose_one_block()
    wipe("dp1 dp2")
    let_d12_go_down_and_return()
    expect deliver_from("d12", "1.2") == "OK"

    // The repair is called off, and starts again when the column is whole.
    wipe("s t")
    send_inventory("dp1", ["g 1 p.1"], room: 0)
    send_inventory("dp2", ["g 1 p.2"], room: 0)
    send_inventory("s", [])
    expect send("lab", "STATUS g") == "OK 1\n1.1 rebuilding s from 1.p 1.2"
  })
}

test "another copy of a last resort is read in its place" {
  with_server(() => {
    lose_one_block()
    let_d12_go_down_and_return()
    other = each("d11", "t")
    send_inventory(other, ["g 1 1.2"], room: 0)
    expect send(other, "POLL") == "OK 1\nSEND g 1 1.2"
  })
}

test "a last resort is rebuilt, if that saves asking for it" {
  with_server(() => {
    lose_one_block()
    wipe("dp1")
    let_d12_go_down_and_return()
    expect do_jobs("dp1 dp2 d1p d11 d2p d21 d22 s t", small_grid()) == "p.1 on t, 1.1 on s"
  })
}

test "a kept block isn't dropped because its stuck drive comes back" {
  with_server(() => {
    lose_one_block()
    send_inventory("t", [])
    expect deliver_from("d1p", "1.p") == "OK"
    outlast_patience(polling: all_drives)
    expect do_jobs("dp1 dp2 d21 d22", small_grid()) == ""
    expect send("lab", "STATUS g") == "OK 2\n1.1 ready s\n1.2 ready t"

    // Nothing but d12 and the peer can give 1.2 now.
    wipe("dp2 d1p s t")
    send_inventory("d12", ["g 1 1.2"], room: 0)
    lab_says("RETIRE d12")
    expect send("lab", "GRIDS") == "OK 1\ng 1 4 0"
  })
}

test "a stuck drive is asked again and again if there's no other way" {
  with_server(() => {
    lose_one_block()
    wipe("dp1 dp2")
    for _ in 0..3 {
      let_d12_go_down_and_return()
      expect send("d12", "POLL") == "OK 1\nSEND g 1 1.2"
      expect send("lab", "GRIDS") == "OK 1\ng 1 3 0"
    }

    expect do_jobs(all_drives, small_grid()) == "p.1 on s, p.2 on t, 1.1 on t"
    expect send("lab", "GRIDS") == "OK 1\ng 1 0 0"
  })
}

// ## Retired drives

test "a retired drive is planned around at once" {
  with_server(() => {
    lose_one_block()
    send_inventory("t", [])
    lab_says("RETIRE s")
    expect send("lab", "RETIRE s") == "ERR missing"
    lab_says("RETIRE d22")
    expect send("lab", "STATUS g")
      == "OK 2\n1.1 rebuilding t from 1.p 1.2\n2.2 rebuilding t from p.2 1.2"
    expect send("s", "POLL") == "ERR inventory"
  })
}

test "a damaged copy stays damaged if its drive is retired and comes back" {
  with_server(() => {
    set_up_small_grid(spares: "")
    expect send("d1p", "DAMAGED g 1 1.p") == "OK"
    lab_says("RETIRE d1p")
    send_inventory("d1p", ["g 1 1.p"])
    expect send("lab", "STATUS g") == "OK 1\n1.p unplaced"

    send_inventory("d1p", [])
    expect send("lab", "STATUS g") == "OK 1\n1.p rebuilding d1p from 1.1 1.2"
  })
}
