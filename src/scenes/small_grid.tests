// The 2 x 2 grid that most scenes play on. It's called g, and its blocks have 8 bytes. Each is on a
// drive of its own that's named for its cell, and s, t and u are blank spares.
//
//          .p    .1    .2
//     p.         dp1   dp2
//     1.   d1p   d11   d12
//     2.   d2p   d21   d22
import ../footage { cell, Footage, named, square }
import ../manifest { Generation, Name }
import ./clients { exchange, lab_says, record_request, send, send_block, send_inventory, wipe }

pub const square_cells = "p.1 p.2 1.p 1.1 1.2 2.p 2.1 2.2"
pub const named_drives = "dp1 dp2 d1p d11 d12 d2p d21 d22"
pub const homes_without_d11 = "dp1 dp2 d1p - d12 d2p d21 d22"
pub const all_drives = "dp1 dp2 d1p d11 d12 d2p d21 d22 s t"
pub const survivors = "dp1 dp2 d1p d12 d2p d21 s t"  // all but the homes of 1.1 and 2.2

pub fn home_of(name: Str) -> Text { "d" + name.replace(".", "") }

// ## Setting up

pub fn small_grid(grid: Name = "g", generation: Generation = 1) -> Footage {
  Footage(square, generation, grid)
}

// The lab has worked these parities out wrongly, and recorded the checksums of what it got.
pub fn with_wrong_parity(names: Str) -> Footage {
  var footage = small_grid()
  for name in names.words() { footage.blocks[cell(name)][0] ^= 1 }
  footage
}

pub fn grids_named(words: Str) -> List<Name> { words.words().map(word => named(word)) }

// Only the spares have room.
pub fn set_up_small_grid(footage: Footage = small_grid(), spares: Str = "s t") {
  wipe(named_drives)
  for spare in spares.words() { send_inventory(spare, []) }
  record(footage)
}

pub fn record(footage: Footage) { lab_says(record_request(footage, named_drives)) }

// ## Requests

pub fn status() -> Text { send("lab", "STATUS g").lines()[1..].join(", ") }

pub fn bring_back(name: Str) { send_inventory(home_of(name), ["g 1 {name}"], room: 0) }

pub fn deliver_from(drive: Str, name: Str, footage: Footage = small_grid()) -> Text {
  send_block(drive, "{footage.grid} {footage.generation} {name}", footage.blocks[cell(name)])
}

// Each cell's drive is asked for its block and nothing else, and sends it.
pub fn deliver(names: Str, footage: Footage = small_grid()) {
  for name in names.words() {
    expect send(home_of(name), "POLL") == "OK 1\nSEND {footage.grid} {footage.generation} {name}"
    expect deliver_from(home_of(name), name, footage) == "OK"
  }
}

pub fn expect_to_take(drive: Str, name: Str, footage: Footage = small_grid()) {
  expect exchange(drive, "TAKE {footage.grid} {footage.generation} {name}\n")
    == concat(["OK 8\n", footage.blocks[cell(name)]])
}

// ## Losing blocks

// The ways that a drive's blocks can go missing at once.
pub type Loss = wiped | retired

pub fn lose(drives: Str, loss: Loss) {
  match loss {
    :wiped => wipe(drives)
    :retired => for drive in drives.words() { lab_says("RETIRE {drive}") }
  }
}

// Leaves 1.1 to be rebuilt from its row for s, which is the only spare.
pub fn lose_one_block(footage: Footage = small_grid(), loss: Loss = :wiped) {
  set_up_small_grid(footage, spares: "s")
  lose("d11", loss)
  expect send("lab", "STATUS g") == "OK 1\n1.1 rebuilding s from 1.p 1.2"
}

// Leaves 1.1 ready for s to collect.
pub fn rebuild_one_block(loss: Loss = :wiped) {
  lose_one_block(loss: loss)
  deliver("1.p 1.2")
}
