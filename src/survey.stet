// Works out which of a grid's blocks survive.
import ./layout { Cell }
import ./manifest { Manifest, Name }
import ./state { State }

pub data Survey {
  holders: Map<Cell, Name>,  // a drive that each surviving block can be read from
  missing: List<Cell>,
}

// Only copies from the manifest's own generation count, whatever the others contain.
pub fn survey(state: State, manifest: Manifest) -> Survey {
  var holders = Map<Cell, Name>()
  for row in state.copies.all().under((manifest.grid, manifest.generation)) {
    (_, _, cell, drive) = row.key()
    holders[cell] = drive
  }

  Survey { holders, missing: manifest.shape.cells().filter(cell => not holders.has(cell)) }
}
