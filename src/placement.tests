import ./footage { cell }
import ./layout { Shape, Side }

fn cells(names: Str) -> List<Cell> { names.words().map(name => cell(name)) }

fn holding(names: Str, room: Size = 9, is_replaceable: Bool = false) -> Candidate {
  Candidate { room, holdings: cells(names).map(at => Holding { cell: at, is_replaceable }) }
}

fn drive_name(number: Int) -> Name { Name.of("d{number}") else panic("a bad name") }

// The drives are named d0, d1 and so on.
fn numbered(drives: [Candidate]) -> Map<Name, Candidate> {
  Map.of_pairs(List.filled_by(drives.size, i => (drive_name(i), drives[i])))
}

// Returns the drive for each cell, or "-".
fn placed(names: Str, drives: [Candidate], earlier: Map<Cell, Name> = Map()) -> Text {
  assignments = place(cells(names), numbered(drives), earlier)
  cells(names).map(at => "{assignments.get(at) else "-"}").join(" ")
}

test "a drive with a block from the same row or column is passed over" {
  neighbor = holding(each("1.2", "2.1", "1.p", "p.1"), is_replaceable: each(false, true))
  expect placed("1.1", [neighbor]) == "-"
  expect placed("1.1", [neighbor, holding("2.2 3.3")]) == "d1"
}

test "two replacements share a drive only if they share no line, and both fit" {
  expect placed("1.1 2.2", [holding("")]) == "d0 d0"
  expect placed("1.1 2.2", [holding("", room: 1)]) == "d0 -"
  expect placed(each("1.1 1.2", "1.1 2.1", "1.p 2.p"), [holding("")]) == "d0 -"
}

test "a drive's own copy of the block has to be replaceable" {
  expect placed("1.1", [holding("1.1")]) == "-"
  expect placed("1.1", [holding("1.1", is_replaceable: true)]) == "d0"
}

test "a lone replacement gets the roomiest blank drive, if the grid has one block to a drive" {
  expect placed("1.1", [holding("2.2"), holding("", room: 1), holding("", room: 2)]) == "d2"
  expect placed("1.1", [holding("2.2 3.3", is_replaceable: true), holding("")]) == "d1"

  // The other one has its drive already.
  earlier = Map.of_pairs([(cell("1.1"), drive_name(0))])
  expect placed("1.1 2.2", [holding(""), holding("")], earlier) == "d0 d1"
}

test "otherwise a blank drive comes last, after the one with the least of the grid and the most room" {
  drives = [holding(""), holding("2.2 3.3"), holding("2.3", room: 1), holding("3.2", room: 2)]
  expect placed("1.1", drives) == "d3"
  expect placed("1.1", [holding(""), holding("2.3"), holding("2.2 3.3", room: 0)]) == "d1"
  expect placed("1.1 2.2", [holding(""), holding("")]) == "d0 d0"
}

test "two blank spares take any two diagonals that are lost at once" (side: Side, a: u8, b: u8) {
  count = side + 1
  lost = Shape { rows: side, columns: side }.cells().filter(at => {
    [a, b].any(pick => (at.row - at.column - pick).floor_mod(count) == 0)
  })

  expect place(lost, numbered([holding("", room: 17), holding("", room: 17)])).size == lost.size
}

test "an earlier assignment is kept only while it's allowed" {
  earlier = Map.of_pairs([(cell("1.1"), drive_name(1))])
  expect placed("1.1", [holding(""), holding("2.2")], earlier) == "d1"
  expect placed("1.1", [holding(""), holding("1.2")], earlier) == "d0"
}

test "replacements move over for one that has only one place to go" {
  drives = [holding("2.4"), holding("2.3 3.4"), holding("2.1 2.3 3.4")]
  expect placed("1.1 1.2 1.3", drives) == "d1 d2 d0"
}

test "a cell that was passed over gets the drive that later moves have cleared" {
  drives = [holding(""), holding("3.1 3.3"), holding("1.3 3.3")]
  earlier = Map.of(cells("1.2 2.1"), at => (at, drive_name(0)))
  expect placed("1.1 1.2 2.1 2.3 3.2", drives, earlier) == "d0 d1 d2 d0 d0"
}

test "a row's replacements all get a drive whenever that's possible" {
  for pattern in 0..1 << 9 {
    // Each bit says whether one of three drives holds a block from one of three columns.
    drives = List.filled_by(3, drive => {
      columns = [0, 1, 2].filter(column => ((pattern >> (drive * 3 + column)) & 1) == 1)
      holding(columns.map(column => "2.{column + 1}").join(" "))
    })

    orders = [[0, 1, 2], [0, 2, 1], [1, 0, 2], [1, 2, 0], [2, 0, 1], [2, 1, 0]]
    is_possible = orders.any(order => {
      [0, 1, 2].all(column => ((pattern >> (order[column] * 3 + column)) & 1) == 0)
    })

    expect placed("1.1 1.2 1.3", drives).contains("-") == not is_possible
  }
}

test "no drive is given more than it has room for" (wanted: Set<Cell>, drives: List<Candidate>) {
  assignments = place(wanted.keys(), numbered(drives))
  for i, drive in drives {
    expect assignments.count((at, name) => name == drive_name(i) and not drive.taken.has(at))
      <= drive.room
  }
}
