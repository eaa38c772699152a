import ./footage { cell, cells, named }
import ./layout { Shape, Side }

fn holding(names: Str, room: Size = 9, is_replaceable: Bool = false) -> Candidate {
  Candidate { room, holdings: cells(names).map(at => Holding { cell: at, is_replaceable }) }
}

// The drives are named d0, d1 and so on.
fn numbered(drives: [Candidate]) -> Map<Name, Candidate> {
  Map.of_pairs(List.filled_by(drives.size, i => (named("d{i}"), drives[i])))
}

// Returns the drive for each cell, or "-".
fn placed(names: Str, drives: [Candidate], earlier: Map<Cell, Name> = Map()) -> Text {
  assignments = place_suspects_last(cells(names), numbered(drives), earlier)
  cells(names).map(at => "{assignments.get(at) else "-"}").join(" ")
}

test "a drive with a block from the same row or column is passed over" {
  neighbor = holding(each("1.2", "2.1", "1.p", "p.1"), is_replaceable: each(false, true))
  expect placed("1.1", [neighbor]) == "-"
  expect placed("1.1", [neighbor, holding("2.2 3.3")]) == "d1"
}

test "two replacements share a drive only if they share no line, and both fit" {
  expect placed("1.1 2.2", [holding("")]) == "d0 d0"
  expect placed("1.1 2.2", [holding("", room: 1)]) == "d0 -"
  expect placed(each("1.1 1.2", "1.1 2.1", "1.p 2.p"), [holding("")]) == "d0 -"
}

test "a drive's own copy of the block has to be replaceable" {
  expect placed("1.1", [holding("1.1")]) == "-"
  expect placed("1.1", [holding("1.1", is_replaceable: true)]) == "d0"
}

test "a lone replacement gets the roomiest blank drive, if the grid has one block to a drive" {
  expect placed("1.1", [holding("2.2"), holding("", room: 1), holding("", room: 2)]) == "d2"
  expect placed("1.1", [holding("2.2 3.3", is_replaceable: true), holding("")]) == "d1"

  // The other one has its drive already.
  earlier = Map.of_pairs([(cell("1.1"), named("d0"))])
  expect placed("1.1 2.2", [holding(""), holding("")], earlier) == "d0 d1"
}

test "otherwise a blank drive comes last, after the one with the least of the grid and the most room" {
  drives = [holding(""), holding("2.2 3.3"), holding("2.3", room: 1), holding("3.2", room: 2)]
  expect placed("1.1", drives) == "d3"
  expect placed("1.1", [holding(""), holding("2.3"), holding("2.2 3.3", room: 0)]) == "d1"
  expect placed("1.1 2.2", [holding(""), holding("")]) == "d0 d0"
}

test "two blank spares take any two diagonals that are lost at once" (side: Side, a: u8, b: u8) {
  count = side + 1
  lost = Shape { rows: side, columns: side }.cells().filter(at => {
    [a, b].any(pick => (at.row - at.column - pick).floor_mod(count) == 0)
  })

  expect place_suspects_last(lost, numbered([holding("", room: 17), holding("", room: 17)])).size
    == lost.size
}

test "an earlier assignment is kept only while it's allowed" {
  earlier = Map.of_pairs([(cell("1.1"), named("d1"))])
  expect placed("1.1", [holding(""), holding("2.2")], earlier) == "d1"
  expect placed("1.1", [holding(""), holding("1.2")], earlier) == "d0"
}

test "replacements move over for one that has only one place to go" {
  drives = [holding("2.4"), holding("2.3 3.4"), holding("2.1 2.3 3.4")]
  expect placed("1.1 1.2 1.3", drives) == "d1 d2 d0"
}

test "a cell that was passed over gets the drive that later moves have cleared" {
  drives = [holding(""), holding("3.1 3.3"), holding("1.3 3.3")]
  earlier = Map.of(cells("1.2 2.1"), at => (at, named("d0")))
  expect placed("1.1 1.2 2.1 2.3 3.2", drives, earlier) == "d0 d1 d2 d0 d0"
}

test "a row's replacements all get a drive whenever that's possible" {
  for pattern in 0..1 << 9 {
    // Each bit says whether one of three drives holds a block from one of three columns.
    drives = List.filled_by(3, drive => {
      columns = [0, 1, 2].filter(column => ((pattern >> (drive * 3 + column)) & 1) == 1)
      holding(columns.map(column => "2.{column + 1}").join(" "))
    })

    orders = [[0, 1, 2], [0, 2, 1], [1, 0, 2], [1, 2, 0], [2, 0, 1], [2, 1, 0]]
    is_possible = orders.any(order => {
      [0, 1, 2].all(column => ((pattern >> (order[column] * 3 + column)) & 1) == 0)
    })

    expect placed("1.1 1.2 1.3", drives).contains("-") == not is_possible
  }
}

test "no drive is given more than it has room for" (wanted: Set<Cell>, drives: List<Candidate>) {
  assignments = place_suspects_last(wanted.keys(), numbered(drives))
  for i, drive in drives {
    expect assignments.count((at, name) => name == named("d{i}") and not drive.taken.has(at))
      <= drive.room
  }
}

// ## Successors

// Reads pairs such as "1.1=0 2.2=1", where the numbers are those of the drives.
fn on_drives(pairs: Str) -> Map<Cell, Name> {
  Map.of(pairs.words().list(), pair => {
    (name, number) = pair.cut('=')
    (cell(name), named("d{number else panic("a bad pair")}"))
  })
}

fn placed_with(
  successors: Str,
  names: Str,
  drives: [Candidate],
  earlier: Str = "",
  in_hand: Str = "",
) -> Text {
  assignments = place_suspects_last(
    cells(names),
    numbered(drives),
    on_drives(earlier),
    on_drives(successors),
    cells(in_hand),
  )
  cells(names).map(at => "{assignments.get(at) else "-"}").join(" ")
}

test "a successor comes ahead of blank spares, fewer blocks, more room and an earlier assignment" {
  drives = [holding(""), holding("2.3"), holding("2.2 3.3", room: 1), holding("", room: 1)]
  successor = each(0..4)
  expect placed_with("1.1={successor}", "1.1", drives, earlier: each("", "1.1=0", "1.1=1"))
    == "d{successor}"
}

test "a successor is passed over if it's absent or full, or holds something in the way" {
  unfit = each(holding("", room: 0), holding("1.2"), holding("p.1"), holding("1.1"))
  expect placed_with(each("1.1=1", "1.1=7"), "1.1", [holding(""), unfit]) == "d0"
  expect placed_with("1.1=1 1.2=1", "1.1 1.2", [holding(""), holding("")]) == "d1 d0"
}

test "a block that a drive has taken doesn't go to its successor" {
  taker = Candidate { ..holding("1.1", room: 0, is_replaceable: true), taken: cells("1.1") }
  expect placed_with("1.1=1", "1.1", [taker, holding("")], earlier: each("", "1.1=0")) == "d0"
}

test "a successor with room for only some keeps those that it was assigned" {
  drives = [holding(""), holding("", room: 1)]
  expect placed_with("1.1=1 2.2=1", "1.1 2.2", drives) == "d1 d0"
  expect placed_with("1.1=1 2.2=1", "1.1 2.2", drives, earlier: "1.1=0 2.2=1") == "d0 d1"
}

test "another block makes way for a successor's, and doesn't move it needlessly" {
  expect placed_with("1.2=0", "1.1 1.2", [holding(""), holding("")], earlier: each("", "1.1=0"))
    == "d1 d0"
  expect placed_with("1.2=0", "1.1 1.2", [holding("")], earlier: each("", "1.1=0")) == "- d0"

  // Either of the others could make way for 1.3.
  drives = [holding(""), holding(""), holding("2.3")]
  expect placed_with("1.1=0", "1.1 1.2 1.3", drives, earlier: "1.2=1") == "d0 d2 d1"
}

test "a successor's block gives way if more get a drive then, or more of those in hand" {
  drives = [holding(""), holding("3.2")]
  expect placed_with("1.1=0", "1.1 1.2", drives) == "d1 d0"
  expect placed_with("1.2=0", "1.1 1.2", [holding("")], in_hand: "1.1") == "d0 -"

  // Only the one that's in the way does.
  expect placed_with("1.1=0 2.3=0", "1.1 1.2 2.3", drives, earlier: "2.3=1") == "d1 d0 d0"
}

type Few = Int where 0 <= it < 4

// Each drive has a little room and one block. Each cell may have a successor, and may be in hand.
test "successors cost no block a drive, and placing again moves nothing" (
  drives: [(Few, Few, Few); 4],
  lost: [(Few, Few, Few?, Bool); 7],
) {
  candidates = numbered(drives.map(((room, row, column)) => {
    Candidate { room, holdings: [Holding { cell: Cell { row, column }, is_replaceable: false }] }
  }))

  var wanted = List<Cell>(), in_hand = List<Cell>(), successors = Map<Cell, Name>()
  for (row, column, successor, is_in_hand) in lost {
    at = Cell { row, column }
    wanted.push_unique(at)
    if is_in_hand { in_hand.push_unique(at) }
    if successor is some(number) { successors[at] = named("d{number}") }
  }

  usual = place_suspects_last(wanted, candidates)
  first = place_suspects_last(wanted, candidates, Map(), successors, in_hand)
  expect first.size >= usual.size
  expect in_hand.count(at => first.has(at)) >= in_hand.count(at => usual.has(at))

  // The search isn't complete, so a second one may do better.
  second = place_suspects_last(wanted, candidates, first, successors, in_hand)
  expect second == first
    or second.size > first.size
    or in_hand.count(at => second.has(at)) > in_hand.count(at => first.has(at))
    or successors.count((at, drive) => second.get(at) == drive)
      > successors.count((at, drive) => first.get(at) == drive)
}

// ## Suspects

fn suspect(failures: Size, candidate: Candidate = holding("")) -> Candidate {
  Candidate { ..candidate, suspicion: failures }
}

test "a suspect comes last, even as a successor, with the block assigned, or to save a blank spare" {
  drives = [suspect(3, holding("2.2 3.3")), suspect(each(0, 2), holding("", room: 1))]
  expect placed_with(each("", "1.1=0"), "1.1", drives, earlier: each("", "1.1=0")) == "d1"
}

test "suspects get what's left in order of their failures, and keep what they have taken" {
  expect placed("1.1 1.2 1.3 1.4", [suspect(5), suspect(2), holding("")]) == "d2 d1 d0 -"

  taker = Candidate { ..holding("1.1", room: 0, is_replaceable: true), taken: cells("1.1") }
  expect placed("1.1", [suspect(2, taker), holding("")]) == "d0"
}

test "blocks move over, and leave their successors, to keep another off a suspect" {
  drives = [holding(""), holding("3.2"), suspect(2)]
  expect placed_with(each("", "1.1=0"), "1.1 1.2", drives, earlier: "1.1=0 1.2=2") == "d1 d0"
}

test "the usual rules choose among suspects that have failed as often" {
  drives = [suspect(2), suspect(2, holding("", room: 1))]
  expect placed("1.1", drives) == "d0"
  expect placed_with("1.1=1", "1.1", drives) == "d1"
  expect placed_with("", "1.1", drives, earlier: "1.1=1") == "d1"
}
