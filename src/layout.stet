// The geometry of a grid: which cells it has, and what they're called.

pub const max_side = 16

// Rows and columns of footage are numbered from 1, and 0 stands for parity. So (2, 0) is the parity
// of row 2, and (0, 3) is the parity of column 3.
pub type Index = Int where 0 <= it <= max_side
pub type Side = Int where 1 <= it <= max_side

pub data Cell { row: Index, column: Index }

pub Cell is Ordered

// The parity blocks count as a row and a column of their own.
pub fn Cell.shares_line_with(self, other: Cell) -> Bool {
  @row == other.row or @column == other.column
}

pub fn Cell.is_parity(self) -> Bool { @row == 0 or @column == 0 }

// Returns whether the cell is in the row or the column that `parity` guards, as that is itself.
pub fn Cell.is_in_line_of(self, parity: Cell) -> Bool {
  if parity.column == 0 { @row == parity.row } else { @column == parity.column }
}

// The size of a grid, not counting its parity.
pub data Shape { rows: Side, columns: Side }

// The corner (0, 0) is empty, as there's no parity of the parities.
pub fn Shape.has(self, cell: Cell) -> Bool {
  cell.row <= @rows and cell.column <= @columns and (cell.row != 0 or cell.column != 0)
}

pub fn Shape.cell_count(self) -> Size { (@rows + 1) * (@columns + 1) - 1 }

pub fn Shape.cells(self) -> List<Cell> {
  claim every cell: Cell { result.has(cell) == @has(cell) }

  var cells = List<Cell>()
  for row in 0..=@rows {
    for column in 0..=@columns {
      invariant every seen: Cell {
        cells.has(seen) == (@has(seen) and (seen.row, seen.column) < (row, column))
      }

      cell = Cell { row, column }
      if @has(cell) { cells.push(cell) }
    }
  }

  cells
}

pub fn Shape.parities(self) -> List<Cell> { @cells().filter(cell => cell.is_parity()) }

// Returns a name such as "2.3", or "2.p" for the parity of row 2.
pub fn Cell.name(self) -> Text { "{index_name(@row)}.{index_name(@column)}" }

pub fn Cell.from_name(name: Str) -> Cell? {
  (row, column) = name.cut('.')
  cell = Cell { row: try parse_index(row), column: try parse_index(try column) }
  if cell.row == 0 and cell.column == 0 { none } else { cell }
}

fn index_name(index: Index) -> Text {
  if index == 0 { "p" } else { "{index}" }
}

fn parse_index(word: Str) -> Index? {
  if word == "p" { return 0 }
  number = try Side.of(try word.parse_digits(10))
  number
}
