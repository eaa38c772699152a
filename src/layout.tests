expect Shape { rows: 2, columns: 1 }.cells().map(cell => cell.name())
  == ["p.1", "1.p", "1.1", "2.p", "2.1"]

test "every cell is counted, and its name reads back" (shape: Shape) {
  expect shape.cells().size == shape.cell_count()
  for cell in shape.cells() { expect Cell.from_name(cell.name()) == cell }
}

test "a name that's outside every grid is refused" {
  expect Cell.from_name(each("", "1", "1.", "p.p", "0.1", "17.1", "1.-1", "1.1.1")) is none
}
