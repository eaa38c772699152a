import ./footage { cell, Footage }
import ./layout { Shape }
import ./manifest { Name }

const square: Shape = Shape { rows: 2, columns: 2 }

test "a block is rebuilt from the rest of its row or its column" {
  footage = Footage(square)
  sources = each("1.p 1.2", "p.1 2.1").words().map(name => footage.block(cell(name)))
  expect rebuild(footage.manifest(), cell("1.1"), sources) == footage.block(cell("1.1"))
}

test "a result that doesn't match its checksum is withheld" {
  footage = Footage(square)
  sources = each("", "1.p", "1.p 2.2").words().map(name => footage.block(cell(name)))
  expect rebuild(footage.manifest(), cell("1.1"), sources) fails :wrong_checksum
}

test "a source from another generation or grid is refused, even if its bytes are right" {
  footage = Footage(square, 2)
  (grid, generation) = each(("reel", 1), ("reel", 3), ("other", 2))
  id = BlockId { grid: Name.of(grid) else panic("a bad name"), generation, cell: cell("1.2") }
  sources = [footage.block(cell("1.p")), Block(id, footage.blocks[id.cell])]
  expect rebuild(footage.manifest(), cell("1.1"), sources) fails :foreign_source
}

test "old bytes under the new generation's name are refused" {
  before = Footage(square, 1)
  after = Footage(square, 2)
  relabeled = Block(after.manifest().id_of(cell("1.2")), before.blocks[cell("1.2")])
  expect rebuild(after.manifest(), cell("1.1"), [
    after.block(cell("1.p")),
    relabeled,
  ]) fails :foreign_source
}
