import ./footage { cell, Footage, named, square }

test "a block is rebuilt from the rest of its row or its column" {
  footage = Footage(square)
  sources = each("1.p 1.2", "p.1 2.1").words().map(name => footage.block(cell(name)))
  expect rebuild(footage.manifest(), cell("1.1"), sources) == footage.block(cell("1.1"))
}

test "a result that doesn't match its checksum is withheld" {
  footage = Footage(square)
  sources = each("", "1.p", "1.p 2.2").words().map(name => footage.block(cell(name)))
  expect rebuild(footage.manifest(), cell("1.1"), sources) fails :wrong_checksum
}

test "a source from another generation or grid is refused, even if its bytes are right" {
  footage = Footage(square, 2)
  (grid, generation) = each(("reel", 1), ("reel", 3), ("other", 2))
  id = BlockId { grid: named(grid), generation, cell: cell("1.2") }
  sources = [footage.block(cell("1.p")), Block(id, footage.blocks[id.cell])]
  expect rebuild(footage.manifest(), cell("1.1"), sources) fails :foreign_source
}

test "old bytes under the new generation's name are refused" {
  before = Footage(square, 1)
  after = Footage(square, 2)
  relabeled = Block(after.manifest().id_of(cell("1.2")), before.blocks[cell("1.2")])
  expect rebuild(after.manifest(), cell("1.1"), [
    after.block(cell("1.p")),
    relabeled,
  ]) fails :foreign_source
}

// ## Adding up a line

fn sum_of(footage: Footage, parity: Str, names: Str) -> LineSum {
  var sum = LineSum(footage.manifest(), cell(parity))
  for name in names.words() { sum.add(footage.block(cell(name))) }
  sum
}

test "a line adds up just when none of its blocks differs from what its parity was made of" {
  var footage = Footage(square)
  changed = each("1.p", "1.1", "1.2", "2.1", "p.1", "2.2")
  footage.blocks[cell(changed)][each(0, 7)] ^= 1
  (parity, line) = each(("1.p", "1.2 1.p 1.1"), ("p.1", "p.1 1.1 2.1"))
  expect sum_of(footage, parity, line).adds_up() == not line.contains(changed)
}

test "a line takes each of its own blocks once, and has no verdict until it has them all" {
  footage = Footage(square, 2)
  var sum = sum_of(footage, "1.p", "1.1 1.1 2.2 p.1 1.p")
  sum.add(Footage(square, 1).block(cell("1.2")))
  sum.add(Block(footage.block(cell("1.2")).id, "rotten!!"))
  expect sum.adds_up() is none
  sum.add(footage.block(cell("1.2")))
  expect sum.adds_up() == true
}
