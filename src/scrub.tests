import random
import ./footage { cell, Footage }
import ./layout { Shape }

fn add_all(edit scrub: Scrub, edit sums: Sums, edit wrong: List<Cell>) {
  while scrub.next_block() is some(block) {
    verdicts = sums.add(scrub.manifest, block)
    scrub.note_added(block.id, verdicts)
    wrong.extend(verdicts.keys().filter(parity => not verdicts[parity]))
  }
}

test "in grids of any size, a line is wrong or unchecked just if it has a changed or absent block" (
  shape: Shape,
  seed: u64,
) {
  set_time_limit(120s)
  var rng = random.new(seed), footage = Footage(shape), cells = shape.cells()
  rng.shuffle(edit cells)
  changed = copy cells.first_items(rng.below(4))
  for at in changed { footage.spoil(at) }
  rng.shuffle(edit cells)
  absent = copy cells.first_items(rng.below(3))

  // Some blocks have a second copy.
  var sent = cells.filter(at => not absent.has(at))
  sent.append(copy sent.first_items(rng.below(5)))
  rng.shuffle(edit sent)

  manifest = footage.manifest()
  var scrub = Scrub(manifest), sums = Sums(), wrong = List<Cell>()
  for at in sent {
    scrub.receive(Block(manifest.id_of(at), footage.blocks[at]))
    if rng.below(2) == 0 { add_all(edit scrub, edit sums, edit wrong) }
  }

  add_all(edit scrub, edit sums, edit wrong)
  expect sums.is_empty() or not absent.is_empty()

  var expected = List<Finding>()
  for parity in shape.cells() {
    if absent.any(at => guards(parity, at)) {
      expected.push(:unchecked(parity))
    } else if changed.any(at => guards(parity, at)) {
      expected.push(:wrong(parity))
    }
  }

  expect scrub.parity_findings(wrong) == expected
}

fn guards(parity: Cell, at: Cell) -> Bool {
  parity == Cell { row: at.row, column: 0 } or parity == Cell { row: 0, column: at.column }
}

test "parity that's known to be wrong is reported as that, though its line wasn't checked" {
  scrub = Scrub(Footage(Shape { rows: 1, columns: 1 }).manifest())
  expect scrub.parity_findings([cell("1.p")]) == [:unchecked(cell("p.1")), :wrong(cell("1.p"))]
}
