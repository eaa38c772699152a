// Why the planner gives up on nothing that it could recover. Any lines that would give a block
// separate its row from its column, and `linked_lines` finds the least such group on each side.
part of planner

// Each set of lines that would give the target includes one of the choices.
spec fn has_every_way(choices: [Choice], target: Cell, missing: [Cell]) -> Bool {
  every lines: Lines {
    if would_give(lines, target, missing) {
      any choice in choices { includes(lines, choice.lines) }
    }
  }
}

// The target is the only missing block that links the group to a line outside it.
spec fn separates(group: Lines, target: Cell, missing: [Cell]) -> Bool {
  is_left_over(target, group) and is_closed(group, target, missing)
}

spec fn is_closed(group: Lines, target: Cell, missing: [Cell]) -> Bool {
  every cell in missing { cell == target or not is_left_over(cell, group) }
}

// Whichever side of the target has `start` has the whole group.
spec fn is_forced(group: Lines, start: Lines, target: Cell, missing: [Cell]) -> Bool {
  every side: Lines {
    if separates(side, target, missing) and includes(side, start) { includes(side, group) }
  }
}

spec fn is_least_group(group: Lines, start: Lines, target: Cell, missing: [Cell]) -> Bool {
  includes(group, start)
    and is_closed(group, target, missing)
    and is_forced(group, start, target, missing)
}

spec fn link_of(cell: Cell) -> Lines { row_of(cell) | column_of(cell) }

// ## Growing a group

// Another missing block has to cancel out, so a side that has one of its lines has both.
proof fn link_is_forced(cell: Cell, group: Lines, start: Lines, target: Cell, missing: [Cell]) {
  require missing.has(cell), is_forced(group, start, target, missing)
  claim if cell != target and (group & link_of(cell)) != 0 {
    is_forced(group | link_of(cell), start, target, missing)
  }

  prove every side: Lines {
    if not is_left_over(cell, side) and includes(side, group) and (group & link_of(cell)) != 0 {
      includes(side, group | link_of(cell))
    }
  } by {
    side_has_whole_link(cell, group, side)
  }
}

proof fn side_has_whole_link(cell: Cell, group: Lines, side: Lines) {
  require not is_left_over(cell, side), includes(side, group), (group & link_of(cell)) != 0
  claim includes(side, group | link_of(cell))
}

proof fn left_over_adds_a_line(cell: Cell, group: Lines, before: Lines) {
  require includes(group, before)
  claim if (group | link_of(cell)) == before { group == before }
  claim if is_left_over(cell, group) {
    (group & link_of(cell)) != 0 and (group | link_of(cell)) != before
  }
}

proof fn no_side_has_both(target: Cell, group: Lines) {
  claim every side: Lines {
    if is_left_over(target, side) and includes(side, group) { not includes(group, link_of(target)) }
  }
}

// ## The two sides of a block

// The lines that would give the target are on one side of it, and all the rest are on the other.
proof fn each_way_separates(target: Cell, missing: [Cell]) {
  claim every lines: Lines {
    if would_give(lines, target, missing) {
      are_its_sides(lines & ~no_line, ~lines | no_line, target, missing)
    }
  } by {
    way_separates(lines, target, missing)
  }
}

spec fn are_its_sides(a: Lines, b: Lines, target: Cell, missing: [Cell]) -> Bool {
  separates(a, target, missing)
    and separates(b, target, missing)
    and ((includes(a, row_of(target)) and includes(b, column_of(target)))
      or (includes(b, row_of(target)) and includes(a, column_of(target))))
}

proof fn way_separates(lines: Lines, target: Cell, missing: [Cell]) {
  require would_give(lines, target, missing)
  claim are_its_sides(lines & ~no_line, ~lines | no_line, target, missing)

  prove every cell: Cell {
    is_left_over(cell, lines & ~no_line) == is_in_sum(cell, lines)
      and is_left_over(cell, ~lines | no_line) == is_in_sum(cell, lines)
  }
}

proof fn one_side_will_do(row_side: Lines, column_side: Lines, target: Cell, missing: [Cell]) {
  require is_least_group(row_side, row_of(target), target, missing)
  require is_least_group(column_side, column_of(target), target, missing)
  claim every lines: Lines {
    if would_give(lines, target, missing) {
      will_do_for(lines, row_side, target, missing)
        or will_do_for(lines, column_side, target, missing)
    }
  } by {
    way_separates(lines, target, missing)

    // The lines have either the target's row,
    least_group_will_do(lines, row_side, row_of(target), target, missing)

    // or its column.
    least_group_will_do(lines, column_side, column_of(target), target, missing)
  }
}

spec fn will_do_for(lines: Lines, group: Lines, target: Cell, missing: [Cell]) -> Bool {
  includes(lines, group) and (group & no_line) == 0 and would_give(group, target, missing)
}

proof fn least_group_will_do(
  lines: Lines,
  group: Lines,
  start: Lines,
  target: Cell,
  missing: [Cell],
) {
  require start == row_of(target) or start == column_of(target)
  require is_least_group(group, start, target, missing),
    separates(lines & ~no_line, target, missing)
  claim if includes(lines & ~no_line, start) { will_do_for(lines, group, target, missing) }

  if includes(lines & ~no_line, start) {
    prove includes(lines & ~no_line, group)
    prove includes(lines, group) and (group & no_line) == 0
  }
}
