// A slow model of what parity can bring back. It solves the lines as simultaneous equations, and
// shares no code or method with the planner.
import ./layout { Cell, Shape }

// Returns the lost cells that the survivors don't determine. A line whose parity block is among the
// `wrong` ones tells us nothing.
pub fn undetermined(shape: Shape, lost: [Cell], wrong: [Cell] = []) -> List<Cell> {
  // An equation is the set of lost blocks whose exclusive-or is known.
  var equations = List<Set<Cell>>()
  for parity in shape.cells() {
    if wrong.has(parity) { continue }
    if parity.column == 0 {
      equations.push(Set.of(lost.filter(at => at.row == parity.row)))
    }

    if parity.row == 0 {
      equations.push(Set.of(lost.filter(at => at.column == parity.column)))
    }
  }

  // Gauss-Jordan elimination.
  for i in 0..equations.size {
    equation = copy equations[i]
    pivot = copy equation.keys().first() else continue
    for j, edit other in equations {
      if j != i and other.has(pivot) {
        other = other.union(equation).difference(other.intersection(equation))
      }
    }
  }

  lost.filter(at => not equations.any(equation => equation.size == 1 and equation.has(at)))
}
