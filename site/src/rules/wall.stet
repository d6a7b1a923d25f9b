// A wall that's fit to play. The page can only draw one of these, and only `Wall.of` makes one.
import ./argument { Argument }
import ./carving { Carving }
import ./search { shortest_argument }
import ./verdict { Verdict, completes }

// No argument that a player needs takes more steps than this.
pub const longest_argument = 4

pub type StepLimit = Int where 0 <= it <= longest_argument

pub type Wall { pub readonly carving: Carving, pub readonly solution: List<Verdict> }
  // There's no paradox: in the solution, a tile is a lie exactly when its statement is false.
  claim @carving.agrees_with(@solution)
  // There's no second reading.
  claim every reading: List<Verdict> {
    if @carving.agrees_with(reading) { reading == @solution }
  }

// Returns none for a carving that has a paradox or a second reading, or needs too long an argument.
pub fn Wall.of(take carving: Carving) -> Wall? {
  marks = reason_out(carving, longest_argument).marks
  var solution = List<Verdict>()
  for mark in marks { solution.push(try mark) }

  // The arguments ruled out every other reading. In a paradox, this one fails too.
  if not carving.agrees_with(solution) { return none }
  Wall { carving, solution }
}

pub data Reasoning { marks: List<Verdict?>, arguments: List<Argument> }

// Settles tile after tile, each by the shortest argument that's left, until there are no more.
pub fn reason_out(carving: Carving, max_steps: StepLimit) -> Reasoning {
  claim every reading: List<Verdict> {
    if carving.agrees_with(reading) { completes(reading, result.marks) }
  }

  var marks = carving.no_marks(), arguments = List<Argument>()
  while shortest_argument(carving, marks, max_steps) is some(argument) {
    // Each mark is one that every consistent reading shares, which is why there can't be two.
    invariant every reading: List<Verdict> {
      if carving.agrees_with(reading) { completes(reading, marks) }
    }

    marks[argument.tile] = argument.supposed.opposite()
    arguments.push(argument)
  }

  Reasoning { marks, arguments }
}
