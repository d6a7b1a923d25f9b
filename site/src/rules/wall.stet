// A wall that's fit to play. The page can only draw one of these, and only `Wall.of` makes one.
import ./argument { Argument }
import ./carving { Carving }
import ./search { shortest_argument }
import ./solvable { arguments_last, has_argument }
import ./verdict { Verdict, completes, extends }

// No argument that a player needs takes more steps than this.
pub const longest_argument = 4

pub type StepLimit = Int where 0 <= it <= longest_argument

pub type Wall { pub readonly carving: Carving, pub readonly solution: List<Verdict> }
  // There's no paradox: in the solution, a tile is a lie exactly when its statement is false.
  claim @carving.agrees_with(@solution)
  // There's no second reading.
  claim every reading: List<Verdict> {
    if @carving.agrees_with(reading) { reading == @solution }
  }
  // Whichever tiles the player gets right first, a short argument settles another.
  claim every marks: List<Verdict?> {
    if completes(@solution, marks) and marks.has(none) {
      has_argument(@carving, marks, longest_argument)
    }
  }

// Returns none for a carving that has a paradox or a second reading, or needs too long an argument.
pub fn Wall.of(take carving: Carving) -> Wall? {
  marks = reason_out(carving, longest_argument).marks
  var solution = List<Verdict>()
  for mark in marks { solution.push(try mark) }

  // The arguments ruled out every other reading. In a paradox, this one fails too.
  if not carving.agrees_with(solution) { return none }
  Wall { carving, solution }
}

spec fn reaches_from_anywhere(carving: Carving, goal: [Verdict?], max_steps: Size) -> Bool {
  goal.size == carving.size() and every reading: List<Verdict> {
    every marks: List<Verdict?> {
      if carving.agrees_with(reading) and completes(reading, marks) {
        extends(marks, goal) or has_argument(carving, marks, max_steps)
      }
    }
  }
}

pub data Reasoning { marks: List<Verdict?>, arguments: List<Argument> }

// Settles tile after tile, each by the shortest argument that's left, until there are no more.
pub fn reason_out(carving: Carving, max_steps: StepLimit) -> Reasoning {
  claim every reading: List<Verdict> {
    if carving.agrees_with(reading) { completes(reading, result.marks) }
  }

  // Nobody whose marks are right gets stuck before they have all of these.
  claim reaches_from_anywhere(carving, result.marks, max_steps)

  var marks = carving.no_marks(), arguments = List<Argument>()
  while shortest_argument(carving, marks, max_steps) is some(argument) {
    // Each mark is one that every consistent reading shares, which is why there can't be two.
    invariant every reading: List<Verdict> {
      if carving.agrees_with(reading) { completes(reading, marks) }
    }

    // A player who has the earlier marks, and lacks this one, can use this argument to get it.
    invariant reaches_from_anywhere(carving, marks, max_steps)

    prove every other: List<Verdict?> {
      if extends(other, marks) and other[argument.tile] is none {
        has_argument(carving, other, max_steps)
      }
    } by {
      arguments_last(argument, carving, marks, other, max_steps)
    }

    marks[argument.tile] = argument.supposed.opposite()
    arguments.push(argument)
  }

  Reasoning { marks, arguments }
}
