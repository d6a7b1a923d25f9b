// Finds the shortest argument on a wall. `is_valid` shows that its conclusion is right, and the
// search is proved to miss no argument, and never to fail that check.
import ./argument { Argument, follow, followed, holds_up, is_dead_end, rules_out }
import ./carving { Carving }
import ./grid { Tile }
import ./inference { consult }
import ./solvable { can_refute, can_settle, has_argument }
import ./verdict { Verdict, with_mark }

// An argument that holds up and is as short as any, or none if `max_steps` steps settle no tile.
spec fn is_shortest(
  found: Argument?,
  carving: Carving,
  marks: [Verdict?],
  max_steps: Size,
) -> Bool {
  argument = found else return not has_argument(carving, marks, max_steps)
  steps = argument.steps.size
  holds_up(argument, carving, marks)
    and steps <= max_steps
    and (steps == 0 or not has_argument(carving, marks, steps - 1))
}

pub fn shortest_argument(carving: Carving, marks: [Verdict?], max_steps: Size) -> Argument? {
  require marks.size == carving.size()
  claim never panics except ["deep recursion"]
  claim if result is some(argument) { rules_out(argument, carving, marks) }
  claim is_shortest(result, carving, marks, max_steps)

  argument = try propose(carving, marks, max_steps)
  if not argument.is_valid(carving, marks) { panic("the search proposed an invalid argument") }
  argument
}

fn propose(carving: Carving, marks: [Verdict?], max_steps: Size) -> Argument? {
  require marks.size == carving.size()
  claim is_shortest(result, carving, marks, max_steps)

  for step_count in 0..=max_steps {
    invariant step_count == 0 or not has_argument(carving, marks, step_count - 1)

    for tile, mark in marks {
      invariant every done in 0..tile { not can_settle(carving, marks, done, step_count) }

      if mark is not none { continue }
      for supposed in Verdict.all {
        trial = with_mark(marks, tile, supposed)
        var steps = path_to_contradiction(carving, trial, step_count) else continue
        breaks_at = steps.pop() else panic("a path ends with the tile that's contradicted")
        return Argument { tile, supposed, steps, breaks_at }
      }
    }
  }

  none
}

// The speakers to follow from these marks, and last of all the one that's contradicted.
fn path_to_contradiction(carving: Carving, marks: [Verdict?], steps_left: Size) -> List<Tile>? {
  require marks.size == carving.size()
  claim if result is some(path) {
    is_dead_end(carving, marks, path) and path.size <= steps_left + 1
  }

  claim (result is none) == not can_refute(carving, marks, steps_left)
  claim if result is some(path) and 1 <= path.size <= steps_left {
    can_refute(carving, marks, steps_left - 1)
  }

  for speaker in 0..carving.size() {
    // No earlier speaker leads to a contradiction.
    invariant every done in 0..speaker {
      match consult(carving, marks, done) {
        :nothing => true
        :contradiction => false
        else =>
          steps_left == 0 or not can_refute(carving, followed(carving, marks, done), steps_left - 1)
      }
    }

    finding = consult(carving, marks, speaker)
    if finding == :contradiction { return [speaker] }
    if finding == :nothing or steps_left == 0 { continue }

    var next: List<Verdict?> = copy marks
    follow(carving, edit next, speaker)
    var path = path_to_contradiction(carving, next, steps_left - 1) else continue
    path.insert(0, speaker)
    return path
  }

  none
}
