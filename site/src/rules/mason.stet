// Carves new walls. The mason picks a solution, gives each tile a statement that fits it, and then
// recarves one tile at a time until the wall can be reasoned out and is hard enough.
import random { Rng }
import ./carving { Carving, carve }
import ./grid { Grid, Tile }
import ./statement { Statement }
import ./verdict { Verdict }
import ./vocabulary { Manner, Vocabulary, draw_statement }
import ./wall { StepLimit, Wall, reason_out }

// `effort` is the least number of steps that all the wall's arguments must add up to.
pub data Recipe { grid: Grid, vocabulary: Vocabulary, max_steps: StepLimit, effort: Size }

// A design that has taken this many changes is probably a dead end.
const changes_per_design = 400

// The same recipe and seed always give the same wall.
pub fn build_wall(recipe: Recipe, seed: Int) -> Wall {
  var rng = random.new(seed)
  loop {
    design = draw_design(edit rng, recipe)
    carving = design.refine(edit rng) else continue
    if Wall.of(carving) is some(wall) { return wall }
  }
}

// Each tile's manner is fixed, or else recarving would drift toward the easiest statements.
type Design { recipe: Recipe, solution: List<Verdict>, manners: List<Manner> }

fn draw_design(edit rng: Rng, recipe: Recipe) -> Design {
  size = recipe.grid.size()
  third = size.ceil_div(3)
  lie_count = rng.between(third, size - third)
  var solution = List.filled_by(size, i => if i < lie_count { Verdict.lie } else { :honest })
  var manners = List.filled_by(size, i => if i < third { Manner.by_name } else { :by_place })
  rng.shuffle(edit solution)
  rng.shuffle(edit manners)
  Design { recipe, solution, manners }
}

fn Design.refine(self, edit rng: Rng) -> Carving? {
  var statements = List<Statement>()
  for tile in 0..@solution.size {
    statements.push(@fitting_statement(edit rng, tile, statements))
  }

  var best = appraise(statements, @recipe)
  for _ in 0..changes_per_design {
    if best.shortfall == 0 { return best.carving }
    tile = rng.choice(best.unsettled) else rng.below(@solution.size)
    var changed = best.carving.inscriptions.map(inscription => inscription.statement)
    changed[tile] = @fitting_statement(edit rng, tile, changed)
    draft = appraise(changed, @recipe)
    if draft.shortfall <= best.shortfall { best = draft }
  }

  none
}

// A statement that no tile has yet, and that's false just if the solution has this tile lying.
fn Design.fitting_statement(self, edit rng: Rng, speaker: Tile, taken: [Statement]) -> Statement {
  loop {
    statement =
      draw_statement(edit rng, @recipe.grid, speaker, @manners[speaker], @recipe.vocabulary)
    named = statement.subject.tiles(@recipe.grid, speaker)
    is_true = statement.amount.holds(named.count(tile => @solution[tile] == :lie), named.size)
    if is_true == (@solution[speaker] == :honest) and not taken.has(statement) { return statement }
  }
}

// `shortfall` says how far the draft is from its recipe, and is zero for one that meets it.
type Draft { carving: Carving, unsettled: List<Tile>, shortfall: Int }

fn appraise(statements: [Statement], recipe: Recipe) -> Draft {
  carving = carve(recipe.grid, statements) else panic("a drawn statement has no words")
  reasoning = reason_out(carving, recipe.max_steps)
  var unsettled = List<Tile>()
  for tile, mark in reasoning.marks {
    if mark is none { unsettled.push(tile) }
  }

  effort = reasoning.arguments.sum(argument => argument.steps.size)
  Draft { carving, unsettled, shortfall: unsettled.size + 2 * max(recipe.effort - effort, 0) }
}
