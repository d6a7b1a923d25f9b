// The walls that can be played, and the short code that stands for each in an address or a save.
import time { Date }
import ./grid { Grid, Side }
import ./mason { Recipe, build_wall }
import ./vocabulary { Vocabulary }
import ./wall { StepLimit, Wall }

fn recipe(columns: Side, rows: Side, words: Vocabulary, steps: StepLimit, effort: Size) -> Recipe {
  Recipe { grid: Grid { columns, rows }, vocabulary: words, max_steps: steps, effort }
}

// The night has a wall for each hour. No recipe asks for less than the one before it, but `effort`
// is only a floor, so the sixth hour's hints take nine steps in all, and the seventh's take seven.
pub table Hour | ordinal: Str | seed: Int | recipe: Recipe {
  first        | "First"      | 2         | recipe(2, 2, :plain, steps: 0, effort: 0)
  second       | "Second"     | 8         | recipe(3, 2, :plain, steps: 1, effort: 1)
  third        | "Third"      | 5         | recipe(3, 3, :plain, steps: 1, effort: 1)
  fourth       | "Fourth"     | 4         | recipe(3, 3, :counting, steps: 1, effort: 2)
  fifth        | "Fifth"      | 15        | recipe(3, 3, :counting, steps: 2, effort: 4)
  sixth        | "Sixth"      | 6         | recipe(4, 3, :counting, steps: 2, effort: 4)
  seventh      | "Seventh"    | 8         | recipe(4, 3, :riddling, steps: 2, effort: 6)
  eighth       | "Eighth"     | 8         | recipe(4, 4, :riddling, steps: 2, effort: 7)
  ninth        | "Ninth"      | 9         | recipe(4, 4, :riddling, steps: 3, effort: 9)
  tenth        | "Tenth"      | 10        | recipe(5, 4, :riddling, steps: 3, effort: 10)
  eleventh     | "Eleventh"   | 11        | recipe(5, 5, :riddling, steps: 3, effort: 12)
  twelfth      | "Twelfth"    | 12        | recipe(5, 5, :riddling, steps: 4, effort: 16)
}

pub fn Hour.number(self) -> Int { Int(self) + 1 }

pub table Scale | title: Str | recipe: Recipe {
  tablet        | "Tablet"   | recipe(3, 3, :counting, steps: 2, effort: 3)
  shrine        | "Shrine"   | recipe(4, 4, :riddling, steps: 3, effort: 7)
  temple        | "Temple"   | recipe(5, 5, :riddling, steps: 4, effort: 12)
}

pub type Choice = hour(Hour) | day(Date) | fresh(Scale, u32)

pub fn Choice.wall(self) -> Wall {
  match self {
    :hour(hour) => build_wall(hour.recipe, hour.seed)
    :day(date) =>
      build_wall(Scale.shrine.recipe, Int(date.year) * 10_000 + Int(date.month) * 100 + date.day)
    :fresh(scale, seed) => build_wall(scale.recipe, seed)
  }
}

pub fn Choice.title(self) -> Text {
  match self {
    :hour(hour) => "The {hour.ordinal} Hour"
    :day(date) => "The Wall of {date}"
    :fresh(scale, seed) => "{scale.title} No. {seed}"
  }
}

pub fn Choice.code(self) -> Text {
  match self {
    :hour(hour) => "hour-{hour.number()}"
    :day(date) => "day-{date}"
    :fresh(scale, seed) => "{scale.name}-{seed}"
  }
}

pub fn Choice.from_code(code: Str) -> Choice? {
  (kind, some(rest)) = code.cut('-') else return none
  match kind {
    "hour" => :hour(try Hour.all.first_where(hour => rest.to_int() == hour.number()))
    "day" => :day(try Date.parse(rest))
    else => :fresh(try Scale.from_name(kind), try u32.of(try rest.to_int()))
  }
}

// A wall's link leads back to that wall.
pub proof fn code_reads_back(choice: Choice) { claim Choice.from_code(choice.code()) == choice }

// No two walls are saved under one code.
pub proof fn codes_differ(one: Choice, other: Choice) {
  claim if one != other { one.code() != other.code() }
}
