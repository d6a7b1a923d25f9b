// Long games on two walls, in which the page has to agree with a plain model after every move. The
// proofs stop at the rules, and this covers how the page puts them together.
import random
import test_tabs { BrowserTab, css, open_tab, role }
import ./player { enter_marks, guesses, is_won, shown_marks }
import ./rules/carving { Carving }
import ./rules/catalog { Choice, Hour }
import ./rules/samples { marks_of, words_allow }
import ./rules/slate { Slate, blank_slate }

with test_tabs

type Move =
  | click(Size)
  | shade(Size)
  | erase(Size)
  | take_back
  | suppose
  | keep
  | rub_out
  | hint
  | conclude
  | undo
  | redo
  | start_over
  | other_wall
  | reload
  | shade_in_other_tab(wall: Size, tile: Size)

const solutions: List<Text> = ["HLLH", "HLLHLL"]

type Model {
  wall: Size = 0,
  slates: List<Slate> = [blank_slate(4), blank_slate(6)],
  is_lit: List<Bool> = [false, false],
  past: List<Slate> = [],
  future: List<Slate> = [],
  tried: Size? = none,
}

fn Model.is_solved(self) -> Bool { @slates[@wall].letters() == solutions[@wall] }

fn Model.show(edit self, take slate: Slate) -> Slate {
  if slate.letters() == solutions[@wall] {
    slate = Slate { firm: slate.letters().into_bytes() }
    @is_lit[@wall] = true
  }

  @tried = none
  replace(edit @slates[@wall], slate)
}

fn Model.step_to(edit self, slate: Slate) {
  if slate == @slates[@wall] { return }
  earlier = @show(slate)
  @past.push(earlier)
  @future.clear()
}

// Another tab shares the slates, and costs this one its Undo only by changing the slate that's
// shown.
fn Model.make_in_other_tab(edit self, wall: Size, move: Move, carvings: [Carving]) {
  var other = Model { wall, slates: @slates, is_lit: @is_lit }
  other.make(move, carvings)
  self = if other.slates[@wall] == @slates[@wall] {
    Model { ..self, slates: other.slates, is_lit: other.is_lit }
  } else {
    Model { wall: @wall, slates: other.slates, is_lit: other.is_lit }
  }
}

fn Model.make(edit self, move: Move, carvings: [Carving]) {
  if @is_solved()
      and move is not :start_over | :redo | :other_wall | :reload | :shade_in_other_tab(_, _) {
    return
  }

  slate = copy @slates[@wall]
  letters = slate.letters().into_bytes()
  if move is :click(tile) | :shade(tile) and slate.is_supposing and slate.firm[tile] != '.' {
    @tried = tile
  }

  match move {
    :click(tile) => @step_to(slate.with_mark(tile, match letters[tile] {
      '.' => 'H'
      'H' => 'L'
      else => '.'
    }))
    :shade(tile) => @step_to(slate.with_mark(tile, if letters[tile] == 'L' { '.' } else { 'L' }))
    :erase(tile) => @step_to(slate.taken_back(tile).with_mark(tile, '.'))
    :take_back => if @tried is some(tile) { @step_to(slate.taken_back(tile)) }
    :suppose => @step_to(Slate { ..slate, is_supposing: true })
    :keep => if slate.chalk.size > 0 { @step_to(Slate { firm: letters }) }
    :rub_out => @step_to(Slate { firm: slate.firm })
    :hint => @step_to(slate.hinted(carvings[@wall]))
    :conclude => @step_to(slate.concluded(carvings[@wall]))
    :start_over => if letters.any(letter => letter != '.') { @step_to(blank_slate(letters.size)) }
    :undo => if @past.pop() is some(earlier) {
      later = @show(earlier)
      @future.push(later)
    }
    :redo => if @future.pop() is some(later) {
      earlier = @show(later)
      @past.push(earlier)
    }
    :other_wall => self = Model { wall: 1 - @wall, slates: @slates, is_lit: @is_lit }
    :reload => self = Model { wall: @wall, slates: @slates, is_lit: @is_lit }
    :shade_in_other_tab(wall, tile) => @make_in_other_tab(wall, :shade(tile), carvings)
  }
}

// A button goes by its role, since its tooltip may be showing the same word.
fn press_if_offered(tab: BrowserTab, name: Str) {
  button = role(:button, name)
  if tab.is_visible(button) and tab.is_enabled(button) { tab.click(button) }
}

fn make_on_page(tab: BrowserTab, move: Move, wall: Size) {
  match move {
    :click(tile) => tab.click(css("#tile-{tile}"))
    :shade(tile) => tab.right_click(css("#tile-{tile}"))
    :erase(tile) => {
      tab.hover(css("#tile-{tile}"))
      tab.press("backspace")
    }
    :take_back => if tab.count(css(".take-back")) > 0 { tab.click(css(".take-back")) }
    :suppose => press_if_offered(tab, "Suppose")
    :keep => press_if_offered(tab, "Keep it")
    :rub_out => press_if_offered(tab, "Rub it out")
    :hint => if tab.is_visible("Rub it out") { press_if_offered(tab, "Hint") }
    :conclude => if tab.count(css(".conclude")) > 0 { tab.click(css(".conclude")) }
    :undo => press_if_offered(tab, "Undo")
    :redo => press_if_offered(tab, "Redo")
    :start_over => press_if_offered(tab, "Start over")
    :other_wall => tab.click(css("nav a", text: "{2 - wall}"))
    :reload => tab.reload()
    :shade_in_other_tab(its_wall, tile) => {
      other = open_tab("/?wall=hour-{its_wall + 1}")
      other.right_click(css("#tile-{tile}"))
      other.close()
    }
  }
}

fn compare(tab: BrowserTab, model: Model, carving: Carving) {
  slate = model.slates[model.wall]
  expect shown_marks(tab) == slate.letters()
  expect is_won(tab) == model.is_solved()
  expect tab.is_visible("Rub it out") == slate.is_supposing
  expect tab.is_enabled(role(:button, "Undo")) == (model.past.size > 0 and not model.is_solved())
  expect tab.is_enabled(role(:button, "Redo")) == (model.future.size > 0)
  expect tab.texts(css("nav .solved"))
    == [0, 1].filter(wall => model.is_lit[wall]).map(wall => "{wall + 1}")

  marks = marks_of(slate.letters())
  var cracked = List<Text>(), chalked = List<Text>()
  for tile, mark in marks {
    label = carving.grid.label(tile)
    if mark is not none and not words_allow(carving, marks, tile) { cracked.push(label) }
    if slate.chalk.find_where(it => it.tile == tile) is some(at) { chalked += ["{at + 1}", label] }
  }

  expect tab.texts(css(".cracked .label")) == cracked and tab.count(css(".crack")) == cracked.size
  expect tab.texts(css(".chalk-number, .chalked .label")) == chalked
  expect tab.texts(css("[aria-label*=', cracked:'] .label")) == cracked
  expect tab.texts(css("[aria-label*=', in chalk'] :is(.chalk-number, .label)")) == chalked

  guessed = slate.guesses(carving).map(at => slate.chalk[at].tile).sorted()
  expect guesses(tab) == guessed.map(tile => carving.grid.label(tile))
  refuted = slate.refuted(carving).map(at => slate.chalk[at])
  expect tab.texts(css(".conclude")).first() == refuted.map(
    it => "So {carving.grid.label(it.tile)} {if it.letter == 'H' { "lies" } else { "is honest" }}"
  )
  expect tab.texts(css(".take-back")).join(", ")
    == (model.tried.map(tile => "Take back {carving.grid.label(tile)}") else "")
  is_stopped = slate.is_supposing and cracked.size > 0
  expect tab.is_disabled("Hint") == (is_stopped or model.is_solved())
  expect tab.has_text(css(".speech"), "firm marks must be wrong")
    == (is_stopped and refuted is none)
}

// Plays a hundred turns from one of the two walls, on the page and in the model, and compares them
// after each move. Returns each move with the model that it led to.
fn play_game(
  wall: Size,
  seed: Int,
  draw: fn(edit random.Rng, Model) -> List<Move>,
) -> List<(Move, Model)> {
  carvings = [Hour.first, :second].map(hour => Choice.hour(hour).wall().carving)
  tab = open_tab("/?wall=hour-{wall + 1}")
  var rng = random.new(seed), model = Model { wall }, played = List<(Move, Model)>()
  for _ in 0..100 {
    for move in draw(edit rng, model) {
      make_on_page(tab, move, model.wall)
      model.make(move, carvings)
      compare(tab, model, carvings[model.wall])
      played.push((move, model))
    }
  }

  played
}

// Most of the marks head for the solution, so that walls get won, and Undo and Redo come in runs.
fn draw_moves(edit rng: random.Rng, model: Model) -> List<Move> {
  solution = solutions[model.wall]
  letters = model.slates[model.wall].letters()
  tile = rng.below(solution.size)
  wanted =
    List.filled_by(solution.size, it => it).first_where(it => letters[it] != solution[it]) else tile
  if model.is_solved() and rng.below(2) == 0 { return [:start_over] }
  match rng.below(22) {
    0..=5 => [if solution[wanted] == 'L' { :shade(wanted) } else { :click(wanted) }]
    6 | 7 => [:click(tile)]
    8 => [:shade(tile)]
    9 | 10 => [:suppose]
    11 => [:keep]
    12 => [:rub_out]
    13 => [:undo]
    14 => [:undo, :undo, :redo]
    15 => [:redo]
    16 => [:start_over]
    17 => [:reload]
    18 | 19 => [:other_wall]
    else => [:shade_in_other_tab(rng.below(2), rng.below(4))]
  }
}

test "the page agrees with a plain model of marks, chalk, cracks, Undo, saving and other tabs" {
  set_time_limit(120s)
  played = play_game(0, each(0..3), draw_moves)
  expect played.any(((_, model)) => model.is_lit.has(true))
}

// These stay on one wall, mostly in chalk, so that conclusions come to rest on one another.
fn draw_chalk_moves(edit rng: random.Rng, model: Model) -> List<Move> {
  if model.is_solved() { return [:start_over] }
  if not model.slates[model.wall].is_supposing { return [:suppose] }
  match rng.below(20) {
    0..=4 => [:click(rng.below(6))]
    5..=7 => [:shade(rng.below(6))]
    8..=10 => [:hint]
    11..=14 => [:conclude]
    15 => [:undo]
    16 => [:undo, :undo, :redo]
    17 => [:reload]
    18 => [:shade_in_other_tab(1, rng.below(6))]
    else => [:rub_out]
  }
}

test "the page agrees with the model through long suppositions, which make no wrong mark firm" {
  set_time_limit(120s)
  slates = play_game(1, each(0..3), draw_chalk_moves).map(((_, model)) => model.slates[1])
  for slate in slates {
    expect every tile, letter in slate.firm { letter == '.' or letter == solutions[1][tile] }
  }

  expect slates.any(slate => slate.chalk.any(it => it.is_concluded))
}

// These keep some firm marks, right or wrong, under a supposition, and often try them.
fn draw_firm_moves(edit rng: random.Rng, model: Model) -> List<Move> {
  if model.is_solved() { return [:start_over] }
  if not model.slates[model.wall].is_supposing {
    return [:click(rng.below(6)), :shade(rng.below(6)), :suppose]
  }

  match rng.below(20) {
    0..=2 => [:take_back]
    3 | 4 => [:erase(rng.below(6))]
    5 => [:keep]
    6 => [:shade_in_other_tab(0, rng.below(4))]
    7 => [:other_wall, :other_wall]
    8..=10 => [:click(rng.below(6))]
    else => draw_chalk_moves(edit rng, model)
  }
}

test "the page agrees with the model as firm marks are tried and taken back" {
  set_time_limit(120s)
  played = play_game(1, each(0..3), draw_firm_moves)
  expect any at in 1..played.size {
    played[at].0 == :take_back and played[at - 1].1.tried is not none
  }
}

// This asks nothing of the model, which could share a mistake about when Redo is on.
test "however far Undo goes, Redo brings back each board that it took away" {
  set_time_limit(120s)
  tab = open_tab("/?wall=hour-1")
  var rng = random.new(each(0..2)), times_back_at_win = 0
  enter_marks(tab, solutions[0])
  for _ in 0..6 {
    if is_won(tab) { make_on_page(tab, :start_over, 0) }
    for _ in 0..rng.below(4) {
      moves: List<Move> = [
        :click(rng.below(4)), :shade(rng.below(4)), :suppose, :hint, :keep, :start_over,
      ]
      make_on_page(tab, moves[rng.below(moves.size)], 0)
    }

    var taken = List<Text>()
    while tab.is_enabled(role(:button, "Undo")) {
      taken.push(saved_game(tab))
      tab.press("ctrl+z")
    }

    // A move that changes nothing doesn't cost the way forward.
    if is_won(tab) {
      times_back_at_win += 1
      make_on_page(tab, :click(rng.below(4)), 0)
    }

    while taken.pop() is some(saved) {
      tab.press("ctrl+shift+z")
      expect saved_game(tab) == saved
    }
  }

  expect times_back_at_win > 0
}

fn saved_game(tab: BrowserTab) -> Text {
  tab.stored(:local, "journal") else panic("nothing is saved")
}
