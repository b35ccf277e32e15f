// Plays the page and the plain model side by side, and compares them after every step.
import random { Rng }
import test_tabs { BrowserTab, css }
import ./helpers { open_page, peg, run_trial }
import ./model { Model, gap, original, hole_of, jams, length_of, widest_gap, with_rod }
import ./pictures { expect_pictures }
import ./rules/game { Stage }
import ./rules/linkage { Column, Hole, Length, Linkage, Pivot, Rod, Row }
import ./rules/motion { Angle }
import ./rules/part { Part, all_parts }

with test_tabs

type Step =
  | resize(Rod, Length)
  | choose_column(Pivot, Column)
  | choose_row(Pivot, Row)
  | flip
  | turn_to(Angle)
  | mark
  | unmark_first
  | peek(Part)
  | ask
  | undo
  | redo
  | trial
  | go_back
  | reload

table name_of(part: Part) -> Str {
  :pivot(:crank)  => "Crank pivot"
  :pivot(:rocker) => "Rocker pivot"
  :rod(:crank)    => "Crank"
  :rod(:link)     => "Link"
  :rod(:rocker)   => "Rocker"
  :rod(:handle)   => "Spoon"
  :bend           => "Elbow"
}

const letters = ["A", "B", "C", "D", "E", "F", "G", "H", "I", "J", "K"]

// A step that the rules forbid is skipped, since `expect_controls` shows that it has no control.
fn take_step(tab: BrowserTab, edit model: Model, step: Step) {
  match step {
    :resize(rod, wanted) if model.is_open(:rod(rod)) => while length_of(model.board, rod)
        != wanted {
      length = length_of(model.board, rod)
      tab.click("{name_of(:rod(rod))} {if length < wanted { "longer" } else { "shorter" }}")
      model.build(with_rod(model.board, rod, if length < wanted { length + 1 } else { length - 1 }))
    }
    :choose_column(pivot, column) if model.is_open(:pivot(pivot)) => {
      tab.type("{name_of(:pivot(pivot))} column", letters[column])
      model.move(pivot, Hole { ..hole_of(model.board, pivot), column })
    }
    :choose_row(pivot, row) if model.is_open(:pivot(pivot)) => {
      tab.type("{name_of(:pivot(pivot))} row", "{row + 1}")
      model.move(pivot, Hole { ..hole_of(model.board, pivot), row })
    }
    :flip if model.is_open(:bend) => {
      tab.click("Flip the elbow")
      model.build(Linkage {
        ..model.board,
        bend: if model.board.bend == :left { :right } else { :left },
      })
    }
    :turn_to(angle) => tab.type("Crank angle", "{angle}")
    :mark if model.stage == :matching => {
      tab.click(css(".mark"))
      model.mark(angle_on(tab))
    }
    :unmark_first if model.stage == :matching and not model.marks.is_empty() =>
      tab.click("Remove the mark at {model.marks.remove(0)}°")
    :peek(part) if model.stage == :matching and model.is_open(part) => {
      pay_for(tab, "Peek at the {name_of(part).lower_ascii()}", model)
      model.peek(part)
    }
    :ask if model.stage == :repairing and not model.has_asked => {
      pay_for(tab, "Ask the inventor", model)
      model.has_asked = true
    }
    :undo if not model.earlier.is_empty() => {
      tab.click("Undo")
      model.undo()
    }
    :redo if not model.later.is_empty() => {
      tab.click("Redo")
      model.redo()
    }
    :trial if model.stage != :served and not jams(model.board) => {
      run_trial(tab, if model.stage == :matching { "Compare a full turn" } else { "Serve dinner" })
      model.judge()
    }
    :go_back => if model.best_try() is some(best) and best != model.board {
      tab.click("Back to my best try")
      model.build(best)
    }
    :reload => {
      tab.reload()
      model.tries.clear()
      model.forget_history()
    }
    else => {}
  }
}

fn angle_on(tab: BrowserTab) -> Int { tab.value("Crank angle").to_int() else panic("no angle") }

// All that the dialog says follows from what the player can already see, so it gives nothing away.
fn pay_for(tab: BrowserTab, hint: Str, model: Model) {
  var words = if model.stage == :matching {
    "{hint.replace("the ", "the hat's ")}?"
  } else {
    "{hint} for the repair?"
  }

  words.add(
    if model.stars() > 1 {
      " It costs one of this dinner's stars."
    } else {
      " It's free, since you always keep your last star."
    }
  )

  if model.best_try() is not none {
    words.add(" If your best try has this part wrong, you won't be able to go back to it.")
  }

  tab.click(hint)
  expect tab.texts(css("dialog")) == ["{words} Cancel Show me"]
  tab.click("Show me")
}

fn count_if(condition: Bool) -> Int {
  if condition { 1 } else { 0 }
}

fn expect_controls(tab: BrowserTab, model: Model) {
  open_parts = all_parts.filter(part => model.is_open(part))
  expect tab.texts(css(".parts .open .name")) == open_parts.map(part => "{name_of(part)}")
  expect tab.count(css("[aria-label^=Peek]"))
    == open_parts.size * count_if(model.stage == :matching)
  expect tab.count(css("#pegboard .grip")) == open_parts.count(part => part is :pivot(_))
  expect tab.count(css(".mark")) == count_if(model.stage == :matching)
  expect tab.is_visible("Ask the inventor") == (model.stage == :repairing and not model.has_asked)
  expect tab.is_disabled("Undo") == model.earlier.is_empty()
  expect tab.is_disabled("Redo") == model.later.is_empty()
}

fn expect_figures(tab: BrowserTab, model: Model) {
  var settings = List<Text>()
  for pivot in Pivot.all {
    hole = hole_of(model.board, pivot)
    expect peg(tab, pivot.name) == "{hole.column} {hole.row}"
    if not model.is_open(:pivot(pivot)) { settings.push("{letters[hole.column]}{hole.row + 1}") }
  }

  for rod in Rod.all { settings.push("{length_of(model.board, rod)}") }
  settings.push(model.board.bend.name)
  expect tab.texts(css(".parts .setting")) == settings
  expect tab.count(css(".jam")) == count_if(jams(model.board))

  var rows = List<Text>(), hits = List<Text>()
  for index, angle in if model.stage == :matching { model.marks } else { [] } {
    hundredths = if jams(model.board) { none } else { some(gap(model.board, angle)) }
    rows.extend([
      "{index + 1}",
      "{angle}°",
      hundredths.map(n => (F64(n) / 100.0).to_fixed(2)) else "–",
    ])
    if hundredths is some(n) and n <= 10 { hits.push("{angle}°") }
  }

  expect tab.texts(css(".marks .visit > *")) == rows
  expect tab.texts(css(".marks .hit .degrees")) == hits
}

fn expect_best_try(tab: BrowserTab, model: Model) {
  if model.best_try() is some(best) {
    holes = (F64(widest_gap(best)) / 100.0).to_fixed(2)
    expect tab.texts(css(".best-try p")) == ["Best try: {holes} holes apart."]
    expect tab.is_disabled("Back to my best try") == (best == model.board)
  } else {
    expect tab.count(css(".best-try")) == 0
  }
}

fn can_follow(model: Model, advice: Str) -> Bool {
  board = model.board
  can_lengthen = Rod.all.filter(rod => model.is_open(:rod(rod)) and length_of(board, rod) < 12)
  match advice {
    "a longer link" => can_lengthen.has(:link)
    "a longer rocker" => can_lengthen.has(:rocker)
    "a shorter crank" => model.is_open(:rod(:crank)) and board.crank > 1
    "more equal lengths" =>
      board.link != board.rocker and (model.is_open(:rod(:link)) or model.is_open(:rod(:rocker)))
    "closer pivots" | "pivots farther apart" => Pivot.all.any(pivot => model.is_open(:pivot(pivot)))
    else => false
  }
}

// A jam comes with some advice, and the controls allow all of it.
fn expect_advice(tab: BrowserTab, model: Model) {
  for message in tab.texts(css(".jam")) {
    advice = message.cut_text("Try ").1?.strip_suffix(".") else panic("there's no advice")
    pieces = advice.replace(" or ", ", ").split_text(", ").list().map(piece => "{piece}")
    expect pieces.filter(piece => not can_follow(model, piece)) == []
  }
}

fn expect_stage(tab: BrowserTab, model: Model) {
  next_step = match model.stage {
    :matching => if model.marks.size < 3 { "1. Mark" } else { "2. Build" }
    :repairing => "3. Repair"
    :served => "4. Serve"
  }

  expect tab.texts(css("[aria-current=step] strong")) == [next_step]
  expect tab.count(css(".heart")) == 5 * count_if(model.stage == :served)
  expect tab.count(css(".dinner .earned")) == model.stars() * count_if(model.stage == :served)
  if model.stage == :served {
    praise = ["You had some help", "just one hint", "without a hint"][model.stars() - 1]
    expect tab.has_text(css(".dinner"), praise)
    expect tab.attribute(css(".dinner a"), "href") == "?hat=18"
  }
}

fn play(steps: [Step]) -> Model {
  tab = open_page("/?hat=17")
  var model = Model {}
  for step in steps {
    take_step(tab, edit model, step)
    if tab.is_visible("Stop") { tab.click("Stop") }
    expect_controls(tab, model)
    expect_figures(tab, model)
    expect_best_try(tab, model)
    expect_advice(tab, model)
    expect_stage(tab, model)
    expect_pictures(tab, model, angle_on(tab))
  }

  model
}

const copying: List<Step> = [
  :choose_column(:crank, 2), :choose_row(:rocker, 2), :resize(:crank, 1), :resize(:link, 3),
  :resize(:rocker, 7), :resize(:handle, 7),
]

const repairing: List<Step> = [:choose_column(:crank, 3), :choose_row(:crank, 4)]

fn random_step(edit rng: Rng) -> Step {
  pivot = Pivot.all[rng.below(2)]
  match rng.below(16) {
    0 | 1 => :resize(Rod.all[rng.below(4)], 1 + rng.below(12))
    2 => :choose_column(pivot, rng.below(11))
    3 => :choose_row(pivot, rng.below(6))
    4 => :flip
    5 | 6 => :turn_to(rng.below(360))
    7 => :mark
    8 => :unmark_first
    9 => :peek(all_parts[rng.below(7)])
    10 => :ask
    11 | 12 => :undo
    13 => :redo
    14 => :trial
    else => :reload
  }
}

// Random steps would never find the hat, so they start from each point on the way to dinner. They
// come from a few seeds, since a page is too slow for the hundreds of runs that parameters get.
test "the page agrees with the model, whatever is done" {
  set_time_limit(120s)
  seed = each(0..12)
  var rng = random.new(seed)
  lead: List<Step> = match seed % 4 {
    0 => [:turn_to(40), :mark]
    1 => copying
    2 => copying + [:trial]
    else => copying + [:trial] + repairing
  }

  steps = List.filled_by(25, _ => random_step(edit rng))
  _ = play(lead + steps + [:trial, :reload])
}

// Few of the random steps are trials, so here each is followed by one, or by going back.
test "the page agrees with the model about the best try, whatever is done between tries" {
  set_time_limit(120s)
  var rng = random.new(each(0..4))
  var steps: List<Step> = [:trial]
  for _ in 0..12 {
    steps.push(random_step(edit rng))
    steps.push(if rng.below(2) == 0 { :trial } else { :go_back })
  }

  _ = play(steps)
}

test "going back restores the elbow, and a peek leaves the best of the tries that had its part right" {
  set_time_limit(120s)
  trying: List<Step> = [
    :trial, :flip, :trial, :go_back, :resize(:crank, 1), :trial, :resize(:crank, 2),
    :resize(:handle, 7), :trial, :flip,
  ]
  peeked = each(Part.rod(:crank), Part.rod(:handle), Part.bend)
  model = play(trying + [:peek(peeked), :go_back, :trial, :undo])
  expect model.best_try() is not none and model.stars() == 2
}

// The start has every rod and pivot wrong, and the other try has all but the spoon right.
test "any part's question is the same, whether the best try has that part right or wrong" {
  set_time_limit(120s)
  building = copying[..each(0, 5)]
  _ = play(building + [:trial] + all_parts.map(part => Step.peek(part)))
}

test "every rod can be given every length" {
  rod = each(Rod.all)
  _ = play([:resize(rod, 1)] + List.filled_by(12, index => Step.resize(rod, index + 1)))
}

test "every pivot can be put in every column and row" {
  pivot = each(Pivot.all)
  columns = List.filled_by(11, column => Step.choose_column(pivot, column))
  _ = play(columns + List.filled_by(6, row => Step.choose_row(pivot, row)))
}

test "either kind of jam is given advice that can be followed, whichever parts are locked" {
  set_time_limit(120s)
  locked: List<Part> = match each(0..4) {
    0 => []
    1 => [:pivot(:crank), :pivot(:rocker), :rod(:link)]
    2 => [:pivot(:crank), :pivot(:rocker), :rod(:link), :rod(:rocker)]
    else => [:rod(:crank), :rod(:link), :rod(:rocker)]
  }

  jamming: List<Step> = [
    :resize(:rocker, 1), :resize(:rocker, 12), :resize(:crank, 5), :choose_column(:crank, 8),
    :choose_column(:crank, 0), :choose_column(:rocker, 10),
  ]
  expect jams(play(locked.map(part => Step.peek(part)) + jamming).board)
}

test "each hint costs a star until there's one left, and the felt stays on for all of them" {
  set_time_limit(120s)
  peeks = each(0, 1, 2, 7)
  has_asked = each(false, true)
  peeking = all_parts[..peeks].map(part => Step.peek(part))
  marking: List<Step> = [:turn_to(300), :mark, :turn_to(20), :mark, :turn_to(150), :mark]
  asking: List<Step> = if has_asked { [:choose_row(:rocker, 1), :trial, :ask, :reload] } else { [] }
  model =
    play(marking + peeking + copying + [:reload, :trial] + asking + repairing + [:trial, :reload])
  expect model.stage == :served and model.board.rocker_pivot == original.rocker_pivot
}
