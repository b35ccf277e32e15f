// Reads the three pictures back, and compares them with the plain model.
import test_tabs { BrowserTab, css }
import ./helpers { shape }
import ./model { Model, Spot, along_link, distance, original, hole_of, jams, mouth, spoon, spot_of }
import ./rules/linkage { Linkage, Pivot }

// Coordinates are written to two places.
const rounding = 0.01

fn numbers_in(text: Str) -> List<F64> {
  var spaced = "{text}"
  for mark in ["translate(", ")", "M", "L", "Z"] { spaced = spaced.replace(mark, " ") }
  spaced.words().list().map(word => word.to_float() else panic("it isn't a number"))
}

fn spots_in(text: Str) -> List<Spot> { numbers_in(text).chunks(2).list().map(xy => (xy[0], xy[1])) }

fn number(tab: BrowserTab, selector: Str, name: Str) -> F64 {
  numbers_in(tab.attribute(css(selector), name) else "")[0]
}

fn expect_spots(drawn: [Spot], wanted: [Spot]) {
  expect drawn.size == wanted.size
  for index, spot in drawn { expect distance(spot, wanted[index]) < rounding }
}

pub fn expect_line(tab: BrowserTab, selector: Str, wanted: [Spot]) {
  expect_spots(spots_in(shape(tab, selector)), wanted)
}

pub fn expect_moved_to(tab: BrowserTab, selector: Str, wanted: Spot) {
  expect_spots(spots_in(tab.attribute(css(selector), "transform") else ""), [wanted])
}

pub fn expect_centered(tab: BrowserTab, selector: Str, wanted: Spot) {
  expect_spots([(number(tab, selector, "cx"), number(tab, selector, "cy"))], [wanted])
}

fn nth(selector: Str, index: Int) -> Text { ":nth-child({index + 1} of {selector})" }

// Every rod has its own length. Unless the linkage jams, every joint is where the model puts it.
fn expect_mechanism(tab: BrowserTab, picture: Str, linkage: Linkage, angle: Int) {
  (hub, pivot) = (spot_of(linkage.crank_pivot), spot_of(linkage.rocker_pivot))
  rods = [
    (".bar-rocker", linkage.rocker),
    (".bar-crank", linkage.crank),
    (".bar-link", linkage.link),
    (".handle", linkage.handle),
  ]
  for (rod, length) in rods {
    [from, to] = spots_in(shape(tab, "{picture} {rod}")) else panic("it isn't one line")
    expect distance(from, to).is_near(F64(length), 2.0 * rounding)
    expect_line(tab, "{picture} .edge:has(+ {rod})", [from, to])
  }

  expect_centered(tab, "{picture} .orbit", hub)
  expect number(tab, "{picture} .orbit", "r") == F64(linkage.crank)
  if jams(linkage) { return }

  (tip, elbow) = (along_link(linkage, angle, 0), along_link(linkage, angle, linkage.link))
  expect_line(tab, "{picture} .bar-crank", [hub, tip])
  expect_line(tab, "{picture} .bar-link", [tip, elbow])
  expect_line(tab, "{picture} .bar-rocker", [pivot, elbow])
  expect_spoon(tab, picture, linkage, angle)
  for index, joint in [hub, pivot, tip, elbow] {
    expect_centered(tab, "{picture} {nth(".rivet", index)}", joint)
  }
}

fn expect_spoon(tab: BrowserTab, picture: Str, linkage: Linkage, angle: Int) {
  expect_line(tab, "{picture} .handle", [
    along_link(linkage, angle, linkage.link),
    spoon(linkage, angle),
  ])
  expect_moved_to(tab, "{picture} .bowl", spoon(linkage, angle))
}

pub fn path_of(linkage: Linkage) -> List<Spot> {
  if jams(linkage) { [] } else { List.filled_by(360, angle => spoon(linkage, angle)) }
}

// The close-up takes in all of these, and is centered on them, so that its framing gives away
// nothing else.
pub fn expect_framed(tab: BrowserTab, spots: [Spot]) {
  if spots.is_empty() { return }
  view_box = numbers_in(tab.attribute(css("#close-up"), "viewBox") else "")
  [left, top, width, height] = view_box else panic("it has no viewBox")
  (xs, ys) = (spots.map(spot => spot.0).sorted(), spots.map(spot => spot.1).sorted())
  last = spots.size - 1
  expect left < xs[0] and xs[last] < left + width and top < ys[0] and ys[last] < top + height
  middle = ((xs[0] + xs[last]) / 2.0, (ys[0] + ys[last]) / 2.0)
  expect_spots([(left + width / 2.0, top + height / 2.0)], [middle])
}

// While the felt is on, all that shows of the hat is its spoon and the marks.
fn expect_covered(tab: BrowserTab, model: Model, angle: Int) {
  expect tab.count(css(".lifted, #hat .bar, #hat .peg, .trail, .target, .vacated, .suggested")) == 0
  expect_spoon(tab, "#hat", original, angle)

  marked = model.marks.map(mark => spoon(original, mark))
  for picture in ["#hat", "#pegboard", "#close-up"] {
    expect tab.texts(css("{picture} .pin text")) == List.filled_by(marked.size, i => "{i + 1}")
    for index, spot in marked { expect_moved_to(tab, "{picture} {nth(".pin", index)}", spot) }
  }

  guess = spots_in(shape(tab, "#close-up .guessed-path"))
  expect guess.size == if marked.size < 3 { 0 } else { 360 }
  for index, mark in if marked.size < 3 { [] } else { model.marks } {
    expect_spots([guess[mark - model.marks[0]]], [marked[index]])
  }

  expect_framed(tab, path_of(model.board) + marked + guess)
}

fn expect_uncovered(tab: BrowserTab, model: Model, angle: Int) {
  expect tab.count(css(".cover.lifted")) == 1 and tab.count(css("svg .pin")) == 0
  expect_mechanism(tab, "#hat", model.board, angle)
  expect_centered(tab, "#pegboard .target", mouth)
  expect number(tab, "#pegboard .target", "r") == 0.5

  moved = Pivot.all.filter(pivot => hole_of(model.board, pivot) != hole_of(original, pivot))
  expect tab.count(css(".vacated")) == moved.size
  for pivot in moved {
    expect_centered(tab, ".vacated", spot_of(hole_of(original, pivot)))
  }

  is_advised = model.has_asked and model.stage == :repairing
  expect tab.count(css(".suggested")) == if is_advised { 1 } else { 0 }
  expect tab.has_text(css(".board"), "crank pivot in D5") == is_advised
  if model.stage == :repairing {
    expect_framed(tab, path_of(model.board) + [(6.4, 13.7), (6.4, 14.7)])
  }
}

pub fn expect_pictures(tab: BrowserTab, model: Model, angle: Int) {
  expect_mechanism(tab, "#pegboard", model.board, angle)
  expect_line(tab, "#pegboard .own-path", path_of(model.board))
  expect jams(model.board) or shape(tab, "#pegboard .own-path").ends_with("Z")
  is_astray = path_of(model.board).any(((x, y)) => x < -5.0 or x > 15.0 or y < -4.5 or y > 20.0)
  expect tab.count(css(".astray")) == if is_astray { 1 } else { 0 }
  if model.stage == :matching {
    expect_covered(tab, model, angle)
  } else {
    expect_uncovered(tab, model, angle)
  }
}
