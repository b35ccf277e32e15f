// Changing the linkage on the pegboard. The coordinates were worked out apart from this program, by
// the law of cosines.
import test_tabs { css, role }
import ./helpers { drag, hold, open_page, open_stopped, peg, report, run_trial, shape }
import ./views/words { column_name }

with test_tabs

test "only the parts that the notes leave out can be changed" {
  tab = open_stopped()
  expect tab.texts(css(".parts .setting")) == ["F3", "A1", "2", "6", "8", "6", "left"]
  expect tab.texts(css(".parts .open .name")) == ["Crank", "Link"]
  expect tab.count(css("#pegboard .grip")) == 0
}

test "the pegboard draws the player's rods, and the hat its own spoon" {
  tab = open_stopped()
  tab.click("Crank shorter")
  tab.type("Crank angle", "90")
  expect shape(tab, "#pegboard .bar-crank") == "M5.00 2.00L6.00 2.00"
  expect shape(tab, "#pegboard .bar-link") == "M6.00 2.00L3.23 7.32"
  expect shape(tab, "#pegboard .bar-rocker") == "M0.00 0.00L3.23 7.32"
  expect shape(tab, "#pegboard .handle") == "M3.23 7.32L0.45 12.64"
  expect shape(tab, "#pegboard .own-path").starts_with("M3.03 12.84L")
  expect shape(tab, "#hat .handle") == "M4.34 6.72L2.36 12.38"
  expect tab.count(css("#hat .bar")) == 0
}

test "a linkage that jams says why, and isn't driven" {
  tab = open_stopped()
  for _ in 0..2 { tab.click("Link shorter") }
  expect tab.has_text(role(:alert), "would fold flat")
  expect shape(tab, "#pegboard .own-path") == ""
  stuck = shape(tab, "#pegboard .bar-crank")
  tab.type("Crank angle", "90")
  expect shape(tab, "#pegboard .bar-crank") == stuck
  tab.click("Link longer")
  expect tab.count(css(".jam")) == 0
}

test "a rod is from 1 to 12 long" {
  tab = open_stopped()
  tab.click("Crank shorter")
  for _ in 0..6 { tab.click("Link longer") }
  expect tab.texts(css(".parts .open .setting")) == ["1", "12"]
  expect tab.is_disabled("Crank shorter") and tab.is_disabled("Link longer")
}

test "a drag is shown as it goes, stays on the board, and is one step to undo" {
  tab = open_page("/?hat=5")
  hold(tab, from: (2.0, 4.0), to: (3.2, 1.9))
  expect peg(tab, "rocker") == "3 2"
  tab.point_at(css("#pegboard"), -4.0, 15.0)
  tab.pointer_up()
  tab.point_at(css("#pegboard"), 6.0, 1.0)
  expect peg(tab, "rocker") == "0 5" and tab.has_text(role(:alert), "can't reach")
  expect (tab.value("Rocker pivot column"), tab.value("Rocker pivot row")) == ("0", "5")
  tab.click("Undo")
  expect peg(tab, "rocker") == "2 4" and tab.is_disabled("Undo")
  tab.click("Redo")
  expect peg(tab, "rocker") == "0 5"
}

test "a pivot that's pressed by its ring moves only as far as the pointer does" {
  tab = open_page("/?hat=5")
  drag(tab, from: (2.8, 4.0), to: (2.9, 4.0))
  expect peg(tab, "rocker") == "2 4" and tab.is_disabled("Undo")
  drag(tab, from: (2.8, 4.0), to: (4.8, 3.0))
  expect peg(tab, "rocker") == "4 3"
}

// Each move is given with the hole that it leads to, from E3 and from J5.
const moves = [
  ((0.45, -0.45), "4 2", "9 4"),
  ((-0.45, 0.45), "4 2", "9 4"),
  ((0.55, -0.55), "5 1", "10 3"),
  ((-2.4, 0.6), "2 3", "7 5"),
  ((3.6, 3.6), "8 5", "10 5"),
  ((-6.0, -3.4), "0 0", "3 1"),
]

test "wherever a pivot is held, it goes to the hole nearest its start plus the pointer's move" {
  set_time_limit(120s)
  tab = open_stopped("/?hat=17")
  tab.resize(each(1280, 390), 800)
  (pivot, column, row) = each(("crank", 4.0, 2.0), ("rocker", 9.0, 4.0))
  for (across, down) in [(1.1, 0.0), (-0.6, 0.7), (0.3, -1.0), (-0.8, -0.2)] {
    (x, y) = (column + across, row + down)
    tab.point_at(css("#pegboard"), x, y)
    tab.pointer_down()
    for (move, from_e3, from_j5) in moves {
      tab.point_at(css("#pegboard"), x + move.0, y + move.1)
      expect peg(tab, pivot) == if pivot == "crank" { from_e3 } else { from_j5 }
    }

    tab.point_at(css("#pegboard"), x + 0.3, y + 0.3)
    tab.pointer_up()
    expect peg(tab, pivot) == "{column} {row}" and tab.is_disabled("Undo")
  }
}

test "the crank pivot can be dragged away from the hole beside the rocker pivot" {
  tab = open_page("/?hat=17")
  tab.type("Rocker pivot column", "F")
  tab.type("Rocker pivot row", "3")
  drag(tab, from: (4.0, 2.0), to: (1.0, 1.0))
  expect (peg(tab, "crank"), peg(tab, "rocker")) == ("1 1", "5 2")
}

// Hat 17's crank pivot starts in E3. Each press is on a peg, on the side that faces the other.
test "a press picks up the pivot that it's on, however near the other is" {
  set_time_limit(120s)
  tab = open_stopped("/?hat=17")
  for (across, down) in [(1, 0), (-1, 0), (0, 1), (0, -1), (1, 1), (-1, 1), (2, 0), (-2, -1)] {
    tab.type("Rocker pivot column", column_name(4 + across))
    tab.type("Rocker pivot row", "{3 + down}")
    apart = F64(across).hypot(F64(down))
    for (pivot, share) in [("crank", 0.4 / apart), ("rocker", 1.0 - 0.4 / apart)] {
      hold(tab, from: (4.0 + F64(across) * share, 2.0 + F64(down) * share), to: (10.0, 5.0))
      expect peg(tab, pivot) == "10 5"
      tab.press("escape")
      tab.pointer_up()
    }
  }
}

test "a pivot can be moved without a pointer" {
  tab = open_page("/?hat=5")
  tab.press_in(css(".grip-rocker"), "right")
  for _ in 0..3 { tab.press("down") }
  expect peg(tab, "rocker") == "3 5"
  tab.type("Rocker pivot column", "E")
  tab.type("Rocker pivot row", "2")
  expect peg(tab, "rocker") == "4 1" and peg(tab, "crank") == "8 2"
}

test "a pivot can be dragged into each corner, and moved back by the keys" {
  tab = open_page("/?hat=5")
  tab.point_at(css("#pegboard"), 2.0, 4.0)
  tab.pointer_down()
  for (column, row) in [(0, 0), (0, 5), (10, 0), (10, 5)] {
    tab.point_at(css("#pegboard"), F64(column), F64(row))
    expect peg(tab, "rocker") == "{column} {row}"
  }

  tab.pointer_up()
  tab.press_in(css(".grip-rocker"), "left")
  tab.press("up")
  expect peg(tab, "rocker") == "9 4"
}

test "the pegboard's holes, labels and graph paper are one hole apart" {
  tab = open_stopped()
  expect tab.texts(css("#pegboard text")).join("") == "ABCDEFGHIJK123456"
  expect tab.count(css("#pegboard .hole")) == 66
  expect tab.count(css("#pegboard .hole[cx='10'][cy='5']")) == 1
  lines = shape(tab, "#close-up .grid").split('M').list().filter(line => line.has('v'))
  lefts = lines.filter_map(line => line.cut(' ').0.to_int())
  expect lefts.size > 6 and lefts == List.filled_by(lines.size, step => lefts[0] + step)
}

test "flipping the elbow twice puts it back" {
  tab = open_stopped("/?hat=17")
  before = shape(tab, "#pegboard .bar-link")
  tab.click("Flip the elbow")
  expect shape(tab, "#pegboard .bar-link") != before
  tab.click("Flip the elbow")
  expect shape(tab, "#pegboard .bar-link") == before
}

test "the elbow's side is shown beside its button, which stays put when it's pressed" {
  tab = open_page("/?hat=20")
  tab.resize(each(320, 1000), 2000)
  button = tab.bounding_box("Flip the elbow")
  for side in ["right", "left"] {
    word = css(".parts .setting", text: side)
    expect tab.bounding_box("Flip the elbow") == button
    expect not tab.bounding_box(word).overlaps(button)
    expect not tab.bounding_box(word).overlaps(tab.bounding_box(css(".name", text: "Elbow")))
    tab.click("Flip the elbow")
  }
}

test "a spoon that leaves the picture is explained, and can still be compared" {
  sentence = "Your spoon leaves the picture."
  tab = open_page("/?hat=20")
  expect tab.texts(css(".side")) == ["right"] and not tab.is_visible(sentence)
  tab.click("Flip the elbow")
  expect tab.texts(css(".side")) == ["left"] and tab.is_visible(sentence)
  run_trial(tab, "Compare a full turn")
  expect report(tab).starts_with("No match.") and tab.is_visible(sentence)
  tab.click("Undo")
  expect tab.texts(css(".side")) == ["right"] and not tab.is_visible(sentence)
}
