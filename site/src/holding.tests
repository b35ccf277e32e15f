// What happens to a pivot that's held, in the game and in the workshop.
import test_tabs { BrowserTab, css }
import ./helpers { hold, mark_at, marks, notes, open_matched, open_page, peg }

with test_tabs

// Where the crank pivot starts, and the notes before and after it's put in C5.
table Screen | address: Str | picture: Str | row: F64 | start: Str            | moved: Str {
  game       | "/?hat=17"   | "#pegboard"  | 2.0      | "E3 J5 3 6 6 8 right" | "C5 J5 3 6 6 8 right"
  workshop   | "/?workshop" | "#draft"     | 1.0      | "E2 I3 1 3 5 8 right" | "C5 I3 1 3 5 8 right"
}

fn hold_over_c5(tab: BrowserTab, screen: Screen) {
  hold(tab, from: (4.0, screen.row), to: (2.0, 4.0), picture: screen.picture)
  expect peg(tab, "crank", picture: screen.picture) == "2 4"
}

test "Undo puts back a pivot that's held, but only if there's something to undo" {
  screen = each(Screen.all)
  tab = open_page(screen.address)
  tab.click("Link longer")
  for has_change in [true, false] {
    hold_over_c5(tab, screen)
    tab.press("ctrl+z")
    tab.pointer_up()
    expect notes(tab) == if has_change { screen.start } else { screen.moved }
    expect tab.is_disabled("Undo") == has_change
  }
}

test "during the repair, the other pivot is back only while this one is held away from its hole" {
  tab = open_matched()
  tab.type("Crank pivot column", "G")
  hold(tab, from: (0.0, 0.0), to: (0.0, 2.0))
  expect peg(tab, "crank") == "5 2"
  tab.point_at(css("#pegboard"), 0.0, 0.0)
  expect peg(tab, "crank") == "6 2"
  tab.point_at(css("#pegboard"), 0.0, 2.0)
  tab.press("escape")
  tab.pointer_up()
  expect notes(tab).starts_with("G3 A1")
}

test "another tab's move puts back a pivot that's held, but only if it's on the same hat" {
  set_time_limit(120s)
  (second, third, tab) = (open_page("/?hat=2"), open_page("/?hat=17"), open_page("/?hat=17"))
  hold_over_c5(tab, :game)
  mark_at(second, [90])
  expect notes(tab) == Screen.game.moved
  mark_at(third, [90])
  expect notes(tab) == Screen.game.start
  tab.pointer_up()
  expect notes(tab) == Screen.game.start and marks(tab) == ["90°"]
}

test "another tab's tick puts back a pivot that's held in the workshop" {
  (other, tab) = (open_page("/?workshop"), open_page("/?workshop"))
  hold_over_c5(tab, :workshop)
  other.click("Hide the link")
  expect notes(tab) == Screen.workshop.start
  tab.pointer_up()
  expect notes(tab) == Screen.workshop.start and tab.is_disabled("Undo")
}
