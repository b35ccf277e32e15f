import test_tabs { css, wait }
import ./helpers {
  copy_first_hat, hold, open_matched, open_page, open_stopped, peg, report, run_trial,
  serve_first_hat, shape,
}
import ./pictures { expect_centered }

with test_tabs

test "the broken hat splashes the ear as its spoon gets there" {
  tab = open_stopped()
  tab.type("Crank angle", "100")
  expect tab.count(css(".splash")) == 0 and tab.count(css("#hat .spoonful")) == 1
  tab.type("Crank angle", "110")
  expect tab.count(css(".splash")) == 1 and tab.count(css("#hat .spoonful")) == 0
}

test "the ear and the mouth are drawn where the soup is judged to land" {
  tab = open_stopped()
  for picture in ["#hat .guest", "#pegboard .face"] {
    for place in ["1.80 12.20", "6.40 14.20"] {
      expect tab.count(css("{picture} > [transform='translate({place})']")) == 1
    }
  }
}

test "the felt is in sight until there's a match" {
  tab = open_stopped()
  expect tab.is_visible("No. 1")
  copy_first_hat(tab)
  run_trial(tab, "Compare a full turn")
  expect not tab.is_visible("No. 1")
}

test "there's no soup during the repair, until dinner is tried" {
  tab = open_matched()
  expect tab.is_visible("Stop") and tab.count(css("#hat .spoonful, .splash")) == 0
  tab.click("Serve dinner")
  expect tab.count(css("#hat .spoonful")) == 1
}

test "the hat follows a pivot that's being dragged, and picking one up calls off dinner" {
  tab = open_matched()
  tab.type("Rocker pivot row", "3")
  tab.click("Serve dinner")
  hold(tab, from: (0.0, 2.0), to: (1.0, 1.0))
  wait(5s)
  expect_centered(tab, "#hat .peg-rocker", (1.0, 1.0))
  expect tab.is_visible("Serve dinner")
}

test "a match lifts the felt, locks the rods and frees both pivots" {
  tab = open_matched()
  expect tab.count(css(".cover.lifted")) == 1 and tab.count(css("#hat .bar")) == 3
  expect tab.texts(css(".parts .open .name")) == ["Crank pivot", "Rocker pivot"]
  expect tab.texts(css("[aria-current=step] strong")) == ["3. Repair"]
  expect_centered(tab, "#pegboard .target", (6.4, 14.2))
  expect tab.is_disabled("Undo")
}

test "moving the second pivot puts the first one back" {
  tab = open_matched()
  tab.type("Crank pivot column", "G")
  expect (peg(tab, "crank"), peg(tab, "rocker")) == ("6 2", "0 0")
  tab.type("Rocker pivot column", "B")
  expect (peg(tab, "crank"), peg(tab, "rocker")) == ("5 2", "1 0")
  tab.click("Undo")
  expect (peg(tab, "crank"), peg(tab, "rocker")) == ("6 2", "0 0")
}

test "a repair that jams is told how to move the pivots, since the rods are locked" {
  tab = open_matched()
  tab.type("Rocker pivot column", "D")
  expect tab.texts(css(".jam"))
    == ["Jammed. The link and rocker would fold flat. Try pivots farther apart."]
}

test "a wrong repair says how near it came" {
  tab = open_matched()
  tab.type("Rocker pivot row", "2")
  run_trial(tab, "Serve dinner")
  expect report(tab) == "Still hungry. The spoon misses the mouth by 0.59 holes."
  expect tab.value("Crank angle") == "248"
}

test "the right repair feeds the guest" {
  tab = open_matched()
  serve_first_hat(tab)
  expect tab.is_visible("“A direct hit. Capital!”")
  expect tab.count(css(".parts .open")) == 0 and tab.is_disabled("Undo")
  tab.type("Crank angle", "200")
  expect shape(tab, "#hat .handle") == "M5.42 7.88L6.34 13.81"
  expect tab.count(css(".mood-eager")) == 1 and tab.count(css(".splash")) == 0
}

// This spoon is 0.58 from the middle of the mouth at 240 degrees, but 0.22 at 239.6.
test "a spoon that sweeps through the mouth between two whole degrees feeds the guest" {
  tab = open_page("/?hat=8")
  tab.type("Crank pivot row", "2")
  for _ in 0..2 { tab.click("Rocker shorter") }
  run_trial(tab, "Compare a full turn")
  tab.type("Rocker pivot column", "H")
  tab.type("Rocker pivot row", "3")
  run_trial(tab, "Serve dinner")
  expect report(tab) == "The soup has reached the mouth."
}

test "a repair made halfway through serving doesn't count until it's served" {
  tab = open_matched()
  tab.click("Serve dinner")
  wait(2s)
  tab.type("Rocker pivot row", "3")
  wait(5s)
  expect tab.is_visible("Serve dinner")
}

test "every other button that goes once it's pressed leaves the focus in its column" {
  tab = open_stopped()
  tab.press_in("Peek at the link", "enter")
  tab.press_in("Show me", "enter")
  expect tab.is_focused(css(".parts"))
  tab.click("Crank shorter")
  run_trial(tab, "Compare a full turn")
  tab.press_in("Ask the inventor", "enter")
  tab.press_in("Show me", "enter")
  expect tab.is_focused(css(".board"))
  tab.type("Rocker pivot row", "3")
  tab.press_in("Serve dinner", "enter")
  wait(5s)
  expect tab.is_focused(css(".notes"))
  if each(false, true) {
    tab.press_in("Play again", "enter")
    tab.press_in("Break it", "enter")
  } else {
    tab.press_in("Next: Aunt Vichyssoise", "enter")
  }

  expect tab.is_visible("Compare a full turn") and tab.is_focused(css(".notes"))
}
