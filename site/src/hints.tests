import test_tabs { css }
import ./helpers { mark_at, open_matched, open_stopped }

with test_tabs

test "a peek gives away one part and locks it, but only if it's agreed to" {
  tab = open_stopped()
  tab.click("Link longer")
  tab.click("Peek at the link")
  tab.press("escape")
  expect tab.texts(css(".parts .open .setting")) == ["2", "7"]
  tab.click("Peek at the link")
  tab.click("Show me")
  expect tab.texts(css(".parts .setting")) == ["F3", "A1", "2", "5", "8", "6", "left"]
  expect tab.texts(css(".parts .open .name")) == ["Crank"] and tab.is_disabled("Undo")
}

test "the inventor names a repair, and rings its hole" {
  tab = open_matched()
  tab.click("Ask the inventor")
  tab.click("Show me")
  expect tab.has_text(css(".tip"), "rocker pivot in A3")
  expect tab.attribute(css(".suggested"), "cx") == "0"
    and tab.attribute(css(".suggested"), "cy") == "2"
}

test "sight lines find the hat's joints only when the player's lengths are right" {
  tab = open_stopped()
  mark_at(tab, [90])
  expect tab.count(css(".tip-dot")) == 0
  tab.click("Sight lines")
  expect tab.attribute(css(".arc"), "r") == "8"
  expect tab.attribute(css(".elbow-dot"), "transform") == "translate(4.34 6.72)"
  expect tab.attribute(css(".tip-dot"), "transform") == "translate(6.33 1.06)"
  tab.click("Link shorter")
  expect tab.attribute(css(".tip-dot"), "transform") == "translate(6.00 2.00)"
}
