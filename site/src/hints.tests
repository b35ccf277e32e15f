import test_tabs { css, wait }
import ./helpers { mark_at, open_matched, open_page, open_stopped, report, take_from_rack }
import ./model { along_link, original }
import ./pictures { expect_centered, expect_line, expect_moved_to }

with test_tabs

test "a peek gives away one part and locks it, but only if it's agreed to" {
  tab = open_stopped()
  tab.click("Link longer")
  tab.click("Peek at the link")
  tab.press("escape")
  expect tab.texts(css(".parts .open .setting")) == ["2", "7"]
  tab.click("Peek at the link")
  tab.click("Show me")
  expect tab.texts(css(".parts .setting")) == ["F3", "A1", "2", "5", "8", "6", "left"]
  expect tab.texts(css(".parts .open .name")) == ["Crank"] and tab.is_disabled("Undo")
}

test "the inventor names a repair, and rings its hole" {
  tab = open_matched()
  tab.click("Ask the inventor")
  tab.click("Show me")
  expect tab.has_text(css(".tip"), "rocker pivot in A3")
  expect tab.attribute(css(".suggested"), "cx") == "0"
    and tab.attribute(css(".suggested"), "cy") == "2"
}

test "sight lines find the hat's joints only when the player's lengths are right" {
  tab = open_stopped()
  mark_at(tab, [90])
  expect tab.count(css(".tip-dot")) == 0
  tab.click("Sight lines")
  expect tab.attribute(css(".arc"), "r") == "8"
  expect tab.attribute(css(".elbow-dot"), "transform") == "translate(4.34 6.72)"
  expect tab.attribute(css(".tip-dot"), "transform") == "translate(6.33 1.06)"
  tab.click("Link shorter")
  expect tab.attribute(css(".tip-dot"), "transform") == "translate(6.00 2.00)"
}

// Hat 17 has a link of 3 and a spoon of 7. Its pegboard starts with 6 and 8, and a rocker of 6 in
// J5.
test "sight lines measure with the player's parts, and so don't give away the hat's" {
  tab = open_page("/?hat=17")
  mark_at(tab, [90])
  tab.click("Sight lines")
  expect_centered(tab, ".arc", (9.0, 4.0))
  expect tab.attribute(css(".arc"), "r") == "6"
  expect_moved_to(tab, ".elbow-dot", along_link(original, 90, 2))
  expect_line(tab, ".sight-lines path", [
    along_link(original, 90, 10),
    along_link(original, 90, -4),
  ])
}

test "going back to another hat drops the question, and spends no star on either" {
  tab = open_page("/?hat=17")
  take_from_rack(tab, 18)
  tab.click("Peek at the link")
  tab.back()
  expect tab.count(css("dialog")) == 0
  expect tab.address() == "/?hat=17" and tab.count(css(".parts .open")) == 7
  tab.forward()
  expect tab.address() == "/?hat=18" and tab.count(css(".parts .open")) == 7
}

test "a peek calls off a trial, so a match is always of the linkage that went round" {
  tab = open_stopped()
  tab.click("Crank shorter")
  tab.click("Compare a full turn")
  wait(1s)
  tab.click("Peek at the link")
  tab.click("Show me")
  wait(5s)
  expect report(tab).starts_with("To match")
}
