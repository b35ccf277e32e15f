import test_tabs { css, open_blank_tab }
import ./helpers { mark_at, open_matched, open_stopped, peg, serve_first_hat }

with test_tabs

test "each kind of change outlasts a reload" {
  tab = open_stopped()
  mark_at(tab, [90, 200])
  tab.reload()
  tab.click("Remove the mark at 90°")
  tab.reload()
  tab.click("Link longer")
  tab.reload()
  tab.click("Peek at the crank")
  tab.click("Show me")
  tab.reload()
  expect tab.texts(css(".marks .degrees")) == ["200°"]
  expect tab.texts(css(".parts .open .setting")) == ["7"]
}

test "a match and a dinner outlast a reload" {
  tab = open_matched()
  tab.reload()
  serve_first_hat(tab)
  tab.reload()
  expect tab.is_visible("“A direct hit. Capital!”") and peg(tab, "rocker") == "0 2"
}

test "two tabs on one hat keep each other's work" {
  (first, second) = (open_stopped(), open_stopped())
  mark_at(first, [90])
  second.click("Crank shorter")
  mark_at(first, [200])
  for tab in [first, second] { expect tab.texts(css(".marks .gap")) == ["1.92", "2.43"] }
}

test "a save that can't be read gives a fresh game" {
  tab = open_blank_tab()
  tab.store(:local, "soup-hat", `{"games": [[1, {"marks": [999]}]]}`)
  tab.visit("/")
  expect tab.texts(css(".parts .open .setting")) == ["2", "6"]
}
