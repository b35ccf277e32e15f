import test_tabs { css, wait }
import ./helpers {
  copy_first_hat, mark_at, marks, open_matched, open_page, open_rack, open_stopped, report,
  saved_by, serve_first_hat, stars_on_rack, store_save, take_from_rack,
}

with test_tabs

test "a dinner earns its stars, and leads to the next guest" {
  tab = open_matched()
  tab.click("Ask the inventor")
  tab.click("Show me")
  tab.reload()
  serve_first_hat(tab)
  expect tab.name_of(css(".dinner .stars")) == "2 of 3 stars" and tab.count(css(".earned")) == 2
  tab.click("Next: Aunt Vichyssoise")
  expect tab.address() == "/?hat=2" and tab.count(css(".lifted")) == 0

  tab.visit("/")
  tab.click("Hat 2 of 20")
  expect tab.has_text(css(".total"), "You have 2 of 60 stars.")
  expect tab.texts(css(".shelf small")).map(text => text.first_bytes(1)).join("") == "22457"
  expect tab.count(css(".shelf .earned")) == 2
  expect tab.name_of(css(".shelf [aria-current=page]")) == "Hat 2, 0 stars"
  tab.click("Hat 1, 2 stars")
  expect tab.is_visible("Dinner is served!")
}

test "each hat keeps its own marks, and Undo never reaches into another" {
  tab = open_stopped()
  mark_at(tab, [90])
  tab.click("Link longer")
  take_from_rack(tab, 5)
  expect tab.is_visible("Captain Callaloo") and tab.count(css("dialog")) == 0
  expect tab.count(css(".marks li")) == 0 and tab.is_disabled("Undo")
  tab.back()
  expect marks(tab) == ["90°"]
}

test "leaving a hat calls off its trial" {
  tab = open_stopped()
  copy_first_hat(tab)
  tab.click("Compare a full turn")
  take_from_rack(tab, 2)
  wait(5s)
  expect report(tab).starts_with("To match")
}

test "playing again covers the hat and gives up its stars" {
  tab = open_matched()
  serve_first_hat(tab)
  tab.click("Play again")
  tab.click("Break it")
  expect tab.texts(css(".parts .open .setting")) == ["2", "6"]
  open_rack(tab)
  expect tab.is_visible("Hat 1, 0 stars")
}

test "playing again needs a yes, and leaves the other hats alone" {
  tab = open_matched()
  serve_first_hat(tab)
  tab.visit("/?hat=2")
  mark_at(tab, [90])
  tab.visit("/?hat=1")
  tab.click("Play again")
  tab.press("escape")
  expect tab.is_visible("Dinner is served!")
  tab.click("Play again")
  tab.click("Break it")
  tab.visit("/?hat=2")
  expect marks(tab) == ["90°"]
}

test "going back to another hat drops the question of playing again, and breaks neither" {
  tab = open_matched()
  serve_first_hat(tab)
  tab.visit("/?hat=2")
  mark_at(tab, [90])
  take_from_rack(tab, 1, stars: 3)
  tab.click("Play again")
  tab.back()
  expect tab.count(css("dialog")) == 0 and marks(tab) == ["90°"]
  tab.forward()
  expect tab.is_visible("Dinner is served!")
}

test "an address that names no hat opens the first" {
  tab = open_page("/?hat={each("0", "21", "soup", "")}")
  expect tab.is_visible("Hat 1 of 20") and tab.address() == "/?hat=1"
}

test "once all twenty are served, the site opens at the first, which offers no next hat" {
  tab = open_matched()
  serve_first_hat(tab)
  (opening, rest) = saved_by(tab).cut_text("[1,")
  game = rest?.strip_suffix("]]}") else panic("it isn't saved as expected")
  entries = List.filled_by(20, index => "[{index + 1},{game}]")
  store_save(tab, "{opening}{entries.join(",")}]\}")
  tab.visit("/")
  expect tab.address() == "/?hat=1" and tab.count(css(".dinner a")) == 0
  expect tab.is_visible("All 20 hats are repaired, and every ear is dry.")
  expect stars_on_rack(tab) == "You have 60 of 60 stars"
}
