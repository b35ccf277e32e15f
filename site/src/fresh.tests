// Taking a fresh hat from a shelf.
import test_tabs { BrowserTab, css }
import ./helpers { hatbox, mark_at, notes, open_page, open_parts, open_rack, run_trial }

with test_tabs

// Peeks at every hidden part, and does as the inventor says.
fn serve_by_hints(tab: BrowserTab) {
  for part in open_parts(tab) {
    tab.click("Peek at the {part.lower_ascii()}")
    tab.click("Show me")
  }

  run_trial(tab, "Compare a full turn")
  tab.click("Ask the inventor")
  tab.click("Show me")
  words = tab.texts(css(".tip"))[0].words().list().map(word => "{word}")
  (pivot, hole) = (if words.has("crank") { "Crank" } else { "Rocker" }, words[words.size - 1])
  tab.type("{pivot} pivot column", hole[0..1])
  tab.type("{pivot} pivot row", hole[1..2])
  run_trial(tab, "Serve dinner")
}

fn expect_gumbo(tab: BrowserTab) {
  hidden = open_parts(tab)
  expect hidden.size == 5 and hidden[..2] == ["Crank pivot", "Rocker pivot"]
  expect not hidden.has("Elbow") and tab.count(css("dialog, .lifted, .jam, .astray")) == 0
}

test "a fresh Gumbo hat is the same in a new browser, and its dinner leads to another" {
  set_time_limit(120s)
  tab = open_page()
  open_rack(tab)
  tab.click("A fresh hat from the Gumbo shelf")
  expect_gumbo(tab)
  address = tab.address()
  expect address.starts_with("/?code=") and hatbox(tab) == []
  mark_at(tab, [90])
  expect hatbox(tab).map(row => row.cut(':').1) == [" Gumbo, 5 hidden parts, 0 of 3 stars"]

  friend = open_page(address, browser: "friend")
  expect notes(friend) == notes(tab) and open_parts(friend) == open_parts(tab)
  for player in [tab, friend] { serve_by_hints(player) }
  expect notes(friend) == notes(tab) and friend.is_visible("Another Gumbo hat")

  tab.press_in("Another Gumbo hat", "enter")
  expect_gumbo(tab)
  expect tab.address() != address and tab.is_focused(css(".notes"))
  tab.back()
  expect tab.is_visible("Dinner is served!")
}

test "each shelf has a fresh hat of its own kind" {
  tab = open_page("/?workshop")
  for (shelf, count) in [
    ("Broth", 2), ("Bisque", 2), ("Chowder", 4), ("Gumbo", 5), ("Pea-souper", 7),
  ] {
    open_rack(tab)
    tab.click("A fresh hat from the {shelf} shelf")
    expect open_parts(tab).size == count
    expect open_parts(tab).any(part => part.ends_with("pivot")) == (shelf != "Broth")
  }
}
