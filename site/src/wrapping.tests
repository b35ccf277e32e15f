// From the workshop to a friend's browser.
import test_tabs { BrowserTab, css }
import ./helpers { crank_hat, notes, open_page, open_parts, rocker_hat, save_key }

with test_tabs

// Returns the part of the address that comes after the site's name.
fn wrap_up(tab: BrowserTab) -> Text {
  tab.click("Wrap it up")
  whole = tab.texts(css("dialog .address")).join("")
  expect whole.starts_with("http")
  "/{whole.cut_last('/').1 else ""}"
}

test "a wrapped hat's address can be copied, and gives that hat here and in a new browser" {
  tab = open_page("/?workshop")
  tab.click("Hide the crank")
  expect wrap_up(tab) == crank_hat
  tab.click("Copy the address")
  expect tab.is_visible("Copied.") and tab.copied() == tab.texts(css("dialog .address"))[0]
  expect tab.stored(:local, save_key) is none

  tab.click("Play it")
  for player in [tab, open_page(crank_hat, browser: "friend")] {
    expect player.address() == crank_hat and player.count(css("dialog, .lifted")) == 0
    expect notes(player) == "E2 I3 2 3 5 8 right" and open_parts(player) == ["Crank"]
  }
}

test "a draft gets the same address however it was reached" {
  tab = open_page("/?workshop")
  ticks = ["Hide the rocker", "Hide the rocker pivot"]
  for tick in each(ticks.list(), ticks.reversed()) { tab.click(tick) }
  tab.type("Crank pivot column", "B")
  tab.type("Crank pivot row", "1")
  tab.type("Rocker pivot row", "6")
  for _ in 0..2 {
    for button in ["Link longer", "Rocker longer", "Spoon shorter"] { tab.click(button) }
  }

  expect wrap_up(tab) == rocker_hat
}

test "the address is that of the draft as it was wrapped, until it's wrapped again" {
  tab = open_page("/?workshop")
  tab.click("Hide the crank")
  _ = wrap_up(tab)
  other = open_page("/?workshop")
  for tick in ["Hide the crank", "Hide the elbow"] { other.click(tick) }
  expect tab.has_text(css("dialog .address"), crank_hat)
  tab.click("Close")
  expect tab.is_focused(css(".checking"))
  expect wrap_up(tab) == "/?code=crlqhswwrblv"
}

test "undoing the only tick disables the button, and leaves the focus with the checks" {
  tab = open_page("/?workshop")
  tab.click("Hide the crank")
  tab.press_in("Wrap it up", "ctrl+z")
  expect tab.is_disabled("Wrap it up") and tab.is_focused(css(".checking"))
}
