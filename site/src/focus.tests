// A button that's disabled while it has the focus leaves the focus in its column.
import test_tabs { css }
import ./helpers { open_page, open_stopped }

with test_tabs

test "a rod's button that reaches its end leaves the focus in the notes" {
  tab = open_page("/?hat=1")
  tab.press_in("Crank shorter", "enter")
  expect tab.is_disabled("Crank shorter") and tab.is_focused(css(".notes .parts"))

  tab.focus("Link longer")
  for _ in 7..=11 { tab.press("space") }
  expect tab.is_focused("Link longer")
  tab.press("space")
  expect tab.is_disabled("Link longer") and tab.is_focused(css(".notes .parts"))
}

test "Undo and Redo leave the focus with the pegboard when they run out" {
  tab = open_stopped()
  tab.click("Link longer")
  for button in ["Undo", "Redo"] {
    tab.press_in(button, "enter")
    expect tab.is_disabled(button) and tab.is_focused(css(".board"))
  }
}

test "so does a button that's disabled by a shortcut, or by another tab" {
  tab = open_stopped()
  for _ in 0..2 { tab.click("Link shorter") }
  tab.click("Undo")
  tab.focus("Compare a full turn")
  if each(false, true) { tab.press("ctrl+shift+z") } else { open_stopped().click("Link shorter") }
  expect tab.is_disabled("Compare a full turn") and tab.is_focused(css(".notes"))
}

test "a button that's disabled doesn't take the focus from elsewhere" {
  tab = open_stopped()
  tab.click("Link longer")
  tab.press("ctrl+z")
  expect tab.is_disabled("Undo") and tab.is_focused("Link longer")
}

test "on a phone, the page stays where it is as the focus goes to the column" {
  tab = open_stopped()
  tab.resize(390, 500)
  tab.click("Link longer")
  tab.focus("Undo")
  place = tab.bounding_box("Undo")
  tab.press("enter")
  expect tab.is_focused(css(".board")) and tab.bounding_box("Undo") == place
}
