// Changing the draft in the workshop.
import test_tabs { BrowserTab, css, wait }
import ./helpers {
  copy_first_hat, hold, mark_at, marks, notes, open_page, open_rack, peg, saved_by,
}

with test_tabs

const first_draft = "E2 I3 1 3 5 8 right"

fn ticked(tab: BrowserTab) -> List<Text> { tab.texts(css(".parts li:has(input:checked) .name")) }

test "the rack leads to the workshop, where the crank turns the first draft with the felt off" {
  tab = open_page()
  tab.click("Stop")
  open_rack(tab)
  tab.click("Make a hat")
  expect tab.address() == "/?workshop" and tab.count(css("dialog, .cover")) == 0
  expect notes(tab) == first_draft and ticked(tab) == []
  expect peg(tab, "crank", picture: "#draft") == "4 1" and tab.count(css("#draft .guest")) == 1
  crank_was = tab.attribute(css("#draft .bar-crank"), "d")
  wait(1s)
  expect tab.attribute(css("#draft .bar-crank"), "d") != crank_was
}

test "every part can be changed or hidden, undone and redone, and outlasts a reload" {
  tab = open_page("/?workshop")
  var drafts = [(notes(tab), ticked(tab))].list()
  for control in ["Crank pivot column", "Rocker pivot row"] {
    tab.type(control, if control.ends_with("row") { "6" } else { "A" })
    drafts.push((notes(tab), ticked(tab)))
  }

  for control in [
    "Crank longer", "Link shorter", "Rocker longer", "Spoon longer", "Flip the elbow",
    "Hide the elbow", "Hide the crank", "Hide the rocker pivot", "Hide the elbow",
  ] {
    tab.click(control)
    drafts.push((notes(tab), ticked(tab)))
  }

  latest = drafts.pop() else panic("there were changes")
  expect latest.0 == "A2 I6 2 2 6 9 left" and latest.1 == ["Rocker pivot", "Crank"]
  for earlier in reverse drafts {
    tab.click("Undo")
    expect (notes(tab), ticked(tab)) == earlier
  }

  expect tab.is_disabled("Undo") and tab.is_focused(css(".drafting"))
  for _ in drafts { tab.press("ctrl+shift+z") }
  tab.reload()
  expect (notes(tab), ticked(tab)) == latest
}

test "a pivot can be dragged or nudged, and Escape puts back one that's held" {
  tab = open_page("/?workshop")
  for is_dropped in [false, true] {
    hold(tab, from: (4.3, 1.3), to: (2.3, 4.3), picture: "#draft")
    expect peg(tab, "crank", picture: "#draft") == "2 4" and notes(tab).starts_with("C5 I3")
    if not is_dropped { tab.press("escape") }
    tab.pointer_up()
    expect notes(tab).starts_with(if is_dropped { "C5 I3" } else { "E2 I3" })
  }

  tab.press_in(css(".grip-rocker"), "right")
  expect notes(tab).starts_with("C5 J3")
  for _ in 0..2 { tab.press("ctrl+z") }
  expect notes(tab) == first_draft and tab.is_disabled("Undo")
}

test "nothing that's pressed in the workshop reaches the hat that was left, or its trial" {
  tab = open_page("/?hat=1")
  mark_at(tab, [90])
  copy_first_hat(tab)
  saved = saved_by(tab)
  tab.click("Compare a full turn")
  open_rack(tab)
  tab.click("Make a hat")
  for key in ["m", "ctrl+z", "ctrl+z", "ctrl+shift+z"] { tab.press(key) }
  tab.click("Link longer")
  wait(5s)
  expect saved_by(tab) == saved
  tab.back()
  expect notes(tab) == "F3 A1 1 5 8 6 left" and tab.is_visible("Compare a full turn")
}

test "two tabs share the draft, and Undo in one never takes back the other's work" {
  (first, second) = (open_page("/?workshop"), open_page("/?workshop"))
  first.click("Link longer")
  second.click("Hide the link")
  for tab in [first, second] {
    expect notes(tab) == "E2 I3 1 4 5 8 right" and ticked(tab) == ["Link"]
  }

  expect first.is_disabled("Undo")
}

test "a draft that can't be read gives way to the first, and costs no game" {
  tab = open_page("/?hat=1")
  mark_at(tab, [90])
  tab.store(:local, "workshop-draft", "soup", is_heard: false)
  tab.visit("/?workshop")
  expect notes(tab) == first_draft and tab.count(css(".damaged")) == 0
  tab.visit("/?hat=1")
  expect marks(tab) == ["90°"]
}

test "the key for Undo works from a tick or a pivot's list" {
  tab = open_page("/?workshop")
  tab.click("Hide the link")
  tab.type("Crank pivot row", "5")
  tab.press_in("Crank pivot row", "ctrl+z")
  tab.press_in("Hide the link", "ctrl+z")
  expect notes(tab) == first_draft and ticked(tab) == []
}
