// The best try, and going back to it.
import test_tabs { BrowserTab, css, wait }
import ./helpers {
  copy_first_hat, hatbox, mark_at, marks, notes, open_page, open_parts, open_rack, report,
  run_trial, saved_by, serve_first_hat, store_save, take_from_rack,
}
import ./rules/linkage { Rod }

with test_tabs

const back = "Back to my best try"

fn compare(tab: BrowserTab) { run_trial(tab, "Compare a full turn") }

fn length_shown(tab: BrowserTab, rod: Rod) -> Int {
  notes(tab).words().list()[2 + Int(rod)].to_int() else panic("it isn't a length")
}

fn set_rod(tab: BrowserTab, rod: Rod, length: Int) {
  name = ["Crank", "Link", "Rocker", "Spoon"][Int(rod)]
  change = length - length_shown(tab, rod)
  for _ in 0..change.abs() {
    tab.click("{name} {if change > 0 { "longer" } else { "shorter" }}")
  }
}

fn expect_best(tab: BrowserTab, gap: Str) {
  expect tab.texts(css(".best-try > *")) == ["Best try: {gap} holes apart.", back]
}

fn expect_no_best(tab: BrowserTab) {
  expect not tab.screen().contains("Best try") and not tab.is_visible(back)
}

test "the first hat's best try, from its first comparison to playing it again" {
  set_time_limit(120s)
  tab = open_page()
  expect_no_best(tab)
  compare(tab)
  expect_best(tab, "5.27")
  expect tab.is_disabled(back)
  tab.click("Crank shorter")
  compare(tab)
  expect_best(tab, "3.58")

  // Going back is one change, which is saved, and the try isn't.
  tab.click("Link longer")
  compare(tab)
  expect report(tab).contains("6.65 holes apart")
  expect_best(tab, "3.58")
  tab.click("Link longer")
  mark_at(tab, [90])
  tab.click(back)
  expect notes(tab) == "F3 A1 1 6 8 6 left" and tab.is_disabled(back)
  expect marks(tab) == ["90°"] and report(tab).starts_with("To match")
  for (button, link) in [("Undo", 8), ("Redo", 6), ("Undo", 8), (back, 6)] {
    tab.click(button)
    expect notes(tab) == "F3 A1 1 {link} 8 6 left"
    expect_best(tab, "3.58")
  }

  tab.reload()
  expect notes(tab) == "F3 A1 1 6 8 6 left"
  expect_no_best(tab)

  // It frees a jam, and costs no star.
  compare(tab)
  expect_best(tab, "3.58")
  set_rod(tab, :link, 3)
  expect tab.count(css(".jam")) == 1
  tab.click(back)
  expect tab.count(css(".jam")) == 0 and notes(tab) == "F3 A1 1 6 8 6 left"
  tab.click("Link shorter")
  compare(tab)
  expect report(tab).starts_with("It's a match!")
  expect_no_best(tab)
  serve_first_hat(tab)
  expect tab.count(css(".dinner .earned")) == 3
  tab.click("Play again")
  tab.click("Break it")
  expect notes(tab) == "F3 A1 2 6 8 6 left"
  expect_no_best(tab)
}

test "going back restores pivots and rods and keeps the focus, and another hat forgets the try" {
  set_time_limit(120s)
  tab = open_page("/?hat=9")
  compare(tab)
  expect_best(tab, "3.12")
  set_rod(tab, :handle, 9)
  best = notes(tab)
  compare(tab)
  tab.type("Rocker pivot column", "C")
  tab.type("Rocker pivot row", "1")
  set_rod(tab, :crank, 2)
  set_rod(tab, :rocker, 7)
  set_rod(tab, :handle, 7)
  compare(tab)
  expect report(tab).contains("2.00 holes apart")
  expect_best(tab, "1.94")

  tab.press_in(back, "enter")
  expect notes(tab) == best and tab.is_focused(css(".notes"))
  expect best.contains(" F2 1 ")
    and length_shown(tab, :rocker) == 5
    and length_shown(tab, :handle) == 9
  for hat in [1, 9] {
    take_from_rack(tab, hat)
    expect_no_best(tab)
  }
}

test "the earlier of two level tries stays, and going back calls off a comparison" {
  tab = open_page("/?hat=3")
  set_rod(tab, :link, 6)
  for spoon in [8, 6] {
    set_rod(tab, :handle, spoon)
    compare(tab)
    expect report(tab).contains("1.00 holes apart")
  }

  tab.click(back)
  expect length_shown(tab, :handle) == 8

  set_rod(tab, :handle, 7)
  tab.click("Compare a full turn")
  wait(2s)
  expect report(tab) == "Turning…"
  tab.click(back)
  wait(5s)
  expect report(tab).starts_with("To match") and length_shown(tab, :handle) == 8
  expect_best(tab, "1.00")
}

test "a made hat has a best try too, which doesn't put it in the hatbox" {
  set_time_limit(120s)
  tab = open_page("/?code=bvtnnkcxlwwq")
  expect length_shown(tab, :handle) == 7
  compare(tab)
  expect_best(tab, "1.00")
  expect hatbox(tab) == []
  set_rod(tab, :handle, 10)
  compare(tab)
  expect report(tab).contains("2.00 holes apart")
  tab.click(back)
  expect length_shown(tab, :handle) == 7
}

// Hat 1, whose best try is its start, with the link lengthened since.
fn open_after_a_try() -> BrowserTab {
  tab = open_page("/?hat=1")
  compare(tab)
  tab.click("Link longer")
  expect_best(tab, "5.27")
  tab
}

test "a fresh hat has a best try too, until it's thrown away" {
  set_time_limit(120s)
  tab = open_after_a_try()
  open_rack(tab)
  tab.click("A fresh hat from the Gumbo shelf")
  expect_no_best(tab)
  start = notes(tab)
  compare(tab)
  gap = "{report(tab).words().list()[5]}"
  tab.type("Crank pivot row", if tab.value("Crank pivot row") == "0" { "2" } else { "1" })
  tab.click(back)
  expect notes(tab) == start
  expect_best(tab, gap)

  open_rack(tab)
  tab.click(css("[aria-label^='Throw away']"))
  tab.click("Throw it away")
  tab.click("Close")
  expect_no_best(tab)
}

test "a peek in any tab rules out a best try that had the part wrong, and the next best takes over" {
  set_time_limit(120s)
  tab = open_after_a_try()
  tab.click("Crank shorter")
  compare(tab)
  expect_best(tab, "5.27")

  peeking = if each(true, false) { tab } else { open_page("/?hat=1") }
  for button in ["Peek at the crank", "Show me", "Link longer"] { peeking.click(button) }
  expect_best(tab, "6.65")
  tab.click(back)
  compare(tab)
  expect notes(tab) == "F3 A1 1 7 8 6 left" and report(tab).contains("6.65 holes apart")

  for button in ["Peek at the link", "Show me"] { peeking.click(button) }
  expect_no_best(tab)
}

test "the best try outlasts another tab's moves, but not its match or its new game" {
  set_time_limit(120s)
  tab = open_after_a_try()
  other = open_page("/?hat=1")
  expect_no_best(other)
  mark_at(other, [90])
  other.click("Crank shorter")
  expect_best(tab, "5.27")
  tab.click(back)
  expect notes(other) == "F3 A1 2 6 8 6 left" and marks(other) == ["90°"]

  copy_first_hat(other)
  compare(other)
  expect_no_best(tab)
  serve_first_hat(other)
  for button in ["Play again", "Break it", "Link longer"] { other.click(button) }
  expect notes(tab) == "F3 A1 2 7 8 6 left"
  expect_no_best(tab)
}

test "going back doesn't overwrite a game that its tab hasn't seen" {
  tab = open_after_a_try()
  newer = open_page("/?hat=1", browser: "newer")
  newer.click("Crank shorter")
  save = saved_by(newer)
  store_save(tab, save, is_heard: false)
  tab.click(back)
  expect saved_by(tab) == save and notes(tab) == notes(newer)
  tab.click(back)
  expect notes(tab) == "F3 A1 2 6 8 6 left"
}

test "the best try outlasts a visit to the workshop" {
  set_time_limit(120s)
  tab = open_after_a_try()
  open_rack(tab)
  tab.click("Make a hat")
  expect tab.is_visible("Your draft")
  expect_no_best(tab)
  tab.back()
  expect_best(tab, "5.27")
}

test "neither a comparison that's stopped nor a dinner that misses is a try" {
  tab = open_page("/?hat=1")
  tab.click("Compare a full turn")
  wait(2s)
  tab.click("Stop")
  wait(5s)
  expect_no_best(tab)
  copy_first_hat(tab)
  compare(tab)
  run_trial(tab, "Serve dinner")
  expect report(tab).starts_with("Still hungry")
  expect_no_best(tab)
}

test "the help explains the button" {
  tab = open_page()
  tab.click("How to play")
  expect tab.has_text(css("dialog"), back)
}

const price = "It costs one of this dinner's stars."
const warning = "If your best try has this part wrong, you won't be able to go back to it."

fn question(tab: BrowserTab) -> List<Text> { tab.texts(css("dialog :is(h2, p)")) }

test "a peek warns that it may cost the best try, and only a yes does" {
  set_time_limit(120s)
  tab = open_page("/?hat=9")
  tab.click("Peek at the crank")
  expect question(tab) == ["Peek at the hat's crank?", price]
  tab.click("Cancel")
  compare(tab)
  expect_best(tab, "3.12")
  set_rod(tab, :handle, 9)
  compare(tab)
  for answer in ["Cancel", "Show me"] {
    expect_best(tab, "1.94")
    tab.click("Peek at the crank")
    expect question(tab) == ["Peek at the hat's crank?", "{price} {warning}"]
    tab.click(answer)
  }

  expect length_shown(tab, :crank) == 2 and not open_parts(tab).has("Crank")
  expect_no_best(tab)
}

test "the warning is the same if the best try has the part right" {
  tab = open_page("/?hat=1")
  tab.click("Crank shorter")
  compare(tab)
  tab.click("Peek at the crank")
  expect question(tab) == ["Peek at the hat's crank?", "{price} {warning}"]
  tab.click("Show me")
  expect_best(tab, "3.58")
}

test "a free peek warns too" {
  set_time_limit(120s)
  tab = open_page("/?hat=9")
  for button in ["Peek at the crank", "Show me", "Peek at the rocker", "Show me"] {
    tab.click(button)
  }

  compare(tab)
  tab.click("Peek at the spoon")
  expect question(tab)[1] == "It's free, since you always keep your last star. {warning}"
}

test "the warning is added if the first try ends while the question is open" {
  tab = open_page("/?hat=1")
  tab.click("Compare a full turn")
  tab.press_in("Peek at the crank", "enter")
  expect question(tab) == ["Peek at the hat's crank?", price]
  wait(5s)
  expect question(tab) == ["Peek at the hat's crank?", "{price} {warning}"]
  if each(true, false) {
    tab.click("Show me")
    expect open_parts(tab) == ["Link"]
  } else {
    tab.press("escape")
    expect open_parts(tab) == ["Crank", "Link"] and tab.is_focused("Peek at the crank")
  }

  expect question(tab) == []
}
