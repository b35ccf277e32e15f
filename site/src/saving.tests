import json
import test_tabs { css, wait }
import ./rules/samples { sample_progress, saved_entries }
import ./helpers {
  copy_first_hat, mark_at, marks, open_matched, open_page, open_stopped, peg, report, run_trial,
  saved_by, serve_first_hat, set_aside_by, stars_on_rack, store_save,
}

with test_tabs

const notice = "Some saved games couldn't be read, so those hats start afresh."

test "each kind of change outlasts a reload" {
  tab = open_stopped()
  mark_at(tab, [90, 200])
  tab.reload()
  tab.click("Remove the mark at 90°")
  tab.reload()
  tab.click("Link longer")
  tab.reload()
  tab.click("Peek at the crank")
  tab.click("Show me")
  tab.reload()
  expect marks(tab) == ["200°"]
  expect tab.texts(css(".parts .open .setting")) == ["7"]
}

test "a match and a dinner outlast a reload" {
  tab = open_matched()
  tab.reload()
  serve_first_hat(tab)
  tab.reload()
  expect tab.is_visible("“A direct hit. Capital!”") and peg(tab, "rocker") == "0 2"
}

test "two tabs on one hat keep each other's work" {
  (first, second) = (open_stopped(), open_stopped())
  mark_at(first, [90])
  second.click("Crank shorter")
  mark_at(first, [200])
  for tab in [first, second] { expect tab.texts(css(".marks .gap")) == ["1.92", "2.43"] }
}

test "a save that can't be read gives a fresh game" {
  tab = open_page(save: `{"games": [[1, {"marks": [999]}]]}`)
  expect tab.texts(css(".parts .open .setting")) == ["2", "6"]
}

test "a damaged game costs only its own hat, and the page says so until the next move" {
  tab = open_matched()
  serve_first_hat(tab)
  tab.visit("/?hat=2")
  mark_at(tab, [90])
  damaged = saved_by(tab).replace("[90]", "[999]")
  store_save(tab, damaged, is_heard: false)
  tab.visit("/?hat=2")
  expect stars_on_rack(tab) == "You have 3 of 60 stars"
  expect tab.count(css(".marks li")) == 0 and tab.is_visible(notice)

  mark_at(tab, [45])
  expect not tab.is_visible(notice) and set_aside_by(tab) == damaged
  tab.reload()
  expect not tab.is_visible(notice) and marks(tab) == ["45°"]
  tab.visit("/?hat=1")
  expect tab.name_of(css(".dinner .stars")) == "3 of 3 stars"
}

test "a save that's all soup gives a fresh game and the notice, and having no save gives none" {
  tab = open_page("/?hat=1")
  expect not tab.is_visible(notice)
  store_save(tab, "soup", is_heard: false)
  tab.reload()
  expect tab.is_visible(notice) and tab.texts(css(".parts .open .setting")) == ["2", "6"]
  tab.click("Link longer")
  expect not tab.is_visible(notice) and set_aside_by(tab) == "soup"
}

// Hats 1 to 3 have three, two and one stars, but one of their games can't be read.
fn sample_without(hat: Int) -> Text {
  json.encode(sample_progress()).replace("\"crank\":{hat},", "\"crank\":999,")
}

test "a damaged save that there's no room to set aside is kept, and its games can be played" {
  tab = open_page("/?hat=2", save: sample_without(2))
  tab.set_storage_full(true)
  tab.reload()
  mark_at(tab, [10, 20])
  expect stars_on_rack(tab) == "You have 4 of 60 stars"
  expect saved_by(tab) == sample_without(2)
  tab.set_storage_full(false)
  mark_at(tab, [30])
  tab.reload()
  expect marks(tab) == ["10°", "20°", "30°"]
  expect stars_on_rack(tab) == "You have 4 of 60 stars"
  expect set_aside_by(tab) == sample_without(2)
}

test "an open page follows its save as that's damaged, damaged again and erased" {
  tab = open_page("/?hat=1")
  for (text, stars) in [(some(sample_without(2)), 4), (some(sample_without(1)), 3), (none, 0)] {
    store_save(tab, text)
    expect stars_on_rack(tab) == "You have {stars} of 60 stars"
    expect tab.count(css(".cover.lifted")) == if stars == 4 { 1 } else { 0 }
  }
}

test "playing again is a move too, and gives up only that hat's stars from a damaged save" {
  tab = open_matched()
  serve_first_hat(tab)
  damaged = "{saved_by(tab)} soup {saved_entries(sample_progress())[2]}"
  store_save(tab, damaged)
  tab.reload()
  tab.click("Play again")
  expect tab.count(css(".damaged")) == 1
  tab.click("Break it")
  expect tab.count(css(".damaged")) == 0 and set_aside_by(tab) == damaged
  tab.reload()
  expect stars_on_rack(tab) == "You have 1 of 60 stars"
}

test "a game is found behind a great many brackets, without hanging the page" {
  set_time_limit(60s)
  junk = "[".repeat(300_000) + "]".repeat(300_000)
  tab = open_page(save: junk + json.encode(sample_progress()))
  expect stars_on_rack(tab) == "You have 6 of 60 stars"
}

test "a save that an earlier version wrote opens as it was, with no notice" {
  pivots = `"crank_pivot":{"column":2,"row":0},"rocker_pivot":{"column":9,"row":4}`
  rods = `"crank":1,"link":8,"rocker":5,"handle":11,"bend":"right"`
  moves = `"peeked":[],"marks":[0,130],"stage":"matching","is_repair_shown":false`
  save = `{"games":[[20,{"board":{` + "{pivots},{rods}\},{moves}" + "\}]]\}"
  tab = open_page("/?hat=20", save: save)
  expect tab.texts(css(".parts .setting")) == ["1", "8", "5", "11", "right"]
  expect marks(tab) == ["0°", "130°"] and tab.count(css(".damaged")) == 0
}

test "work on another hat in another tab doesn't disturb a trial, and both are kept" {
  (first, second) = (open_stopped(), open_page("/?hat=2"))
  copy_first_hat(first)
  first.click("Compare a full turn")
  wait(1s)
  mark_at(second, [90])
  wait(4s)
  for tab in [first, second] { tab.reload() }
  expect report(first).starts_with("It's a match!")
  expect marks(second) == ["90°"]
}

test "a change in another tab calls off a trial of the same hat" {
  (first, second) = (open_stopped(), open_stopped())
  first.click("Crank shorter")
  first.click("Compare a full turn")
  wait(1s)
  second.click("Link shorter")
  wait(5s)
  for tab in [first, second] {
    expect report(tab).starts_with("To match")
      and tab.texts(css(".parts .open .setting")) == ["1", "5"]
  }
}

test "a tab that missed a dinner doesn't wipe out its stars" {
  elsewhere = open_matched()
  serve_first_hat(elsewhere)
  tab = open_page("/?hat=1", browser: "sleepy")
  store_save(tab, saved_by(elsewhere), is_heard: false)
  tab.click(css(".mark"))
  tab.reload()
  expect report(tab) == "The soup has reached the mouth."
}

test "a yes to playing again doesn't erase a game that another tab has begun since" {
  first = open_matched()
  serve_first_hat(first)
  second = open_page("/?hat=1")
  for tab in [first, second] { tab.click("Play again") }
  second.click("Break it")
  mark_at(second, [10, 20])
  first.click("Break it")
  expect marks(second) == ["10°", "20°"]
}

test "a hat can be played to the end when nothing can be saved" {
  tab = open_stopped()
  tab.set_storage_full(true)
  copy_first_hat(tab)
  run_trial(tab, "Compare a full turn")
  serve_first_hat(tab)
  expect tab.is_visible("Dinner is served!")
  tab.click("Play again")
  tab.click("Break it")
  expect tab.texts(css(".parts .open .setting")) == ["2", "6"]
}

test "moves that couldn't be saved are saved with the next one that can be" {
  tab = open_stopped()
  mark_at(tab, [10])
  tab.set_storage_full(true)
  mark_at(tab, [20, 30])
  tab.set_storage_full(false)
  mark_at(tab, [40])
  tab.reload()
  expect marks(tab) == ["10°", "20°", "30°", "40°"]
}

test "a tab goes on saving after its save has been erased or spoiled behind its back" {
  tab = open_stopped()
  mark_at(tab, [10])
  store_save(tab, each(none, some("soup")), is_heard: false)
  mark_at(tab, [20, 30])
  shown = marks(tab)
  tab.reload()
  expect shown.has("30°") and marks(tab) == shown
}
