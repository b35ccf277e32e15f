// Saves that are whole: reloading, other tabs, and storage that has no room.
import test_tabs { css, wait }
import ./helpers {
  copy_first_hat, mark_at, marks, open_matched, open_page, open_stopped, peg, report, run_trial,
  saved_by, serve_first_hat, store_save,
}

with test_tabs

test "each kind of change outlasts a reload" {
  tab = open_stopped()
  mark_at(tab, [90, 200])
  tab.reload()
  tab.click("Remove the mark at 90°")
  tab.reload()
  tab.click("Link longer")
  tab.reload()
  tab.click("Peek at the crank")
  tab.click("Show me")
  tab.reload()
  expect marks(tab) == ["200°"]
  expect tab.texts(css(".parts .open .setting")) == ["7"]
}

test "a match and a dinner outlast a reload" {
  tab = open_matched()
  tab.reload()
  serve_first_hat(tab)
  tab.reload()
  expect tab.is_visible("“A direct hit. Capital!”") and peg(tab, "rocker") == "0 2"
}

test "two tabs on one hat keep each other's work" {
  (first, second) = (open_stopped(), open_stopped())
  mark_at(first, [90])
  second.click("Crank shorter")
  mark_at(first, [200])
  for tab in [first, second] { expect tab.texts(css(".marks .gap")) == ["1.92", "2.43"] }
}

test "a save that an earlier version wrote opens as it was, with no notice" {
  pivots = `"crank_pivot":{"column":2,"row":0},"rocker_pivot":{"column":9,"row":4}`
  rods = `"crank":1,"link":8,"rocker":5,"handle":11,"bend":"right"`
  moves = `"peeked":[],"marks":[0,130],"stage":"matching","is_repair_shown":false`
  save = `{"games":[[20,{"board":{` + "{pivots},{rods}\},{moves}" + "\}]]\}"
  tab = open_page("/?hat=20", save: save)
  expect tab.texts(css(".parts .setting")) == ["1", "8", "5", "11", "right"]
  expect marks(tab) == ["0°", "130°"] and tab.count(css(".damaged")) == 0
}

test "work on another hat in another tab doesn't disturb a trial, and both are kept" {
  (first, second) = (open_stopped(), open_page("/?hat=2"))
  copy_first_hat(first)
  first.click("Compare a full turn")
  wait(1s)
  mark_at(second, [90])
  wait(4s)
  for tab in [first, second] { tab.reload() }
  expect report(first).starts_with("It's a match!")
  expect marks(second) == ["90°"]
}

test "a change in another tab calls off a trial of the same hat" {
  (first, second) = (open_stopped(), open_stopped())
  first.click("Crank shorter")
  first.click("Compare a full turn")
  wait(1s)
  second.click("Link shorter")
  wait(5s)
  for tab in [first, second] {
    expect report(tab).starts_with("To match")
      and tab.texts(css(".parts .open .setting")) == ["1", "5"]
  }
}

test "a tab that missed a dinner doesn't wipe out its stars" {
  elsewhere = open_matched()
  serve_first_hat(elsewhere)
  tab = open_page("/?hat=1", browser: "sleepy")
  store_save(tab, saved_by(elsewhere), is_heard: false)
  tab.click(css(".mark"))
  tab.reload()
  expect report(tab) == "The soup has reached the mouth."
}

test "a yes to playing again doesn't erase a game that another tab has begun since" {
  first = open_matched()
  serve_first_hat(first)
  second = open_page("/?hat=1")
  for tab in [first, second] { tab.click("Play again") }
  second.click("Break it")
  mark_at(second, [10, 20])
  first.click("Break it")
  expect marks(second) == ["10°", "20°"]
}

test "a hat can be played to the end when nothing can be saved" {
  tab = open_stopped()
  tab.set_storage_full(true)
  copy_first_hat(tab)
  run_trial(tab, "Compare a full turn")
  serve_first_hat(tab)
  expect tab.is_visible("Dinner is served!")
  tab.click("Play again")
  tab.click("Break it")
  expect tab.texts(css(".parts .open .setting")) == ["2", "6"]
}

test "moves that couldn't be saved are saved with the next one that can be" {
  tab = open_stopped()
  mark_at(tab, [10])
  tab.set_storage_full(true)
  mark_at(tab, [20, 30])
  tab.set_storage_full(false)
  mark_at(tab, [40])
  tab.reload()
  expect marks(tab) == ["10°", "20°", "30°", "40°"]
}

test "moves that couldn't be saved give way to another tab's later save" {
  first = open_page("/?hat=1")
  mark_at(first, [10])
  first.set_storage_full(true)
  mark_at(first, [20])
  expect marks(first) == ["10°", "20°"]
  first.set_storage_full(false)
  second = open_page("/?hat=2")
  mark_at(second, [90])
  expect marks(first) == ["10°"] and first.count(css(".damaged")) == 0
  mark_at(first, [30])
  for tab in [first, second] { tab.reload() }
  expect marks(first) == ["10°", "30°"] and marks(second) == ["90°"]
}
