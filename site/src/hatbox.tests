// The games of hats that aren't on the rack.
import json
import test_tabs { BrowserTab, css }
import ./helpers {
  crank_hat, hatbox, mark_at, marks, notes, open_matched, open_page, open_rack, rocker_hat,
  run_trial, saved_by, serve_first_hat, set_aside_by, store_save,
}
import ./rules/code { Design, code_for }
import ./rules/dealer { Shelf }
import ./rules/draft { Draft }
import ./rules/samples { Flaw, sample_progress, written }

with test_tabs

const crank_name = "Hearty Busby 9703"
const rocker_name = "Smoky Pillbox 3985"
const elbow_name = "Peppery Cloche 8084"
const elbow_hat = "/?code=crlqhswwrblv"

fn names(tab: BrowserTab) -> List<Text> { hatbox(tab).map(row => "{row.cut(':').0}") }

fn mark_on(tab: BrowserTab, address: Str, angle: Int) {
  tab.visit(address)
  mark_at(tab, [angle])
}

fn ask_to_throw_away(tab: BrowserTab, name: Str) {
  open_rack(tab)
  tab.press_in("Throw away {name}", "enter")
}

fn open_with_three_games() -> BrowserTab {
  tab = open_matched()
  serve_first_hat(tab)
  mark_on(tab, crank_hat, 90)
  mark_on(tab, rocker_hat, 200)
  tab
}

test "the hatbox lists the latest begun first, and a damaged game there costs only its own hat" {
  set_time_limit(120s)
  tab = open_with_three_games()
  expect hatbox(tab) == [
    "{rocker_name}: Homemade, 2 hidden parts, 0 of 3 stars",
    "{crank_name}: Homemade, 1 hidden part, 0 of 3 stars",
  ]

  damaged = saved_by(tab).replace("[200]", "[999]")
  store_save(tab, damaged, is_heard: false)
  tab.visit(crank_hat)
  expect tab.count(css(".damaged")) == 1 and marks(tab) == ["90°"] and names(tab) == [crank_name]
  mark_at(tab, [100])
  expect set_aside_by(tab) == damaged
  tab.reload()
  open_rack(tab)
  expect tab.is_visible("Hat 1, 3 stars") and marks(tab) == ["90°", "100°"]
}

test "a no keeps a hat, and after a yes it's gone and its address opens a new game" {
  set_time_limit(120s)
  tab = open_with_three_games()
  tab.visit(each(crank_hat, rocker_hat, "/?workshop"))
  ask_to_throw_away(tab, crank_name)
  tab.click("Keep it")
  expect tab.texts(css(".hatbox strong")) == [rocker_name, crank_name]
  tab.press_in("Throw away {crank_name}", "enter")
  tab.press_in("Throw it away", "enter")
  expect tab.texts(css(".hatbox strong")) == [rocker_name] and tab.is_focused(css(".hatbox"))
  expect tab.is_visible("Hat 1, 3 stars") and not marks(tab).has("90°")

  tab.click(css(".hatbox a"))
  expect tab.address() == rocker_hat and marks(tab) == ["200°"] and tab.count(css("dialog")) == 0
  tab.visit(crank_hat)
  expect marks(tab) == [] and names(tab) == [rocker_name]
}

test "neither a later move nor another hat's going changes the order" {
  set_time_limit(120s)
  tab = open_with_three_games()
  mark_on(tab, elbow_hat, 10)
  mark_on(tab, crank_hat, 20)
  tab.visit("/?hat=1")
  tab.click("Play again")
  tab.click("Break it")
  expect names(tab) == [elbow_name, rocker_name, crank_name]
  ask_to_throw_away(tab, crank_name)
  tab.click("Throw it away")
  tab.reload()
  expect names(tab) == [elbow_name, rocker_name]
}

test "looking at a hat or failing a trial doesn't put it in the hatbox, but a change does" {
  set_time_limit(120s)
  tab = open_page(crank_hat)
  run_trial(tab, "Compare a full turn")
  expect names(tab) == []
  tab.click("Crank shorter")
  expect names(tab) == [crank_name]
}

test "two tabs keep in step over a hat, even when it's thrown away" {
  set_time_limit(120s)
  (first, second) = (open_page(crank_hat), open_page(crank_hat))
  mark_at(first, [10])
  mark_at(second, [20])
  expect marks(first) == ["10°", "20°"]
  ask_to_throw_away(second, crank_name)
  second.click("Throw it away")
  expect marks(first) == [] and names(first) == []
}

test "neither a move nor a yes overwrites a game that its tab hasn't seen" {
  set_time_limit(120s)
  (tab, newer) = (open_page(crank_hat), open_page(crank_hat, browser: "newer"))
  mark_at(tab, [10])
  mark_at(newer, [33])
  saved = saved_by(newer)
  (is_throwing, is_heard) = each((false, false), (true, false), (true, true))
  if is_throwing { ask_to_throw_away(tab, crank_name) }
  store_save(tab, saved, is_heard: is_heard)
  if is_throwing { tab.click("Throw it away") } else { mark_at(tab, [20]) }
  expect saved_by(tab) == saved and marks(tab) == ["33°"]
}

test "a game whose serial is damaged is said to be lost, and isn't taken for another hat's" {
  set_time_limit(120s)
  tab = open_with_three_games()
  damaged = saved_by(tab).replace("[96087346361772,", "[96087346861772,")
  store_save(tab, damaged, is_heard: false)
  tab.reload()
  expect tab.count(css(".damaged")) == 1 and marks(tab) == [] and names(tab) == [crank_name]
  mark_at(tab, [100])
  expect set_aside_by(tab) == damaged
  tab.reload()
  expect tab.count(css(".damaged")) == 0 and names(tab) == [rocker_name, crank_name]
}

// That's about as many as a browser has room for.
test "a hatbox of twenty thousand games draws only those in sight, and scrolls to the first begun" {
  set_time_limit(120s)
  tab = open_page(crank_hat)
  mark_at(tab, [90])
  (opening, rest) = saved_by(tab).cut_text("[22565617462256,")
  game = rest?.strip_suffix("]]}") else panic("it isn't saved as expected")
  entries = List.filled_by(20_000, index => "[{22_565_617_462_256 + index * 29_501},{game}]")
  store_save(tab, "{opening}{entries.join(",")}]\}")
  open_rack(tab)
  expect 1 <= tab.count(css(".hatbox button")) < 100
    and tab.count(css(".hatbox [aria-current=page]")) == 0
  tab.scroll_by(css("dialog"), 0.0, 2_000_000.0)
  expect tab.texts(css(".hatbox [aria-current=page] strong")) == [crank_name]
}

test "a game whose address deals no hat isn't offered, and can be thrown away" {
  set_time_limit(120s)
  tab = open_page("/?hat=1")
  mark_at(tab, [90])
  mark_on(tab, crank_hat, 90)
  saved = saved_by(tab)
  store_save(tab, saved.replace("[[1,", "[[29501,"), is_heard: false)
  tab.reload()
  open_rack(tab)
  expect tab.count(css(".hatbox a")) == 1 and tab.count(css(".hatbox .stars")) == 1
  expect tab.texts(css(".hatbox li:has(button):not(:has(a))")) == ["This isn't a hat."]
  expect tab.count(css(".damaged")) == 0

  tab.click("Throw away this game")
  tab.click("Throw it away")
  expect tab.count(css(".hatbox li:has(button)")) == 1
  left = saved_by(tab)
  expect not left.contains("29501") and saved.ends_with(left[`{"games":[`.size..])
  tab.click(css(".hatbox a"))
  expect tab.address() == crank_hat and marks(tab) == ["90°"]
}

test "whatever a game is saved under, it has a link and stars exactly if its address opens a hat" {
  set_time_limit(120s)
  sound = Draft { linkage: written("E2 I3 1 3 5 8 right"), hidden: [:bend] }
  draft = each([sound] + Flaw.all.map(flaw => flaw.draft()))
  serial = Design { draft, shelf: each(none, some(Shelf.gumbo)) }.serial()
  tab = open_page("/?code={code_for(serial)}")
  is_hat = not tab.is_visible("That address isn't a hat.")
  expect is_hat == (draft == sound)

  store_save(tab, json.encode(sample_progress()).replace("[[1,", "[[{serial},"))
  open_rack(tab)
  expect tab.count(css(".hatbox :is(a, .stars)")) == if is_hat { 2 } else { 0 }
  expect tab.is_visible("This isn't a hat.") == not is_hat and tab.count(css(".hatbox button")) == 1
}

test "playing a hat again takes it out of the hatbox until its next move, and says so first" {
  set_time_limit(120s)
  tab = open_page(crank_hat)
  tab.click("Crank shorter")
  run_trial(tab, "Compare a full turn")
  tab.type("Crank pivot row", "3")
  run_trial(tab, "Serve dinner")
  tab.click("Play again")
  expect tab.texts(css("dialog p")) == [
    "You'll give up its stars until it's repaired, and it leaves your hatbox until your next move.",
  ]
  tab.click("Break it")
  expect notes(tab) == "E2 I3 2 3 5 8 right" and hatbox(tab) == []
  mark_at(tab, [90])
  expect hatbox(tab) == ["{crank_name}: Homemade, 1 hidden part, 0 of 3 stars"]
}
