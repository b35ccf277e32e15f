// Saves that can't be read, in whole or in part.
import json
import test_tabs { BrowserTab, css }
import ./helpers {
  mark_at, marks, open_matched, open_page, open_rack, open_stopped, saved_by, serve_first_hat,
  set_aside_by, stars_on_rack, store_save, take_from_rack,
}
import ./rules/progress { Progress }
import ./rules/samples { sample_progress, saved_entries, written }

with test_tabs

const notice = "Some saved games couldn't be read, so those hats start afresh."

test "a save that can't be read gives a fresh game" {
  tab = open_page(save: `{"games": [[1, {"marks": [999]}]]}`)
  expect tab.texts(css(".parts .open .setting")) == ["2", "6"]
}

test "a damaged game costs only its own hat, and the page says so until the next move" {
  tab = open_matched()
  serve_first_hat(tab)
  tab.visit("/?hat=2")
  mark_at(tab, [90])
  damaged = saved_by(tab).replace("[90]", "[999]")
  store_save(tab, damaged, is_heard: false)
  tab.visit("/?hat=2")
  expect stars_on_rack(tab) == "You have 3 of 60 stars"
  expect tab.count(css(".marks li")) == 0 and tab.is_visible(notice)

  mark_at(tab, [45])
  expect not tab.is_visible(notice) and set_aside_by(tab) == damaged
  tab.reload()
  expect not tab.is_visible(notice) and marks(tab) == ["45°"]
  tab.visit("/?hat=1")
  expect tab.name_of(css(".dinner .stars")) == "3 of 3 stars"
}

test "a save that's all soup gives a fresh game and the notice, and having no save gives none" {
  tab = open_page("/?hat=1")
  expect not tab.is_visible(notice)
  store_save(tab, "soup", is_heard: false)
  tab.reload()
  expect tab.is_visible(notice) and tab.texts(css(".parts .open .setting")) == ["2", "6"]
  tab.click("Link longer")
  expect not tab.is_visible(notice) and set_aside_by(tab) == "soup"
}

// Hats 1 to 3 have three, two and one stars, but one of their games can't be read.
fn sample_without(hat: Int) -> Text {
  json.encode(sample_progress()).replace("\"crank\":{hat},", "\"crank\":999,")
}

test "a damaged save that there's no room to set aside is kept, and its games can be played" {
  tab = open_page("/?hat=2", save: sample_without(2))
  tab.set_storage_full(true)
  tab.reload()
  mark_at(tab, [10, 20])
  expect stars_on_rack(tab) == "You have 4 of 60 stars"
  expect saved_by(tab) == sample_without(2)
  tab.set_storage_full(false)
  mark_at(tab, [30])
  tab.reload()
  expect marks(tab) == ["10°", "20°", "30°"]
  expect stars_on_rack(tab) == "You have 4 of 60 stars"
  expect set_aside_by(tab) == sample_without(2)
}

test "an open page follows its save as that's damaged, damaged again and erased" {
  tab = open_page("/?hat=1")
  for (text, stars) in [(some(sample_without(2)), 4), (some(sample_without(1)), 3), (none, 0)] {
    store_save(tab, text)
    expect stars_on_rack(tab) == "You have {stars} of 60 stars"
    expect tab.count(css(".cover.lifted")) == if stars == 4 { 1 } else { 0 }
  }
}

test "playing again is a move too, and gives up only that hat's stars from a damaged save" {
  tab = open_matched()
  serve_first_hat(tab)
  damaged = "{saved_by(tab)} soup {saved_entries(sample_progress())[2]}"
  store_save(tab, damaged)
  tab.reload()
  tab.click("Play again")
  expect tab.count(css(".damaged")) == 1
  tab.click("Break it")
  expect tab.count(css(".damaged")) == 0 and set_aside_by(tab) == damaged
  tab.reload()
  expect stars_on_rack(tab) == "You have 1 of 60 stars"
}

test "a game is found behind a great many brackets, without hanging the page" {
  set_time_limit(60s)
  junk = "[".repeat(300_000) + "]".repeat(300_000)
  tab = open_page(save: junk + json.encode(sample_progress()))
  expect stars_on_rack(tab) == "You have 6 of 60 stars"
}

test "a tab goes on saving after its save has been erased or spoiled behind its back" {
  tab = open_stopped()
  mark_at(tab, [10])
  store_save(tab, each(none, some("soup")), is_heard: false)
  mark_at(tab, [20, 30])
  shown = marks(tab)
  tab.reload()
  expect shown.has("30°") and marks(tab) == shown
}

// Each way in which one game of a save can be damaged, while the others are whole.
table Damage    | whole: Str | damaged: Str {
  out_of_range  | "[90,"     | "[999,"
  unknown_word  | "served"   | "souped"
  missing_field | `"marks"`  | `"sparks"`
  wrong_type    | "false"    | "null"
  not_json      | "200"      | "2o0"
  lost_quote    | `"stage"`  | `stage"`
  lost_bracket  | "200]"     | "200"
  stray_bracket | `"handle"` | `]}]"handle"`
  cut_short     | "false}]"  | "fa"
}

fn save_of(entries: [Text]) -> Text { "\{\"games\":[{entries.join(",")}]\}" }

type Arrival = before_opening | heard | unheard

test "whatever is wrong with one game, the others are shown and go on being saved" {
  set_time_limit(120s)
  (damage, victim, arrival) = (each(Damage.all), each(1..=3), each(Arrival.all))
  var entries = saved_entries(sample_progress())
  entries[victim - 1] = entries[victim - 1].replace(damage.whole, damage.damaged)
  damaged = save_of(entries)

  tab = open_page("/?hat=4", save: if arrival == :before_opening { some(damaged) } else { none })
  was_told = tab.count(css(".damaged")) == 1
  if arrival != :before_opening { store_save(tab, damaged, is_heard: arrival == :heard) }

  mark_at(tab, [45])
  expect tab.count(css(".damaged")) == 0 and set_aside_by(tab) == damaged
  kept = json.decode<Progress>(saved_by(tab))
  expect kept.games.get(4)?.marks == [45]
  open_rack(tab)
  for number, game in sample_progress().games {
    expect kept.games.get(number) == if number == victim { none } else { some(game) }
    stars = if number == victim { 0 } else { 4 - number }
    expect tab.is_visible("Hat {number}, {stars.with_noun("star", "stars")}")
  }

  expect was_told == (arrival == :before_opening)
}

// What a page had last seen of the save, and how it comes upon the damage.
type Past = no_save | older_save | damaged_save | own_move | unsaved_move
type Meeting = heard | unheard | back | forward

fn open_with(past: Past, hat: Int) -> BrowserTab {
  var older = sample_progress()
  for _, edit game in older.games { game.stage = :matching }
  save = match past {
    :older_save => some(json.encode(older))
    :damaged_save => some(json.encode(older).replace(`"crank":2`, `"crank":999`))
    else => none
  }

  tab = open_page("/?hat={hat}", save: save)
  tab.set_storage_full(past == :unsaved_move)
  if past is :own_move | :unsaved_move { mark_at(tab, [10]) }
  tab.set_storage_full(false)
  tab
}

fn games_shown(tab: BrowserTab) -> List<Text> {
  open_rack(tab)
  shown = tab.texts(css(".damaged, .marks li, .parts li, .dinner, .total"))
  tab.click("Close")
  shown
}

// Meanwhile hats 1 and 2 have been served, and hat 3's game has been damaged.
test "whatever a page has seen before, it shows what a reload would, and keeps every whole game" {
  set_time_limit(120s)
  (past, meeting, hat) = (each(Past.all), each(Meeting.all), each(1, 3))
  var newer = sample_progress()
  edit dinner = newer.games[1]
  dinner.board = written("F3 A3 1 5 8 6 left")
  entries = saved_entries(newer)
  damaged = save_of(entries[..2] + [entries[2].replace("[90,", "[999,")])

  tab = open_with(past, hat)
  if meeting is :back | :forward { take_from_rack(tab, 5) }

  if meeting == :forward {
    take_from_rack(tab, hat)
    tab.back()
  }

  store_save(tab, damaged, is_heard: meeting == :heard)
  if meeting == :back { tab.back() }
  if meeting == :forward { tab.forward() }
  if meeting != :unheard {
    reloaded = open_page("/?hat={hat}", browser: "reloaded", save: damaged)
    expect games_shown(tab) == games_shown(reloaded)
  }

  // Only a page that hasn't heard of hat 1's dinner can still mark it.
  if hat == 3 or meeting == :unheard { mark_at(tab, [45]) }
  saved = saved_by(tab)
  expect saved.contains(entries[0]) and saved.contains(entries[1])
  if hat == 1 {
    expect tab.name_of(css(".dinner .stars")) == "3 of 3 stars"
  } else {
    expect json.decode<Progress>(saved).games[3].marks.has(45)
    expect tab.count(css(".damaged")) == 0 and set_aside_by(tab) == damaged
  }
}

test "a notice lasts until the page's own move, or until it comes back to a save that's whole" {
  set_time_limit(120s)
  tab = open_with(:damaged_save, 4)
  take_from_rack(tab, 5)
  store_save(tab, json.encode(sample_progress()))
  expect tab.count(css(".damaged")) == 1
  tab.back()
  expect tab.count(css(".damaged")) == 0
}
