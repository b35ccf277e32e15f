// Each move that's saved, made in a tab whose game may be out of date.
import test_tabs { BrowserTab, css }
import ./helpers {
  copy_first_hat, mark_at, open_page, peg, report, run_trial, saved_by, serve_first_hat, store_save,
}

with test_tabs

type Move = mark | unmark | resize | undo | peek | compare | move_pivot | ask | serve | play_again

// Opens the first hat, and plays it until this move can be made.
fn open_before(move: Move, browser: Str, mark: Int = 90) -> BrowserTab {
  tab = open_page("/?hat=1", browser: browser)
  mark_at(tab, [mark])
  tab.click("Link longer")
  if move is :mark | :unmark | :resize | :undo | :peek { return tab }
  tab.click("Link shorter")
  copy_first_hat(tab)
  if move == :compare { return tab }
  run_trial(tab, "Compare a full turn")
  if move == :serve { tab.type("Rocker pivot row", "3") }
  if move == :play_again { serve_first_hat(tab) }
  tab
}

// This stops at the question, if the move has one.
fn begin(tab: BrowserTab, move: Move) {
  match move {
    :mark => mark_at(tab, [200])
    :unmark => tab.click("Remove the mark at 90°")
    :resize => tab.click("Crank shorter")
    :undo => tab.click("Undo")
    :peek => tab.click("Peek at the link")
    :compare => run_trial(tab, "Compare a full turn")
    :move_pivot => tab.type("Rocker pivot row", "2")
    :ask => tab.click("Ask the inventor")
    :serve => run_trial(tab, "Serve dinner")
    :play_again => tab.click("Play again")
  }
}

fn agree(tab: BrowserTab, move: Move) {
  if move is :peek | :ask { tab.click("Show me") }
  if move == :play_again { tab.click("Break it") }
}

fn game_shown(tab: BrowserTab) -> List<Text> {
  tab.texts(css(".marks li, .parts li, .tip, .dinner")) + [peg(tab, "rocker"), report(tab)]
}

test "no move overwrites a game that its tab hasn't seen, and the tab takes up that game" {
  set_time_limit(120s)
  move = each(Move.all)
  newer = open_page("/?hat=1", browser: "newer")
  mark_at(newer, [33])
  tab = open_before(move, "sleepy")
  store_save(tab, saved_by(newer), is_heard: false)

  begin(tab, move)
  agree(tab, move)
  expect saved_by(tab) == saved_by(newer)
  expect game_shown(tab) == game_shown(newer) and tab.is_disabled("Undo")
}

test "a move is neither lost nor hidden because its tab missed the work on another hat" {
  set_time_limit(120s)
  move = each(Move.all)
  (sleepy, awake) = (open_before(move, "sleepy"), open_before(move, "awake"))
  mark_at(open_page("/?hat=2", browser: "awake"), [33])
  store_save(sleepy, saved_by(awake), is_heard: false)
  before = saved_by(awake)

  for tab in [sleepy, awake] {
    begin(tab, move)
    agree(tab, move)
  }

  expect saved_by(sleepy) == saved_by(awake) and saved_by(awake) != before
  expect game_shown(sleepy) == game_shown(awake)
  expect sleepy.is_disabled("Undo") == awake.is_disabled("Undo")
}

// The other tab stops where the same move could be made again, so only the question is out of date.
test "a yes does nothing to a game that has changed since the question was asked" {
  set_time_limit(120s)
  move = each(Move.peek, Move.ask, Move.play_again)
  tab = open_before(move, "asking")
  other = open_before(move, "other", mark: 33)
  begin(tab, move)
  store_save(tab, saved_by(other), is_heard: each(true, false))

  agree(tab, move)
  expect saved_by(tab) == saved_by(other) and game_shown(tab) == game_shown(other)
}
