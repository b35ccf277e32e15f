// The pegboard and the notes on a screen of 390 by 800.
import test_tabs { BrowserTab, css }
import ./helpers {
  Device, copy_first_hat, crank_hat, mark_at, open_page, open_rack, run_trial, serve_first_hat,
}

with test_tabs

fn expect_both_in_sight(tab: BrowserTab) {
  both = css("#pegboard, .parts li")
  top = tab.bounding_boxes(both).map(box => box.y).min() else 0.0
  tab.scroll_by(css("#pegboard"), 0.0, top - 2.0)
  boxes = tab.bounding_boxes(both)
  expect boxes.size == 8 and boxes.all(box => box.y >= 0.0 and box.y + box.height <= 800.0)
  expect tab.bounding_box(css("#pegboard")).width > 360.0

  blocks = tab.bounding_boxes(css("hgroup, .frame, .parts li, .summary, .marks li, .tip, .dinner"))
  for index, block in blocks {
    expect not blocks[..index].any(other => other.overlaps(block))
  }

  expect not tab.overflows_horizontally(css("html"))
}

test "the pegboard and the notes fit together with eight marks, and their buttons keep their size" {
  set_time_limit(120s)
  (device, button_height) = each((Device.phone, 26.0), (Device.touch_phone, 36.0))
  tab = open_page("/?hat=20", device: device)
  mark_at(tab, [0, 45, 90, 135, 180, 225, 270, 315])
  expect_both_in_sight(tab)
  tab.click("Flip the elbow")
  expect_both_in_sight(tab)
  expect tab.bounding_boxes(css(".parts button")).all(box => box.height == button_height)
}

test "they fit together during the repair, and after dinner" {
  set_time_limit(120s)
  tab = open_page("/?hat=1", device: :touch_phone)
  copy_first_hat(tab)
  run_trial(tab, "Compare a full turn")
  expect_both_in_sight(tab)
  serve_first_hat(tab)
  expect_both_in_sight(tab)
}

test "the Tab key goes through the notes and the marks in the order that they're shown" {
  tab = open_page("/?hat=20", device: :phone)
  mark_at(tab, [90])
  tab.press_in(css(".grip-rocker"), "tab")
  expect tab.is_focused("Crank pivot column")
  tab.press_in("Peek at the elbow", "tab")
  expect tab.is_focused("Sight lines")
  tab.press_in("Remove the mark at 90°", "tab")
  expect tab.is_focused("Compare a full turn")
}

test "the marks go back under the pegboard when the window is widened" {
  tab = open_page("/?hat=20", device: :phone)
  mark_at(tab, [90])
  for (width, column) in [(641, ".board"), (640, ".notes"), (1280, ".board")] {
    tab.resize(width, 800)
    expect tab.count(css("{column} .marks li")) == 1 and tab.count(css(".marks")) == 1
  }
}

fn expect_count_in_sight(tab: BrowserTab, passed: Int) {
  expect tab.texts(css(".check-count")) == ["Checks passed: {passed} of 6"]
  tab.scroll_by(css("#draft"), 0.0, tab.bounding_box(css("#draft")).y - 2.0)
  boxes = tab.bounding_boxes(css("#draft, .check-count, .parts li"))
  expect boxes.size == 9 and boxes.all(box => box.y >= 0.0 and box.y + box.height <= 800.0)
  expect tab.bounding_box(css("#draft")).width > 360.0
}

test "the workshop's picture, its seven parts and the count of its checks fit together" {
  set_time_limit(120s)
  tab = open_page("/?workshop", device: each(Device.phone, Device.touch_phone))
  expect_count_in_sight(tab, 5)
  tab.click("Hide the crank")
  expect_count_in_sight(tab, 6)
  for _ in 0..2 { tab.click("Crank longer") }
  expect_count_in_sight(tab, 1)

  // The second is the same phone, held sideways.
  for (width, height) in [(641, 800), (800, 390)] {
    tab.resize(width, height)
    expect tab.count(css(".check-count")) == 0
  }
}

test "the workshop, a hat's address and the rack with its hatbox fit a narrow screen" {
  set_time_limit(120s)
  tab = open_page("/?hat=1", device: :touch_phone)
  tab.resize(each(320, 641, 961), 800)
  tab.visit("/?workshop")
  tab.click("Hide the crank")
  expect not tab.overflows_horizontally(css("html"))
    and not tab.overflows_horizontally(css(".parts"))
  tab.click("Wrap it up")
  expect not tab.overflows_horizontally(css("dialog"))
  tab.visit(crank_hat)
  mark_at(tab, [90])
  open_rack(tab)
  expect not tab.overflows_horizontally(css("html"))
    and not tab.overflows_horizontally(css("dialog"))
}

test "playing a hat from the foot of the workshop brings its guest into view" {
  tab = open_page("/?workshop", device: :touch_phone)
  for button in ["Hide the crank", "Wrap it up", "Play it"] { tab.click(button) }
  picture = tab.bounding_box(css("#hat"))
  expect picture.y >= 0.0 and picture.y + picture.height <= 800.0
}
