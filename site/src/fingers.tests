// Whatever has been taken hold of stays with that pointer, whatever another one does.
import test_tabs { BrowserTab, css }
import ./helpers { notes, open_page, open_stopped, peg }

with test_tabs

// Each is pressed at x and y. It reads `first` a hole to the right of there, and `second` a hole
// below.
table Handle | picture: Str | x: F64 | y: F64 | first: Str | second: Str {
  wheel      | "#hat"       | -3.2   | 3.2    | "90"       | "180"
  pivot      | "#pegboard"  | 2.0    | 4.0    | "3 4"      | "2 5"
}

fn reading(tab: BrowserTab, handle: Handle) -> Text {
  if handle == :wheel { tab.value("Crank angle") } else { peg(tab, "rocker") }
}

fn open_scrolled_to(handle: Handle) -> BrowserTab {
  tab = open_stopped("/?hat=5", device: :phone)
  tab.hover(css(handle.picture))
  tab
}

test "another finger neither moves what's held, nor lets go of it, nor scrolls the page" {
  set_time_limit(120s)
  handle = each(Handle.all)
  (tab, picture) = (open_scrolled_to(handle), css(handle.picture))
  (x, y, is_other_first) =
    each((handle.x + 0.6, handle.y - 0.6, false), (7.0, 12.0, false), (7.0, 12.0, true))
  if is_other_first { tab.finger_down(picture, x, y, finger: 2) }
  tab.finger_down(picture, handle.x, handle.y)
  tab.finger_move(picture, handle.x + 1.0, handle.y)
  place = tab.bounding_box(picture)

  if not is_other_first { tab.finger_down(picture, x, y, finger: 2) }
  expect reading(tab, handle) == handle.first
  tab.finger_move(picture, x, y - 6.0, finger: 2)
  expect reading(tab, handle) == handle.first
  tab.finger_up(finger: 2)
  expect reading(tab, handle) == handle.first and tab.bounding_box(picture) == place
  tab.finger_move(picture, handle.x, handle.y + 1.0)
  expect reading(tab, handle) == handle.second
}

test "another pointer's being interrupted doesn't let go of what's held" {
  handle = each(Handle.all)
  (tab, picture) = (open_scrolled_to(handle), css(handle.picture))
  tab.point_at(picture, handle.x, handle.y)
  tab.pointer_down()
  tab.finger_down(picture, 7.0, 12.0)
  tab.cancel_touch()
  tab.point_at(picture, handle.x, handle.y + 1.0)
  expect reading(tab, handle) == handle.second
}

test "once the first finger has gone, the one that's left does nothing, and a new one takes hold" {
  set_time_limit(120s)
  (tab, picture) = (open_scrolled_to(:wheel), css("#hat"))
  tab.finger_down(picture, -2.0, 3.2)
  tab.finger_down(picture, -3.2, 4.4, finger: 2)
  if each(false, true) {
    tab.cancel_touch()
  } else {
    tab.finger_up()
    tab.finger_move(picture, -3.2, 2.0, finger: 2)
  }

  expect tab.value("Crank angle") == "90"
  tab.finger_down(picture, -4.4, 3.2, finger: 3)
  expect tab.value("Crank angle") == "270"
}

test "a finger on the guest still scrolls the page when the wheel isn't held" {
  (tab, picture) = (open_scrolled_to(:wheel), css("#hat"))
  before = tab.bounding_box(picture)
  tab.finger_down(picture, 7.0, 12.0)
  tab.finger_move(picture, 7.0, 6.0)
  tab.finger_up()
  expect tab.bounding_box(picture).y < before.y
}

test "a second finger on the guest's face doesn't let go of the wheel" {
  tab = open_stopped()
  tab.finger_down(css("#hat"), -3.2, 2.0)
  tab.finger_move(css("#hat"), -2.0, 3.2)
  tab.finger_down(css("#hat"), 5.0, 12.0, finger: 2)
  tab.finger_move(css("#hat"), 6.0, 14.0, finger: 2)
  tab.finger_up(finger: 2)
  expect tab.value("Crank angle") == "90"
  tab.finger_move(css("#hat"), -3.2, 4.4)
  expect tab.value("Crank angle") == "180"
}

test "a second finger doesn't disturb a drag, and an interrupted drag is forgotten" {
  tab = open_page("/?hat=5")
  tab.finger_down(css("#pegboard"), 2.0, 4.0)
  tab.finger_move(css("#pegboard"), 4.0, 1.0)
  tab.finger_down(css("#pegboard"), 9.0, 5.0, finger: 2)
  tab.finger_up(finger: 2)
  expect peg(tab, "rocker") == "4 1"
  tab.cancel_touch()
  expect peg(tab, "rocker") == "2 4" and tab.is_disabled("Undo")
}

test "while one finger has the wheel or a pivot, another can take neither" {
  (tab, picture) = (open_page("/?workshop"), css("#draft"))
  tab.type("Crank angle", "0")
  is_wheel_first = each(false, true)
  holds = [(-2.0, 3.2), (4.0, 1.0)]
  for index, (x, y) in if is_wheel_first { holds.list() } else { holds.reversed() } {
    tab.finger_down(picture, x, y, finger: index + 1)
    tab.finger_move(picture, x + 1.0, y, finger: index + 1)
  }

  expect tab.value("Crank angle") == if is_wheel_first { "90" } else { "0" }
  expect notes(tab).starts_with(if is_wheel_first { "E2" } else { "F2" })
}
