// Marking the spoon. The places and gaps were worked out apart from this program.
import test_tabs { css, wait }
import ./helpers { mark_at, marks, open_stopped, shape }
import ./pictures { expect_centered }

with test_tabs

test "a mark is where the hat's spoon landed, in all three pictures" {
  tab = open_stopped()
  mark_at(tab, [90])
  tab.type("Crank angle", "300")
  for picture in ["#hat", "#pegboard", "#close-up"] {
    expect tab.attribute(css("{picture} .pin"), "transform") == "translate(2.36 12.38)"
  }

  expect shape(tab, "#close-up .string") == "M2.36 12.38L0.54 12.11"
  expect_centered(tab, "#close-up .own-spot", (0.54, 12.11))
  tab.click(css(".marks .visit"))
  expect tab.value("Crank angle") == "90"
}

test "the gaps follow the pegboard" {
  tab = open_stopped()
  expect tab.has_text(css(".tip"), "No marks yet")
  mark_at(tab, [200, 0, 90])
  expect marks(tab) == ["0°", "90°", "200°"]
  expect tab.texts(css(".marks .gap")) == ["0.06", "1.84", "4.82"]
  expect tab.texts(css(".marks .hit .degrees")) == ["0°"]
  expect tab.texts(css("[aria-current=step] strong")) == ["2. Build"]
  expect tab.texts(css(".average strong")) == ["2.24"]
  expect shape(tab, "#pegboard .guessed-path").starts_with("M5.66 11.98L")

  tab.click("Crank shorter")
  expect tab.texts(css(".marks .gap")) == ["2.77", "1.92", "2.43"]
  for _ in 0..3 { tab.click("Link shorter") }
  expect tab.texts(css(".marks .gap")) == ["–", "–", "–"] and tab.count(css(".average")) == 0
}

test "marking stops a running crank, and the same angle can't be marked twice" {
  tab = open_stopped()
  tab.click("Turn")
  wait(1s)
  tab.click(css(".mark"))
  wait(1s)
  expect marks(tab) == tab.texts(css(".angle"))
  tab.click(css(".mark"))
  expect tab.texts(css(".mark")) == ["Marked. Try another angle"]
    and tab.count(css(".marks li")) == 1
}

test "when the pins run out, removing a mark frees one" {
  tab = open_stopped()
  mark_at(tab, [0, 10, 20, 30, 40, 50, 60, 70, 80])
  expect tab.count(css(".marks li")) == 8
  expect tab.texts(css(".mark")) == ["Out of pins. Remove a mark"]
  tab.click("Remove the mark at 30°")
  expect tab.texts(css(".mark")) == ["Mark the spoon (1 pin left)"]
  tab.click(css(".mark"))
  expect marks(tab).join(" ") == "0° 10° 20° 40° 50° 60° 70° 80°"
}

test "removing the only mark moves the focus to the button that marks the spoon" {
  tab = open_stopped()
  mark_at(tab, [0])
  tab.press_in("Remove the mark at 0°", "enter")
  expect tab.is_focused(css(".mark")) and tab.count(css(".marks li")) == 0
  tab.press("enter")
  expect marks(tab) == ["0°"]
}

test "whichever mark is removed, and however, the focus goes to the list or else to the button" {
  set_time_limit(120s)
  tab = open_stopped()
  var angles: List<Int> = [0, 10, 20, 30, 40, 50, 60, 70]
  mark_at(tab, angles)
  (share, key) = (each(0, 1, 2), each(some("enter"), some("space"), none))
  while not angles.is_empty() {
    button = "Remove the mark at {angles.remove((angles.size - 1) * share / 2)}°"
    if key is some(pressed) { tab.press_in(button, pressed) } else { tab.click(button) }
    expect tab.count(css(".marks li")) == angles.size
    expect tab.is_focused(css(if angles.is_empty() { ".mark" } else { ".marks" }))
  }
}

test "the close-up takes in the player's path" {
  tab = open_stopped()
  mark_at(tab, [90])
  view_box = tab.attribute(css("#close-up"), "viewBox") else ""
  numbers = view_box.split(' ').list().filter_map(word => word.to_float())
  [left, top, width, height] = numbers else panic("it has no viewBox")
  expect left < -4.41 and left + width > 5.6 and top < 11.98 and top + height > 12.12
}
