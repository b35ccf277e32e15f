import test_tabs { css, wait }
import ./helpers {
  copy_first_hat, hold, mark_at, open_page, open_stopped, real_frames, report, run_trial, shape,
}
import ./model { original, start }
import ./pictures { expect_framed, path_of }

with test_tabs

test "hitting every mark isn't enough, and the crank stops where the gap is widest" {
  tab = open_stopped()
  mark_at(tab, [0])
  expect tab.count(css(".marks .hit")) == 1
  run_trial(tab, "Compare a full turn")
  expect report(tab) == "No match. The spoons are 5.27 holes apart at 226°."
  expect tab.value("Crank angle") == "226"
  tab.click("Crank shorter")
  expect report(tab) == "To match, the spoons must stay within 0.10 of a hole all the way round."
}

test "a true copy matches once the turn is over, even after a double click" {
  tab = open_stopped()
  copy_first_hat(tab)
  tab.double_click("Compare a full turn")
  wait(3s)
  expect report(tab) == "Turning…"
  wait(2s)
  expect report(tab).starts_with("It's a match!")
}

test "the hat's own path is drawn as the trial goes round" {
  tab = open_page(frame_rate: real_frames)
  tab.click("Compare a full turn")
  wait(1500ms)
  trail = shape(tab, "#pegboard .trail")
  expect trail.starts_with("M5.66 11.98") and trail.contains("L2.36 12.38")
  expect not trail.contains("L0.32 13.05")
}

test "a trial that's interrupted has no verdict" {
  tab = open_stopped()
  copy_first_hat(tab)
  tab.click("Compare a full turn")
  wait(2s)
  match each(0, 1, 2) {
    0 => tab.type("Crank angle", "359")
    1 => tab.double_click("Stop")
    else => for button in ["Undo", "Redo"] { tab.click(button) }
  }

  wait(5s)
  expect report(tab).starts_with("To match")
}

test "a jammed linkage can't be tried" {
  tab = open_stopped()
  for _ in 0..2 { tab.click("Link shorter") }
  expect tab.is_disabled("Compare a full turn") and report(tab) == "Free the jam first."
}

test "a trial goes all the way round from the top, wherever the crank was" {
  tab = open_page(frame_rate: real_frames)
  copy_first_hat(tab)
  tab.type("Crank angle", "300")
  tab.click("Compare a full turn")
  var angles = List<Int>()
  while report(tab) == "Turning…" {
    angles.push(tab.value("Crank angle").to_int() else panic("no angle"))
    wait(100ms)
  }

  expect angles.first() == 0 and angles == angles.sorted() and angles[angles.size - 1] >= 345
  expect report(tab).starts_with("It's a match!")
}

test "the hat's own path shows only during a trial" {
  tab = open_page("/?hat=17")
  wait(1s)
  expect tab.is_visible("Stop") and tab.count(css(".trail")) == 0
  expect_framed(tab, path_of(start))
  tab.click("Compare a full turn")
  wait(1s)
  expect tab.count(css(".trail")) == 2
  expect_framed(tab, path_of(start) + path_of(original))
}

test "a trial that's asked for in the middle of dragging a jam free doesn't erase Undo" {
  tab = open_page("/?hat=5")
  tab.type("Rocker pivot column", "A")
  hold(tab, from: (0.0, 4.0), to: (3.0, 4.0))
  tab.press_in("Compare a full turn", "enter")
  tab.pointer_up()
  wait(5s)
  expect report(tab) == "Free the jam first." and tab.is_enabled("Undo")
}
