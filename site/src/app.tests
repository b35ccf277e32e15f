import test_tabs { css, wait }
import ./helpers {
  copy_first_hat, hold, mark_at, marks, notes, open_matched, open_page, open_stopped, peg,
  real_frames, rocker_hat, run_trial, saved_by, serve_first_hat, take_from_rack,
}

with test_tabs

test "the crank turns until it's stopped, and then stays put" {
  tab = open_page(frame_rate: real_frames)
  wait(1s)
  tab.click("Stop")
  stopped_at = tab.value("Crank angle")
  expect 90 <= (stopped_at.to_int() else 0) <= 110
  wait(1s)
  expect tab.texts(css(".angle")) == ["{stopped_at}°"]
  tab.click("Turn")
  wait(1s)
  expect tab.value("Crank angle") != stopped_at
}

test "the wheel on the hat follows the pointer only while it's held" {
  tab = open_page()
  hold(tab, from: (-2.0, 3.2), to: (-3.2, 15.0), picture: "#hat")
  expect tab.value("Crank angle") == "180"
  tab.pointer_up()
  tab.point_at(css("#hat"), 10.0, 3.2)
  expect tab.value("Crank angle") == "180"
}

test "the wheel shows the crank's angle, and isn't turned from afar or by a lost touch" {
  tab = open_stopped()
  tab.point_at(css("#hat"), 5.0, 3.2)
  tab.pointer_down()
  tab.pointer_up()
  expect tab.value("Crank angle") == "0"
  tab.finger_down(css("#hat"), -2.0, 3.2)
  tab.cancel_touch()
  tab.point_at(css("#hat"), -3.2, 15.0)
  expect tab.value("Crank angle") == "90"
  expect tab.attribute(css(".wheel > g"), "transform") == "rotate(90)"
}

test "a finger turns the wheel, and doesn't scroll the page" {
  tab = open_stopped()
  tab.resize(390, 700)
  tab.finger_down(css("#hat"), -2.0, 3.2)
  tab.finger_move(css("#hat"), -3.2, 8.0)
  tab.finger_up()
  expect tab.value("Crank angle") == "180"
}

test "the keys do what the help says" {
  tab = open_stopped()
  tab.click("How to play")
  expect tab.has_text(css("dialog"), "Turn or stop the crank")
  tab.click("To the workbench")

  tab.press("m")
  expect marks(tab) == ["0°"]
  tab.press("t")
  expect tab.is_visible("Stop")
  tab.click("Link longer")
  tab.press("ctrl+z")
  expect tab.texts(css(".parts .open .setting")) == ["2", "6"]
  tab.press("ctrl+shift+z")
  expect tab.texts(css(".parts .open .setting")) == ["2", "7"]
}

test "the key for a mark does nothing once the felt is off" {
  tab = open_matched()
  saved = saved_by(tab)
  tab.press("m")
  expect tab.is_visible("Stop") and saved_by(tab) == saved
}

test "Escape puts back a pivot that's being dragged" {
  tab = open_page("/?hat=5")
  hold(tab, from: (2.0, 4.0), to: (5.0, 1.0))
  tab.press("escape")
  tab.pointer_up()
  expect peg(tab, "rocker") == "2 4"
}

test "the crank waits to be turned, for someone who prefers less motion" {
  tab = open_page()
  tab.set_reduced_motion(true)
  tab.visit("/")
  wait(1s)
  expect tab.value("Crank angle") == "0"
  take_from_rack(tab, 2)
  wait(1s)
  expect tab.is_visible("No. 2") and tab.value("Crank angle") == "0"
}

test "the page fits a narrow screen" {
  tab = open_page("/?hat=17")
  mark_at(tab, [10, 100, 200, 250, 300])
  for width in [320, 390, 700, 1000] {
    tab.resize(width, 800)
    expect not tab.overflows_horizontally(css("html"))
  }
}

test "on a phone, serving dinner brings the guest into view" {
  tab = open_matched()
  tab.resize(390, 700)
  serve_first_hat(tab)
  picture = tab.bounding_box(css("#hat"))
  expect picture.y >= 0.0 and picture.y + picture.height <= 700.0
}

test "nothing that's clicked at random breaks the page" {
  set_time_limit(120s)
  open_page("/?hat={each(1, 17)}", frame_rate: real_frames).run_random_steps(60)
}

test "nor does anything that's clicked at random beyond the rack" {
  set_time_limit(120s)
  address = each("/?workshop", rocker_hat, "/?code=soup")
  open_page(address, frame_rate: real_frames).run_random_steps(60)
}

test "the help explains the hats beyond the rack" {
  tab = open_page()
  tab.click("How to play")
  for topic in ["fresh hat", "workshop", "address", "hatbox"] {
    expect tab.has_text(css("dialog"), topic)
  }
}

test "the first hat plays as README.md shows" {
  tab = open_page("/?hat=1")
  mark_at(tab, [90])
  expect tab.texts(css(".marks .gap")) == ["1.84"] and notes(tab) == "F3 A1 2 6 8 6 left"
  copy_first_hat(tab)
  expect tab.texts(css(".marks .gap")) == ["0.00"] and notes(tab) == "F3 A1 1 5 8 6 left"
  run_trial(tab, "Compare a full turn")
  serve_first_hat(tab)
  expect notes(tab).starts_with("F3 A3") and tab.name_of(css(".dinner .stars")) == "3 of 3 stars"
}
