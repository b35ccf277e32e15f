import test_tabs { css, open_tab, wait }

with test_tabs

test "the crank turns until it's stopped, and then stays put" {
  tab = open_tab("/")
  wait(1s)
  tab.click("Stop")
  stopped_at = tab.value("Crank angle")
  expect 90 <= (stopped_at.to_int() else 0) <= 110
  wait(1s)
  expect tab.texts(css(".angle")) == ["{stopped_at}°"]
  tab.click("Turn")
  wait(1s)
  expect tab.value("Crank angle") != stopped_at
}

test "the wheel on the hat follows the pointer only while it's held" {
  tab = open_tab("/")
  tab.point_at(css("#hat"), -2.0, 3.2)
  tab.pointer_down()
  tab.point_at(css("#hat"), -3.2, 15.0)
  expect tab.value("Crank angle") == "180"
  tab.pointer_up()
  tab.point_at(css("#hat"), 10.0, 3.2)
  expect tab.value("Crank angle") == "180"
}
