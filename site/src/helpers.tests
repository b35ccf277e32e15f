// What the page tests share.
import test_tabs { BrowserTab, css, open_blank_tab, wait }

// A phone is 390 by 800.
pub type Device = desktop | phone | touch_phone

// A test has to run every frame, so it's quickest with few. Four a second are the fewest at which
// the crank keeps its speed, and only a test that watches it move needs a real screen's sixty.
pub const few_frames = 4
pub const real_frames = 60

// Tabs share their storage if they name the same browser. `save` is put there before the page
// opens.
pub fn open_page(
  address: Str = "/",
  browser: Str = "own",
  save: Str? = none,
  device: Device = :desktop,
  frame_rate: Int = few_frames,
) -> BrowserTab {
  tab = open_blank_tab(browser: browser)
  if device == :touch_phone { tab.add_touch_screen() }
  if device != :desktop { tab.resize(390, 800) }
  if save is not none { tab.store(:local, "soup-hat", save) }
  tab.set_frame_rate(frame_rate)
  tab.visit(address)
  tab
}

// The crank is stopped at 0 degrees. A new browser opens the first hat, whose pivots are at F3 and
// A1. Its crank is 1, its link 5, its rocker 8 and its spoon 6.
pub fn open_stopped(address: Str = "/", device: Device = :desktop) -> BrowserTab {
  tab = open_page(address, device: device)
  tab.click("Stop")
  tab.type("Crank angle", "0")
  tab
}

pub fn open_matched() -> BrowserTab {
  tab = open_stopped()
  copy_first_hat(tab)
  run_trial(tab, "Compare a full turn")
  tab
}

// The SVG path of the one element that the selector finds.
pub fn shape(tab: BrowserTab, selector: Str) -> Text {
  tab.attribute(css(selector), "d") else panic("it isn't a path")
}

// The column and the row in which the pegboard draws a pivot, counting from 0.
pub fn peg(tab: BrowserTab, pivot: Str) -> Text {
  target = css("#pegboard .peg-{pivot}")
  "{tab.attribute(target, "cx") else ""} {tab.attribute(target, "cy") else ""}"
}

pub fn mark_at(tab: BrowserTab, angles: [Int]) {
  for angle in angles {
    tab.type("Crank angle", "{angle}")
    tab.click(css(".mark"))
  }
}

pub fn copy_first_hat(tab: BrowserTab) {
  tab.click("Crank shorter")
  tab.click("Link shorter")
}

pub fn run_trial(tab: BrowserTab, button: Str) {
  tab.click(button)
  wait(5s)
}

pub fn report(tab: BrowserTab) -> Text { tab.texts(css(".report")).join("") }

pub fn serve_first_hat(tab: BrowserTab) {
  tab.type("Rocker pivot row", "3")
  run_trial(tab, "Serve dinner")
}

// Whether the circle that the selector finds is centered here, to a hundredth of a hole.
pub fn is_centered(tab: BrowserTab, selector: Str, x: F64, y: F64) -> Bool {
  [("cx", x), ("cy", y)].all(((name, expected)) => {
    written = tab.attribute(css(selector), name) else return false
    written.to_float() is some(actual) and actual.is_near(expected, 0.01)
  })
}

// E2, I3, crank 1, link 3, rocker 5, spoon 8, right, with the crank hidden.
pub const crank_hat = "/?code=bdgcmktmdtqv"

// B1, I6, crank 1, link 5, rocker 7, spoon 6, right, with the rocker and its pivot hidden.
pub const rocker_hat = "/?code=bmkrlgtstglq"

// The pivots, the rods and the elbow, as in "E2 I3 1 3 5 8 right", whether or not they're locked.
pub fn notes(tab: BrowserTab) -> Text {
  var settings = tab.texts(css(".parts .setting"))
  for index, name in ["Crank pivot", "Rocker pivot"] {
    if tab.count(css("select[aria-label='{name} row']")) == 0 { continue }
    (column, row) =
      (tab.value("{name} column").to_int() else 0, tab.value("{name} row").to_int() else 0)
    settings.insert(index, "{"ABCDEFGHIJK"[column..column + 1]}{row + 1}")
  }

  settings.join(" ")
}

pub fn open_parts(tab: BrowserTab) -> List<Text> { tab.texts(css(".parts .open .name")) }

// Each row of the hatbox, as in "Peppery Bowler 1234: Homemade, 1 hidden part, 2 of 3 stars".
pub fn hatbox(tab: BrowserTab) -> List<Text> {
  open_rack(tab)
  (names, details) = (tab.texts(css(".hatbox strong")), tab.texts(css(".hatbox small")))
  rows = List.filled_by(names.size, row => {
    stars = tab.name_of(css(".hatbox li:nth-child({row + 1} of :has(a)) .stars"))
    "{names[row]}: {details[row]}, {stars}"
  })

  tab.click("Close")
  rows
}

pub fn open_rack(tab: BrowserTab) { tab.click(css(".masthead button:first-of-type")) }
