// What the page tests share.
import test_tabs { BrowserTab, css, open_blank_tab, wait }

// A phone is 390 by 800.
pub type Device = desktop | phone | touch_phone

// A test has to run every frame, so it's quickest with few. Four a second are the fewest at which
// the crank keeps its speed, and only a test that watches it move needs a real screen's sixty.
const few_frames = 4
pub const real_frames = 60

// Tabs share their storage if they name the same browser. `save` is put there before the page
// opens.
pub fn open_page(
  address: Str = "/",
  browser: Str = "own",
  save: Str? = none,
  device: Device = :desktop,
  frame_rate: Int = few_frames,
) -> BrowserTab {
  tab = open_blank_tab(browser: browser)
  if device == :touch_phone { tab.add_touch_screen() }
  if device != :desktop { tab.resize(390, 800) }
  if save is not none { store_save(tab, save) }
  tab.set_frame_rate(frame_rate)
  tab.visit(address)
  tab
}

// The crank is stopped at 0 degrees. A new browser opens the first hat, whose pivots are at F3 and
// A1. Its crank is 1, its link 5, its rocker 8 and its spoon 6.
pub fn open_stopped(address: Str = "/", device: Device = :desktop) -> BrowserTab {
  tab = open_page(address, device: device)
  tab.click("Stop")
  tab.type("Crank angle", "0")
  tab
}

pub fn open_matched() -> BrowserTab {
  tab = open_stopped()
  copy_first_hat(tab)
  run_trial(tab, "Compare a full turn")
  tab
}

// The SVG path of the one element that the selector finds.
pub fn shape(tab: BrowserTab, selector: Str) -> Text {
  tab.attribute(css(selector), "d") else panic("it isn't a path")
}

// The column and the row in which a picture draws a pivot, counting from 0.
pub fn peg(tab: BrowserTab, pivot: Str, picture: Str = "#pegboard") -> Text {
  target = css("{picture} .peg-{pivot}")
  "{tab.attribute(target, "cx") else ""} {tab.attribute(target, "cy") else ""}"
}

pub fn mark_at(tab: BrowserTab, angles: [Int]) {
  for angle in angles {
    tab.type("Crank angle", "{angle}")
    tab.click(css(".mark"))
  }
}

pub fn marks(tab: BrowserTab) -> List<Text> { tab.texts(css(".marks .degrees")) }

// Presses on one spot of a picture and moves to another, without letting go.
pub fn hold(tab: BrowserTab, from: (F64, F64), to: (F64, F64), picture: Str = "#pegboard") {
  tab.point_at(css(picture), from.0, from.1)
  tab.pointer_down()
  tab.point_at(css(picture), to.0, to.1)
}

pub fn drag(tab: BrowserTab, from: (F64, F64), to: (F64, F64), picture: Str = "#pegboard") {
  hold(tab, from, to, picture: picture)
  tab.pointer_up()
}

pub fn copy_first_hat(tab: BrowserTab) {
  tab.click("Crank shorter")
  tab.click("Link shorter")
}

pub fn run_trial(tab: BrowserTab, button: Str) {
  tab.click(button)
  wait(5s)
}

pub fn report(tab: BrowserTab) -> Text { tab.texts(css(".report")).join("") }

pub fn serve_first_hat(tab: BrowserTab) {
  tab.type("Rocker pivot row", "3")
  run_trial(tab, "Serve dinner")
}

// E2, I3, crank 1, link 3, rocker 5, spoon 8, right, with the crank hidden.
pub const crank_hat = "/?code=bdgcmktmdtqv"

// B1, I6, crank 1, link 5, rocker 7, spoon 6, right, with the rocker and its pivot hidden.
pub const rocker_hat = "/?code=bmkrlgtstglq"

// The pivots, the rods and the elbow, as in "E2 I3 1 3 5 8 right", whether or not they're locked.
pub fn notes(tab: BrowserTab) -> Text {
  var settings = tab.texts(css(".parts .setting"))
  for index, name in ["Crank pivot", "Rocker pivot"] {
    if tab.count(css("select[aria-label='{name} row']")) == 0 { continue }
    (column, row) =
      (tab.value("{name} column").to_int() else 0, tab.value("{name} row").to_int() else 0)
    settings.insert(index, "{"ABCDEFGHIJK"[column..column + 1]}{row + 1}")
  }

  settings.join(" ")
}

pub fn open_parts(tab: BrowserTab) -> List<Text> { tab.texts(css(".parts .open .name")) }

// Each row of the hatbox, as in "Peppery Bowler 1234: Homemade, 1 hidden part, 2 of 3 stars".
pub fn hatbox(tab: BrowserTab) -> List<Text> {
  open_rack(tab)
  (names, details) = (tab.texts(css(".hatbox strong")), tab.texts(css(".hatbox small")))
  rows = List.filled_by(names.size, row => {
    stars = tab.name_of(css(".hatbox li:nth-child({row + 1} of :has(a)) .stars"))
    "{names[row]}: {details[row]}, {stars}"
  })

  tab.click("Close")
  rows
}

pub fn open_rack(tab: BrowserTab) { tab.click(css(".masthead button:first-of-type")) }

pub fn take_from_rack(tab: BrowserTab, hat: Int, stars: Int = 0) {
  open_rack(tab)
  tab.click("Hat {hat}, {stars.with_noun("star", "stars")}")
}

pub fn stars_on_rack(tab: BrowserTab) -> Text {
  open_rack(tab)
  total = tab.texts(css(".total")).join("")
  tab.click("Close")
  total.cut('.').0
}

pub const save_key = "soup-hat"

pub fn saved_by(tab: BrowserTab) -> Text {
  tab.stored(:local, save_key) else panic("there's no save")
}

// The damaged save, once a move has set it aside.
pub fn set_aside_by(tab: BrowserTab) -> Text? { tab.stored(:local, "{save_key}.unread") }

// Saves as another tab would. A tab that's frozen, or kept for the Back button, doesn't hear of it.
pub fn store_save(tab: BrowserTab, text: Str?, is_heard: Bool = true) {
  tab.store(:local, save_key, text, is_heard: is_heard)
}
