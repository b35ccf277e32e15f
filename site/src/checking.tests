// What the workshop says about a draft.
import test_tabs { BrowserTab, css }
import ./helpers { notes, open_page, shape }

with test_tabs

fn outcomes(tab: BrowserTab) -> Text { tab.texts(css(".checks .outcome")).join(" ") }

fn detail(tab: BrowserTab, check: Int) -> Text {
  tab.texts(css(".checks li:nth-child({check}) .detail")).join("")
}

fn is_ringed(tab: BrowserTab, pivot: Str, column: Int, row: Int) -> Bool {
  tab.count(css("#draft .repair-{pivot}[cx='{column}'][cy='{row}']")) == 1
}

const all_clear = "Passes Passes Passes Passes Passes Passes"

test "the first draft fails only for hiding nothing, and its five repairs are named and marked" {
  tab = open_page("/?workshop")
  expect outcomes(tab) == "Passes Passes Passes Passes Passes Fails"
  expect detail(tab, 5) == "It has 5 repairs: the crank pivot in E3, E4, E5, F4 or F5."
  expect tab.count(css("#draft .repair")) == 5
  for (column, row) in [(4, 2), (4, 3), (4, 4), (5, 3), (5, 4)] {
    expect is_ringed(tab, "crank", column, row)
  }

  expect tab.is_disabled("Wrap it up")
  tab.click("Hide the crank")
  expect outcomes(tab) == all_clear and tab.is_enabled("Wrap it up")
  tab.reload()
  expect tab.is_checked("Hide the crank") and outcomes(tab) == all_clear
}

table Fault  | check: Int | outcomes: Str                              | detail: Str {
  jam        | 1          | "Fails Waits Waits Waits Waits Passes"     | "Jammed. The link and rocker would fold flat."
  too_big    | 2          | "Passes Fails Passes Passes Passes Passes" | "The spoon leaves its dashed box at 0°."
  misses_ear | 3          | "Passes Passes Fails Passes Passes Passes" | "The spoon misses the ear by 0.69 holes."
  works      | 4          | "Passes Passes Passes Fails Waits Passes"  | "The spoon reaches the mouth already."
  past_help  | 5          | "Passes Passes Passes Passes Fails Passes" | "No hole for either pivot brings the spoon to the mouth."
}

test "each fault is put into words and stops the wrapping, until it's undone" {
  tab = open_page("/?workshop")
  tab.click("Hide the crank")
  for fault in Fault.all {
    match fault {
      :jam => for _ in 0..2 { tab.click("Crank longer") }
      :too_big => tab.type("Crank pivot column", "F")
      :misses_ear => tab.click("Rocker shorter")
      :works => tab.click("Link longer")
      :past_help => tab.type("Rocker pivot row", "2")
    }

    expect outcomes(tab) == fault.outcomes and detail(tab, fault.check) == fault.detail
    expect tab.is_disabled("Wrap it up")
    expect (tab.count(css("#draft .repair")) == 0) == (fault is :jam | :works | :past_help)
    expect tab.texts(css(".limits.broken")) == if fault == :too_big { ["Spoon"] } else { [] }
    for _ in 0..if fault == :jam { 2 } else { 1 } { tab.click("Undo") }
    expect outcomes(tab) == all_clear
  }
}

test "the picture shows both limits, and which of them is broken" {
  tab = open_page("/?workshop")
  tab.click("Flip the elbow")
  expect detail(tab, 2) == "The rods leave their dashed box at 0°."
  expect shape(tab, ".limits.broken path") == "M-1 -1.1H11V7.6H-1Z"
  expect shape(tab, ".limits:not(.broken) path") == "M-4.2 8.9H14.2V18H-4.2Z"
}

test "repairs by both pivots are told apart" {
  tab = open_page("/?workshop")
  tab.click("Spoon longer")
  expect detail(tab, 5)
    == "It has 6 repairs: the crank pivot in D3, D4, E4 or F4, or the rocker pivot in I2 or J3."
  expect tab.count(css("#draft .repair")) == 6 and is_ringed(tab, "rocker", 9, 2)
}

test "a surprise passes the checks, keeps the ticks and can be undone" {
  tab = open_page("/?workshop")
  tab.click("Hide the link")
  var seen = [notes(tab)].list()
  for _ in 0..3 {
    tab.click("Surprise me")
    expect not seen.has(notes(tab)) and outcomes(tab) == all_clear
    expect tab.is_checked("Hide the link") and tab.count(css("input:checked")) == 1
    seen.push(notes(tab))
  }

  tab.click("Undo")
  tab.reload()
  expect notes(tab) == seen[2]
}

test "the checks follow a pivot that's held, and go back if its touch is interrupted" {
  tab = open_page("/?workshop")
  tab.finger_down(css("#draft"), 4.0, 1.0)
  tab.finger_move(css("#draft"), 5.0, 1.0)
  expect outcomes(tab) == "Passes Fails Passes Passes Passes Fails"
  tab.cancel_touch()
  expect notes(tab).starts_with("E2") and tab.is_disabled("Undo")
  expect outcomes(tab) == "Passes Passes Passes Passes Passes Fails"
  tab.click("Link longer")
  expect detail(tab, 5) == "Move the spoon away from the mouth first."
  expect detail(tab, 6) == "Tick a part to hide it."
}
